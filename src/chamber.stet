// A chamber is one class's game, with a teacher as its speaker.
import error
import unicode
import ./house { PartyId }

// The name of a chamber or a party, or the title of a bill.
pub type Name = Text
  where is_name(it), "must be 1 to 80 printable characters, with no space at either end"

fn is_name(text: Str) -> Bool {
  1 <= text.char_count() <= 80
    and unicode.trim(text) == text
    and not text.char_list().any(char => char.is_unsafe_to_print())
}

// Requests use this. Name itself can't be narrowed, since saved rows are tested as they're read.
pub type NewName = Name where not appearance(it).is_empty(), "must have a visible character"

// What a reader sees of a name, whatever its case, its spacing and its invisible characters.
fn appearance(name: Str) -> Text {
  var visible = ""
  for char in name.chars {
    if is_invisible(char) { continue }
    visible.push_char(if char == blank_braille { ' ' } else { char })
  }

  unicode.name_key(unicode.words(visible).join(" "))
}

fn is_invisible(char: Char) -> Bool {
  unicode.category(char) is :format or unicode.is_default_ignorable(char) or char == khitan_filler
}

const khitan_filler = '\u{16FE4}'  // It draws nothing, but Unicode classes it with the accents.
const blank_braille = '\u{2800}'   // It looks like a space, but Unicode calls it a symbol.

// `account` is none once the leader has deleted theirs. Their party then carries on without orders.
pub data Leader { party: Name, account: Text? }

pub type Stage = gathering | in_session(next_sitting: Moment) | dissolved

// `speaker` is the id of the teacher's account, and a leader's position is their party's id.
pub data Chamber {
  name: Name,
  speaker: Text,
  code: Text,
  leaders: List<Leader> = [],
  stage: Stage = :gathering,
}

pub type Role = speaker | leader(PartyId)

pub fn Chamber.role_of(self, account: Str) -> Role? {
  claim if result is some(:speaker) { @speaker == account }
  claim if result is some(:leader(party)) { @leaders[party].account is some(id) and id == account }

  if @speaker == account { return :speaker }
  :leader(try @leaders.find_where(leader => leader.account is some(id) and id == account))
}

// The spelling is tried first, since a saved chamber may have two parties that look the same.
pub fn Chamber.party_named(self, name: Str) -> PartyId? {
  (spelled, seen) = (unicode.name_key(name), appearance(name))
  by_spelling = @leaders.find_where(leader => unicode.name_key(leader.party) == spelled)
  by_spelling else try @leaders.find_where(leader => appearance(leader.party) == seen)
}

pub fn Chamber.party_name(self, party: PartyId) -> Text { @leaders[party].party }

pub spec fn Chamber.names(self, party: PartyId, name: Text) -> Bool {
  @leaders.get(party) is some(leader) and leader.party == name
}

pub fn Chamber.next_sitting(self) -> Moment? {
  if @stage is :in_session(at) { at } else { none }
}

// Once the house is elected its rows refer to parties by position, so the list can't change.
pub fn Chamber.require_gathering(self) {
  if @stage is not :gathering {
    fail error.conflict("The chamber has already opened.", code: "already_open")
  }
}

pub fn not_in_session() -> error.Error {
  error.conflict("The chamber isn't in session.", code: "not_in_session")
}

pub fn Chamber.add_party(edit self, account: Str, name: Name) {
  @require_gathering()
  if @role_of(account) is not none {
    fail error.conflict("You already have a place in this chamber.", code: "already_in")
  }

  if @party_named(name) is not none {
    fail error.conflict("Another party has that name.", code: "name_taken")
  }

  if @leaders.size >= house.max_parties {
    fail error.conflict("A chamber holds {house.max_parties} parties.", code: "chamber_full")
  }

  @leaders.push(Leader { party: name, account })
}

// The code that lets a visitor in. It's copied from a whiteboard, so it has no I, L, O, 0 or 1.
pub fn new_code() -> Text {
  alphabet = "ABCDEFGHJKMNPQRSTUVWXYZ23456789"
  var code = ""
  for _ in 0..10 { code.push(alphabet[Random.below(alphabet.size)]) }
  code
}

expect is_name("Class 9B") and is_name("é".repeat(80))
expect not is_name(each("", " ", "Greens ", "two\nlines", "a".repeat(81)))
expect NewName.of(each("\u{200B}", "\u{3164}", "\u{2800} \u{2800}")) is none
expect NewName.of(each("\u{2764}\u{FE0F}", "می\u{200C}رویم")) is not none

test "a chamber seats each person and each name once, up to 40 parties" {
  var chamber = Chamber { name: "9B", speaker: "tess", code: "" }
  chamber.add_party("ann", "Greens")
  expect chamber.add_party(each("ann", "tess"), "Reds") fails error.Error { status: 409, .. }
  expect chamber.add_party("bo", "GREENS") fails error.Error { status: 409, .. }
  for i in 1..40 { chamber.add_party("pupil {i}", "Party {i}") }
  expect chamber.add_party("bo", "Reds") fails error.Error { status: 409, .. }
  expect chamber.role_of("pupil 39") == :leader(39) and chamber.role_of("bo") is none
}

test "no space or invisible character makes a new name, or hides a party" {
  unseen = List
    .filled_by(0x11_0000, code => code)
    .filter_map(code => Char.of(u32(code)))
    .filter(char => {
      // Marks and the parts of a Korean syllable have no width either, but they're drawn. So are
      // the unassigned code points among those parts, as boxes.
      is_drawn = unicode.char_width(char) > 0
        or unicode.category(char).label is "Mn" | "Mc" | "Me" | "Lo" | "Cn"
      not is_drawn
        or char.is_space()
        or unicode.is_default_ignorable(char)
        or char is '\u{2800}' | '\u{16FE4}'
    })

  for char in unseen {
    for spelling in ["{char}Red Dusk", "Red {char}Dusk", "Red {char} Dusk", "Red Dusk {char}"] {
      disguised = Name.of(spelling) else continue
      var chamber = Chamber { name: "9B", speaker: "tess", code: "" }
      chamber.add_party("ann", disguised)
      expect chamber.party_named("Red Dusk") == 0
      expect chamber.add_party("bo", "Red Dusk") fails error.Error { status: 409, .. }

      chamber.leaders[0].party = "Red Dusk"
      expect chamber.add_party("bo", disguised) fails error.Error { status: 409, .. }
      chamber.add_party("bo", "RedDusk")
    }
  }
}

test "an accent or a vowel sign makes a new name, though it has no width" {
  (plain, mark) =
    each(("Rose", '\u{301}'), ("कल", '\u{941}'), ("มา", '\u{E49}'), ("가", '\u{11AB}'))
  expect appearance("{plain}{mark}") != appearance(plain)
}

test "saved parties that look the same can each still be named" {
  unseen = each('\u{200B}', '\u{FFF9}', '\u{13430}', '\u{16FE4}')
  leaders: List<Leader> = [
    Leader { party: "Amber{unseen}", account: "ann" },
    Leader { party: "Amber", account: "bo" },
    Leader { party: "{unseen}", account: "cy" },
  ]
  chamber = Chamber { name: "{unseen}", speaker: "tess", code: "", leaders }
  expect chamber.party_named("amber{unseen}") == 0 and chamber.party_named("amber") == 1
  expect chamber.party_named("{unseen}") == 2
}
