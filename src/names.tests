// What makes a name, and which parties' names count as the same.
import error
import server/scenarios
import ./chamber { Chamber, Leader }
import ./classroom { Class, found_party, gather, refusal, remove_party, sign_up, with_server }

expect is_name("Class 9B") and is_name("é".repeat(80))
expect not is_name(each("", " ", "Greens ", "two\nlines", "a".repeat(81)))
expect NewName.of(each("\u{200B}", "\u{3164}", "\u{2800} \u{2800}")) is none
expect NewName.of(each("\u{2764}\u{FE0F}", "می\u{200C}رویم")) is not none

test "no space or invisible character makes a new name, or hides a party" {
  unseen = List
    .filled_by(0x11_0000, code => code)
    .filter_map(code => Char.of(u32(code)))
    .filter(char => {
      // Marks and the parts of a Korean syllable have no width either, but they're drawn. So are
      // the unassigned code points among those parts, as boxes.
      is_drawn = unicode.char_width(char) > 0
        or unicode.category(char).label is "Mn" | "Mc" | "Me" | "Lo" | "Cn"
      not is_drawn
        or char.is_space()
        or unicode.is_default_ignorable(char)
        or char is '\u{2800}' | '\u{16FE4}'
    })

  for char in unseen {
    for typed in ["{char}Red Dusk", "Red {char}Dusk", "Red {char} Dusk", "Red Dusk {char}"] {
      disguised = Name.of(typed) else continue
      var chamber = Chamber { name: "9B", speaker: "tess", code: "" }
      chamber.add_party("ann", disguised)
      expect chamber.party_named("Red Dusk") == 0
      expect chamber.add_party("bo", "Red Dusk") fails error.Error { status: 409, .. }

      chamber.leaders[0].party = "Red Dusk"
      expect chamber.add_party("bo", disguised) fails error.Error { status: 409, .. }
      chamber.add_party("bo", "RedDusk")
    }
  }
}

test "an accent or a vowel sign makes a new name, though it has no width" {
  (plain, mark) =
    each(("Rose", '\u{301}'), ("कल", '\u{941}'), ("มา", '\u{E49}'), ("가", '\u{11AB}'))
  expect appearance("{plain}{mark}") != appearance(plain)
}

test "saved parties that look the same can each still be named" {
  unseen = each('\u{200B}', '\u{FFF9}', '\u{13430}', '\u{16FE4}')
  leaders: List<Leader> = [
    Leader { party: "Amber{unseen}", account: "ann" },
    Leader { party: "Amber", account: "bo" },
    Leader { party: "{unseen}", account: "cy" },
  ]
  chamber = Chamber { name: "{unseen}", speaker: "tess", code: "", leaders }
  expect chamber.party_named("amber{unseen}") == 0 and chamber.party_named("amber") == 1
  expect chamber.party_named("{unseen}") == 2
}

test "no name puts a party out of the speaker's reach" with scenarios {
  with_server(() => {
    Class { path, code, tess, .. } = gather()
    dee = sign_up("dee")
    name = each("..", "../a/%? é")
    expect found_party(dee, code, name).status() == 201
    expect remove_party(tess, path, name).int_at("parties.size") == 3
  })
}

test "a party can't pose as another, or hide from the speaker, by what can't be seen"
    with scenarios {
  with_server(() => {
    Class { path, code, tess, .. } = gather()
    dee = sign_up("dee")
    expect found_party(dee, code, "Amber\u{200B}").status() == 409
    expect found_party(dee, code, "\u{200B}").status() == 400
    expect found_party(dee, code, "Red\u{A0}Dusk\u{200B}").status() == 201
    expect remove_party(tess, path, "Red Dusk").int_at("parties.size") == 3
  })
}

test "an annotation mark, a hieroglyph's joiner or the Khitan filler makes no new name"
    with scenarios {
  with_server(() => {
    code = gather().code
    (dee, eve) = (sign_up("dee"), sign_up("eve"))
    joiners = "\u{13430}\u{13431}\u{13432}\u{13433}\u{13434}\u{13435}\u{13436}\u{13437}\u{13438}"
    for char in "\u{FFF9}\u{FFFA}\u{FFFB}{joiners}\u{16FE4}".chars {
      expect refusal(found_party(dee, code, "Amber{char}")) == "409 name_taken"
      expect found_party(dee, code, "{char}").status() == 400
    }

    expect found_party(dee, code, "Rose").status() == 201
    expect found_party(eve, code, "Rosé").status() == 201
  })
}
