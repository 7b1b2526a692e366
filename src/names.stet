// The names and titles that people type, and which of them count as the same.
import unicode

// The name of a chamber or a party, or the title of a bill.
pub type Name = Text
  where is_name(it), "must be 1 to 80 printable characters, with no space at either end"

fn is_name(text: Str) -> Bool {
  1 <= text.char_count() <= 80
    and unicode.trim(text) == text
    and not text.char_list().any(char => char.is_unsafe_to_print())
}

// Requests use this. Name itself can't be narrowed, since saved rows are tested as they're read.
pub type NewName = Name where not appearance(it).is_empty(), "must have a visible character"

// How a name is spelled, whatever its case.
pub fn spelling(name: Str) -> Text { unicode.name_key(name) }

// What a reader sees of a name, whatever its case, its spacing and its invisible characters.
pub fn appearance(name: Str) -> Text {
  var visible = ""
  for char in name.chars {
    if is_invisible(char) { continue }
    visible.push_char(if char == blank_braille { ' ' } else { char })
  }

  unicode.name_key(unicode.words(visible).join(" "))
}

fn is_invisible(char: Char) -> Bool {
  unicode.category(char) is :format or unicode.is_default_ignorable(char) or char == khitan_filler
}

const khitan_filler = '\u{16FE4}'  // It draws nothing, but Unicode classes it with the accents.
const blank_braille = '\u{2800}'   // It looks like a space, but Unicode calls it a symbol.
