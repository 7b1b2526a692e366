// A chamber is one class's game, with a teacher as its speaker.
import unicode

// The name of a chamber or a party, or the title of a bill.
pub type Name = Text
  where is_name(it), "must be 1 to 80 printable characters, with no space at either end"

fn is_name(text: Str) -> Bool {
  1 <= text.char_count() <= 80
    and unicode.trim(text) == text
    and not text.char_list().any(char => char.is_unsafe_to_print())
}

// `speaker` is the id of the teacher's account.
pub data Chamber { name: Name, speaker: Text }

expect is_name("Class 9B") and is_name("é".repeat(80))
expect not is_name(each("", " ", "Greens ", "two\nlines", "a".repeat(81)))
