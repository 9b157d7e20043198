// The names that people type.
import unicode

pub type Name = Text where is_name(it), "must be 1 to 100 characters, and not blank"

fn is_name(text: Str) -> Bool {
  text.char_count() <= 100 and not unicode.trim(text).is_empty()
}

expect is_name("Kaneshie") and is_name("ɛ".repeat(100))
expect not is_name("") and not is_name(" \t") and not is_name("a".repeat(101))
