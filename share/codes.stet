// Discount codes. Capitals, and spaces at either end, make no difference to one.
import unicode

const code_characters = ascii_set_where(c => c is 'A'..='Z' | '0'..='9' | '-' | '_')

pub type TypedCode = Text
  where is_code(normalized(it)), "A code has up to 32 letters, digits, hyphens or underscores."

// The spelling that's saved and shown.
pub fn normalized(typed: Str) -> Text { unicode.trim(typed).upper_ascii() }

fn is_code(text: Str) -> Bool {
  1 <= text.size <= 32 and text.bytes.all(byte => code_characters.has(byte))
}

expect normalized(" spring-20\u{a0}") == "SPRING-20"
expect TypedCode.of(each("", "  ", "TWO WORDS", "../x", "É")) is none
