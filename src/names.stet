// The names and free text that callers send.

const code_characters = ascii_set_where(c => c is 'a'..='z' | 'A'..='Z' | '0'..='9' | '-' | '_')

// A depot's code, a barcode or a scanner's reference. It's safe in a path as it is.
pub type Code = Text where is_code(it), "must be 1 to 64 letters, digits, - or _"

pub type Title = Text where not it.is_blank() and it.size <= 200, "must be 1 to 200 bytes of text"

pub type Note = Text where not it.is_blank() and it.size <= 4_000, "must be 1 to 4000 bytes of text"

fn is_code(text: Str) -> Bool {
  1 <= text.size <= 64 and text.bytes.all(byte => code_characters.has(byte))
}

expect Code.of("LDS-2_a") is not none
expect Code.of(each("", "a b", "a/b", "a:b", "é", "a".repeat(65))) is none
