// Compares what people type by how it reads, since pasted text brings odd spaces and characters
// that don't show.
import unicode

// Two texts have one key if they only differ in case, in the kind or number of their spaces, or in
// characters that can't be seen.
pub fn key(text: Str) -> Text { unicode.name_key(as_seen(text)) }

pub fn is_blank(text: Str) -> Bool { as_seen(text).is_empty() }

pub fn is_plain_digits(text: Str) -> Bool {
  not text.is_empty() and text.bytes.all(byte => byte.is_digit())
}

// The text's visible words, with one plain space between them.
pub fn as_seen(text: Str) -> Text {
  var visible = ""
  for char in text.chars {
    if not unicode.is_default_ignorable(char) { visible.push_char(char) }
  }

  unicode.words(visible).join(" ")
}
