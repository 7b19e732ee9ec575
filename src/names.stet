// Says which names a reader would take for the same taxing body.
import unicode

// Two names have the same key if they differ only in capitals, in spacing, in characters that can't
// be seen, or in how an accent was typed.
pub fn key_of(name: Str) -> Text {
  claim never panics
  claim terminates

  var visible = ""
  for character in name.chars {
    if not unicode.is_default_ignorable(character) { visible.push_char(character) }
  }

  unicode.name_key(unicode.words(visible).join(" "))
}
