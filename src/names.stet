// Says which names a reader would take for the same taxing body, or for no name at all.
import unicode

// Two names have the same key if they differ only in capitals, in spacing, in characters that can't
// be seen, or in how an accent was typed.
pub fn key_of(name: Str) -> Text {
  claim never panics
  claim terminates

  var visible = ""
  for character in name.chars {
    if not unicode.is_default_ignorable(character) { visible.push_char(character) }
  }

  unicode.name_key(unicode.words(visible).join(" "))
}

// Str.is_blank knows only a few of the characters that can't be seen.
pub fn is_blank(name: Str) -> Bool {
  name.chars.all(character => character.is_space() or unicode.is_default_ignorable(character))
}
