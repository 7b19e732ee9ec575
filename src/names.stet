// Says which names a reader would take for the same taxing body, or for no name at all.
import unicode

// Two names have the same key if they differ only in capitals, in spacing, in punctuation, in
// characters that can't be seen, or in how an accent was typed. But a run of spacing and
// punctuation between two digits counts as one break, since district 1-2 isn't district 12.
pub fn key_of(name: Str) -> Text {
  claim never panics
  claim terminates

  var counted = "", is_after_digit = false, is_after_break = false
  for character in name.chars {
    if unicode.is_default_ignorable(character) { continue }
    if character.is_space() or is_punctuation(character) {
      is_after_break = true
      continue
    }

    is_digit = unicode.is_digit(character)
    if is_after_digit and is_after_break and is_digit { counted.push(' ') }
    counted.push_char(character)
    is_after_digit = is_digit
    is_after_break = false
  }

  unicode.name_key(counted)
}

fn is_punctuation(character: Char) -> Bool { unicode.category(character).label.starts_with("P") }

// Str.is_blank knows only a few of the characters that can't be seen.
pub fn is_blank(name: Str) -> Bool {
  name.chars.all(character => character.is_space() or unicode.is_default_ignorable(character))
}
