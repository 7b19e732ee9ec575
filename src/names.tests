// The claims about names rely on key_of, so these tests say what it has to do.
import unicode

// Each is a way that a name changes as it's typed, or copied from a bill, a PDF or a web page.
table Slip        | from: Str | to: Str {
  capitals        | "Scho"    | "SCHO"
  capital_accent  | "ñ"       | "Ñ"
  split_accent    | "ñ"       | "n\u{303}"
  space_before    | "Ca"      | " Ca"
  space_after     | "12"      | "12 "
  line_end        | "12"      | "12\r\n"
  double_space    | " "       | "  "
  tab             | " "       | "\t"
  no_break_space  | " "       | "\u{a0}"
  soft_hyphen     | "ol"      | "o\u{ad}l"
  direction_mark  | "12"      | "\u{200e}12"
  byte_order_mark | "Ca"      | "\u{feff}Ca"
  zero_width      | " "       | " \u{200b} "
  no_space        | "l 1"     | "l1"
  hyphen          | "n S"     | "n\u{2011}S"
  number_sign     | "12"      | "#12"
  colon           | "12"      | "12:"
  stray_accent    | "ñ"       | "n \u{303}"
}

const name = "Cañon School 12"

fn after_slips(slips: [Slip]) -> Text {
  var spelled: Text = name
  for slip in slips { spelled = spelled.replace_first(slip.from, slip.to) }
  spelled
}

test "each slip changes a name, but not its key" {
  spelled = after_slips([each(Slip.all)])
  expect spelled != name
  expect key_of(spelled) == key_of(name)
}

test "no run of slips changes a name's key" (slips: List<Slip>) {
  expect key_of(after_slips(slips)) == key_of(name)
}

test "names that read differently have different keys" {
  other = each("Canon School 12", "Cañon School 1", "Cañon School 1 2", "Cañon School 1-2", "Cañon")
  expect key_of(other) != key_of(name)
  expect key_of("市") != key_of("県")
}

test "accents, Turkish capitals, other letters and symbols still count" {
  (one, other) = each(
    ("Doña", "Dona"),
    ("Işık", "IŞIK"),
    ("Total", "Totals"),
    ("A+B", "AB"),
    ("A\u{2212}B", "A-B"),
  )
  expect key_of(one) != key_of(other)
}

test "spacing and punctuation count only as a break between two digits" {
  expect key_of("S.D. #12") == key_of("SD12")
  expect key_of("SD 1-2") == key_of("SD 1 2")
  expect key_of("SD 1-2") != key_of("SD 12")
}

test "each character counts, unless it's spacing, punctuation or invisible" {
  ranges = unicode.category_ranges("P") else panic("P is a category")
  var punctuation = Set<Int>()
  for range in ranges.chunks(2) {
    for code in range[0]..=range[1] { punctuation.add(code) }
  }

  (letters, joined, broken) = (key_of("ab"), key_of("12"), key_of("1 2"))
  for code in 0..=0x10ffff {
    character = Char.of(u32(code)) else continue
    is_invisible = unicode.is_default_ignorable(character)
    is_break = character.is_space() or punctuation.has(code)
    expect (key_of("a{character}b") == letters) == (is_break or is_invisible)

    between_digits = key_of("1{character}2")
    expect (between_digits == broken) == is_break
    expect (between_digits == joined) == is_invisible
  }
}

table Counted  | typed: Str | is_digit: Bool {
  letter       | "d"        | false
  ideograph    | "市"       | false
  symbol       | "+"        | false
  digit        | "1"        | true
  arabic_digit | "\u{662}"  | true
}

table Filler       | typed: Str | is_break: Bool {
  space            | " "        | true
  no_break_space   | "\u{a0}"   | true
  period           | "."        | true
  en_dash          | "\u{2013}" | true
  curly_apostrophe | "\u{2019}" | true
  soft_hyphen      | "\u{ad}"   | false
}

// A character that counts, and what two spellings of a name each put before it.
data Place { counted: Counted, one: List<Filler>, other: List<Filler> }

fn typed(run: [Filler]) -> Text { run.map(filler => filler.typed).join("") }

fn has_break(run: [Filler]) -> Bool { run.any(filler => filler.is_break) }

test "two spellings are alike just if they break the same digits apart" (
  places: List<Place>,
  ending: List<Filler>,
) {
  var one = "", other = "", are_alike = true
  for at, place in places {
    one.add(typed(place.one) + place.counted.typed)
    other.add(typed(place.other) + place.counted.typed)
    is_between_digits = at > 0 and places[at - 1].counted.is_digit and place.counted.is_digit
    if is_between_digits and has_break(place.one) != has_break(place.other) { are_alike = false }
    expect (key_of(one + typed(ending)) == key_of(other)) == are_alike
  }
}
