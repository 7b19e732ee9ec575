// The claims about names rely on key_of, so these tests say what it has to do.

// Each is a way that a name changes as it's typed, or copied from a bill, a PDF or a web page.
table Slip        | from: Str | to: Str {
  capitals        | "Scho"    | "SCHO"
  capital_accent  | "ñ"       | "Ñ"
  split_accent    | "ñ"       | "n\u{303}"
  space_before    | "Ca"      | " Ca"
  space_after     | "12"      | "12 "
  line_end        | "12"      | "12\r\n"
  double_space    | " "       | "  "
  tab             | " "       | "\t"
  no_break_space  | " "       | "\u{a0}"
  soft_hyphen     | "ol"      | "o\u{ad}l"
  direction_mark  | "12"      | "\u{200e}12"
  byte_order_mark | "Ca"      | "\u{feff}Ca"
  zero_width      | " "       | " \u{200b} "
}

const name = "Cañon School 12"

fn after_slips(slips: [Slip]) -> Text {
  var spelled: Text = name
  for slip in slips { spelled = spelled.replace_first(slip.from, slip.to) }
  spelled
}

test "each slip changes a name, but not its key" {
  spelled = after_slips([each(Slip.all)])
  expect spelled != name
  expect key_of(spelled) == key_of(name)
}

test "no run of slips changes a name's key" (slips: List<Slip>) {
  expect key_of(after_slips(slips)) == key_of(name)
}

test "names that read differently have different keys" {
  other = each("Canon School 12", "Cañon School 1", "Cañon School 1 2", "Cañon School 1-2", "Cañon")
  expect key_of(other) != key_of(name)
  expect key_of("市") != key_of("県")
}
