// Writes a report as plain text, for the owner to read.
import printf
import unicode
import ./amounts { Usd }
import ./benefits { Benefit }
import ./bills { Saving }
import ./cases { Case }
import ./reports { RebuiltYear, Report }

pub fn statement(case: Case, report: Report) -> Text {
  var sections: List<Text> = [
    summary(report),
    "Taxable value\n{value_table(report.years)}",
    "Refunds by year\n{year_table(report.years)}",
    "Refunds by taxing body\n{body_table(report)}",
  ]

  doubts = report.years.flat_map(rebuilt => things_to_check(rebuilt))
    + years_left_out(case, report.benefit)
  if not doubts.is_empty() { sections.push("To check\n{doubts.join("")}") }
  sections.join("\n")
}

fn summary(report: Report) -> Text {
  Saving { refund, unpaid, too_old } = report.total
  var text = "The refund is ${money(refund)}.\n"
  if unpaid > 0 {
    text.add("Another ${money(unpaid)} comes off tax that hasn't been paid.\n")
  }

  if too_old > 0 {
    text.add("Another ${money(too_old)} is too old for a refund.\n")
  }

  "{text}{benefit_sentence(report.benefit)}\n"
}

fn benefit_sentence(benefit: Benefit) -> Text {
  match benefit {
    :never_began => "The appeal doesn't lower the taxable value in any year."
    :ends(ending) => "The benefit runs out in {ending.year}, when {cause_clause(ending.cause)}."
    :continues(standing) =>
      "The benefit hasn't run out: in {standing.year} the taxable value is still "
        + "${standing.gap.with_commas()} lower."
  }
}

table cause_clause(cause: benefits.Cause) -> Str {
  :sale         => "a sale resets the value"
  :market_value => "the corrected value reaches the market value"
  :rounding     => "falling prices round the last of it away"
}

fn value_table(years: [RebuiltYear]) -> Text {
  var rows: List<List<Text>> = [["Year", "Market", "Original", "Corrected", "Difference"]]
  for rebuilt in years {
    taxable = rebuilt.taxable_value
    dollars: List<Int> = [rebuilt.market_value, taxable.original, taxable.corrected, taxable.gap()]
    rows.push(["{rebuilt.year}"] + dollars.map(value => value.with_commas()))
  }

  aligned(rows, label_columns: 1)
}

fn year_table(years: [RebuiltYear]) -> Text {
  var rows: List<List<Text>> = [
    ["Year", "Body", "Original tax", "Corrected tax", "Paid", "Refund", "Unpaid", "Too old"],
  ]
  for rebuilt in years {
    year = "{rebuilt.year}"
    for bill in rebuilt.bills {
      taxes: List<Text> = [money(bill.original_tax), money(bill.corrected_tax), money(bill.paid)]
      rows.append(body_rows([year], bill.body, taxes + saving_cells(bill.saving)))
    }

    rows.push([year, "Total", "", "", ""] + saving_cells(rebuilt.total))
  }

  aligned(rows, label_columns: 2)
}

fn body_table(report: Report) -> Text {
  var rows: List<List<Text>> = [["Body", "Refund", "Unpaid", "Too old"]]
  for body, total in report.bodies { rows.append(body_rows([], body, saving_cells(total))) }
  rows.push(["Total"] + saving_cells(report.total))
  aligned(rows, label_columns: 1)
}

// Every row is padded to its table's widest, so one long name mustn't make a wide row.
const name_chars_per_row = 80

// Returns a body's row, and then any rows that it takes to finish a long name. No name is empty.
fn body_rows(before: [Text], name: Str, after: [Text]) -> List<List<Text>> {
  var rows = List<List<Text>>()
  for characters in name.char_list().chunks(name_chars_per_row) {
    var piece = ""
    for character in characters { piece.push_char(character) }
    rows.push(
      if rows.is_empty() { before + [piece] + after } else { before.map(_ => "") + [piece] }
    )
  }

  rows
}

// Returns a line for each sign that the case is incomplete, or was entered wrongly.
fn things_to_check(rebuilt: RebuiltYear) -> List<Text> {
  if rebuilt.bills.is_empty() and rebuilt.is_refundable and rebuilt.taxable_value.gap() > 0 {
    return ["{rebuilt.year}: the taxable value is lower, but no levies were given.\n"]
  }

  rebuilt.bills.filter(bill => not bill.was_paid_as_rebuilt()).map(bill => {
    "{rebuilt.year}: {printf.replace_control_chars(bill.body)} was paid ${money(bill.paid)}, "
      + "but its original tax works out to ${money(bill.original_tax)}.\n"
  })
}

// Returns a line for each year that the claim covers, if the case stops short of it while there's
// still a benefit.
fn years_left_out(case: Case, benefit: Benefit) -> List<Text> {
  :continues(last) = benefit else return []
  var lines = List<Text>()
  for year in last.year + 1..=case.appeal.claim_year {
    if case.is_refundable(year) {
      lines.push("{year}: the benefit may have lasted, but this year wasn't given.\n")
    }
  }

  lines
}

fn saving_cells(saving: Saving) -> List<Text> {
  [money(saving.refund), money(saving.unpaid), money(saving.too_old)]
}

fn money(amount: Usd) -> Text { amount.text().with_commas() }

// Labels go on the left, and the numbers after them on the right.
fn aligned(rows: [List<Text>], label_columns: Size) -> Text {
  require not rows.is_empty()

  alignments = List<unicode.Align>.filled_by(rows[0].size, column => if column < label_columns {
    :left
  } else {
    :right
  })

  unicode.format_table(rows, alignments)
}
