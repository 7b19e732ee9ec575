// Writes a report as plain text, for the owner to read.
import printf
import unicode
import ./amounts { Usd, Year }
import ./benefits { Benefit }
import ./bills { Bill, Saving }
import ./doubts { MissingBody, Payment, SetValue, SpannedSale }
import ./reports { RebuiltYear, Report }

pub fn statement(report: Report) -> Text {
  var sections: List<Text> = [
    summary(report),
    "Taxable value\n{value_table(report.years)}",
    "Refunds by year\n{year_table(report.years)}",
    "Refunds by taxing body\n{body_table(report)}",
  ]

  if report.decisions.size > 1 {
    sections.push("Refunds by decision\n{decision_table(report)}")
  }

  if not report.to_check.is_empty() { sections.push("To check\n{doubt_lines(report)}") }
  sections.join("\n")
}

fn summary(report: Report) -> Text {
  Saving { refund, unpaid, too_old } = report.total
  var text = "The refund is ${money(refund)}.\n"
  if unpaid > 0 {
    text.add("Another ${money(unpaid)} comes off tax that hasn't been paid.\n")
  }

  if too_old > 0 {
    text.add("Another ${money(too_old)} is too old for a refund.\n")
  }

  "{text}{benefit_sentence(report.benefit)}\n"
}

fn benefit_sentence(benefit: Benefit) -> Text {
  match benefit {
    :never_began => "The appeal doesn't lower the taxable value in any year."
    :ends(ending) => "The benefit runs out in {ending.year}, when {cause_clause(ending.cause)}."
    :continues(standing) =>
      "The benefit hasn't run out: in {standing.year} the taxable value is still "
        + "${standing.gap.with_commas()} lower."
  }
}

table cause_clause(cause: benefits.Cause) -> Str {
  :sale         => "a sale resets the value"
  :market_value => "the corrected value reaches the market value"
  :rounding     => "falling prices round the last of it away"
}

fn value_table(years: [RebuiltYear]) -> Text {
  var rows: List<List<Text>> = [["Year", "Market", "Original", "Corrected", "Difference"]]
  for rebuilt in years {
    taxable = rebuilt.taxable_value
    dollars: List<Int> = [rebuilt.market_value, taxable.original, taxable.corrected, taxable.gap()]
    rows.push(["{rebuilt.year}"] + dollars.map(value => value.with_commas()))
  }

  aligned(rows, label_columns: 1)
}

fn year_table(years: [RebuiltYear]) -> Text {
  var rows: List<List<Text>> = [
    ["Year", "Body", "Original tax", "Corrected tax", "Paid", "Refund", "Unpaid", "Too old"],
  ]
  for rebuilt in years {
    year = "{rebuilt.year}"
    for bill in rebuilt.bills {
      taxes: List<Text> = [money(bill.original_tax), money(bill.corrected_tax), money(bill.paid)]
      rows.append(body_rows([year], bill.body, taxes + saving_cells(bill.saving)))
    }

    rows.push([year, "Total", "", "", ""] + saving_cells(rebuilt.total))
  }

  aligned(rows, label_columns: 2)
}

fn body_table(report: Report) -> Text {
  var rows: List<List<Text>> = [["Body", "Refund", "Unpaid", "Too old"]]
  for body, total in report.bodies { rows.append(body_rows([], body, saving_cells(total))) }
  rows.push(["Total"] + saving_cells(report.total))
  aligned(rows, label_columns: 1)
}

fn decision_table(report: Report) -> Text {
  var rows: List<List<Text>> = [["Year", "Runs out", "Refund", "Unpaid", "Too old"]]
  for share in report.decisions {
    rows.push(["{share.year}", runs_out(share.benefit)] + saving_cells(share.saving))
  }

  rows.push(["Total", ""] + saving_cells(report.total))
  aligned(rows, label_columns: 2)
}

fn runs_out(benefit: Benefit) -> Text {
  match benefit {
    :never_began => "never began"
    :ends(ending) => "{ending.year}"
    :continues(_) => "not yet"
  }
}

// Every row is padded to its table's widest, so one long name mustn't make a wide row.
const name_chars_per_row = 80

// Returns a body's row, and then any rows that it takes to finish a long name. No name is empty.
fn body_rows(before: [Text], name: Str, after: [Text]) -> List<List<Text>> {
  var rows = List<List<Text>>()
  for characters in name.char_list().chunks(name_chars_per_row) {
    var piece = ""
    for character in characters { piece.push_char(character) }
    rows.push(
      if rows.is_empty() { before + [piece] + after } else { before.map(_ => "") + [piece] }
    )
  }

  rows
}

fn doubt_lines(report: Report) -> Text {
  pointed_out = bills_pointed_out(report.years)
  var text = ""
  for doubt in report.to_check {
    text.add(match doubt {
      :refund_spans_sale(sale) => spanned_sale_line(sale)
      :set_value_not_used(unused) => set_value_line(unused, report.years)
      :paid_as_corrected(payment) => {
        remark = "its corrected tax, so this saving may already have been given"
        payment_line(payment.year, bill_for(payment, pointed_out), remark)
      }
      :payment_differs(payment) => {
        bill = bill_for(payment, pointed_out)
        remark = "but its original tax works out to ${money(bill.original_tax)}"
        payment_line(payment.year, bill, remark)
      }
      :no_levies(each) => "{each.year}: the taxable value is lower, but no levies were given.\n"
      :year_not_given(each) => not_given_line(each.year, report.benefit)
      :missing_body(missing) => missing_body_line(missing)
    })
  }

  text
}

fn spanned_sale_line(sale: SpannedSale) -> Text {
  "{sale.year}: ${money(sale.refund_before)} of the refund is from before this year's sale, "
    + "and may be another owner's.\n"
}

fn set_value_line(unused: SetValue, years: [RebuiltYear]) -> Text {
  rebuilt = years.first_where(each => each.year == unused.year)
    else panic("a decision that's pointed out has a year")
  "{unused.year}: the decision sets the taxable value at ${unused.set_value.with_commas()}, "
    + "but it's already ${rebuilt.taxable_value.corrected.with_commas()}.\n"
}

// The bills whose payments are under "To check", whether they differ or were paid as corrected. A
// year may have too many bills to search them for each payment.
fn bills_pointed_out(years: [RebuiltYear]) -> Map<Payment, Bill> {
  var found = Map<Payment, Bill>()
  for rebuilt in years {
    for bill in rebuilt.bills {
      if bill.was_paid_original_tax() { continue }
      found[Payment { year: rebuilt.year, body: bill.body }] = bill
    }
  }

  found
}

fn bill_for(payment: Payment, pointed_out: Map<Payment, Bill>) -> read Bill {
  pointed_out.get(payment) else panic("a payment that's pointed out has a bill")
}

fn payment_line(year: Year, bill: Bill, remark: Str) -> Text {
  "{year}: {printf.replace_control_chars(bill.body)} was paid ${money(bill.paid)}, {remark}.\n"
}

// If the last year has no gap, only a freeze that's still running asks for more.
fn not_given_line(year: Year, benefit: Benefit) -> Text {
  reason = if benefit is :continues(_) {
    "the benefit may have lasted"
  } else {
    "the freeze may lower the value"
  }

  "{year}: {reason}, but this year wasn't given.\n"
}

fn missing_body_line(missing: MissingBody) -> Text {
  start = "{missing.year}: no levy was given for {printf.replace_control_chars(missing.body)}"
  match missing.later_years {
    0 => "{start}.\n"
    1 => "{start}, nor in 1 later year.\n"
    else => "{start}, nor in {missing.later_years} later years.\n"
  }
}

fn saving_cells(saving: Saving) -> List<Text> {
  [money(saving.refund), money(saving.unpaid), money(saving.too_old)]
}

fn money(amount: Usd) -> Text { amount.text().with_commas() }

// Labels go on the left, and the numbers after them on the right.
fn aligned(rows: [List<Text>], label_columns: Size) -> Text {
  require not rows.is_empty()

  alignments = List<unicode.Align>.filled_by(rows[0].size, column => if column < label_columns {
    :left
  } else {
    :right
  })

  unicode.format_table(rows, alignments)
}
