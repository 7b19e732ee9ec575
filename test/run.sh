#!/bin/sh
# Runs the built program, $PROGRAM, on a case with every year that there can be, and checks its
# exit codes. It starts in an empty folder.
set -eu

# Runs a command, saves what it prints in the files out and err, and checks its exit code.
expect_exit() {
  expected_code=$1
  shift
  code=0
  "$@" > out 2> err || code=$?
  if [ "$code" != "$expected_code" ]; then
    echo "$*: expected exit code $expected_code, but got $code: $(cat err)"
    exit 1
  fi
}

expect_text() {
  grep -qF -- "$2" "$1" || { echo "expected '$2' in $1, but got: $(head "$1")"; exit 1; }
}

expect_lines() {
  count=$(grep -cF -- "$2" out) || true
  [ "$count" = "$1" ] || { echo "expected $1 lines with '$2', but got $count"; exit 1; }
}

# Prints an appeal of the year 1 that's claimed in 9999, of a house that's assessed at $400,000 in
# every year. Each year has 20 levies of 10 mills. An argument NAME=VALUE changes a setting.
make_case() {
  awk 'BEGIN {
    last_year = 9999
    cap = 0
    refund_years = 9
    corrected = 300000
    freeze = 0
    paid = 4000

    # Each year from first_decided to last_decided has a decision. The first is for `decided`
    # dollars, and each other is for $100 less than the one before.
    first_decided = 0
    last_decided = 0
    decided = 299900

    sold_each_year = 0        # if 1, each year after the first has a resetting sale
    new_bodies_each_year = 0  # if 1, no body has more than one levy
    first_name = ""           # another name for the first levy of the year 1
  }

  function name_of(year, body) {
    if (first_name != "" && year == 1 && body == 1) return first_name
    return new_bodies_each_year ? "b" year "-" body : "b" body
  }

  END {
    printf "{\"rules\": {\"cap_percent\": %d, \"refund_years\": %d},\n", cap, refund_years
    printf "\"appeal\": {\"year\": 1, \"claim_year\": 9999, \"original_taxable_value\": 400000, "
    if (freeze) printf "\"freeze_years\": %d, ", freeze
    printf "\"corrected_market_value\": %d}, \"years\": [\n", corrected
    for (year = 1; year <= last_year; year++) {
      printf "%s{\"year\": %d, \"market_value\": 400000, ", (year > 1 ? "," : ""), year
      if (sold_each_year && year > 1) printf "\"sale\": \"resetting\", "
      if (first_decided <= year && year <= last_decided)
        printf "\"decision\": {\"corrected_market_value\": %d}, ", decided - 100 * (year - first_decided)
      printf "\"levies\": ["
      for (body = 1; body <= 20; body++)
        printf "%s{\"body\": \"%s\", \"mills\": 10, \"paid\": %d}", (body > 1 ? "," : ""), name_of(year, body), paid
      print "]}"
    }
    print "]}"
  }' "$@" /dev/null
}

# The value never rises, so each of 20 bodies saves $1,000 in each of 9,999 years.
make_case > long.json
expect_exit 0 "$PROGRAM" long.json
expect_text out 'The refund is $200,000.00.'
expect_text out 'Another $199,780,000.00 is too old for a refund.'
expect_text out 'in 9999 the taxable value is still $100,000 lower.'

expect_exit 0 "$PROGRAM" --json < long.json
expect_text out '"refund": 200000.00'

# One levy's name has 2,000 digits. If every row were padded to it, there'd be 400 MB of them.
make_case first_name="$(printf '%02000d' 0)" > wide.json
size=$("$PROGRAM" wide.json | wc -c)
[ "$size" -lt 50000000 ] || { echo "one long name made a statement of $size bytes"; exit 1; }

# Each levy is from a body of its own, so 199,980 bodies are each missing from 9,998 years.
make_case new_bodies_each_year=1 refund_years=9999 > sparse.json
expect_exit 0 "$PROGRAM" sparse.json
expect_text out '2: no levy was given for b1-1, nor in 9997 later years.'
expect_lines 199980 'no levy was given'

# There are as many later decisions as there may be, and then one more.
make_case first_decided=2 last_decided=101 > decided.json
expect_exit 0 "$PROGRAM" decided.json
expect_text out 'The refund is $220,000.00.'
expect_text out '101    not yet       200.00    0.00      197,780.00'
mv out unfrozen

make_case first_decided=2 last_decided=102 > too_many.json
expect_exit 1 "$PROGRAM" too_many.json
expect_text err 'the decision in 102 is one too many: a case may have 100 after the appeal'

# With a cap of 3%, a freeze holds the values just as still, until it ends.
make_case first_decided=2 last_decided=101 cap=3 freeze=9999 > frozen.json
expect_exit 0 "$PROGRAM" frozen.json
cmp unfrozen out

make_case first_decided=2 last_decided=101 cap=3 freeze=9997 > thawed.json
expect_exit 0 "$PROGRAM" thawed.json
expect_text out 'in 9999 the taxable value is still $101,300 lower.'

# The house is sold in each of 9,998 years, and won again in the last. The years between save nothing.
make_case sold_each_year=1 first_decided=9999 last_decided=9999 decided=300000 refund_years=9999 > sold.json
expect_exit 0 "$PROGRAM" sold.json
expect_lines 9998 ': $20,000.00 of the refund is from before'

# Every bill was reissued, and paid.
make_case paid=3000 > reissued.json
expect_exit 0 "$PROGRAM" reissued.json
expect_lines 199980 'was paid $3,000.00, its corrected tax'

# Only the first year of the longest freeze is given, and it has no gap.
make_case last_year=1 corrected=400000 cap=3 freeze=9999 refund_years=9999 > stopped.json
expect_exit 0 "$PROGRAM" stopped.json
expect_lines 9998 'the freeze may lower the value'

echo '{}' > empty.json
expect_exit 1 "$PROGRAM" empty.json
expect_text err '"rules": is needed'

expect_exit 2 "$PROGRAM" missing.json
expect_text err 'no such file or folder'

expect_exit 2 "$PROGRAM" --jsno
expect_text err 'unknown option --jsno'

expect_exit 0 "$PROGRAM" --help
expect_text out usage

# Standard output is open only for reading, so every write to it fails.
without_output() { "$PROGRAM" "$@" 1< /dev/null; }

# The reader leaves after one line, long before the end of the statement.
with_output_cut_short() {
  { status=0; "$PROGRAM" "$@" || status=$?; echo "$status" > status; } | head -n 1
  return "$(cat status)"
}

# A short report fits in a buffer, where its loss would be easiest to miss.
house=$(dirname "$0")/../examples/house.json
expect_exit 3 without_output "$house"
expect_text err 'refund: output was lost'

expect_exit 3 without_output --json "$house"
expect_text err 'refund: output was lost'

expect_exit 3 with_output_cut_short long.json
expect_text out 'The refund is $200,000.00.'
expect_text err 'refund: output was lost'

expect_exit 3 without_output --help
expect_text err 'refund: output was lost'
