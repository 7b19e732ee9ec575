#!/bin/sh
# Runs the built program, $PROGRAM, on a case with every year that there can be, and checks its
# exit codes. It starts in an empty folder.
set -eu

# Runs a command, saves what it prints in the files out and err, and checks its exit code.
expect_exit() {
  expected_code=$1
  shift
  code=0
  "$@" > out 2> err || code=$?
  if [ "$code" != "$expected_code" ]; then
    echo "$*: expected exit code $expected_code, but got $code: $(cat err)"
    exit 1
  fi
}

expect_text() {
  grep -qF -- "$2" "$1" || { echo "expected '$2' in $1, but got: $(head "$1")"; exit 1; }
}

# The value never rises, so each of 20 bodies saves $1,000 in each of 9,999 years.
awk 'BEGIN {
  print "{\"rules\": {\"cap_percent\": 0, \"refund_years\": 9},"
  print "\"appeal\": {\"year\": 1, \"claim_year\": 9999,"
  print "\"original_taxable_value\": 400000, \"corrected_market_value\": 300000}, \"years\": ["
  for (year = 1; year <= 9999; year++) {
    printf "%s{\"year\": %d, \"market_value\": 400000, \"levies\": [", (year > 1 ? "," : ""), year
    for (body = 1; body <= 20; body++)
      printf "%s{\"body\": \"b%d\", \"mills\": 10, \"paid\": 4000}", (body > 1 ? "," : ""), body
    print "]}"
  }
  print "]}"
}' > long.json

expect_exit 0 "$PROGRAM" long.json
expect_text out 'The refund is $200,000.00.'
expect_text out 'Another $199,780,000.00 is too old for a refund.'
expect_text out 'in 9999 the taxable value is still $100,000 lower.'

expect_exit 0 "$PROGRAM" --json < long.json
expect_text out '"refund": 200000.00'

# One levy's name has 2,000 digits. If every row were padded to it, there'd be 400 MB of them.
sed "4s/\"b1\"/\"$(printf '%02000d' 0)\"/" long.json > wide.json
size=$("$PROGRAM" wide.json | wc -c)
[ "$size" -lt 50000000 ] || { echo "one long name made a statement of $size bytes"; exit 1; }

# Each levy is from a body of its own, so 199,980 bodies are each missing from 9,998 years.
awk '{ gsub(/"body": "b/, "&" NR "-"); sub(/"refund_years": 9/, "&999"); print }' long.json > sparse.json
expect_exit 0 "$PROGRAM" sparse.json
expect_text out '2: no levy was given for b4-1, nor in 9997 later years.'
count=$(grep -c 'no levy was given' out)
[ "$count" = 199980 ] || { echo "expected 199980 missing bodies, but got $count"; exit 1; }

# Gives a decision to each year from 2 to $1, for $100 less than the one before. Year 1 is on line 4.
with_decisions() {
  awk -v last="$1" 'NR >= 5 && NR <= last + 3 {
    sub(/"levies"/, "\"decision\": {\"corrected_market_value\": " (300400 - 100 * NR) "}, &")
  } { print }' long.json
}

with_decisions 101 > decided.json
expect_exit 0 "$PROGRAM" decided.json
expect_text out 'The refund is $220,000.00.'
expect_text out '101    not yet       200.00    0.00      197,780.00'

# With a cap of 3%, a freeze holds the values just as still, until it ends.
with_freeze() {
  sed -e 's/"cap_percent": 0/"cap_percent": 3/' -e "s/\"claim_year\"/\"freeze_years\": $1, &/" decided.json
}

mv out unfrozen
with_freeze 9999 > frozen.json
expect_exit 0 "$PROGRAM" frozen.json
cmp unfrozen out

with_freeze 9997 > thawed.json
expect_exit 0 "$PROGRAM" thawed.json
expect_text out 'in 9999 the taxable value is still $101,300 lower.'

# The house is sold in each of 9,998 years, and won again in the last. The years between save nothing.
awk '{ sub(/"refund_years": 9/, "&999") }
  NR >= 5 { sub(/"levies"/, "\"sale\": \"resetting\", &") }
  NR == 10002 { sub(/"levies"/, "\"decision\": {\"corrected_market_value\": 300000}, &") }
  { print }' long.json > sold.json
expect_exit 0 "$PROGRAM" sold.json
count=$(grep -cF ': $20,000.00 of the refund is from before' out)
[ "$count" = 9998 ] || { echo "expected 9998 sales, but got $count"; exit 1; }

# Every bill was reissued, and paid.
sed 's/"paid": 4000/"paid": 3000/g' long.json > reissued.json
expect_exit 0 "$PROGRAM" reissued.json
count=$(grep -cF 'was paid $3,000.00, its corrected tax' out)
[ "$count" = 199980 ] || { echo "expected 199980 reissued bills, but got $count"; exit 1; }

# Only the first year of the longest freeze is given, and it has no gap.
head -n 4 frozen.json | sed -e 's/300000/400000/' -e 's/"refund_years": 9/&999/' > stopped.json
echo ']}' >> stopped.json
expect_exit 0 "$PROGRAM" stopped.json
count=$(grep -cF 'the freeze may lower the value' out)
[ "$count" = 9998 ] || { echo "expected 9998 years not given, but got $count"; exit 1; }

with_decisions 102 > too_many.json
expect_exit 1 "$PROGRAM" too_many.json
expect_text err 'the decision in 102 is one too many: a case may have 100 after the appeal'

echo '{}' > empty.json
expect_exit 1 "$PROGRAM" empty.json
expect_text err '"rules": is needed'

expect_exit 2 "$PROGRAM" missing.json
expect_text err 'no such file or folder'

expect_exit 2 "$PROGRAM" --jsno
expect_text err 'unknown option --jsno'

expect_exit 0 "$PROGRAM" --help
expect_text out usage

# Standard output is open only for reading, so every write to it fails.
without_output() { "$PROGRAM" "$@" 1< /dev/null; }

# The reader leaves after one line, long before the end of the statement.
with_output_cut_short() {
  { status=0; "$PROGRAM" "$@" || status=$?; echo "$status" > status; } | head -n 1
  return "$(cat status)"
}

# A short report fits in a buffer, where its loss would be easiest to miss.
house=$(dirname "$0")/../examples/house.json
expect_exit 3 without_output "$house"
expect_text err 'refund: output was lost'

expect_exit 3 without_output --json "$house"
expect_text err 'refund: output was lost'

expect_exit 3 with_output_cut_short long.json
expect_text out 'The refund is $200,000.00.'
expect_text err 'refund: output was lost'

expect_exit 3 without_output --help
expect_text err 'refund: output was lost'
