#!/bin/sh
# Runs README.md's examples, and checks that they print what it says. It starts in an empty folder.
set -eu

project=$(dirname "$0")/..
readme=$project/README.md

# The library example goes in a project of its own, as README.md says.
stet new caller tool empty > /dev/null
cd caller
stet add "$project" local/appeals
awk '/^```/ { is_code = ($0 == "```stet"); next } is_code' "$readme" > src/main.stet
sed -n 's/.*prints `\([^`]*\)`.*/\1/p' "$readme" > promised
[ -s promised ] || { echo "README.md doesn't say what its library example prints"; exit 1; }
stet run src/main.stet > printed
diff promised printed

# The quoted start of the statement is its first paragraph.
sed -n '/^    The refund is/,/^$/s/^    //p' "$readme" > promised
"$PROGRAM" "$project/examples/house.json" > statement
sed '/^$/,$d' statement | diff promised -

# The example of several decisions runs as shown, and its statement ends with the quoted table.
example=$(sed -n 's|^    tmp/main \(examples/settlement.json\)$|\1|p' "$readme")
awk '/^    Refunds by decision/ { is_quoted = 1 } /^$/ { is_quoted = 0 } is_quoted' "$readme" > quoted
[ -s quoted ] || { echo "README.md doesn't quote a table of decisions"; exit 1; }
"$PROGRAM" "$project/$example" | sed -n '/^Refunds by decision/,$s/^/    /p' | diff quoted -

# So does the example of a freeze, with the quoted values and both of the refunds that are given.
example=$project/$(sed -n 's|^    tmp/main \(examples/freeze.json\)$|\1|p' "$readme")
sed -n '/^    Taxable value$/,/^$/s/^    //p' "$readme" > quoted
"$PROGRAM" "$example" > statement
sed -n '/^Taxable value$/,/^$/p' statement | sed '/^$/d' | diff quoted -

refund_in() { sed -n '1s/^The refund is \(.*\)\.$/\1/p' "$1"; }
sed 's/"freeze_years": 2/"freeze_years": 0/' "$example" | "$PROGRAM" > unfrozen
grep -qF "The refund is $(refund_in statement)," "$readme"
grep -qF "would be $(refund_in unfrozen) without the freeze" "$readme"
