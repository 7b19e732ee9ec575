#!/bin/sh
# Runs README.md's examples, and checks that they print what it says. It starts in an empty folder.
set -eu

project=$(dirname "$0")/..
readme=$project/README.md

# Prints README.md's fenced block in the given language.
fenced() { awk -v start='```'"$1" '/^```/ { is_code = ($0 == start); next } is_code' "$readme"; }

# The library example goes in a project of its own, as README.md says.
stet new caller tool empty > /dev/null
cd caller
stet add "$project" local/appeals
fenced stet > src/main.stet
sed -n 's/.*prints `\([^`]*\)`.*/\1/p' "$readme" > promised
[ -s promised ] || { echo "README.md doesn't say what its library example prints"; exit 1; }
stet run src/main.stet > printed
diff promised printed

# The first case is the file that its command names, and its whole statement is shown.
example=$project/$(sed -n 's|^    tmp/main \(examples/small.json\)$|\1|p' "$readme")
fenced json | diff - "$example"
"$PROGRAM" "$example" > statement
fenced text | diff - statement

# The example of several decisions runs as shown, and its statement ends with the quoted table.
example=$(sed -n 's|^    tmp/main \(examples/settlement.json\)$|\1|p' "$readme")
awk '/^    Refunds by decision/ { is_quoted = 1 } /^$/ { is_quoted = 0 } is_quoted' "$readme" > quoted
[ -s quoted ] || { echo "README.md doesn't quote a table of decisions"; exit 1; }
"$PROGRAM" "$project/$example" | sed -n '/^Refunds by decision/,$s/^/    /p' | diff quoted -

# So does the example of a freeze, with the quoted values and both of the refunds that are given.
example=$project/$(sed -n 's|^    tmp/main \(examples/freeze.json\)$|\1|p' "$readme")
sed -n '/^    Taxable value$/,/^$/s/^    //p' "$readme" > quoted
"$PROGRAM" "$example" > statement
sed -n '/^Taxable value$/,/^$/p' statement | sed '/^$/d' | diff quoted -

refund_in() { sed -n '1s/^The refund is \(.*\)\.$/\1/p' "$1"; }
sed 's/"freeze_years": 2/"freeze_years": 0/' "$example" | "$PROGRAM" > unfrozen
grep -qF "The refund is $(refund_in statement)," "$readme"
grep -qF "would be $(refund_in unfrozen) without the freeze" "$readme"
