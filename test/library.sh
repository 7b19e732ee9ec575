#!/bin/sh
# Adds the library to a program in a project of its own, as a user would, and calls it from there.
# It starts in an empty folder.
set -eu

project=$(dirname "$0")/..
stet new caller tool empty > /dev/null
cd caller
stet add "$project" local/appeals

cp "$project/examples/house.json" src/
cat > src/main.stet <<'END'
import json
import local/appeals

const house: Str = embed "house.json"

fn main() {
  Console.print("{appeals.rebuild(json.decode_strict<appeals.Case>(house)).total.refund}")
}
END

stet run src/main.stet > printed
echo 2092.35 | diff - printed
