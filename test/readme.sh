#!/bin/sh
# Runs each whole program in README.md just as it's printed, in a project that imports the
# package, and checks that it prints the text below it.
set -eu

package=$(pwd)
work=$(mktemp -d)
trap 'rm -rf "$work"' EXIT
cd "$work"

awk '
  /^```stet$/ { file = "example" (++n) ".stet"; next }
  /^```text$/ { file = "example" n ".txt"; next }
  /^```$/ { file = "" }
  file != "" { print >file }
' "$package/README.md"

stet new user tool empty >/dev/null
cd user
stet add "$package" pixel/emblems >../added.txt 2>&1 || { cat ../added.txt; exit 1; }
rm -f src/main.tests

programs=$(grep -l '^fn main' ../example*.stet)
for program in $programs; do
  cp "$program" src/main.stet
  stet run src/main.stet >../printed.txt
  # README.md leaves out the spaces at the end of a picture's rows.
  sed 's/ *$//' ../printed.txt | diff "${program%.stet}.txt" -
done
