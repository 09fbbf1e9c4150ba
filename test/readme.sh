#!/bin/sh
# Runs each whole program in README.md just as it's printed, in a project that imports the
# package, and checks that it prints the text below it.
set -eu

package=$(pwd)
work=$(mktemp -d)
trap 'rm -rf "$work"' EXIT
cd "$work"

awk '
  /^```stet$/ { file = "example" (++n) ".stet"; next }
  /^```text$/ { file = "example" n ".txt"; next }
  /^```$/ { file = "" }
  file != "" { print >file }
' "$package/README.md"

stet new user tool empty >/dev/null
cd user
stet add "$package" pixel/emblems >../added.txt 2>&1 || { cat ../added.txt; exit 1; }
rm -f src/main.tests

programs=$(grep -l '^fn main' ../example*.stet)
for program in $programs; do
  cp "$program" src/main.stet
  stet run src/main.stet >../printed.txt
  # README.md leaves out the spaces at the end of a picture's rows.
  sed 's/ *$//' ../printed.txt | diff "${program%.stet}.txt" -
done

# The avatar program never runs out of room or retires anyone, so try its functions on that too.
cp "$(grep -l '^fn new_avatar' ../example*.stet)" src/main.stet
cat >src/main.tests <<'END'
test "users get avatars until there's no room, across a save and a load" {
  template = Template.parse("?#?")
  var roster = Roster.start(template, min_distance: 1)
  for user_id in 1..=3 { expect new_avatar(edit roster, user_id) is not none }
  expect roster.retire(roster.members[1])

  var loaded = load(template, save(roster))
  expect loaded == roster
  expect new_avatar(edit loaded, 4) is some(avatar) and loaded.members == roster.members + [avatar]
  expect new_avatar(edit loaded, 5) is none
}
END
stet test
