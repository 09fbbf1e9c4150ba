#!/bin/sh
# Adds the package to a new program, as a user would. They should be warned of nothing, and be able
# to prove that their own calls always end, and pass only numbers that are in range.
set -eu

package=$(pwd)
work=$(mktemp -d)
trap 'rm -rf "$work"' EXIT
cd "$work"
stet new user tool empty >/dev/null
cd user

stet add "$package" pixel/emblems >../added.txt 2>&1 || { cat ../added.txt; exit 1; }
if grep -E 'panic|unproved|terminate' ../added.txt; then exit 1; fi

rm -f src/main.tests
cat >src/main.stet <<'END'
must only panic explicitly
must terminate

import pixel/emblems { Roster, Template }

fn main() {
  n = Env.args().size
  fill = emblems.Percent.of(n) else return
  template = Template.parse("?#?\n???", [:left_right])
  child = template.grow(seed: 1).breed(template.grow(seed: 2), seed: 3)
  Console.print("{template.restore(child.body_cells())}")
  for member in template.grow_set(count: 8, min_distance: 1, seed: 1, fill: fill) {
    Console.print("{member.distance(child)}")
  }

  var roster = Roster.start(template, min_distance: 1)
  roster.admit(child)
  Console.print("{roster.retire(child)} {roster.grow(count: 1, seed: 1, fill: fill).size}")
  Console.print("{roster.breed_litter(child, child, count: 2, seed: 1).size}")

  min_size = Size.of(n - 1) else return
  Console.print("{template.grow(1, min_size: min_size).breed(child, 2, min_size: min_size)}")
}
END
stet prove --thorough

# Without its check, the same program is refused.
sed 's/fill = .*/fill = n/' src/main.stet >../unchecked.stet
mv ../unchecked.stet src/main.stet
if stet prove >../unchecked.txt 2>&1; then exit 1; fi
grep 'src/main.stet:.*unproved.*Percent' ../unchecked.txt
