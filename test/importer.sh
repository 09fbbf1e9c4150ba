#!/bin/sh
# Adds the package to a new program, as a user would. They should be warned of nothing, and be able
# to prove that their own calls always end.
set -eu

package=$(pwd)
work=$(mktemp -d)
trap 'rm -rf "$work"' EXIT
cd "$work"
stet new user tool empty >/dev/null
cd user

stet add "$package" pixel/emblems >../added.txt 2>&1 || { cat ../added.txt; exit 1; }
if grep -E 'panic|unproved|terminate' ../added.txt; then exit 1; fi

rm -f src/main.tests
cat >src/main.stet <<'END'
must terminate

import pixel/emblems { Template }

fn main() {
  template = Template.parse("?#?\n???", [:left_right])
  child = template.grow(seed: 1).breed(template.grow(seed: 2), seed: 3)
  Console.print("{template.restore(child.body_cells())}")
  for member in template.grow_set(count: 8, min_distance: 1, seed: 1) {
    Console.print("{member.distance(child)}")
  }
}
END
stet prove --thorough
