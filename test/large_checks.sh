#!/bin/sh
# Runs the checks that need a real clock or a very large input, and so an optimized build.
set -eu

work=$(mktemp -d)
trap 'rm -rf "$work"' EXIT
stet build large_checks/main.stet -o "$work/large_checks"
"$work/large_checks"
