#!/bin/sh
# Runs the checks that need thousands of members, and so an optimized build.
set -eu

work=$(mktemp -d)
trap 'rm -rf "$work"' EXIT
stet build bench/main.stet -o "$work/large_rosters"
"$work/large_rosters"
