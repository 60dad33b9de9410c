#!/bin/sh
# Runs each program in README.md from a new project, as a user would, and checks that it prints what
# its comments say.
set -e
package=$PWD
work=$(mktemp -d)
trap 'rm -rf "$work"' EXIT
cd "$work"

awk '/^```/ { file = /stet/ ? "block" ++count : ""; next } file { print > file }' "$package/README.md"
programs=$(grep -l '^fn main' block*)

stet new season tool empty
cd season
stet add "$package" scouting/calibrator
for program in $programs; do
  cp "../$program" src/main.stet
  sed -n 's|^ *Console.print.* // ||p' src/main.stet > ../expected
  stet run src/main.stet > ../printed
  diff ../expected ../printed
done
