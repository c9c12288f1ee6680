#!/bin/sh
# Runs README.md's examples with the built program, $PROGRAM, and checks that they print what it shows.
. "$(dirname "$0")/helpers.sh"

top=$(dirname "$0")/..
mkdir tmp
ln -s "$PROGRAM" tmp/rewire
ln -s "$top/puzzles" puzzles

# An example is indented, and goes from a line that starts with $ to the next paragraph.
awk '/^    \$ / { on = 1 } /^[^ ]/ { on = 0 } on && NF { print substr($0, 5) }' "$top/README.md" > shown
expect_text shown '$ tmp/rewire pack '

# One example is a dead end, so it's only what they print that's checked.
sed -n 's/^\$ //p' shown | while read -r command; do
  echo "\$ $command"
  sh -c "$command" 2>&1 | grep .
done > printed

diff shown printed
