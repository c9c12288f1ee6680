#!/bin/sh
# Draws starts of 16 dots, and checks that the built program, $PROGRAM, makes 100 of their hardest
# cards in the time that README.md gives. slow/pack_times.sh passes it more draws than it makes alone.
. "$(dirname "$0")/helpers.sh"

limit_each_run_to_a_packs_time

# Prints a start whose last few dots have one link each, and whose others are linked at random. Each
# such dot halves the family. The generator is written out so that every awk draws the same.
random_start() {
  awk -v state="$1" -v ends="$2" '
    function below(n) { state = (state * 16807) % 2147483647; return int(state / 7) % n }
    function link(a, b) { printf "%c-%c ", 65 + a, 65 + b }
    BEGIN {
      for (a = 1; a < 16 - ends; a++) for (b = 0; b < a; b++) if (b == a - 1 || below(5) < 2) link(a, b)
      for (; a < 16; a++) link(a, below(16 - ends))
    }'
}

# Goes round the words after the number.
in_turn() {
  shift $((1 + $1 % ($# - 1)))
  echo "$1"
}

for draw in $(seq "${1:-1}" "${2:-6}"); do
  start=$(random_start "$draw" "$(in_turn "$draw" 0 1 1 4 2)")
  removed=$(in_turn "$draw" A,B,C,D,E,F A,B A,B,C A,B '' A A,B)
  run 0 set "$start" --remove "$removed" > puzzle
  most=$(sed -n 's/^# This takes \([0-9]*\).*/\1/p' puzzle)
  run 0 pack "$start" --cards 100 --taps "$((most - 1))-$most" --remove "$removed" --seed 1 \
    --out "day-$draw" > printed
done
