#!/bin/sh
# Runs each command of the built program, $PROGRAM, on networks of 16 dots with huge families.
# The first family's size and depth were worked out separately, by a plain search in C.
. "$(dirname "$0")/helpers.sh"

printf 'start: %s\ntarget: %s\n' "$huge_start" "$ring" > impossible
run 1 solve impossible > out
expect_text out 'all 16,818,516 networks'

# set only searches forward and solve searches from both ends, so each checks the other's count.
run 0 set "$huge_start" --seed 1 > hardest
expect_text hardest 'takes 16 taps.'
run 0 solve hardest > out
expect_text out 'takes 16 taps:'

run 0 set "$huge_start" --seed 1 --taps 10 --remove H > measured
run 0 solve measured > out
expect_text out 'takes 10 taps and 1 removal:'

# Following the hints finishes it in those 11 moves.
moves=
for _ in 1 2 3 4 5 6 7 8 9 10 11; do
  run 0 hint measured "$moves" > out
  expect_text out 'Next, '
  moves="$moves $(sed -n 's/^Next, \([a-z]* [A-P]\)\..*/\1/p' out)"
done

run 0 hint measured "$moves" > out
expect_text out 'Solved!'

# This is the costliest kind of tie: choosing among the hardest targets replays most of the family.
# The checksum is of what was printed when every search was a listing.
late_tie='A-B A-I A-L A-N A-O B-C B-D B-F B-J C-G C-L C-P D-I E-F E-H E-J E-K E-M F-G F-N F-O G-J
G-K G-M H-I H-L H-N I-J I-K J-L K-L K-N K-O M-P'
run 0 set "$late_tie" --seed 1 > hardest
run 0 solve hardest > out
expect_checksum '2375676127 3580' hardest out
