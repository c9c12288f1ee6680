#!/bin/sh
# Makes the largest packs with the built program, $PROGRAM, from a family of 16,818,516 graphs.
set -eu

start='A-B-C-D-E-F-G-H-I-J-K-L-M-N-O-P-A A-D-G-J-M-P-C-F-I-L-O-B-E-H-K-N-A A-F B-K C-M E-O'

expect_same() {
  [ "$1" = "$2" ] || { echo "expected '$2', but got '$1'"; exit 1; }
}

"$PROGRAM" pack "$start" --cards 100 --out day --remove C,K --seed 1 > printed
expect_same "$(ls day | wc -l)" 102
expect_same "$(grep -h '^target:' day/*.txt | sort -u | wc -l)" 100

# A pack is listed and its hard cards are solved by floods, so each checks the other's count.
for number in $(seq 100); do
  "$PROGRAM" solve "day/card-$number.txt" > solution
  sed -n "s/^A shortest solution \(.*\):/Card $number \1./p" solution >> solved
  sed -nE 's/^ *([0-9]+\.) +([a-z]+ [A-P]).*/\1 \2/p' solution >> moves
done

expect_same "$(cat solved)" "$(head -100 printed)"
expect_same "$(sed -n 's/.*<figcaption>\([0-9][^<]*\)<.*/\1/p' day/answers.html)" "$(cat moves)"

# A seed has to keep choosing the same cards.
expect_same "$(for number in $(seq 100); do tail -1 "day/card-$number.txt"; done | cksum)" '2135303408 17744'

# Four networks on three dots have no lone dot, and one of them is the start's own N-O-P.
code=0
"$PROGRAM" pack "$start" --cards 4 --out small --remove A,B,C,D,E,F,G,H,I,J,K,L,M 2> err || code=$?
expect_same "$code $(cat err)" "2 rewire: can't make 4 cards from only 3 fit targets"
expect_same "$(ls -A | tr '\n' ' ')" 'day err moves printed solution solved '

# The hardest target is the costliest to include. It takes the last card's place, and no other's.
hardest=$("$PROGRAM" set "$start" --remove C,K --seed 1 | sed -n 's/^target: //p')
"$PROGRAM" pack "$start" --cards 100 --out ours --remove C,K --seed 1 --include "$hardest" > printed
expect_same "$(sed -n 100,101p printed)" 'Card 100 takes 16 taps and 2 removals.
Your target is on card 100.'
expect_same "$(tail -1 ours/card-100.txt)" "target: $hardest"

# Every card's file names it too. Apart from that, the other 99 are as they were.
expect_same "$(grep -lF -- "--seed 1 --include \"$hardest\"." ours/*.txt | wc -l)" 100
sed -i "1s/ --include \"$hardest\"//" ours/*.txt
expect_same "$(diff -rq day ours | cut -d ' ' -f 2 | LC_ALL=C sort | tr '\n' ' ')" \
  'day/answers.html day/card-100.txt day/cards.html '

code=0
"$PROGRAM" pack "$start" --cards 1 --out ring --include "${start%% *}" 2> err || code=$?
expect_same "$code $(grep -c unreachable err)" '2 1'
