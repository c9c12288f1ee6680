#!/bin/sh
# Makes the largest packs with the built program, $PROGRAM, from a family of 16,818,516 graphs.
. "$(dirname "$0")/helpers.sh"

run 0 pack "$huge_start" --cards 100 --out day --remove C,K --seed 1 > printed
expect_same "$(ls day | wc -l)" 102
expect_same "$(grep -h '^target:' day/*.txt | sort -u | wc -l)" 100

# A pack is listed and its hard cards are solved by floods, so each checks the other's count.
for number in $(seq 100); do
  run 0 solve "day/card-$number.txt" > solution
  sed -n "s/^A shortest solution \(.*\):/Card $number \1./p" solution >> solved
  sed -nE 's/^ *([0-9]+\.) +([a-z]+ [A-P]).*/\1 \2/p' solution >> moves
done

expect_same "$(cat solved)" "$(head -100 printed)"
expect_same "$(sed -n 's/.*<figcaption>\([0-9][^<]*\)<.*/\1/p' day/answers.html)" "$(cat moves)"

# A seed has to keep choosing the same cards.
for number in $(seq 100); do tail -1 "day/card-$number.txt"; done > targets
expect_checksum '2135303408 17744' targets

# Four networks on three dots have no lone dot, and one of them is the start's own N-O-P.
run 2 pack "$huge_start" --cards 4 --out small --remove A,B,C,D,E,F,G,H,I,J,K,L,M 2> err
expect_same "$(cat err)" "rewire: can't make 4 cards from only 3 fit targets"
expect_same "$(ls -A | tr '\n' ' ')" 'day err moves printed solution solved targets '

# The hardest target is the costliest to include. It takes the last card's place, and no other's.
run 0 set "$huge_start" --remove C,K --seed 1 > puzzle
hardest=$(sed -n 's/^target: //p' puzzle)
run 0 pack "$huge_start" --cards 100 --out ours --remove C,K --seed 1 --include "$hardest" > printed
expect_same "$(sed -n 100,101p printed)" 'Card 100 takes 16 taps and 2 removals.
Your target is on card 100.'
expect_same "$(tail -1 ours/card-100.txt)" "target: $hardest"

# Every card's file names it too. Apart from that, the other 99 are as they were.
expect_same "$(grep -lF -- "--seed 1 --include \"$hardest\"." ours/*.txt | wc -l)" 100
sed -i "1s/ --include \"$hardest\"//" ours/*.txt
expect_same "$(diff -rq day ours | cut -d ' ' -f 2 | LC_ALL=C sort | tr '\n' ' ')" \
  'day/answers.html day/card-100.txt day/cards.html '

run 2 pack "$huge_start" --cards 1 --out ring --include "$ring" 2> err
expect_same "$(grep -c unreachable err)" 1
