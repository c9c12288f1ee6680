#!/bin/sh
# Makes two packs with the built program, $PROGRAM, in which every card has a costly tie to break.
# Each checksum is of the files that were saved when every card was solved by itself.
set -eu

# README.md allows 12 s on four cores. Processor time on one isn't upset by what else is running.
export STET_CORES=1 LC_ALL=C
ulimit -t 48

check() {
  start=$1 folder=$2 expected_sum=$3
  "$PROGRAM" pack "$start" --cards 100 --taps 16 --remove A,B --out "$folder" --seed 1 > printed ||
    { echo "the $folder pack failed or ran out of time"; exit 1; }

  sum=$(cat "$folder"/* | cksum | cut -d ' ' -f 1)
  [ "$sum" = "$expected_sum" ] || { echo "the $folder pack's files changed"; exit 1; }
}

check 'A-B-C-D-E-F-G-H-I-J-K-L-M-N-O-P A-O D-H I-M' sparse 176824547
check 'A-B A-F A-J A-N A-O B-C B-I C-D C-G C-K D-E D-F D-O E-F E-I E-J E-M E-O F-G F-L F-M F-N G-H
G-I H-I H-K H-L H-M H-O I-J J-K K-L L-M M-N M-O N-O O-P' dense 539726291
