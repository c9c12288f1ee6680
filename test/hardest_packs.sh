#!/bin/sh
# Makes two packs with the built program, $PROGRAM, in which every card has a costly tie to break.
# Each checksum is of the files that were saved when every card was solved by itself.
. "$(dirname "$0")/helpers.sh"

# This fixes the order of each folder's files.
export LC_ALL=C
limit_each_run_to_a_packs_time

check() {
  start=$1 folder=$2 files_sum=$3
  run 0 pack "$start" --cards 100 --taps 16 --remove A,B --out "$folder" --seed 1 > printed
  expect_checksum "$files_sum" "$folder"/*
}

check 'A-B-C-D-E-F-G-H-I-J-K-L-M-N-O-P A-O D-H I-M' sparse '176824547 8687572'
check 'A-B A-F A-J A-N A-O B-C B-I C-D C-G C-K D-E D-F D-O E-F E-I E-J E-M E-O F-G F-L F-M F-N G-H
G-I H-I H-K H-L H-M H-O I-J J-K K-L L-M M-N M-O N-O O-P' dense '539726291 10229120'
