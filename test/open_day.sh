#!/bin/sh
# Prepares an open day's puzzles with the built program, $PROGRAM, from six networks of 16 dots.
# Each checksum is of what was printed when every search was a listing, so this fails if a seed sets
# another puzzle or a tie is broken another way. It's also the load to time the program on.
. "$(dirname "$0")/helpers.sh"

prepare() {
  start=$(echo $1) seed=$2 four_dots=$3 printed_sum=$4
  {
    for removed in '' F 'F K' "$four_dots"; do
      run 0 set "$start" --seed "$seed" --remove "$removed" > puzzle
      cat puzzle
      run 0 solve puzzle
      run 0 hint puzzle tap B tap G tap L
      [ -z "$removed" ] || run 1 hint puzzle tap B "$(printf 'remove %s ' $removed)"
    done

    printf 'start: %s\ntarget: A-B-C-D-E-F-G-H-I-J-K-L-M-N-O-P\n' "$start" > puzzle
    run 1 solve puzzle
  } > printed

  # The subshell lets a failure go on to show the answers that changed.
  (expect_checksum "$printed_sum" printed) || fail "$(cat printed)"
}

random='
B-A D-A D-B D-C E-C E-D F-B F-D F-E G-B G-E G-F H-C H-D H-E H-F H-G I-A I-B I-C I-D I-E I-F I-G
I-H J-D J-G J-H K-C K-F L-B L-C L-E L-F L-J L-K M-D M-E M-F M-G M-K M-L N-F N-J N-K O-A O-I O-J
O-M P-A P-B P-C P-G P-H P-I P-J'
lone_dot='A-B-C-D E-F-G-H I-J-K-L M-N-O A-E-I-M B-F-J-N C-G-K-O D-H-L P'
two_pieces='A-C-E-F-H-J-L-N-P-A A-F C-J B-D-G-I-K-M-O-B D-K'
pieces_and_lone_dot='A-B-C-D-F-A G-H-I-J-K-G L-M-N-O-P-L E'

prepare "$grid" 1 'A F K P' '2634940749 14168'
prepare "$ring" 2 'C F I N' '1858376536 12069'
prepare "$random" 3 'A F K P' '2672847671 18419'
prepare "$lone_dot" 4 'A F K P' '3964004561 12285'
prepare "$two_pieces" 5 'C F I N' '3734513670 7442'
prepare "$pieces_and_lone_dot" 6 'A F K P' '4120840886 5453'
