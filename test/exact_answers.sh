#!/bin/sh
# Checks every word that the built program, $PROGRAM, prints for three commands that are too slow for
# src/main.tests.
. "$(dirname "$0")/helpers.sh"

run 0 set "$grid" --remove F,K --seed 3 > puzzle
diff - puzzle <<'END'
# This takes 16 taps and 2 removals. It was set with --seed 3.
start:  A-B A-E B-C B-F C-D C-G D-H E-F E-I F-G F-J G-H G-K H-L I-J I-M J-K J-N K-L K-O L-P M-N N-O O-P
target: A-B A-C A-H A-I A-N B-C B-E B-G B-H B-I B-J B-L B-N B-O C-G C-H C-I C-L C-N C-P D-G D-H D-J D-M D-N E-G E-J E-L E-O G-H G-M G-N G-O G-P H-I H-L H-N H-P I-J I-N I-O I-P J-L J-M J-O L-O L-P N-O N-P
END

run 0 solve - < puzzle > solution
diff - solution <<'END'
start:  A-B A-E B-C B-F C-D C-G D-H E-F E-I F-G F-J G-H G-K H-L I-J I-M J-K J-N K-L K-O L-P M-N N-O O-P
target: A-B A-C A-H A-I A-N B-C B-E B-G B-H B-I B-J B-L B-N B-O C-G C-H C-I C-L C-N C-P D-G D-H D-J D-M D-N E-G E-J E-L E-O G-H G-M G-N G-O G-P H-I H-L H-N H-P I-J I-N I-O I-P J-L J-M J-O L-O L-P N-O N-P

A shortest solution takes 16 taps and 2 removals:
 1.  tap C     links B-D B-G D-G
 2.  tap G     links B-H B-K C-F C-H C-K D-F D-K F-H F-K H-K and unlinks B-C B-D B-F C-D D-H
 3.  tap K     links B-C B-D B-F B-J B-L B-O C-D C-J C-L C-O D-H D-J D-L D-O F-L F-O G-J G-L G-O H-J H-O J-L J-O L-O and unlinks B-G B-H C-F C-G C-H D-F D-G F-G F-H F-J G-H H-L
 4.  tap J     links B-G B-H B-I B-N C-G C-H C-I C-N D-G D-I D-N G-H G-I G-N H-I H-L H-N I-K I-L I-N I-O K-N L-N and unlinks B-C B-D B-K B-L B-O C-D C-K C-L C-O D-H D-K D-L D-O G-K G-L G-O H-K H-O K-L K-O L-O N-O
 5.  tap I     links B-C B-D B-E B-K B-L B-M B-O C-D C-E C-K C-L C-M C-O D-E D-H D-K D-L D-M D-O E-G E-H E-J E-K E-L E-M E-N E-O G-K G-L G-M G-O H-K H-M H-O J-M K-L K-M K-O L-M L-O M-O N-O and unlinks B-G B-H B-J B-N C-G C-H C-J C-N D-G D-J D-N G-H G-J G-N H-J H-L H-N J-K J-L J-N J-O K-N L-N M-N
 6.  tap D     links B-H C-H H-L and unlinks B-C B-E B-I B-K B-L B-M B-O C-E C-I C-K C-L C-M C-O E-H E-I E-K E-L E-M E-O H-I H-K H-M H-O I-K I-L I-M I-O K-L K-M K-O L-M L-O M-O
 7.  tap E     links A-D A-F A-G A-J A-N D-F D-G D-J D-N F-G F-J F-N G-J G-N J-N
 8.  tap H     links B-C B-L C-L and unlinks B-D C-D D-L
 9.  tap L     links B-G B-P C-F C-G C-P F-H F-P G-H G-P H-P and unlinks B-C B-F B-H C-H F-G
10.  tap M     unlinks D-G D-J G-J
11.  tap N     links A-I A-O D-G D-J E-I E-O F-G F-I G-J I-O J-O and unlinks A-D A-E A-F A-G A-J D-E D-F D-I D-O E-F E-G E-J F-J F-O G-I G-O I-J
12.  tap A     links B-I B-N B-O and unlinks I-N I-O N-O
13.  tap B     links A-G A-L A-P G-I G-O I-L I-N I-O I-P L-N L-O N-O N-P and unlinks A-I A-N A-O G-L G-N G-P L-P O-P
14.  tap P     links A-C A-F A-H A-I A-N B-C B-F B-H C-H C-I C-N H-I H-N and unlinks A-B B-I B-N C-F F-H F-I F-N I-N
15.  tap F     links A-B A-K B-K G-L G-P K-L K-P L-P and unlinks A-G A-L A-P B-G B-L B-P G-K
16.  tap O     links B-E B-G B-I B-J B-L B-N E-G E-J E-L G-N I-J I-N J-L and unlinks E-I E-N G-I G-J G-L I-L J-N L-N
17.  remove F  unlinks A-F B-F F-G F-K F-L F-P
18.  remove K  unlinks A-K B-K D-K K-L K-P
END

start='A-B-C-D-E-F-G-H-I-J-K-L-A A-E C-H D-J'
run 0 pack "$start" --cards 3 --taps 11-12 --remove A,B --out day --seed 2 > printed
diff - printed <<'END'
Card 1 takes 11 taps and 2 removals.
Card 2 takes 11 taps and 2 removals.
Card 3 takes 12 taps and 2 removals.
The pack was set with --seed 2.
END
