# Reviews

## 2027-01-09, second review, at 3253d2d
**One bug was found, which is slowness.** No answer was wrong.

### Bug: a pack of the hardest cards can take over a minute
On four cores, this takes about 80 s, and five minutes of processor time:

    tmp/rewire pack "A-B A-F A-J A-N A-O B-C B-I C-D C-G C-K D-E D-F D-O E-F E-I E-J E-M E-O F-G F-L
      F-M F-N G-H G-I H-I H-K H-L H-M H-O I-J J-K K-L L-M M-N M-O N-O O-P" \
      --cards 100 --taps 16 --remove A,B --out day --seed 1

This sparser start takes 40 s:

    tmp/rewire pack "A-B-C-D-E-F-G-H-I-J-K-L-M-N-O-P A-O D-H I-M" \
      --cards 100 --taps 16 --remove A,B --out day --seed 1

**It should take seconds.** README.md gives 12 s as what "100 cards on 16 dots can take". The second
command takes 4 s with `--taps 15`, or with `--remove A`, and so do other starts with families twice as
large. Nothing is printed during the wait. The cards are right: a plain search agrees on all 100 of the
second command's.

It isn't a freak. Eight random starts were tried, each with 15 dots linked at random and a sixteenth
linked to just one of them. With `--remove A,B`, and the taps that `set` gives as the hardest, six took
78 to 83 s and two took under 4 s. Ten cards can take 7 s. A slow start took 6 s without `--taps`.

### What was tried
This review looked where the first didn't. Apart from the bug, it all came out right.
- About 5,300 runs of `solve` and `set`, against a plain search in C, on 34 starts of 10 to 16 dots that
  are symmetric or have twins or pieces: the hypercube, the Petersen and Clebsch graphs, wheels, ladders
  and so on. The targets were pairs, stars, lines, complete, empty or among the farthest, with every
  number of removals.
- About 11,000 hints partway through random play on 10 to 14 dots, with taps and removals mixed. Each
  count, next tap and move to take back was compared with that search.
- The same commands with 1 to 64 threads, and under valgrind, which has no AVX-512. The output was the
  same.
- About 70 packs on 16 dots, timed, most of them at or near their hardest tap count.
- Unusual paths for `--out`, puzzles read through links and pipes, repeated options, other encodings,
  and names such as `tap` and `01`.
- Saving where a sync fails, or where locks or renaming without replacing aren't supported. The folder
  was whole, or absent with exit code 3.

There's still no browser here, so no page has been laid out or printed.

### For the owner to decide
The first review's four points still stand, and there's one more.

5. **A `#` inside a name cuts the line short, with no warning.** It starts a comment, as README.md says,
   even with no space before it. So `solve` reads `start: C#-D-E` and `target: C#-E` as the one dot C,
   says "The start is already the target", and exits with 0.

## 2027-01-09, at f5da446
**No bug was found.**

### What was tried
- `solve`, `hint`, `set`, `pack` and `--include`, against a plain search written for this review, on
  about 2,700 networks of 1 to 16 dots (37 had 15 or 16). They were random, trees, rings, grids, with
  twin dots or in pieces, and had up to all but one dot removed. Lengths, dead ends, refusals, the
  counts in them and the order of cards all agreed.
- About 10,000 runs on 9 to 16 dots, against a copy that never floods. The output was the same, tie for
  tie.
- About 5,800 runs of `set`, `solve` and `hint` on 16 dots. None panicked, and the most that any took
  was 3.1 s and 918 MB. Packs of 100 cards took up to 7.6 s and 1.3 GB.
- About 3,000 pictures, with short, long and wide names, read back and compared with the puzzle files
  and with `solve`. No names overlapped. There was no browser, so no page was laid out or printed.
- Odd names, line ends and option values, two puzzles in one file, and piping the program into itself.
- Six runs saving one folder at once, a run that's killed, a write that fails, a full or closed output,
  and `--out` naming a file, a link or an empty folder. No folder was replaced or left in part.

### For the owner to decide
Each of these is as README.md or NOTES.md says, but could catch staff out.
1. **A dot that's left out of a target by mistake makes another puzzle, with no warning.** Cut the last
   five bytes from what `set A-B-C-D --seed 1` prints. Its comment still says 4 taps, but `solve` now
   answers with 3 taps and the removal of C, and exits with 0. Forgetting to type a lone dot does the
   same.
2. **A pack's files don't record `--include`.** After
   `pack A-B-C-D --cards 3 --out ours --seed 1 --include B-A-D-C`, card-3.txt says "Its pack was set
   with --seed 1". Without the option, that seed gives another card 3, so the answers that are made
   again don't match the card that was printed. Only the terminal says which card is the lab's own.
3. **A target that can be reached may still be refused by `--include`** (open question 2 in NOTES.md).
   `pack A-B-C-D --cards 2 --taps 1-2 --out day --include B-A-D-C` is refused, as the target takes 4
   taps. So the lab's favorite can't be the one hard card in an easy pack. The ticket doesn't list this
   refusal.
4. **`--include` doesn't always replace the last card,** as the ticket says it does (open question 1).
   With `pack A-B-C-D --cards 3 --out day --seed 1 --include "A-B B-C B-D C-D"`, the seed has already
   chosen that target for card 1, so card 3 stays.
