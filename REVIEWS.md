# Reviews

## 2027-01-09, at f5da446
**No bug was found.**

### What was tried
- `solve`, `hint`, `set`, `pack` and `--include`, against a plain search written for this review, on
  about 2,700 networks of 1 to 16 dots (37 had 15 or 16). They were random, trees, rings, grids, with
  twin dots or in pieces, and had up to all but one dot removed. Lengths, dead ends, refusals, the
  counts in them and the order of cards all agreed.
- About 10,000 runs on 9 to 16 dots, against a copy that never floods. The output was the same, tie for
  tie.
- About 5,800 runs of `set`, `solve` and `hint` on 16 dots. None panicked, and the most that any took
  was 3.1 s and 918 MB. Packs of 100 cards took up to 7.6 s and 1.3 GB.
- About 3,000 pictures, with short, long and wide names, read back and compared with the puzzle files
  and with `solve`. No names overlapped. There was no browser, so no page was laid out or printed.
- Odd names, line ends and option values, two puzzles in one file, and piping the program into itself.
- Six runs saving one folder at once, a run that's killed, a write that fails, a full or closed output,
  and `--out` naming a file, a link or an empty folder. No folder was replaced or left in part.

### For the owner to decide
Each of these is as README.md or NOTES.md says, but could catch staff out.
1. **A dot that's left out of a target by mistake makes another puzzle, with no warning.** Cut the last
   five bytes from what `set A-B-C-D --seed 1` prints. Its comment still says 4 taps, but `solve` now
   answers with 3 taps and the removal of C, and exits with 0. Forgetting to type a lone dot does the
   same.
2. **A pack's files don't record `--include`.** After
   `pack A-B-C-D --cards 3 --out ours --seed 1 --include B-A-D-C`, card-3.txt says "Its pack was set
   with --seed 1". Without the option, that seed gives another card 3, so the answers that are made
   again don't match the card that was printed. Only the terminal says which card is the lab's own.
3. **A target that can be reached may still be refused by `--include`** (open question 2 in NOTES.md).
   `pack A-B-C-D --cards 2 --taps 1-2 --out day --include B-A-D-C` is refused, as the target takes 4
   taps. So the lab's favorite can't be the one hard card in an easy pack. The ticket doesn't list this
   refusal.
4. **`--include` doesn't always replace the last card,** as the ticket says it does (open question 1).
   With `pack A-B-C-D --cards 3 --out day --seed 1 --include "A-B B-C B-D C-D"`, the seed has already
   chosen that target for card 1, so card 3 stays.
