# rewire

Sets, solves, prints and gives hints for puzzles about graph states. A network has up to 16 dots, and a
larger one is refused.
**Tapping** a dot toggles every link among its neighbors, and **removing** a dot, which stands for
measuring it, takes its links with it. The puzzle is to turn the start into the target in the fewest
moves, where a tap and a removal count as one each.

    stet build -o tmp/rewire

## Using it
A puzzle is a small file, or `-` for standard input. `A-B-C` is a chain of two links, and a name by
itself is a dot with no links. Dots that the target leaves out have to be removed, with no warning. A
`#` starts a
comment only at the start of a line, or just after a space or a tab. A file with any other `#` outside
a comment, as in `C#-D` or `A-C#ends`, is refused. This is puzzles/relay.txt:

    # Entangle the two ends of a line, and measure the dots between them.
    start:  Alice-Bob-Carol-Dave
    target: Alice-Dave

`solve` prints a shortest solution.

    $ tmp/rewire solve puzzles/relay.txt
    start:  Alice-Bob Bob-Carol Carol-Dave
    target: Alice-Dave

    A shortest solution takes 2 taps and 2 removals:
    1.  tap Carol     links Bob-Dave
    2.  tap Bob       links Alice-Carol Alice-Dave and unlinks Carol-Dave
    3.  remove Bob    unlinks Alice-Bob Bob-Carol Bob-Dave
    4.  remove Carol  unlinks Alice-Carol

`hint` takes a visitor's moves so far, if any, and gives away just the next. If a removal has put the
target out of reach, it says which.

    $ tmp/rewire hint puzzles/relay.txt tap Bob remove Bob
    now:    Alice-Carol Carol-Dave
    target: Alice-Dave

    You can finish with 1 tap and 1 removal.
    Next, tap Carol. That links Alice-Dave.

`set` writes a new puzzle whose shortest solution has exactly `--taps` taps. Without that option, it
sets the hardest that there is, and without `--seed`, it picks a new seed each time.

    $ tmp/rewire set A-B-C-D-E-F-A --taps 3 --remove A,D --seed 1
    # This takes 3 taps and 2 removals. It was set with --seed 1.
    start:  A-B A-F B-C C-D D-E E-F
    target: B-C B-E B-F C-E E-F

`pack` prepares a table of 1 to 100 cards from one start, in a new folder.

    $ tmp/rewire pack A-B-C-D-E-F-A --cards 4 --out day --taps 4-9 --remove A,D --seed 7
    Card 1 takes 4 taps and 2 removals.
    Card 2 takes 4 taps and 2 removals.
    Card 3 takes 4 taps and 2 removals.
    Card 4 takes 5 taps and 2 removals.
    The pack was set with --seed 7.

A target is **fit** if its shortest solution's taps are in the range, and every kept dot that has a
link in the start has one in the target. `--taps` may be a single number, and without it any number
from 1 will do. `pack` takes one fit target from each tap count in turn, and goes round until it has
enough. The seed decides which. It refuses if the folder exists, or if there are too few fit targets,
and then says how many there are.

| In the folder | What it is |
|-|-|
| card-1.txt, card-2.txt, … | the puzzles, for `solve` and `hint` |
| cards.html | the visitors' cards, with the start and the target. The dots to remove are crossed |
| answers.html | the moves that `solve` prints, each with a picture. The tapped dot is black |

Open the pages in a browser, and print them on A4.

`--include` puts a target of your own in the pack. It takes the last card's place, and goes after the
others that take as many taps. If the seed has chosen that target too, it takes that card's place
instead, so that no two are the same.

    $ tmp/rewire pack A-B-C-D --cards 3 --out ours --seed 1 --include B-A-D-C
    Card 1 takes 1 tap.
    Card 2 takes 2 taps.
    Card 3 takes 4 taps.
    Your target is on card 3.
    The pack was set with --seed 1.

Your target has to have just the dots that `--remove` leaves, be reachable, and be fit like any other.
If it isn't, the pack is refused with exit code 2. To make the same pack again, give the same
`--include` as well as the seed. answers.html names both, and says which card is yours. The first line
of every card's file names them too:

    # Card 1 takes 1 tap. Its pack was set with --seed 1 --include "A-B A-D C-D".

The exit code is 0 for an answer, 1 for an unreachable target or a dead end, 2 for bad input or a
puzzle or pack that can't be set, and 3 if the output or the pack couldn't be written. A closed pipe
ends it with 141.

## How it works
A graph is one 128-bit word, and a tap XORs it with a mask (src/links.stet). Every command begins
with a **listing**, which adds a layer of words at a time (src/family.stet), at whichever end has the
smaller frontier (src/listing.stet). If dots have to be removed, the target's end starts from every way
of linking them back in. Where those are too many to list, only the start's end moves. The order of a
listing decides which shortest solution is printed, and which puzzle a seed sets.

Once the layers are large, the same answer is found without listing them:
1. Each graph of a family gets an address, as a setting of one three-way **dial** for each dot
   (src/dials.stet). The target's settings are found from both ends (src/matching.stet).
2. If it has none, a **sweep** taps its way to every graph of the family, and compares each with the
   target, before that's called unreachable (src/sweep.stet).
3. Otherwise a **flood** finds the layers, at three bits for each setting (src/chart.stet and
   src/flood.stet).
4. A **replay** then taps just enough words to break ties as the listing would (src/replay.stet).
   src/flooding.stet solves a puzzle with these, and src/setter.stet sets one.

| On four cores with AVX-512, for 16 dots and 10 to 18 million graphs | Usual time | Memory |
|-|-:|-:|
| Setting the hardest puzzle, with up to four removals | 50 to 85 ms | 65 MB |
| Solving it | 40 to 75 ms | 65 MB |
| A hint after a few taps | 30 to 75 ms | about 50 MB |
| Finding a dead end, or that a target is unreachable | 10 to 25 ms | 3 MB |

test/open_day.sh runs that load. Some puzzles cost far more, so allow 1 GB of memory:
- A tie that's decided late in a layer can replay most of the family, for up to 4 s and 950 MB. Of
  300 random networks, about one in ten took a second or more to set its hardest puzzle, and one in
  thirty to solve it. A hint can do the same, but seldom does.
- Setting with `--taps` from 9 to 14 usually takes 0.3 s and 160 MB, and can take 1 s and 400 MB.
- Setting lists the whole family, for up to 4 s and 650 MB, if it removes more than eight dots, and
  sometimes if it removes nearly that many.

A pack is always chosen from a listing (src/pack.stet and src/targets.stet), which stops at the top of
`--taps`, or once there's a tap count for every card. Otherwise it covers the whole family. Then the
cards are solved together for their answers (src/search.stet). If dots are removed, they share one flood
and one replay, so a late tie is only paid for once. 100 cards on 16 dots usually take 1 to 5 s on four
idle cores, and can take 12 s and 1.3 GB.

One kind of pack can take longer: **`--include` with one of the hardest targets on 16 dots, when dots are
removed, can take about 20 s in all.** An included target's taps are counted by a second listing, which
then adds 5 to 9 s. With nothing removed, it adds about 1 s.

## What's proved, checked and tested
With more than 8 dots, rely on tests and not on proofs for "shortest" and "takes this many taps",
except on a pack's cards. No proof covers printing, drawing or saving, or any reading but the rule for
`#`, or shows that a command finishes without a panic.

The claims are on `solve`, `solve_all`, `advise` and each `choose`, in the terms of src/puzzle.stet and
src/reach.stet, and the longer arguments are in src/proofs/ and src/splitting.stet.

**Proved, for every network:**
- A tap toggles every link among the dot's neighbors, and no other. A removal takes away just that
  dot and its links.
- Tapping the same dot twice restores the network exactly.
- No dot links to itself, or to a dot that isn't in the network.
- A solution or a hint never removes a dot that the target keeps.
- If a target is called unreachable, no taps and removals in any order can make it. A listing only
  gives up when it has found every reachable graph, and a sweep never misses a target that's in reach.
- `hint` only reports a dead end if no moves can finish the puzzle. It names a removal to take back,
  and the puzzle was already impossible just after that removal.
- `hint` refuses a move on a dot that's gone, and the removal of a dot that the target keeps. It
  accepts every other move.
- A new puzzle has the start and the kept dots that it was given. With `--taps`, it's labeled with that
  number. Whether it really takes that many is covered below.
- A pack has as many cards as were asked for, with the fewest taps first, and no two have the same
  target. Every target is fit, and can be solved with the taps that its card says, and not with fewer.
- If a pack is refused for having too few fit targets, there really are too few, and their count is
  right.
- Those two rules hold with `--include` too. The card that's named as yours has your target, and comes
  after the others that take as many taps. It replaces the card with the same target, or the last card
  if there's none, and the others keep their order.
- If your target is refused as unreachable or as not fit, the reason is true. Checking that it has the
  right dots is only tested.
- The dots and links that are chosen for drawing a network are exactly that network's.
- Taking the comment off a line never drops part of a word, and a `#` is refused just when the rule
  says. That each line of a file goes through this is only tested.

**Proved, with up to 8 dots.** With more, it's only proved for an answer that came from a listing.
Most hard puzzles are flooded instead, and the output doesn't say which way was used.
- No solution has fewer moves than the one that's found, with taps and removals in any order. The
  same goes for the way to finish that a hint is taken from.
- A new puzzle can be solved with the taps that it says, and not with fewer.

**Checked on every call,** with a panic if it's false:
- A solution's moves give the target, and so do those that a hint is taken from.
- At a dead end, the puzzle could still be solved just before the removal that `hint` names.
- Matching is right about whether a target is in reach. If it says yes, taps are made that get there.
  If it says no, a sweep has to agree.
- The answer to a card has as many taps as the card says.

**Only tested:**
- That a flooded solution or hint is shortest, and that a flooded puzzle takes the taps that it
  says. Of the code that this rests on, it's only proved how a tap turns the dials, and that it keeps
  a match's pairing. That the dials determine the graph isn't, and nor are matching's search, the
  twins, the chart, the flood or the replay.
- That `set` finds the hardest puzzle, and only refuses when there's none to set.
- How many networks a refusal says were tried, how ties are broken, and which puzzle a seed sets.
- Reading puzzles and moves, and printing the answers.
- That a pack goes round the tap counts, which cards a seed chooses, that the options which its files
  name make it again, and that the folder is saved whole or not at all.
- That a pack's answers are the very moves that `solve` prints, and how long a pack takes.
- What a pack's pages show. The tests read each picture back from its SVG, and measure the gaps between
  dots, links and names for every number of dots. No test lays out or prints a page in a browser.

| Test | Dots | Compared with |
|-|-|-|
| Solving, hints and setting | up to 8 | a plain search, a link at a time |
| Packs | 6 | the same plain search, with the tap counts dealt one at a time |
| Included targets | 6 | the same plain search, and the pack that's chosen without one |
| Sweeps, floods and replays | up to 11 | a listing, tie for tie |
| Solving cards together | 10, and 12 to 16 | solving each by itself |
| test/large_networks.stet | 12 to 16 | a listing, for solutions, hints, new puzzles' taps and each layer's size |
| test/open_day.sh | 16 | 96 answers that were printed when every search was a listing |
| test/largest.sh | 16 | a family's size and depth, from a search in C, and a listing's choice in a late tie |
| test/largest_pack.sh | 16 | what `solve` prints for each of 100 cards, and the same pack with a target included |
| test/hardest_packs.sh | 16 | the files that were saved when each card was solved by itself, and the 12 s above |
| test/pack_times.sh | 16 | the 12 s above, taken as 48 s of one core's time, for the hardest cards of drawn starts |

The networks of 12 to 16 dots are dense or sparse, with lone dots or in pieces. The slowest are left
to slow/large_networks.sh, which takes about four minutes, so run that after a change to the search.
slow/pack_times.sh times more packs, and takes about as long.
