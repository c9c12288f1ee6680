# rewire

Sets, solves and gives hints for puzzles about graph states. A network has up to 16 dots. **Tapping**
a dot toggles every link among its neighbors, and **removing** a dot, which stands for measuring it,
takes its links with it. The puzzle is to turn the start into the target in the fewest moves.

    stet build -o tmp/rewire

## Using it
A puzzle is a small file, or `-` for standard input. `A-B-C` is a chain of two links, a name by
itself is a dot with no links, and `#` starts a comment. Dots that the target leaves out have to be
removed. This is puzzles/relay.txt:

    # Entangle the two ends of a line, and measure the dots between them.
    start:  Alice-Bob-Carol-Dave
    target: Alice-Dave

`solve` prints a shortest solution.

    $ tmp/rewire solve puzzles/relay.txt
    start:  Alice-Bob Bob-Carol Carol-Dave
    target: Alice-Dave

    A shortest solution takes 2 taps and 2 removals:
    1.  tap Carol     links Bob-Dave
    2.  tap Bob       links Alice-Carol Alice-Dave and unlinks Carol-Dave
    3.  remove Bob    unlinks Alice-Bob Bob-Carol Bob-Dave
    4.  remove Carol  unlinks Alice-Carol

`hint` takes a visitor's moves so far, if any, and gives away just the next. If a removal has put the
target out of reach, it says which.

    $ tmp/rewire hint puzzles/relay.txt tap Bob remove Bob
    now:    Alice-Carol Carol-Dave
    target: Alice-Dave

    You can finish with 1 tap and 1 removal.
    Next, tap Carol. That links Alice-Dave.

`set` writes a new puzzle whose shortest solution has exactly `--taps` taps. Without that option, it
sets the hardest that there is, and without `--seed`, it picks a new seed each time.

    $ tmp/rewire set A-B-C-D-E-F-A --taps 3 --remove A,D --seed 1
    # This takes 3 taps and 2 removals. It was set with --seed 1.
    start:  A-B A-F B-C C-D D-E E-F
    target: B-C B-E B-F C-E E-F

The exit code is 0 for an answer, 1 for an unreachable target or a dead end, 2 for bad input or a
puzzle that can't be set, and 3 if the output couldn't be written.

## How it works
A graph is one 128-bit word, and a tap XORs it with a mask (src/links.stet). Every command begins
with a **listing**, which adds a layer of words at a time (src/family.stet), at whichever end has the
smaller frontier (src/listing.stet). If dots have to be removed, the target's end starts from every way
of linking them back in. Where those are too many to list, only the start's end moves. The order of a
listing decides which shortest solution is printed, and which puzzle a seed sets.

Once the layers are large, the same answer is found without listing them:
1. Each graph of a family gets an address, as a setting of one three-way **dial** for each dot
   (src/dials.stet). The target's settings are found from both ends (src/matching.stet).
2. If it has none, a **sweep** taps its way to every graph of the family, and compares each with the
   target, before that's called unreachable (src/sweep.stet).
3. Otherwise a **flood** finds the layers, at three bits for each setting (src/chart.stet and
   src/flood.stet).
4. A **replay** then taps just enough words to break ties as the listing would (src/replay.stet).
   src/flooding.stet solves a puzzle with these, and src/setter.stet sets one.

| On four cores with AVX-512, for 16 dots and 10 to 18 million graphs | Time | Memory |
|-|-:|-:|
| Setting the hardest puzzle, with up to four removals | 50 to 85 ms | 65 MB |
| Solving it | 40 to 75 ms | 65 MB |
| A hint after a few taps | usually 30 to 75 ms | about 50 MB |
| Finding a dead end, or that a target is unreachable | 10 to 25 ms | 3 MB |

test/open_day.sh runs that load. A tie that's decided late in a layer takes longer: one hint took
0.4 s and 210 MB, and setting with `--taps 10` can take as long.
Setting a puzzle lists the whole family, for up to 4 s and 600 MB, if it removes
more than eight dots, and sometimes if it removes nearly that many.

## What's proved, checked and tested
**Proved, for every network:**
- A tap toggles every link among the dot's neighbors, and no other. A removal takes away just that
  dot and its links.
- Tapping the same dot twice restores the network exactly.
- No dot links to itself, or to a dot that isn't in the network.
- The solver's moves never remove a dot that the target keeps.
- A listing only gives up once the newest layer from the start is empty. That the layers miss no
  graph is only tested. A large family is exhausted by a sweep instead, which is only tested.

**Checked on every call:** the solver replays its moves, and panics unless they give the target.
It also panics if a sweep meets a target for which no setting was found.

**Only tested:** that solutions are shortest, that an unreachable target really is, that hints are
right and that a new puzzle takes the taps that it says. These are compared with a plain search on up
to 8 dots. Sweeps, floods and replays are compared with a listing on up to 11, tie for tie.
test/largest.sh runs each command on 16, and test/open_day.sh checks that 48 answers on 16 are still
what a listing printed. Reading puzzles and printing moves are only tested too.
