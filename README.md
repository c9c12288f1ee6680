# rewire

Sets, solves and gives hints for puzzles about graph states. A network has up to 16 dots. **Tapping**
a dot toggles every link among its neighbors, and **removing** a dot, which stands for measuring it,
takes its links with it. The puzzle is to turn the start into the target in the fewest moves.

    stet build -o tmp/rewire

## Using it
A puzzle is a small file, or `-` for standard input. `A-B-C` is a chain of two links, a name by
itself is a dot with no links, and `#` starts a comment. Dots that the target leaves out have to be
removed. This is puzzles/relay.txt:

    # Entangle the two ends of a line, and measure the dots between them.
    start:  Alice-Bob-Carol-Dave
    target: Alice-Dave

`solve` prints a shortest solution.

    $ tmp/rewire solve puzzles/relay.txt
    start:  Alice-Bob Bob-Carol Carol-Dave
    target: Alice-Dave

    A shortest solution takes 2 taps and 2 removals:
    1.  tap Carol     links Bob-Dave
    2.  tap Bob       links Alice-Carol Alice-Dave and unlinks Carol-Dave
    3.  remove Bob    unlinks Alice-Bob Bob-Carol Bob-Dave
    4.  remove Carol  unlinks Alice-Carol

`hint` takes a visitor's moves so far, if any, and gives away just the next. If a removal has put the
target out of reach, it says which.

    $ tmp/rewire hint puzzles/relay.txt tap Bob remove Bob
    now:    Alice-Carol Carol-Dave
    target: Alice-Dave

    You can finish with 1 tap and 1 removal.
    Next, tap Carol. That links Alice-Dave.

`set` writes a new puzzle whose shortest solution has exactly `--taps` taps. Without that option, it
sets the hardest that there is, and without `--seed`, it picks a new seed each time.

    $ tmp/rewire set A-B-C-D-E-F-A --taps 3 --remove A,D --seed 1
    # This takes 3 taps and 2 removals. It was set with --seed 1.
    start:  A-B A-F B-C C-D D-E E-F
    target: B-C B-E B-F C-E E-F

The exit code is 0 for an answer, 1 for an unreachable target or a dead end, 2 for bad input or a
puzzle that can't be set, and 3 if the output couldn't be written.

## How it works
A graph is one 128-bit word, and a tap XORs it with a mask (src/links.stet). The search adds a layer
of graphs at a time on all cores (src/family.stet), at whichever end has the smaller frontier
(src/search.stet). If dots have to be removed, the target's end starts from every way of linking them
back in. Where those are too many to list, only the start's end moves.

| On four cores, with 16 dots and a family of 18 million graphs | Time | Memory |
|-|-:|-:|
| Solving the hardest puzzle with no removals (16 taps) | 0.3 s | 140 MB |
| Solving the hardest with one removal | 3 s | 600 MB |
| Showing that a target is unreachable | 3 to 4.5 s | 450 to 720 MB |
| Setting the hardest puzzle | 3 s | 900 MB |

Each dot fewer makes a family about a third of the size.

## What's proved, checked and tested
**Proved, for every network:**
- A tap toggles every link among the dot's neighbors, and no other. A removal takes away just that
  dot and its links.
- Tapping the same dot twice restores the network exactly.
- No dot links to itself, or to a dot that isn't in the network.
- The solver's moves never remove a dot that the target keeps.
- The solver only gives up once the newest layer from the start is empty. That the layers miss no
  graph is only tested.

**Checked on every call:** the solver replays its moves, and panics unless they give the target.

**Only tested:** that solutions are shortest, that an unreachable target really is, that hints are
right and that a new puzzle takes the taps that it says. These are compared with a plain search on up
to 8 dots, and test/largest.sh runs each command on 16. Reading puzzles and printing moves are only
tested too.
