# rewire

rewire is for staff who prepare and run an open day's puzzles about graph states, which picture linked
quantum bits as dots and lines. It makes cards for visitors, with an answer sheet, and it gives hints
on the day.

A puzzle has two networks, a start and a target. **Tapping** a dot toggles every link among its
neighbors. **Removing** a dot, which stands for measuring it, takes its links with it. Each counts as
one move, and the visitor tries to turn the start into the target in the fewest moves.

## Making a pack and giving a hint
Build the program from this folder.

    stet build -o tmp/rewire

Then make a pack of cards. This one starts from a line of five dots, and has visitors remove C.

    $ tmp/rewire pack A-B-C-D-E --cards 3 --remove C --seed 1 --out tmp/day
    Card 1 takes 1 tap and 1 removal.
    Card 2 takes 2 taps and 1 removal.
    Card 3 takes 3 taps and 1 removal.
    The pack was set with --seed 1.

The new folder has the visitors' cards in cards.html, with the dots to remove crossed. answers.html has
a picture for each move, with the tapped dot in black. Open both in a browser, and print them on A4.
Each card also has a file of its own.

    $ cat tmp/day/card-3.txt
    # Card 3 takes 3 taps and 1 removal. Its pack was set with --seed 1.
    start:  A-B B-C C-D D-E
    target: A-B A-D D-E

When a visitor is stuck, give `hint` that file and their moves so far, if any. It gives away just the
next move, or says which removal to take back.

    $ tmp/rewire hint tmp/day/card-3.txt tap B
    now:    A-B A-C B-C C-D D-E
    target: A-B A-D D-E

    You can finish with 2 taps and 1 removal.
    Next, tap A. That unlinks B-C.

    $ tmp/rewire hint tmp/day/card-3.txt remove C
    now:    A-B D-E
    target: A-B A-D D-E

    This is a dead end. Go back to just before move 1 (remove C).

### Choosing the cards
A pack has 1 to 100 cards. `--taps` limits how hard they are, to a number or a range such as `2-5`, and
without it any number from 1 will do. A target is **fit** for a card if its shortest solution's taps are
in that range, and every kept dot that has a link in the start has one in the target.

`pack` takes one fit target from each tap count in turn, and goes round until it has enough. The seed
decides which, and without `--seed` a new one is picked. The pack is refused if its folder exists, or
if there are too few fit targets, and then you're told how many there are.

`--include B-A-D-C` puts a target of your own in the pack. It's refused unless it has just the dots that
`--remove` leaves, can be reached, and is fit. It replaces the last card, or the card that has that
target if the seed chose it too, and goes after the others that take as many taps. answers.html says
which card is yours.

To make a pack again, repeat its command with the same `--seed`, and the same `--include` if it had
one. You'll find both in answers.html, and in the first line of each card's file.

### Single puzzles
You can write a puzzle's file yourself, like puzzles/relay.txt. `A-B-C` is a chain of two links, and a
name by itself is a dot with no links. Any dot that the target leaves out has to be removed, and you get
no warning of that. A `#` starts a comment at the start of a line, or after a space or a tab. Any other
`#` outside a comment is refused.

`solve` prints a shortest solution. Like `hint`, it reads standard input if the file is `-`.

    $ tmp/rewire solve puzzles/relay.txt
    start:  Alice-Bob Bob-Carol Carol-Dave
    target: Alice-Dave

    A shortest solution takes 2 taps and 2 removals:
    1.  tap Carol     links Bob-Dave
    2.  tap Bob       links Alice-Carol Alice-Dave and unlinks Carol-Dave
    3.  remove Bob    unlinks Alice-Bob Bob-Carol Bob-Dave
    4.  remove Carol  unlinks Alice-Carol

`set` prints one new puzzle that takes exactly `--taps` taps, or without that, the hardest there is.

    $ tmp/rewire set A-B-C-D-E-F-A --taps 3 --remove A,D --seed 1
    # This takes 3 taps and 2 removals. It was set with --seed 1.
    start:  A-B A-F B-C C-D D-E E-F
    target: B-C B-E B-F C-E E-F

The exit code is 0 for an answer, 1 for an unreachable target or a dead end, 2 for bad input or a
puzzle or pack that's refused, and 3 if the output or the pack couldn't be written. A closed pipe gives
141.

## Limits on size, time and memory
A network can have up to 16 dots, and a larger one is refused. These figures are for 16 dots, on four
idle cores with AVX-512. Allow 1 GB of memory for a single puzzle, and 1.4 GB for a pack.

| Job | Usually | It can take |
|-|-|-|
| Making a pack of 100 cards | 1 to 5 s | 12 s and 1.4 GB |
| The same with removals, when `--include` has one of the hardest targets | | about 20 s |
| Giving a hint or solving a puzzle | under 0.1 s and 65 MB | 4 s and 950 MB |
| Finding a dead end, or that a target is unreachable | 10 to 25 ms and 3 MB | |
| Setting the hardest puzzle | under 0.1 s and 65 MB | 4 s and 950 MB |
| Setting with `--taps` from 9 to 14 | 0.3 s and 160 MB | 1 s and 400 MB |
| Setting with about eight removals or more | | 4 s and 650 MB |

About one random start in ten takes a second or more to set its hardest puzzle, and one in thirty to
solve it. A hint is seldom that slow.

## What you can rely on
**The cards are proved right, for any number of dots.** A pack has as many cards as you asked for,
easiest first. Their targets are all different and all fit, and each can be solved in the taps that its
card says and no fewer. If you're told that there are too few fit targets, the count is right. All that
holds with `--include` too. Your target is on the card that's named, it's placed as described above, and
the other cards keep their order. If it's refused as unreachable or not fit, the reason is true.

**A visitor who can still finish is never told to give up.** It's proved that no moves, in any order,
can reach a target that's called unreachable, or get out of a dead end. It's also proved that the puzzle
was impossible just after the removal that `hint` says to take back.

**The rules of the game are proved.** A tap toggles just the links among the dot's neighbors, and a
second tap restores them. A removal takes away just that dot and its links. No dot links to itself or
to a dot that's gone. No solution or hint removes a dot that the target keeps. `hint` refuses such a
removal, and any move on a dot that's gone, and accepts all other moves in any order.

**"Shortest" is proved for up to 8 dots.** That covers solutions, hints, and the taps that a puzzle from
`set` is said to take. With more dots, rely on tests for those three. They're still proved when the
usual search is used, but most hard puzzles go to a faster one, and the output doesn't say which. At
any size, it's proved that `set` keeps your start and your dots, and labels the puzzle with the `--taps`
that you gave.

**Some things are checked on every run,** and the program stops with an error if one is false. The
moves behind each solution and hint give the target. Each answer in a pack has as many taps as its card
says. At a dead end, the puzzle could still be solved just before the removal that's named.

**The rest is only tested.** That includes reading what you type, such as whether your own target has
the right dots, and all printing, drawing and saving, such as that a pack's folder appears whole or not
at all. Two small parts of that are proved: dropping one line's comment follows the rule for `#` and
never cuts a word, and the dots and links that are chosen for a picture are exactly its network's.

It's also only tested that `set` finds the hardest puzzle and refuses only when there's none, that a
pack goes round the tap counts, that its answers are the very moves that `solve` prints, and that the
options in its files make it again. So are what a seed chooses, which of several shortest solutions is
printed, how many networks are said to have been tried, and the times above. Nothing proves that a
command finishes without crashing, and no test lays out or prints a page in a browser.

## How it works
This part is for programmers. A graph is one 128-bit word, and a tap XORs it with a mask
(src/links.stet). The graphs that taps can make from a start are its **family**.

Every command begins with a **listing**, which finds a family one layer of taps at a time
(src/family.stet). To solve a puzzle, it works from both ends (src/listing.stet). It's proved to find
the fewest taps, and to give up only when it has the whole family. Its order decides ties and what a
seed sets (src/setter.stet). A pack's cards always come from a listing (src/pack.stet).

When the layers grow large, src/plan.stet may choose a faster way to the same answer:
1. Each graph gets an address, as a setting of a three-way **dial** for each dot (src/dials.stet).
   **Matching** finds the target's settings (src/matching.stet).
2. If there are none, a **sweep** tries every graph of the family before the target is called
   unreachable (src/sweep.stet). It's proved never to miss one that's in reach.
3. Otherwise a **flood** finds the layers, at three bits for each setting (src/chart.stet and
   src/flood.stet).
4. A **replay** taps just enough words to break ties as the listing would (src/replay.stet). A tie
   that's decided late replays most of the family, which is what makes a few puzzles slow.

src/flooding.stet solves puzzles that way, and src/flood_setter.stet sets them. Of that code, it's only
proved how a tap turns the dials, and that it keeps a match's pairing. Matching's yes or no is checked
on every call, by tapping to the target or by the sweep. The claims are on `solve`, `solve_all`,
`advise`, `include` and each `choose`, in the terms of src/puzzle.stet and src/reach.stet, and the
longer arguments are in src/proofs/ and src/splitting.stet.

`stet prove` checks the proofs, and `stet test --scripts` runs the tests. Up to 8 dots, they compare
the answers with a plain search (src/plain.tests). Up to 11, they compare sweeps, floods and replays
with a listing, and test/large_networks.stet does that for 12 to 16. The scripts in test/ check the
answers and a pack's time on 16 dots, and the examples on this page. After a change to the search, also
run the two scripts in slow/, which take about four minutes each.
