# Notes

## Open questions about the spec
- **How wide is a word?** A 64-bit word holds the links of 11 dots, and taps can turn 11 dots into
  at most 3^11 = 177,147 graphs. The spec speaks of millions, so a word here has 128 bits. It holds
  16 dots, and a larger network is refused.
- **Which graphs have to be exhausted?** Taps can be undone, so running out of graphs at the
  target's end would also settle a puzzle. The spec says "the reachable graphs", so the search goes
  on until the start's end has run out too, though that can take longer. For the same reason, a large
  family is swept in full even though matching has already shown that it lacks the target.
- **Does every graph of a search have to be a word?** The spec has links packed into a word, taps as
  masked XORs, and millions of graphs held compactly. Graphs are words wherever they're compared with
  the target or a solution is chosen. But a large layer is held as bits, by address, and is advanced
  by masks and shifts on those bits. That's taken to be the compact form that the spec asks for.
- **Do names matter?** They do here: the target A-B-C isn't met by A-C-B, since each dot stands for
  a particular quantum bit.
- **When are two names the same?** Only if they have the same characters, so the micro sign µ and the
  Greek μ are two dots that look alike. A combining mark isn't taken as a letter, so राम is refused,
  and so is Zoë if its dots are a separate character. The alternative is to allow marks and normalize
  names, which could reorder some networks' dots and so change what their seeds set.
- **Is a seed's puzzle worth 1 GB?** A seed sets the same puzzle in every version, and ties are broken
  as a listing would. That's what makes the costliest puzzles take seconds and nearly 1 GB, though the
  spec asks for compactness. Another way to break ties would avoid it, but would change those answers.
- **What's a move?** A tap and a removal count as one move each. Removing a dot takes its links away
  and changes no others, as a measurement in the Z basis does.

## Rules that must always hold
1. A tap toggles every link among the dot's neighbors, and no other link.
2. Tapping the same dot twice restores the graph exactly.
3. No dot ever links to itself.
4. A solution never removes a dot that the target keeps.
5. Following a solution from the start gives exactly the target.
6. No solution is shorter than the one that's printed, and a hint is always a step along a shortest one.
7. A target is called unreachable only after the reachable graphs have been exhausted.

## Other rules
- A name has letters, digits and underscores, and case matters. Spaces or commas separate the words of
  a network, which has to be on one line in a file.
- A link that's written twice is one link. A network needs at least one dot.
- A target that names a dot which the start lacks is refused as a mistake, and isn't called unreachable.
- A solution makes its removals last, which never makes it longer. Among equally short solutions, the
  same one is printed every time.
- `hint` accepts taps and removals in any order, but refuses a move on a dot that's gone, and the
  removal of a dot that the target keeps.
- A seed sets the same puzzle in every version of the program.
- `set` never sets a puzzle that needs no taps.
