# Notes

## Open questions about the spec
None.

## Rules that must always hold
1. A tap toggles every link among the dot's neighbors, and no other link.
2. Tapping the same dot twice restores the graph exactly.
3. No dot ever links to itself.
4. A solution never removes a dot that the target keeps.
5. Following a solution from the start gives exactly the target.
6. No solution is shorter than the one that's printed, and a hint is always a step along a shortest one.
7. A target is called unreachable only after the graphs that the start can reach have been exhausted,
   even if the target's end or matching has already settled it.
8. No two cards of a pack have the same target. Every target is fit, and its shortest solution takes
   exactly what its card says.
9. A pack is refused as too large only when there really are fewer fit targets than cards.
10. Every picture shows exactly the dots and links of its network.
11. A pack made with `--include` has as many cards as were asked for, and the card that "Your target is
    on card" names has that target.
12. A puzzle's file is never answered with part of a word dropped as a comment.
13. Making a pack again, with the same start and other options and with the `--seed` and `--include` that
    its files name, gives the same files.

## Other rules
Networks:
- A name has letters, digits and underscores. A combining mark isn't a letter, so राम is refused, and so
  is Zoë if its dots are a separate character.
- Dots are told apart by the exact characters of their names. So the target A-B-C isn't met by A-C-B,
  case matters, and the micro sign µ and the Greek μ are two dots.
- Spaces or commas separate the words of a network, which has to be on one line in a file.
- A link that's written twice is one link. A network needs at least one dot.
- A target that names a dot which the start lacks is refused as a mistake, and isn't called unreachable.

Solving and setting:
- A solution makes its removals last, which never makes it longer.
- In every version, a seed sets the same puzzle and the same pack, and a puzzle gets the same one of
  its equally short solutions. Ties are broken as a listing would, however long that takes.
- A graph is a word wherever it's compared with the target or a solution is chosen, but a large layer
  may be held as bits, by address.
- `set` never sets a puzzle that needs no taps.

Packs:
- A card's target needn't be one that `set` would choose with that seed.
- For a fit target, a kept dot has a link in the start even if its only links are to removed dots.
- The folder above a pack's has to exist, or the exit code is 3. Anything with the pack's own name counts
  as existing, even a file, an empty folder or a broken link.
- A pack is refused, with exit code 2, if another run is saving one in the same folder.
- If a pack is saved but its list of cards can't be printed, the exit code is 3 and the pack stays.
- A name of more than 12 characters is never cut or overlapped. Its pictures are drawn smaller to fit it.
- `--include` takes just the network, with no `target:` before it and no `#` comment after it. Giving the
  option twice is refused with exit code 2, even with the same target.
- An included target that's unreachable is called that, even if it also leaves a dot with no links.
