# Notes

## Open questions
- **May a clue square introduce no word?** SPEC.md doesn't say. By default only a corner may, which is
  a square with the edge or the picture both above it and to its left. No word can reach it, and
  without this exception most grids have no layout. `empty-clues anywhere` in a puzzle gives the
  loosest reading. Either way, an empty clue square counts as a clue square.
- **May a word begin at the grid's edge, or right after the picture?** It may not, since its clue has
  to be directly before it. There are no bent arrows, and no clues are printed on the picture.
- **Forced by what?** A square is forced by the picture, the fixed answers and the limits together.
  To see what the picture does alone, leave the others out of the puzzle.

## Rules that must always hold
1. Every word in an offered layout has a clue square directly before it, and an allowed length.
2. Every letter in an offered layout belongs to a word.
3. The picture and my fixed answers never move, and no fixed answer grows into a longer word.
4. No offered layout breaks my limits on clue squares, or on letters that are in only one word.
5. A square is marked forced only if all counted layouts agree, and every such square is marked.
6. Every legal layout is counted exactly once, under its number of clue squares, and nothing else is.
