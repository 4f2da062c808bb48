# Notes

## Open questions
- **May a clue square introduce no word?** SPEC.md doesn't say. By default only a corner may, which is
  a square with the edge or the picture both above it and to its left. No word can reach it, and
  without this exception most grids have no layout. `empty-clues anywhere` in a puzzle gives the
  loosest reading. Either way, an empty clue square counts as a clue square.
  The default is strict for a picture away from the corners. In a grid of 9 × 13, a 4 × 4 picture has
  no layout in 28 of its 60 places, including the middle. Should the default be `anywhere`?
- **May a word begin at the grid's edge, or right after the picture?** It may not, since its clue has
  to be directly before it. There are no bent arrows, and no clues are printed on the picture.
- **Forced by what?** A square is forced by the picture, the fixed answers and the limits together.
  To see what the picture does alone, leave the others out of the puzzle.
- **Do the letters have to be connected?** SPEC.md doesn't ask for it, so a layout whose letters fall
  into separate areas is counted. In examples/midsummer.txt, that's 1,379 of the 2,128 layouts.
- **How narrow is a narrow grid?** No size is refused. The sweep gives up when it passes a memory
  limit that the user can raise, since a wide grid would otherwise take all of the machine's memory.

## Rules that must always hold
1. Every word in an offered layout has a clue square directly before it, and an allowed length.
2. Every letter in an offered layout belongs to a word.
3. The picture, my `?` and `_` marks and my fixed answers never move. Each answer keeps its own
   letters, and never grows into a longer word.
4. No offered layout breaks my limits on clue squares, on where those may be empty, or on letters
   that are in only one word.
5. A square is marked forced only if all counted layouts agree, and every such square is marked.
6. Every legal layout is counted exactly once, under its number of clue squares, and nothing else is.

## Other rules
- The picture may have any shape, be in several pieces or be left out.
- A square that holds two clues counts as one clue square, and so does each one that the user fixed.
- Only open squares are marked forced. An answer's letters, and the clue squares at both of its ends,
  are shown as fixed.
- With no layout, nothing is forced. The report has a line on where to look instead. It names a row
  by whose end every attempt has failed, or a column if the grid is wider than it's tall.
- A fixed answer that doesn't fit, has no room for its clue, or clashes with a mark or another answer
  is a mistake in the puzzle. One whose length isn't allowed just leaves no layout.
- Answers may use any Unicode letters, and are shown in capitals. Å, Ä and Ö each take one square.
  A letter with no one-letter capital, such as ß, stays as it is. An accent or a vowel sign that
  Unicode can't join to its letter is a mistake.
- A lone letter is never a word, so `length 1..5` means the same as `length 2..5`.
- A layout needn't have any letters. A grid that's all picture has one layout.
- Spaces within a row of the grid are ignored. Giving a limit twice is a mistake.
- A line may end in LF, CR LF, CR or any other of Unicode's line endings, such as a form feed.
