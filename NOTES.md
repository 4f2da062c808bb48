# Notes

## Open questions
- What should happen if a puzzle with both `max-areas` and a top to `clues` has no layout, and even
  the sweep without `max-areas` runs out of memory? Either line may be the cause. For now it's treated
  as a search for the fewest clue squares that ran out: the report is 0, with exit code 1 and the hint
  for the puzzle as it's written. With no top to `clues`, or once `max-areas` is known to be the
  cause, running out of memory gives exit code 4.

## Rules that must always hold
1. Every word in an offered layout has a clue square directly before it, and an allowed length.
2. Every letter in an offered layout belongs to a word.
3. The picture, my `?` and `_` marks and my fixed answers never move. Each answer keeps its own
   letters, and never grows into a longer word.
4. No offered layout breaks my limits on clue squares, on where those may be empty, or on letters
   that are in only one word.
5. A square is marked forced only if all counted layouts agree, and every such square is marked.
   That goes for the line from `--square` as well as for the drawing.
6. Every legal layout is counted exactly once, under its number of clue squares, and nothing else is.
7. No layout that's counted or offered has more areas than I allowed. Rules 5 and 6 are about the
   layouts that keep this limit together with the others.
8. A sample whose letters are in separate areas always says so, with the right number.
9. A square's share comes from exact counts of the layouts that keep all my limits, however many
   there are.
10. Asking about a square changes nothing else in the report.
11. Only a forced square is ever given as 100%.
12. A cause that the report gives for having no layout is true, and so are its numbers.
13. Swapping a puzzle's rows and columns, or adding picture around it, never changes its totals or
    which squares are forced.

## Other rules
- `--square` names what the square is in most layouts, or the clue square in a tie. That goes by the
  exact counts, so a letter can lead with a share that rounds to 50%. A half percent rounds up.
- Asking about a square that isn't open is a mistake, whether or not there's a layout. Otherwise,
  with no layout, the report is what it would be without `--square`.
- `--square` takes digits and one comma, with no signs or spaces.
- Separate areas are allowed unless `max-areas` limits them.
- If `max-areas` leaves no layout, the report gives the fewest areas of any layout that keeps all the
  other limits. If there's no such layout, the report is what it would be without the line.
- `max-areas` is written in digits alone, and no number is too large.
- `empty-clues corners` is the default, even where a picture away from the corners then has no
  layout, since `anywhere` fills the count with unused clue squares. Either way, an empty clue square
  counts as a clue square.
- No word begins at the grid's edge or right after the picture, since its clue has to be directly
  before it. There are no bent arrows, and no clues are printed on the picture.
- A square is forced by the picture, the fixed answers and the limits together. To see what the
  picture does alone, leave the others out of the puzzle.
- No size of grid is refused. The sweep gives up when it passes a memory limit that the user can
  raise, since a wide grid would otherwise take all of the machine's memory.
- Where samples tie, which are shown depends on whether the sweep goes by rows or by columns. So
  marking a square, or adding picture, may change them.
- The picture may have any shape, be in several pieces or be left out.
- A square that holds two clues counts as one clue square, and so does each one that the user fixed.
- Only open squares are marked forced. An answer's letters, and the clue squares at both of its ends,
  are shown as fixed.
- With no layout, nothing is forced. The report has a line on the cause, or on where to look. That
  names a row by whose end every attempt has failed, or a column if the sweep goes by columns.
- A fixed answer that doesn't fit, has no room for its clue, or clashes with a mark or another answer
  is a mistake in the puzzle. One whose length isn't allowed just leaves no layout, and is named
  ahead of any other cause.
- Answers may use any Unicode letters, and are shown in capitals. Å, Ä and Ö each take one square.
  A letter with no one-letter capital, such as ß, stays as it is. An accent or a vowel sign that
  Unicode can't join to its letter is a mistake.
- A lone letter is never a word, so `length 1..5` means the same as `length 2..5`.
- A layout needn't have any letters. A grid that's all picture has one layout.
- Spaces within a row of the grid are ignored. Giving a limit twice is a mistake.
- A line may end in LF, CR LF, CR or any other of Unicode's line endings, such as a form feed.
