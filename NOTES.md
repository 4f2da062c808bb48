# Notes

## Rules that must always hold
1. Every word in an offered layout has a clue square directly before it and an allowed length, and
   every letter belongs to a word.
2. The picture, my `?` and `_` marks and my fixed answers never move. Each answer keeps its own
   letters, and never grows into a longer word.
3. No layout that's counted or offered breaks my limits on clue squares, on where those may be
   empty, on letters that are in only one word, or on areas.
4. Every legal layout is counted exactly once, under its number of clue squares, and nothing else is.
   A square's share comes from those exact counts, however large they are.
5. An open square is marked forced exactly if all counted layouts agree on it, both in the drawing
   and in the line from `--square`. Only a forced square is ever given as 100%.
6. A sample whose letters are in separate areas always says so, with the right number.
7. Asking about a square changes nothing else in the report.
8. A cause that the report gives for having no layout is true, and so are its numbers.
9. Swapping a puzzle's rows and columns, or adding picture around it, never changes its totals or
   which squares are forced.

## Other rules
### Reading a puzzle and the options
- A line may end in LF, CR LF, CR or any other of Unicode's line endings, such as a form feed.
- Spaces within a row of the grid are ignored. Two grids of one width in a file are read as one tall
  grid, even with blank lines between them.
- The picture may have any shape, be in several pieces or be left out.
- Giving a limit twice is a mistake.
- `max-areas` is written in digits alone, and no number is too large.
- A lone letter is never a word, so `length 1..5` means the same as `length 2..5`.
- A fixed answer that doesn't fit, has no room for its clue, or clashes with a mark or another answer
  is a mistake in the puzzle. A mistake is reported ahead of any cause of having no layout.
- Answers may use any Unicode letters, and are shown in capitals. Å, Ä and Ö each take one square.
  A letter with no one-letter capital, such as ß, stays as it is. An accent or a vowel sign that
  Unicode can't join to its letter is a mistake.
- `--square` takes digits and one comma, with no signs or spaces. If it's given more than once, the
  last one wins.

### Counting and reporting
- A layout needn't have any letters. A grid that's all picture has one layout.
- Each clue square counts as one, whether it holds two clues, one or none, and whether or not the
  user fixed it.
- Only open squares are marked forced. An answer's letters, and the clue squares at both of its ends,
  are shown as fixed.
- The sweep goes by the grid's shorter lines, unless the longer ones are clearly cheaper. Its
  direction decides which of several tied samples are shown, and whether the hint names a row or a
  column first. So marking a square, or adding picture, may change both.
- Which way a square leans goes by the exact counts, so a letter can lead with a share that rounds
  to 50%.
