# Layouts Around the Picture

`layouts` counts the legal arrangements of clue squares and letters in a Swedish picture crossword.
It shows which squares are already forced, the totals by number of clue squares, and sample layouts
that are ready to be filled with words.

    stet build -o tmp/layouts
    tmp/layouts examples/midsummer.txt --samples 1

That puzzle is:

    // A small puzzle, with the photograph at the top left.
    length 2..6
    clues ..19
    max-singles 4
    across 6 2 SOMMAR

    ###....
    ###....
    ###....
    .......
    .......
    .......
    .......
    .......
    .......

And its report is:

    Legal layouts: 2,128

    Forced squares: 24 of 47 open
       1  2  3  4  5  6  7
    1  #  #  # [?][?][?][?]
    2  #  #  # [?][_][_][_]
    3  #  #  # [?][_][_][_]
    4 [?][?][?] .  .  .  .
    5 [?][_][_] .  .  .  .
    6  ?  S  O  M  M  A  R
    7  .  .  .  .  .  .  .
    8  .  . [_] .  . [_][_]
    9  .  . [_] .  . [_][_]

    Clue squares  Layouts
              17      110
              18      619
              19    1,399

    Sample 1: 17 clue squares, 0 letters in only one word
       1  2  3  4  5  6  7
    1  #  #  #  ?  v  v  v
    2  #  #  #  >  _  _  _
    3  #  #  #  +  _  _  _
    4  ?  v  +  _  _  v  v
    5  >  _  _  _  +  _  _
    6  >  S  O  M  M  A  R
    7  >  _  _  _  _  _  _
    8  >  _  _  _  _  _  _
    9  >  _  _  _  _  _  _

    # picture  _ letter  ? clue square  [ ] forced  . undecided
    > clue across  v clue down  + both clues

The samples are the layouts with the fewest clue squares, and among those, the ones with the fewest
*singles*: letters that are in only one word. To see others, change the `clues` line.

## Writing a puzzle
A puzzle is a UTF-8 file, or standard input. It has a line for each row of the grid, where `.` is
open, `#` is the picture, `?` has to be a clue square and `_` has to be a letter. The other lines are
optional, and may come in any order. `//` begins a comment.

| Line | Meaning |
|-|-|
| `across 6 2 SOMMAR`, `down 2 5 SOL` | A fixed answer, after the row and column of its first letter |
| `length 3..7` | The lengths that a word may have. A range can also be `3..`, `..7` or `5` |
| `clues ..20` | The number of clue squares, as a range |
| `max-singles 8` | The most letters that may be in only one word |
| `empty-clues anywhere` | Any clue square may go without a word. The default is `corners` |

A layout is legal if it keeps to all of that, and to these rules:
- A word is two or more letters in a line, across or down, with no letter at either end. It has a
  clue square directly before it, and neither the edge nor the picture can stand in for that.
- Every letter is in a word.
- Every clue square introduces a word, unless it's in a *corner*, with the edge or the picture both
  above it and to its left. If a picture near an edge leaves no layout, try `empty-clues anywhere`.

The exit code is 0 if there's a layout, 1 if there's none, 2 for a mistake in the puzzle or the
options, 3 if the output was lost, and 4 if the sweep needs more memory than `--memory MB` allows
(4000 by default).

## How large a grid
The sweep carries one row of the grid's shorter side from square to square, and each extra square on
that side costs about five to ten times as much. Counts are exact at any size. With a 4 × 4 picture:

| Grid | Limits | Time | Memory |
|-|-|-|-|
| 9 × 13 | `length 3..8`, `max-singles 20` | 0.2 s | 40 MB |
| 10 × 14 | `length 3..8`, `max-singles 20` | 3 s | 0.5 GB |
| 11 × 15 | none | 6 s | 0.9 GB |
| 12 × 16 | `length 3..`, `max-singles 25` | 45 s | 5.5 GB |

The last one needs a higher `--memory`. Length costs less, but a grid of 5 × 1000 takes minutes.

## What's proved, checked and tested
**Checked on every run.** Each sample has to pass a check before it's shown, or the program panics.

**Proved.**
- In a layout that passes that check, every word has a clue square directly before it and an allowed
  length, every letter belongs to a word, the picture is exactly where it was marked, and each fixed
  answer's squares make a whole word in their place. So that holds for every sample that's picked.
- The rule for one row or column accepts a line exactly if all of its words have a clue square and
  an allowed length. The sweep's shortcuts for a word's length don't change where the word may end.
- Adding a fixed answer never changes the kind of a square that's already marked, such as the picture.

**Only tested.**
- That the totals are right, that a square is marked forced exactly if all counted layouts agree, and
  that the samples differ and come best first. On small puzzles these are compared with a model that
  lists every layout (src/model.tests). Larger ones are tested for consistency.
- That the check enforces the limits on clue squares, singles and empty clue squares, and the `?` and
  `_` marks.
- Reading the puzzle, and drawing the report, including the fixed answers' letters.

## The code
In src/, `puzzle_file` reads a `puzzle`. `route` orders its squares, and `frontier` applies the rules
to one square at a time. `diagram` joins the frontiers into a graph whose paths are the layouts, and
`outlook` finds which paths can finish within the limits. `census` counts those, `samples` picks some
for `layout` to check, and `report` writes it all out.
