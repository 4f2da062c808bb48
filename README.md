# Layouts Around the Picture

`layouts` counts the legal arrangements of clue squares and letters in a Swedish picture crossword.
It shows which squares are already forced, the totals by number of clue squares, and sample layouts
that are ready to be filled with words.

    stet build -o tmp/layouts
    tmp/layouts examples/midsummer.txt --samples 1

That puzzle is:

    // A small puzzle, with the photograph at the top left.
    length 2..6
    clues ..19
    max-singles 4
    across 6 2 SOMMAR

    ###....
    ###....
    ###....
    .......
    .......
    .......
    .......
    .......
    .......

And its report is:

    Legal layouts: 2,128

    Forced squares: 24 of 47 open
       1  2  3  4  5  6  7
    1  #  #  # [?][?][?][?]
    2  #  #  # [?][_][_][_]
    3  #  #  # [?][_][_][_]
    4 [?][?][?] .  .  .  .
    5 [?][_][_] .  .  .  .
    6  ?  S  O  M  M  A  R
    7  .  .  .  .  .  .  .
    8  .  . [_] .  . [_][_]
    9  .  . [_] .  . [_][_]

    Clue squares  Layouts
              17      110
              18      619
              19    1,399

    Sample 1: 17 clue squares, 0 letters in only one word
       1  2  3  4  5  6  7
    1  #  #  #  ?  v  v  v
    2  #  #  #  >  _  _  _
    3  #  #  #  +  _  _  _
    4  ?  v  +  _  _  v  v
    5  >  _  _  _  +  _  _
    6  >  S  O  M  M  A  R
    7  >  _  _  _  _  _  _
    8  >  _  _  _  _  _  _
    9  >  _  _  _  _  _  _

    # picture  _ letter  ? clue square  [ ] forced  . undecided
    > clue across  v clue down  + both clues

The samples are the layouts with the fewest clue squares, and among those, the ones with the fewest
*singles*: letters that are in only one word. To see others, change the `clues` line. If a
sample's letters fall into two or more areas, its heading ends in their number, as in
`, 2 separate areas`.

## Which way a square leans
A dot only says that a square is undecided. `--square ROW,COLUMN`, with both counted from 1, adds a
line under the total, and changes nothing else. For the puzzle above, `--square 7,1` gives:

    Legal layouts: 2,128
    Row 7, column 1 is a clue square in 79% of them.

The line names what the square is in most of the layouts, `a clue square` or `a letter`, and the
clue square in an exact tie. The share is rounded to the nearest whole percent, and a half goes up.
If all the layouts agree, it ends `in 100% of them, so it's forced.` If the share rounds to 100 but
some layouts differ, it ends `in over 99% of them.` With no layout, there's no line.

The square has to be open. One that's outside the grid, in the picture, marked `?` or `_`, or fixed
by an answer (its letters, and the clue squares at its ends) is a mistake, even if there's no layout.

## Writing a puzzle
A puzzle is a UTF-8 file, or standard input. It has a line for each row of the grid, where `.` is
open, `#` is the picture, `?` has to be a clue square and `_` has to be a letter. The other lines are
optional, and may come in any order. `//` begins a comment.

| Line | Meaning |
|-|-|
| `across 6 2 SOMMAR`, `down 2 5 SOL` | A fixed answer, after the row and column of its first letter |
| `length 3..7` | The lengths that a word may have. A range can also be `3..`, `..7` or `5` |
| `clues ..20` | The number of clue squares, as a range |
| `max-singles 8` | The most letters that may be in only one word |
| `max-areas 1` | The most areas that the letters may fall into, 1 or more. The default is no limit |
| `empty-clues anywhere` | Any clue square may go without a word. The default is `corners` |

A layout is legal if it keeps to all of that, and to these rules:
- A word is two or more letters in a line, across or down, with no letter at either end. It has a
  clue square directly before it, and neither the edge nor the picture can stand in for that.
- Every letter is in a word.
- Every clue square introduces a word, unless it's in a *corner*, with the edge or the picture both
  above it and to its left. If a picture near an edge leaves no layout, try `empty-clues anywhere`.

Two letters are in the same *area* if steps up, down, left or right lead from one to the other, over
letters alone. Touching at a corner isn't enough, and both clue squares and the picture part areas.
With `max-areas 1`, the puzzle above has 749 layouts and 31 forced squares. If `max-areas` leaves no
layout, the report gives the fewest areas of any layout that keeps the other limits:

    The letters fall into at least 3 separate areas, and max-areas is 1.

If there's no layout without the line either, the report is what it would be without it.

If every layout needs more clue squares than `clues` allows, the report gives the fewest clue squares
of any layout of the puzzle without its `clues` and `max-areas` lines:

    A layout needs at least 25 clue squares, and clues allows at most 20.

Finding that number takes a sweep without those two lines, which can cost far more than the first.
**If it needs more memory than `--memory` allows, you still get the report of 0 and exit code 1,**
with a hint on where to look in place of the number. A higher `--memory` may then find it. The exit
code is still 4 if the first sweep runs out, since it isn't known by then that there's no layout.

An answer that's too long or too short leaves no layout. The report names the first such answer in
the file at once, however large the grid:

    MIDSOMMAR has 9 letters, which isn't an allowed length.

The exit code is 0 if there's a layout, 1 if there's none, 2 for a mistake in the puzzle or the
options, 3 if the output was lost, and 4 if the sweep and its samples need more memory than
`--memory MB` allows (4000 by default), or than the machine has.

## How large a grid
**What decides the cost is the width of the open part,** and not the page's shape. The sweep carries
one row, or one column, from square to square, and each extra open square in it costs about five to
ten times as much. It carries the grid's shorter side, unless it estimates from the picture and the
fixed squares that the other way is clearly cheaper. So if the open squares all lie within a few
neighbouring rows, or columns, the puzzle costs about what a grid that narrow does. Two open halves
on either side of a picture may still cost as if they were one wide grid.

Counts are exact at any size. These grids are open but for a 4 × 4 picture:

| Grid | Limits | Time | Memory |
|-|-|-|-|
| 9 × 13 | `length 3..8`, `max-singles 20` | 0.2 s | 40 MB |
| 10 × 14 | `length 3..8`, `max-singles 20` | 3 s | 0.5 GB |
| 11 × 15 | none | 6 s | 0.9 GB |
| 12 × 16 | `length 3..`, `max-singles 25` | 45 s | 5.5 GB |

The last one needs a higher `--memory`. Length costs less, but a grid of 5 × 1000 takes a minute.
A loose `max-singles` costs more than none: three times the time at 11 × 15, and a minute in place of
a second at 5 × 200.

The rest of the page adds only a little for each row. For six open rows under a picture, with
`length 2..8`:

| Page | Time | Memory |
|-|-|-|
| 15 × 6, with no picture | 0.25 s | 40 MB |
| 15 × 20 | 0.35 s | 50 MB |
| 15 × 40 | 0.45 s | 65 MB |
| 15 × 100 | 0.7 s | 100 MB |
| 15 × 1000 | 8 s | 0.6 GB |

A strip among marked rows costs more than one beside the picture, since words can run into it. Five
open rows in the middle of a marked 15 × 15 grid take 0.4 s and 60 MB.

With `max-areas`, the sweep also carries which of the row's letters are joined, and how many areas
are behind it. A limit of 1 costs about as much as none, and 2 costs two to five times as much.
These were measured together, and times vary by half from run to run:

| Grid and limits as above | No limit | `max-areas 1` | `max-areas 2` |
|-|-|-|-|
| 9 × 13 | 0.2 s, 40 MB | 0.3 s, 45 MB | 0.9 s, 70 MB |
| 10 × 14 | 3 s, 0.5 GB | 8 s, 0.6 GB (no layout) | 14 s, 1 GB |
| 11 × 15 | 9 s, 0.9 GB | 10 s, 0.8 GB | 37 s, 2.2 GB |

A loose limit is costly on a long grid: `max-areas 50` takes 25 s and 1.5 GB at 5 × 200. If the limit
leaves no layout, the puzzle is swept again without it, and then with as many higher limits as it
takes to find the fewest areas. Those sweeps run one at a time, and `--memory` covers them all.

`--square` sweeps the puzzle a second time, with that square marked. That takes up to twice the time
and about the same memory, and `--memory` covers it. At 12 × 16, it's 77 s in place of 45 s.

## What's proved, checked and tested
The proofs cover working out the numbers and each square's symbol, for any puzzle, in a run that
has enough memory and finishes. **Reading the puzzle and printing the report are only tested.** That
includes putting each number and symbol in the right place, with the right words beside it.

A *legal* layout keeps all the rules and limits under "Writing a puzzle", including `max-areas`.

**Proved.**
- Every legal layout is counted exactly once, under its number of clue squares, and nothing else is.
  So the total is 0 only if there's no legal layout.
- An open square is marked forced if all the legal layouts agree on it, and otherwise gets a dot.
  The picture and your `?` and `_` marks keep their own symbols.
- A fixed answer's squares get its own letters, in the drawing of forced squares and in each sample.
- An answer fixes only its own squares and those at its ends. It never changes the picture, your
  marks, an earlier answer, the limits or the grid's size.
- An answer that's written correctly is only refused if it crosses an earlier one at a different
  letter, or if no legal layout with the earlier answers has a word in just those squares.
- A sample's symbols and arrows are right for its layout, and so are its numbers of clue squares and
  singles.
- A sample's warning has its true number of areas. There's a warning exactly if it has two or more.
- With `max-areas 1`, every letter of a counted layout can be reached from every other.
- If `max-areas` is all that leaves no layout, the program finds that out, and finds the fewest areas
  of any layout that keeps the other limits.
- If every layout without `clues` and `max-areas` has more clue squares than `clues` allows, the
  program finds that out, and finds the fewest. Neither limit is ever named with a wrong number.
- The first answer of the wrong length is named without any sweep, and does leave no legal layout.
- For `--square`, the kind of square and the percentage are worked out correctly, including ties and
  rounding. The square is found to be forced exactly if all the legal layouts agree on it, and its
  line never ends in a bare `100% of them.`

**Checked on every run,** or else the program stops with an internal error.
- Each sample is legal. The check itself is proved to pass every legal layout, and no other.
- There are as many samples as were asked for, or as there are legal layouts if that's fewer.
- All the layouts end the sweep in the same state, which the proof of the counts relies on.

**Also only tested.**
- Reading the options, refusing a square that isn't open, and the exit codes.
- The two numbers in `Forced squares: 24 of 47 open`.
- The other explanations of why there's no layout, such as the hint on where to look.
- That `max-areas` doesn't change the report of a puzzle that has no layout either way.
- That `--square` adds no line if there's no layout, and changes nothing else in the report.
- That the samples differ and come best first.
- That swapping rows and columns, or adding picture around a puzzle, changes neither its totals nor
  its forced squares. The proofs do hold whichever way the sweep goes.
- That the sweep goes the cheaper way, and what it costs.
- That a run doesn't crash, and gives up or falls back on the hint at the memory limit.

`Layout.keeps_promises`, in src/layout.stet, tells the prover what's legal. `stet prove` assumes
that two functions return: `goes_by_rows`, which picks the sweep's direction, and `Frontier.after`,
which moves it past a square. They do in any run that finishes.

The tests compare reports with two references, which share no code with the program:
- src/model.tests lists every layout of drawn puzzles of up to 56 squares. Many have fixed answers,
  or a picture in the middle.
- test/recount.stet counts larger puzzles in another way. test/large.sh holds the program to its
  totals, subtotals and forced squares for ten puzzles of up to 198 squares. Those are saved in
  test/large/, and `slow/recount.sh` works them out again, or with `--write` saves them.

## The code
In src/, `puzzle_file` reads a `puzzle`. `route` orders its squares and groups them into legs, each
with one open square at most. `frontier` applies the rules to one square at a time. `diagram` joins
the frontiers between the legs into a graph whose paths are the layouts, and `outlook` finds which
paths can finish within the limits. `census` counts those, `samples` picks some for `layout` to
check, and `report` writes it all out. `areas` counts a finished layout's areas, and `pieces`
follows them for the frontier. `lean` works out which way a square leans, and `study` runs the
sweeps that a report needs.

The longer proofs are in src/proofs/. They show in turn that a frontier accepts just the legal
layouts (`frontier`, `paths`, `legs`), that those match its paths one to one (`listing`), that the
`diagram` and the `outlook` keep just those paths, and that the census counts each once (`tally`,
`advance`, `census`). For `max-areas`, they show that any one letter from each area counts them
(`areas`), that each area ends at one letter of the route (`trace`), and that the frontier finds
those (`pieces`). For `--square`, they show that two totals are enough to tell how a square leans
(`lean`).
