# Layouts Around the Picture

A Swedish picture crossword is built around a photograph, and has no black squares or numbered list
of clues. Each clue is printed inside the grid, in a *clue square* directly before its word. So
before choosing the words, a constructor has to decide which squares hold clues and which hold
letters. That arrangement is a *layout*.

The command `layouts` helps with that job. You give it the grid, the picture, any fixed answers and
your limits. It counts the legal layouts, shows the squares that are the same in all of them, and
offers samples that are ready to be filled with words.

## A first run
The puzzle in examples/midsummer.txt has three limits, a fixed answer, and a grid in which `#` is
the picture and `.` is an open square:

    // A small puzzle, with the photograph at the top left.
    length 2..6
    clues ..19
    max-singles 4
    across 6 2 SOMMAR

    ###....
    ###....
    ###....
    .......
    .......
    .......
    .......
    .......
    .......

Build the program and run it, from the top of this project:

    stet build -o tmp/layouts
    tmp/layouts examples/midsummer.txt -n 1

It prints this report:

    Legal layouts: 2,128

    Forced squares: 24 of 47 open
       1  2  3  4  5  6  7
    1  #  #  # [?][?][?][?]
    2  #  #  # [?][_][_][_]
    3  #  #  # [?][_][_][_]
    4 [?][?][?] .  .  .  .
    5 [?][_][_] .  .  .  .
    6  ?  S  O  M  M  A  R
    7  .  .  .  .  .  .  .
    8  .  . [_] .  . [_][_]
    9  .  . [_] .  . [_][_]

    Clue squares  Layouts
              17      110
              18      619
              19    1,399

    Sample 1: 17 clue squares, 0 letters in only one word
       1  2  3  4  5  6  7
    1  #  #  #  ?  v  v  v
    2  #  #  #  >  _  _  _
    3  #  #  #  +  _  _  _
    4  ?  v  +  _  _  v  v
    5  >  _  _  _  +  _  _
    6  >  S  O  M  M  A  R
    7  >  _  _  _  _  _  _
    8  >  _  _  _  _  _  _
    9  >  _  _  _  _  _  _

    # picture  _ letter  ? clue square  [ ] forced  . undecided
    > clue across  v clue down  + both clues

A square in brackets is *forced*, which means that all the legal layouts agree on it. The picture,
the answers and the limits force it together, so to see what the picture does alone, leave the
others out.

The samples are the layouts with the fewest clue squares, and among those, the ones with the fewest
*singles*, which are letters that are in only one word. To see others, change the `clues` line.

## Options
The program reads the file that you name. With no file, or with `-`, it reads standard input.

| Option | What it does |
|-|-|
| `-n N`, `--samples N` | It shows up to this many samples. The default is three. |
| `--square ROW,COLUMN` | It says which way this open square leans. Rows and columns count from 1. |
| `--memory MB` | It gives up if it needs more megabytes than this. The default is 4000. |
| `-h`, `--help` | It lists the options and the lines of a puzzle. |

`--square` adds one line under the total. For the puzzle above, `--square 7,1` gives:

    Legal layouts: 2,128
    Row 7, column 1 is a clue square in 79% of them.

The line names what the square is in most of the layouts, or the clue square in an exact tie. The
share is rounded to the nearest whole percent, and a half goes up. If all the layouts agree, the line
ends `in 100% of them, so it's forced.` If the share rounds to 100 but some layouts differ, it ends
`in over 99% of them.` With no layout, there's no line.

It's a mistake to ask about a square that's outside the grid, in the picture, marked, or fixed by an
answer, even if there's no layout.

## Writing a puzzle
A puzzle is UTF-8 text. It has a line for each row of the grid, where `.` is open, `#` is the
picture, `?` has to be a clue square and `_` has to be a letter. The other lines are optional, and
may come in any order. `//` begins a comment.

| Line | Meaning |
|-|-|
| `across 6 2 SOMMAR`, `down 2 5 SOL` | A fixed answer, after the row and column of its first letter |
| `length 3..7` | The lengths that a word may have. A range can also be `3..`, `..7` or `5` |
| `clues ..20` | The number of clue squares, as a range |
| `max-singles 8` | The most letters that may be in only one word |
| `max-areas 1` | The most areas that the letters may fall into, 1 or more. The default is no limit |
| `empty-clues anywhere` | Any clue square may go without a word. The default is `corners` |

A layout is *legal* if it keeps to all of that, and to these rules:
- A word is two or more letters in a line, across or down, with no letter at either end. It has a
  clue square directly before it, so no word begins at the edge or right after the picture. There
  are no bent arrows, and no clues on the picture.
- Every letter is in a word.
- Every clue square introduces a word, unless it's in a *corner*, with the edge or the picture both
  above it and to its left. If a picture near an edge leaves no layout, try `empty-clues anywhere`.
  That isn't the default, since it fills the count with unused clue squares.

Two letters are in the same *area* if steps up, down, left or right lead from one to the other, over
letters alone. Touching at a corner isn't enough. If a sample has two or more areas, its heading
ends in their number, as in `, 2 separate areas`. With `max-areas 1`, the puzzle above has 749
layouts and 31 forced squares.

## When there's no layout
The report is then `Legal layouts: 0` and one more line, which is the first of these that applies.

1. A fixed answer is too long or too short. The first such answer in the file is named at once,
   however large the grid.

       MIDSOMMAR has 9 letters, which isn't an allowed length.

2. Only `max-areas` stands in the way. The line gives the fewest areas of any layout that keeps the
   other limits. If there's no layout without `max-areas` either, the report is what it would be
   without that line.

       The letters fall into at least 3 separate areas, and max-areas is 1.

3. Every layout needs more clue squares than `clues` allows. The line gives the fewest of any layout
   of the puzzle without its `clues` and `max-areas` lines.

       A layout needs at least 25 clue squares, and clues allows at most 20.

4. Every attempt at a layout fails by some row or column, and the line is a *hint* on where to look.
   Its first sentence is certain, and its second is only a place to start.

       Every attempt has broken a rule or a limit by the end of row 5. Look first near column 3.

5. Some attempts get through the whole grid, but end outside the limits. This hint names no place.

       The words can be laid out, but not within the limits on clue squares and singles.

Causes 2 and 3 are found by counting again with looser limits, which can take far more memory than
it took to find that there's no layout. If the memory runs out there, and `clues` has an upper end,
you still get the report of 0 and exit code 1, with a hint in place of the number. A higher
`--memory` may then find it. If `clues` has no upper end, or `max-areas` is already known to be the
cause, the run exits with 4 and prints no report, though there's no layout.

## Exit codes
| Code | Meaning |
|-|-|
| 0 | There's a layout. |
| 1 | There's no layout. |
| 2 | The puzzle or the options have a mistake. |
| 3 | The output couldn't be written. |
| 4 | The run needs more memory than `--memory` allows, or than the machine has. |

## Time and memory
The program counts by a *sweep*. It goes through the grid a square at a time, by rows or by columns,
whichever looks cheaper, and remembers each way in which the latest row or column can stand. So the
width of the open part decides the cost, and each extra open square across it costs five to ten
times as much. Length costs far less, and the picture and finished rows add little. Two open halves
on either side of a picture may still cost as much as one wide grid.

Counts are exact, and no size of grid is refused. These grids are open but for a 4 × 4 picture.
The times are rough, and vary from run to run.

| Grid | Limits | Time | Memory |
|-|-|-|-|
| 9 × 13 | `length 3..8`, `max-singles 20` | 0.2 s | 40 MB |
| 10 × 14 | `length 3..8`, `max-singles 20` | 3 s | 0.5 GB |
| 11 × 15 | none | 6 s | 0.9 GB |
| 12 × 16 | `length 3..`, `max-singles 25` | 45 s | 5.5 GB, so raise `--memory` |

- Two-letter words, a longest length or `empty-clues anywhere` can raise the cost a lot. With the
  same picture, 10 × 14 with `length 2..7` needs more than the default memory, and so does 11 × 15
  with `length 3..8`.
- `max-areas 1` costs about as much as no limit, and `max-areas 2` two to five times as much.
- A loose `max-areas` or `max-singles` costs more than none, above all on a long grid.
- `--square` takes a second sweep, and so up to twice the time. Sweeps run one at a time, and
  `--memory` covers each of them.
- Whenever a sweep runs out of memory, a stack trace goes to standard error. It isn't a crash.

## What's proved, checked and tested
The proofs cover working out the numbers and each square's symbol, for any puzzle, in a run that
has enough memory and finishes. **Reading the puzzle and printing the report are only tested.** That
includes putting each number and symbol in the right place, with the right words beside it.

**These are proved.**
- Every legal layout is counted exactly once, under its number of clue squares, and nothing else is.
  So the total is 0 only if there's no legal layout.
- An open square is marked forced if all the legal layouts agree on it, and otherwise gets a dot.
  The picture and your `?` and `_` marks keep their own symbols.
- A fixed answer's squares get its own letters, in the drawing of forced squares and in each sample.
- An answer fixes only its own squares and those at its ends. It never changes the picture, your
  marks, an earlier answer, the limits or the grid's size.
- An answer that's written correctly is only refused if it crosses an earlier one at a different
  letter, or if no legal layout with the earlier answers has a word in just those squares.
- A sample's symbols and arrows are right for its layout, and so are its numbers of clue squares and
  singles.
- A sample's warning has its true number of areas. There's a warning exactly if it has two or more.
- With `max-areas 1`, every letter of a counted layout can be reached from every other.
- If `max-areas` is all that leaves no layout, the program finds that out, and finds the fewest areas
  of any layout that keeps the other limits.
- If every layout without `clues` and `max-areas` has more clue squares than `clues` allows, the
  program finds that out, and finds the fewest. Neither limit is ever named with a wrong number.
- The first answer of the wrong length is named without any sweep, and does leave no legal layout.
- For `--square`, the kind of square and the percentage are worked out correctly, including ties and
  rounding. The square is found to be forced exactly if all the legal layouts agree on it, and its
  line never ends in a bare `100% of them.`

**These are checked on every run,** and the program stops with an internal error if one fails.
- Each sample is legal. The check itself is proved to pass every legal layout, and no other.
- There are as many samples as were asked for, or as there are legal layouts if that's fewer.
- All the layouts end the sweep in the same state, which the proof of the counts relies on.

**These are only tested.**
- The options are read correctly, a square that isn't open is refused, and the exit code is right.
- The two numbers in `Forced squares: 24 of 47 open` are right.
- The two hints on why there's no layout are true.
- `max-areas` doesn't change the report of a puzzle that has no layout either way.
- `--square` adds no line if there's no layout, and changes nothing else in the report.
- The samples differ, and come best first.
- Swapping rows and columns, or adding picture around a puzzle, changes neither its totals nor its
  forced squares. The proofs do hold whichever way the sweep goes.
- The sweep goes the cheaper way, so a strip of open squares costs about the same on any page.
- A run doesn't crash, and gives up or falls back on a hint at the memory limit.

`Layout.keeps_promises`, in src/layout.stet, tells the prover what's legal. `stet prove` assumes
that two functions return: `goes_by_rows`, which picks the sweep's direction, and `Frontier.after`,
which moves it past a square. They do in any run that finishes.

The tests compare reports with two references, which share no code with the program:
- src/model.tests lists every layout of drawn puzzles of up to 56 squares. Many have fixed answers,
  or a picture in the middle.
- test/recount.stet counts larger puzzles in another way. test/large.sh holds the program to its
  totals, subtotals and forced squares for ten puzzles of up to 198 squares. Those are saved in
  test/large/, and `slow/recount.sh` works them out again, or with `--write` saves them.

## The code
In src/, `puzzle_file` reads a `puzzle`, `study` runs the sweeps that it needs, and `report` writes
out what they found. `cause` lists the reasons for having no layout, and `lean` works out which way a
square leans.

For a sweep, `route` orders the squares and groups them into legs, each with one open square at most.
Its first comment explains the words *stop*, *leg* and *step*. `frontier` applies the rules to one
square at a time. `diagram` joins the frontiers between the legs into a graph whose paths are the
layouts, and `outlook` finds which paths can finish within the limits. `census` counts those, and
`samples` picks some for `layout` to check. `areas` counts a finished layout's areas, and `pieces`
follows them for the frontier.

The longer proofs are in src/proofs/. They show in turn that a frontier accepts just the legal
layouts (`frontier`, `paths`, `legs`), that those match its paths one to one (`listing`), that the
`diagram` and the `outlook` keep just those paths, and that the census counts each once (`tally`,
`advance`, `census`). For `max-areas`, they show that any one letter from each area counts them
(`areas`), that each area ends at one letter of the route (`trace`), and that the frontier finds
those (`pieces`). For `--square`, they show that two totals are enough to tell how a square leans
(`lean`).

A change has to pass `stet prove --thorough` and `stet test --thorough --scripts`. The tests are
beside their modules, and the scripts in test/ run the built program.
