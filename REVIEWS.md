# Reviews

The three bugs below have since been fixed, and so have the points on "100%" and on too low a `clues`.
The other points stand.

## 2027-01-08, at fb98b42
I found one bug, of cost, and no wrong answer or panic.

### Bug: a picture across the whole width can make a small puzzle run out of memory
**Input.** A 15 × 15 grid whose top nine rows are the picture, which leaves 15 × 6 open:

    {
      echo 'length 2..8'
      for row in $(seq 9); do echo '###############'; done
      for row in $(seq 6); do echo '...............'; done
    } | tmp/main

**The right answer** is a report with `Legal layouts: 2,072,155,094`, within a second or so. The edge
and the picture are alike under every rule, so the six open rows alone are the same puzzle, and they
take 0.2 s and 41 MB. A *larger* grid, with a `#` added to the end of every row, takes 0.4 s.

**The program** gives up after 15 s, with exit code 4 and no report: "the sweep and its samples need
over 4000 MB". With `--memory 14000` it gets the right total, in 86 s and 8.7 GB. So does a 15 × 20
page with the same six open rows.

README.md does say that the cost goes by the grid's shorter side. I still count this, since a
photograph above a strip of crossword is an ordinary page, and the part to be laid out is narrow.

### For the owner to decide
Unless it says otherwise, each grid here has a 4 × 4 picture at the top left.
- **"100%" can be said of a square that isn't forced,** which is the open question in NOTES.md. In a
  7 × 9 grid that's open but for a top row of `##.....`, with `max-singles 4`, `--square 3,4` gives
  "a letter in 100% of them." Marking it loses some layouts. The ticket says that at 100% there's
  nothing left to decide, so "over 99%" would be safer.
- **A run can end in exit code 4 when `max-areas` leaves no layout,** and then doesn't say that
  there's none. At 9 × 25 with `length 2..4`, the count takes 12 s. With `max-areas 1` it gives up
  after 68 s, and with `--memory 10000` it takes 100 s to say "at least 3 separate areas". Should it
  report the 0 even if it can't find that number?
- **README.md's sizes don't show what two-letter words cost.** 10 × 14 takes 3 s with `length 3..7`,
  but runs out of the default memory with `length 2..7`. So does 11 × 15 with `empty-clues anywhere`.
- **If `--square` is given twice, the first is dropped without a word,** even if it's in the picture,
  as in `--square 1,1 --square 7,2`. The line does name the square that it's about.
- **Two grids of one width in a file are counted as one tall grid,** even with blank lines between.
- **A runtime stack trace comes before the message of exit code 4,** in a plain `stet build`, so it
  looks like a crash.

### What I tried
- About 2,900 random puzzles of up to 32 squares, against a brute force written from README.md's
  rules. They mixed pictures, marks, answers and every limit, and 2,200 had layouts. Totals, forced
  squares, samples (symbols, headings, order and no repeats), the fewest areas and exit codes all
  agreed. So did `--square`, with 133 exact ties, its refusals and the rest of the report unchanged.
- Odd values of each option, huge numbers, odd ranges, no-break spaces, control characters, letters
  such as ß, É and 日, and answers that repeat or overlap.
- The same puzzle twice, a report fed back in, an empty input, a link, a pipe, a folder, a full disk.
- Grids from 1 × 2000 to 1000 × 1000, loose limits, and 100,000 samples. On five runs, the least
  `--memory` that's enough was the same with `--square` as without.
- README.md's list of what's proved, against the claims. In a scratch copy I put six slips into the
  report's text, such as a subtotal as the total, and the wrong kind and percentage for `--square`.
  Every proof still passed, and the tests failed. README.md now says plainly where the proofs stop.

## 2027-01-08, again, at 274939f
I found two bugs of cost, and no wrong answer or panic. The bug above is still open.

### Bug: a grid that's finished but for three rows runs out of memory
**Input.** A 15 × 15 grid with 45 open squares. The marks come from one of the program's samples.

    length 2..8
    ####???????__??
    ####?______??__
    ####?_______?__
    ####?_____?____
    ????____?______
    ?________?_____
    ?______?_______
    ?_____?_____?__
    _?________?____
    _??__?_______??
    ?__?_______?___
    ?_______?______
    ...............
    ...............
    ...............

**The right answer** is `Legal layouts: 1,406,753`, at once. It's the same puzzle with its rows and
columns swapped, or with a `#` added to the end of every row, and either takes under 0.1 s and 20 MB.

**The program** gives up after 12 s, with exit code 4 and the advice to "fix more of it". With
`--memory 14000` it gets the right total, in 53 s and 6.9 GB. It also gives up if only rows 1 to 6,
or 7 to 11, of a finished layout are open. With rows and columns swapped, each takes under a second.

This is akin to the bug above, but here the picture is small. A constructor meets it by marking a
grid from the top down, so a cure for that bug should be tried on this input too.

### Bug: an answer that's too long isn't named if it's low in the grid
**Input.** An 11 × 15 grid, with an answer of nine letters where eight are allowed:

    {
      echo 'length 3..8'
      echo 'across 15 2 MIDSOMMAR'
      for row in $(seq 4); do echo '####.......'; done
      for row in $(seq 11); do echo '...........'; done
    } | tmp/main

**The right answer** is exit code 1 at once, with `Legal layouts: 0` and `MIDSOMMAR has 9 letters,
which isn't an allowed length.` NOTES.md says that such an answer leaves no layout, so the first two
lines settle it. With the answer in row 6, that's what it prints, in under 0.1 s.

**The program** gives up after 32 s, with exit code 4. It doesn't mention the answer, and says to
narrow the grid or raise `--memory`. With `--memory 12000` it takes 45 s and 5.4 GB to name it.
At 12 × 16, with the answer in row 16, it gives up even with `--memory 14000`, after 94 s.

### For the owner to decide
- **If only `clues` is too low, the hint points at a place where nothing is wrong.** A 9 × 13 grid
  with a 4 × 4 picture at the top left and `length 3..8` needs 25 clue squares. With `clues ..20` it
  says "by the end of row 10. Look first near column 9", and with `clues ..10`, row 6 and column 3.
  Should it give the fewest clue squares, as it does for areas?
- **A picture that cuts the grid in half doesn't make it cheap.** At 15 × 20, with `length 2..8` and
  columns 6 to 10 all picture, it gives up even with `--memory 14000`, after 140 s. The same two
  halves, one above the other with a row of `#` between, take 0.2 s.
- **README.md doesn't say that a longest word length can raise the cost.** Its 11 × 15 grid needs
  0.9 GB with no limits, but runs out of the default memory with `length 3..8`.
- **Even 8 × 11 can be too large.** With no picture, `length 2..5` and `empty-clues anywhere`, it
  needs 2 GB. With `max-areas 3` as well, it gives up at `--memory 9000`.

### What I tried
- 113 random puzzles that are too large to list, up to 8 × 12 and 4 × 120, with pictures, marks and
  limits. One ran out of memory (the 8 × 11 above). The rest had the same totals with their rows and
  columns swapped. For the 64 with layouts, four of them past 64 bits, I checked what's only tested:
  - Up to 400 samples each, by a checker of my own: legal, no repeats, right arrows and headings.
  - That no better sample is passed over, by counting again with tighter `clues` and `max-singles`.
  - That subtotals add up, columns line up, and `Forced squares: N of M` matches the drawing.
  - The line from `--square`, against a run with that square marked `_`, and the rest unchanged.
- The hint, by marking each of 126 forced squares the wrong way in three puzzles. There was never a
  layout, and the hint was always within three squares of the mark.
- Real memory use, with `--memory` from 1 to 14000. It was never more than 15 MB over the limit.
  I didn't run the machine itself out of memory.
- The picture in each corner and in the middle, `max-areas` from 3 to 10^30, and `length 1`.
- A file cut short, UTF-16, a slow pipe, closed input and output, and odd file names. A file that's
  cut at the end of a row is read as a shorter grid, which the format can't tell.
