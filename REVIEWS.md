# Reviews

## 2027-01-08, at fb98b42
I found one bug, of cost, and no wrong answer or panic.

### Bug: a picture across the whole width can make a small puzzle run out of memory
**Input.** A 15 × 15 grid whose top nine rows are the picture, which leaves 15 × 6 open:

    {
      echo 'length 2..8'
      for row in $(seq 9); do echo '###############'; done
      for row in $(seq 6); do echo '...............'; done
    } | tmp/main

**The right answer** is a report with `Legal layouts: 2,072,155,094`, within a second or so. The edge
and the picture are alike under every rule, so the six open rows alone are the same puzzle, and they
take 0.2 s and 41 MB. A *larger* grid, with a `#` added to the end of every row, takes 0.4 s.

**The program** gives up after 15 s, with exit code 4 and no report: "the sweep and its samples need
over 4000 MB". With `--memory 14000` it gets the right total, in 86 s and 8.7 GB. So does a 15 × 20
page with the same six open rows.

README.md does say that the cost goes by the grid's shorter side. I still count this, since a
photograph above a strip of crossword is an ordinary page, and the part to be laid out is narrow.

### For the owner to decide
Unless it says otherwise, each grid here has a 4 × 4 picture at the top left.
- **"100%" can be said of a square that isn't forced,** which is the open question in NOTES.md. In a
  7 × 9 grid that's open but for a top row of `##.....`, with `max-singles 4`, `--square 3,4` gives
  "a letter in 100% of them." Marking it loses some layouts. The ticket says that at 100% there's
  nothing left to decide, so "over 99%" would be safer.
- **A run can end in exit code 4 when `max-areas` leaves no layout,** and then doesn't say that
  there's none. At 9 × 25 with `length 2..4`, the count takes 12 s. With `max-areas 1` it gives up
  after 68 s, and with `--memory 10000` it takes 100 s to say "at least 3 separate areas". Should it
  report the 0 even if it can't find that number?
- **README.md's sizes don't show what two-letter words cost.** 10 × 14 takes 3 s with `length 3..7`,
  but runs out of the default memory with `length 2..7`. So does 11 × 15 with `empty-clues anywhere`.
- **If `--square` is given twice, the first is dropped without a word,** even if it's in the picture,
  as in `--square 1,1 --square 7,2`. The line does name the square that it's about.
- **Two grids of one width in a file are counted as one tall grid,** even with blank lines between.
- **A runtime stack trace comes before the message of exit code 4,** in a plain `stet build`, so it
  looks like a crash.

### What I tried
- About 2,900 random puzzles of up to 32 squares, against a brute force written from README.md's
  rules. They mixed pictures, marks, answers and every limit, and 2,200 had layouts. Totals, forced
  squares, samples (symbols, headings, order and no repeats), the fewest areas and exit codes all
  agreed. So did `--square`, with 133 exact ties, its refusals and the rest of the report unchanged.
- Odd values of each option, huge numbers, odd ranges, no-break spaces, control characters, letters
  such as ß, É and 日, and answers that repeat or overlap.
- The same puzzle twice, a report fed back in, an empty input, a link, a pipe, a folder, a full disk.
- Grids from 1 × 2000 to 1000 × 1000, loose limits, and 100,000 samples. On five runs, the least
  `--memory` that's enough was the same with `--square` as without.
- README.md's list of what's proved, against the claims. In a scratch copy I put six slips into the
  report's text, such as a subtotal as the total, and the wrong kind and percentage for `--square`.
  Every proof still passed, and the tests failed. README.md now says plainly where the proofs stop.
