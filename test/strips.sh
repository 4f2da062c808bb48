#!/bin/sh
# Runs the built program, $PROGRAM, on pages whose open squares are all in a few neighbouring rows.
set -eu
. "$(dirname "$0")/helpers.sh"

# Compares the report on a grid with standard input.
expect_report() {
  { echo 'length 2..8'; cat "$1"; } | expect_exit 0 "$PROGRAM" -n 0 --memory 200
  diff -u - out
}

open=...............
picture='###############'
cat > finished << 'END'
####???????__??
####?______??__
####?_______?__
####?_____?____
????____?______
?________?_____
?______?_______
?_____?_____?__
_?________?____
_??__?_______??
?__?_______?___
?_______?______
?___?____?_____
?_____?________
?_____?________
END

{ head -n 12 finished; rows 3 $open; } > last_rows
expect_report last_rows << 'END'
Legal layouts: 1,406,753

Forced squares: 7 of 45 open
    1  2  3  4  5  6  7  8  9 10 11 12 13 14 15
 1  #  #  #  #  ?  ?  ?  ?  ?  ?  ?  _  _  ?  ?
 2  #  #  #  #  ?  _  _  _  _  _  _  ?  ?  _  _
 3  #  #  #  #  ?  _  _  _  _  _  _  _  ?  _  _
 4  #  #  #  #  ?  _  _  _  _  _  ?  _  _  _  _
 5  ?  ?  ?  ?  _  _  _  _  ?  _  _  _  _  _  _
 6  ?  _  _  _  _  _  _  _  _  ?  _  _  _  _  _
 7  ?  _  _  _  _  _  _  ?  _  _  _  _  _  _  _
 8  ?  _  _  _  _  _  ?  _  _  _  _  _  ?  _  _
 9  _  ?  _  _  _  _  _  _  _  _  ?  _  _  _  _
10  _  ?  ?  _  _  ?  _  _  _  _  _  _  _  ?  ?
11  ?  _  _  ?  _  _  _  _  _  _  _  ?  _  _  _
12  ?  _  _  _  _  _  _  _  ?  _  _  _  _  _  _
13  .  .  .  . [?] .  .  .  .  .  .  .  .  .  .
14  .  . [_] .  .  .  .  .  .  .  .  .  . [_][_]
15  .  . [_] .  .  .  .  .  .  .  .  .  . [_][_]

Clue squares  Layouts
          47      317
          48    5,099
          49   33,626
          50  121,208
          51  266,577
          52  373,024
          53  334,784
          54  190,254
          55   66,484
          56   13,687
          57    1,589
          58      101
          59        3

# picture  _ letter  ? clue square  [ ] forced  . undecided
> clue across  v clue down  + both clues
END

{ head -n 6 finished; rows 5 $open; tail -n 4 finished; } > middle_rows
expect_report middle_rows << 'END'
Legal layouts: 12,401,808,099,744

Forced squares: 3 of 75 open
    1  2  3  4  5  6  7  8  9 10 11 12 13 14 15
 1  #  #  #  #  ?  ?  ?  ?  ?  ?  ?  _  _  ?  ?
 2  #  #  #  #  ?  _  _  _  _  _  _  ?  ?  _  _
 3  #  #  #  #  ?  _  _  _  _  _  _  _  ?  _  _
 4  #  #  #  #  ?  _  _  _  _  _  ?  _  _  _  _
 5  ?  ?  ?  ?  _  _  _  _  ?  _  _  _  _  _  _
 6  ?  _  _  _  _  _  _  _  _  ?  _  _  _  _  _
 7 [?][_][_] .  .  .  .  .  .  .  .  .  .  .  .
 8  .  .  .  .  .  .  .  .  .  .  .  .  .  .  .
 9  .  .  .  .  .  .  .  .  .  .  .  .  .  .  .
10  .  .  .  .  .  .  .  .  .  .  .  .  .  .  .
11  .  .  .  .  .  .  .  .  .  .  .  .  .  .  .
12  ?  _  _  _  _  _  _  _  ?  _  _  _  _  _  _
13  ?  _  _  _  ?  _  _  _  _  ?  _  _  _  _  _
14  ?  _  _  _  _  _  ?  _  _  _  _  _  _  _  _
15  ?  _  _  _  _  _  ?  _  _  _  _  _  _  _  _

Clue squares            Layouts
          47             26,028
          48          3,178,701
          49        106,534,846
          50      1,632,705,882
          51     14,200,155,476
          52     78,573,600,408
          53    296,103,073,884
          54    794,159,417,246
          55  1,561,975,720,804
          56  2,300,233,860,212
          57  2,572,425,752,171
          58  2,203,930,549,672
          59  1,452,395,503,023
          60    735,824,784,174
          61    285,105,573,803
          62     83,617,913,612
          63     18,265,203,276
          64      2,903,358,283
          65        325,329,634
          66         24,633,631
          67          1,191,153
          68             33,437
          69                388

# picture  _ letter  ? clue square  [ ] forced  . undecided
> clue across  v clue down  + both clues
END

{ rows 14 $picture; rows 6 $open; } > under_picture
expect_report under_picture << 'END'
Legal layouts: 2,072,155,094

Forced squares: 16 of 90 open
    1  2  3  4  5  6  7  8  9 10 11 12 13 14 15
 1  #  #  #  #  #  #  #  #  #  #  #  #  #  #  #
 2  #  #  #  #  #  #  #  #  #  #  #  #  #  #  #
 3  #  #  #  #  #  #  #  #  #  #  #  #  #  #  #
 4  #  #  #  #  #  #  #  #  #  #  #  #  #  #  #
 5  #  #  #  #  #  #  #  #  #  #  #  #  #  #  #
 6  #  #  #  #  #  #  #  #  #  #  #  #  #  #  #
 7  #  #  #  #  #  #  #  #  #  #  #  #  #  #  #
 8  #  #  #  #  #  #  #  #  #  #  #  #  #  #  #
 9  #  #  #  #  #  #  #  #  #  #  #  #  #  #  #
10  #  #  #  #  #  #  #  #  #  #  #  #  #  #  #
11  #  #  #  #  #  #  #  #  #  #  #  #  #  #  #
12  #  #  #  #  #  #  #  #  #  #  #  #  #  #  #
13  #  #  #  #  #  #  #  #  #  #  #  #  #  #  #
14  #  #  #  #  #  #  #  #  #  #  #  #  #  #  #
15 [?][?][?] .  .  .  .  .  .  .  .  .  .  .  .
16 [?][_][_] .  .  .  .  .  .  .  .  .  .  .  .
17 [?][_] .  .  .  .  .  .  .  .  .  .  . [_][_]
18  .  .  .  .  .  .  .  .  .  .  .  .  .  .  .
19  .  . [_] .  .  .  .  .  .  .  .  .  . [_][_]
20  .  . [_] .  .  .  .  .  .  .  .  .  . [_][_]

Clue squares      Layouts
          24      125,113
          25    2,379,540
          26   19,112,645
          27   85,081,538
          28  233,282,606
          29  417,433,247
          30  505,901,340
          31  424,487,870
          32  248,759,611
          33  101,432,276
          34   28,294,797
          35    5,223,083
          36      601,692
          37       38,688
          38        1,048

# picture  _ letter  ? clue square  [ ] forced  . undecided
> clue across  v clue down  + both clues
END

# The strip alone needs about 40 MB, and a page that's eleven times as tall about twice that.
{ echo 'length 2..8'; rows 40 $picture; rows 6 $open; rows 20 $picture; } > tall_page
expect_exit 0 "$PROGRAM" tall_page --memory 100
expect_total 2,072,155,094
