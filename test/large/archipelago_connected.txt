max-areas 1
length 3..8
clues ..52
max-singles 20
across 6 9 SKÄRGÅRD

........######........
........######........
........######........
........######........
......................
......................
......................
......................
......................
