// A wide puzzle for the foot of a page, with the photograph in the middle of its top edge.
length 3..8
clues ..52
max-singles 20
across 6 9 SKÄRGÅRD

........######........
........######........
........######........
........######........
......................
......................
......................
......................
......................
