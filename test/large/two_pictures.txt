length 3..
clues ..31
empty-clues anywhere
across 7 5 BÅTAR
###.........
###.........
............
......###...
......###...
..?......._.
............
............
