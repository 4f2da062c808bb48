length 3..8
max-singles 20
####......
####......
####......
####......
..........
..........
..........
..........
..........
..........
..........
..........
..........
..........
