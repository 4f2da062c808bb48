length 3..8
max-singles 20
max-areas 1

####.....
####.....
####.....
####.....
.........
.........
.........
.........
.........
.........
.........
.........
.........
