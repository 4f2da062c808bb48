max-areas 1
length 2..6
clues ..19
max-singles 4
across 6 2 SOMMAR

###....
###....
###....
.......
.......
.......
.......
.......
.......
