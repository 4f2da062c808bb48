max-areas 3
length 2..7
clues 32..35
max-singles 14
across 11 2 SOMMAR
down 10 3 SOLA
.........
.........
.........
.........
...###...
...###...
...###...
.........
.........
.........
.........
.........
.........
