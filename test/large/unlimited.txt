####.......
####.......
####.......
####.......
...........
...........
...........
...........
...........
...........
...........
...........
...........
...........
...........
