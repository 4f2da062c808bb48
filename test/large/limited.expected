Legal layouts: 30485965
Forced squares: 55 of 124 open
1 2 3 4 5 6 7 8 9 10
1 # # # # [?] [?] [?] [?] [?] [?]
2 # # # # [?] [_] [_] [_] [_] [_]
3 # # # # [?] [_] [_] [_] [_] [_]
4 # # # # [?] [_] [_] [_] [_] [_]
5 [?] [?] [?] [?] . . . . . .
6 [?] [_] [_] [_] . . . . . .
7 [?] [_] [_] [_] . . . . . .
8 [?] [_] [_] [_] . . . . . .
9 . . . . . . . . . .
10 . . . . . . . . . .
11 . . . . . . . . . .
12 . . [_] [_] . . . [_] [_] [_]
13 . . [_] [_] . . . [_] [_] [_]
14 . . [_] [_] . . . [_] [_] [_]
Clue squares Layouts
30 1264
31 22935
32 177006
33 802377
34 2402362
35 4973808
36 7205700
37 7220402
38 4868954
39 2133661
40 581551
41 89685
42 6260
