Legal layouts: 319279
Forced squares: 65 of 101 open
1 2 3 4 5 6 7 8 9
1 # # # # [?] [?] [?] [?] [?]
2 # # # # [?] [_] [_] [_] [_]
3 # # # # [?] [_] [_] [_] [_]
4 # # # # [?] [_] [_] [_] [_]
5 [?] [?] [?] [?] . . . . .
6 [?] [_] [_] [_] . . . . .
7 [?] [_] [_] [_] . . . . .
8 [?] [_] [_] [_] . . . . .
9 [?] [_] [_] [_] . . . . .
10 [?] [_] [_] [_] . . . . .
11 [?] [_] [_] [_] . . [_] [_] [_]
12 [?] [_] [_] [_] . . [_] [_] [_]
13 [?] [_] [_] [_] . . [_] [_] [_]
Clue squares Layouts
25 2024
26 13068
27 40033
28 74470
29 88004
30 65465
31 28976
32 6620
33 617
34 2
