Legal layouts: 749
Forced squares: 31 of 47 open
1 2 3 4 5 6 7
1 # # # [?] [?] [?] [?]
2 # # # [?] [_] [_] [_]
3 # # # [?] [_] [_] [_]
4 [?] [?] [?] . . . .
5 [?] [_] [_] . . . .
6 ? S O M M A R
7 [?] [_] [_] . . . .
8 [?] [_] [_] . . [_] [_]
9 [?] [_] [_] . . [_] [_]
Clue squares Layouts
17 32
18 213
19 504
