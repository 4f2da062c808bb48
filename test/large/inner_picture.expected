Legal layouts: 510888
Forced squares: 34 of 96 open
1 2 3 4 5 6 7 8 9
1 [?] [?] [?] . . . . . .
2 [?] [_] [_] . . . . . .
3 [?] [_] . . . . . [_] [_]
4 . . [_] . . . . . .
5 . . . # # # . . .
6 [?] [_] [_] # # # [?] [_] .
7 [?] [_] [_] # # # . . .
8 [_] [?] [_] [_] . . . . .
9 [_] [?] ? [?] . . . [_] .
10 [?] [_] S . . . . [_] .
11 ? S O M M A R ? .
12 . . L . . . . [_] [_]
13 . . A . . . . [_] [_]
Clue squares Layouts
32 263
33 7686
34 73516
35 429423
