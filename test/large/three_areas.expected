Legal layouts: 28124
Forced squares: 44 of 96 open
1 2 3 4 5 6 7 8 9
1 [?] [?] [?] . . . . . .
2 [?] [_] [_] . . . . . .
3 [?] [_] [_] . . . . [_] [_]
4 [?] [_] [_] . . . . . .
5 [?] [_] [_] # # # . . .
6 [?] [_] [_] # # # [?] [_] .
7 [?] [_] [_] # # # . . .
8 [_] [?] [_] [_] . . . . .
9 [_] [?] ? [?] . . . [_] .
10 [?] [_] S . . . . [_] .
11 ? S O M M A R ? .
12 [?] [_] L . . . . [_] [_]
13 [?] [_] A . . . . [_] [_]
Clue squares Layouts
34 1228
35 26896
