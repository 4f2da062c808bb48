Legal layouts: 2345
Forced squares: 17 of 75 open
1 2 3 4 5 6 7 8 9 10 11 12
1 # # # [?] . . . . . . . .
2 # # # . . . . [?] . . . .
3 [?] . . [_] . . . . . . . .
4 . . . [_] . . # # # . . .
5 . . . [_] [_] . # # # . . .
6 . . ? [_] . [_] [?] [?] [?] . _ .
7 . . [?] ? B Å T A R ? . .
8 . . . [_] . . [?] [?] [?] . . .
Clue squares Layouts
29 8
30 190
31 2147
