Legal layouts: 362798840
Forced squares: 76 of 164 open
1 2 3 4 5 6 7 8 9 10 11 12 13 14 15 16 17 18 19 20 21 22
1 [?] [?] [?] [?] . . . . # # # # # # [?] [?] [?] [?] . . . .
2 [?] [_] [_] [_] . . . . # # # # # # [?] [_] [_] [_] . . . .
3 [?] [_] [_] [_] . [_] [_] [_] # # # # # # [?] [_] [_] [_] . [_] [_] [_]
4 [?] [_] [_] [_] . [_] [_] [_] # # # # # # [?] [_] [_] [_] . [_] [_] [_]
5 . . . . . . . [_] [?] [?] [?] [?] [?] [?] . . . . . . . .
6 . . . . . . . ? S K Ä R G Å R D ? . . . . .
7 . . [_] [_] . . . . [_] [_] [_] [_] [_] . . . . . . [_] [_] [_]
8 . . [_] [_] . . . . [_] [_] [_] [_] [_] . . . . . . [_] [_] [_]
9 . . [_] [_] . . . . . . . . . . . . . . . [_] [_] [_]
Clue squares Layouts
41 20000
42 290604
43 1883147
44 7390503
45 19959492
46 39617408
47 59899332
48 70634147
49 66220943
50 50160883
51 31017412
52 15704969
