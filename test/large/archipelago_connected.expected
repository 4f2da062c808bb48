Legal layouts: 2368919
Forced squares: 110 of 164 open
1 2 3 4 5 6 7 8 9 10 11 12 13 14 15 16 17 18 19 20 21 22
1 [?] [?] [?] [?] [?] [?] [?] [?] # # # # # # [?] [?] [?] [?] [?] [?] [?] [?]
2 [?] [_] [_] [_] [_] [_] [_] [_] # # # # # # [?] [_] [_] [_] [_] [_] [_] [_]
3 [?] [_] [_] [_] [_] [_] [_] [_] # # # # # # [?] [_] [_] [_] [_] [_] [_] [_]
4 [?] [_] [_] [_] [_] [_] [_] [_] # # # # # # [?] [_] [_] [_] [_] [_] [_] [_]
5 [?] [_] [_] [_] . . . [_] [?] [?] [?] [?] [?] [?] . . . . . . . .
6 [?] [_] [_] [_] . . . ? S K Ä R G Å R D ? . . . . .
7 [?] [_] [_] [_] . . . . [_] [_] [_] [_] [_] . . . . . . [_] [_] [_]
8 [?] [_] [_] [_] . . . . [_] [_] [_] [_] [_] . . . . . . [_] [_] [_]
9 [?] [_] [_] [_] . . . . . . . . . . . . . . . [_] [_] [_]
Clue squares Layouts
41 133
42 2213
43 16073
44 68881
45 196783
46 394550
47 560763
48 555928
49 371256
50 158228
51 39352
52 4759
