Legal layouts: 1382945960504450464412
Forced squares: 24 of 149 open
1 2 3 4 5 6 7 8 9 10 11
1 # # # # [?] [?] [?] . . . .
2 # # # # [?] [_] [_] . . . .
3 # # # # [?] [_] . . . [_] [_]
4 # # # # . . . . . . .
5 [?] [?] [?] . . . . . . . .
6 [?] [_] [_] . . . . . . . .
7 [?] [_] . . . . . . . . .
8 . . . . . . . . . . .
9 . . . . . . . . . . .
10 . . . . . . . . . . .
11 . . . . . . . . . . .
12 . . . . . . . . . . .
13 . . . . . . . . . . .
14 . . [_] . . . . . . [_] [_]
15 . . [_] . . . . . . [_] [_]
Clue squares Layouts
24 1820
25 154529
26 6386909
27 171027535
28 3331441055
29 50245323983
30 609819148429
31 6111378077200
32 51494855169884
33 369621843964983
34 2281934427298147
35 12203856778186664
36 56835355202833336
37 231371665450276940
38 825474302418509946
39 2585285023083217094
40 7113381277098585956
41 17196686836553844698
42 36506605495134995404
43 67975569362705086551
44 110825096830864040473
45 157846186121733420615
46 195841321933119948419
47 210941661753938786376
48 196453405160605837558
49 157459152299239098327
50 108033358484476937958
51 63062585476291463819
52 31102349419783754952
53 12859195057945163791
54 4417730039629003608
55 1248697246443275302
56 287218003592962409
57 53111082126472554
58 7790847004746049
59 893433054254319
60 78804031587654
61 5244378538731
62 256622314439
63 8862205545
64 200535873
65 2571202
66 13360
67 16
