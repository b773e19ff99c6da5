1 gradients|Home:1 2 5:|Leek St Mary:0 3 4:g8 r1 s7|Spoke Poges:0 5 6:n6 s9 t5|Peel Green:1 7 10:d7 e7 g3|Puncture Fen:1 5 7:n2 s8 t5|Stockpot:0 2 4 6 8 9:e6 s6 t9|Market Relish:2 5 9 13:g6 i1 r3|Sageford:3 4 10:d6 n2 t1|Chive End:5 11 12:e2 g9 r1|Scallion Moor:5 6 12 13:d5 e5 n3|Upper Crust:3 7 11:i9 r2 t5|Freewheel:8 10 12:d6 g9 t6|Little Dicing:8 9 11 13:e6 g1 i9|Broth Abbas:6 9 12:a8 i1 n1
2 merchants|Home:1 2 4 5:|Gravy Hill:0 3 4:a1 m7 s6|Puncture Fen:0 5 6:c5 m3 t2|Chive End:1 4 10:c5 n8 s5|Peel Green:0 1 3 5 8:c4 m6 r8|Spoke Poges:0 2 4 6:n5 s6 t7|Little Dicing:2 5 13:h5 r2 t7|Ringstead:8 10 11:c5 h6 m3|Tearby:4 7 9 12:e1 h7 n1|Upper Crust:8 12 13:r3 s5 t2|Long Simmer:3 7 11:a5 e1 h7|Scallion Moor:7 10 12:e2 r2 t9|Much Weeping:8 9 11 13:e2 r7 s5|Saddlesore:6 9 12:e3 h4 n6
3 streaming|Home:1 2 4 5:|Long Simmer:0 3 4:e4 g3 s1|Broth Abbas:0 5 6:m9 n1 r9|Sizzlewick:1 4 10:e2 g3 s7|Bell Bottom:0 1 3 7 8:i7 r3 s6|Market Relish:0 2 8 9:g9 n2 t1|Scallion Moor:2 9 13:a6 m9 t4|Ramsons:4 8 10 11:n7 r5 t6|Gravy Hill:4 5 7:e4 g7 r6|Saddlesore:5 6 12 13:i6 n6 s1|Bulbridge:3 7 11:g2 m2 r3|Tearby:7 10 12:a9 i4 r4|Little Dicing:9 11 13:e9 m6 n8|Tripe Hollow:6 9 12:e4 m8 t2
4 coastline|Home:1 2 5:|Tripe Hollow:0 3 4:c5 s2 t8|Peel Green:0 5 6:c3 s9 t7|Spoke Poges:1 4 10:a5 e3 l3|Sageford:1 3 7:c7 o4 s7|Ramsons:0 2 6 8 9:l1 o5 t7|Bell Bottom:2 5 13:c8 o2 t3|Upper Crust:4 10 11:l2 o9 t2|Old Chutney:5 9 11 12:a8 e4 n4|Ringstead:5 8 12 13:c4 i2 l9|Broth Abbas:3 7 11:a7 n1 s6|Leek St Mary:7 8 10 12:l3 n8 s1|Bulbridge:8 9 11 13:n2 o6 s2|Scallion Moor:6 9 12:n1 o5 t5
5 plastered|Home:1 2 4:|Ringstead:0 3 4:r1 s8 t6|Puncture Fen:0 5 6:d8 s7 t6|Nether Pickle:1 4 7 10:e7 p2 t6|Much Weeping:0 1 3 5:p5 s4 t2|Shallot Cross:2 4 6 8 9:d5 e4 s6|Spoke Poges:2 5 13:e7 l6 r5|Gravy Hill:3 10 11:d4 e3 l9|Long Simmer:5 9 11 12:l1 p1 r1|Broth Abbas:5 8 12 13:a1 p6 s4|Upper Crust:3 7 11:e7 l3 r8|Freewheel:7 8 10:d7 e8 r7|Sizzlewick:8 9 13:d2 e5 r8|Bulbridge:6 9 12:d2 e8 r6
6 garnished|Home:1 2 4 5:|Much Weeping:0 3 4:h3 n2 s6|Gravy Hill:0 5 6:a3 g6 r6|Ringstead:1 4 7 10:d7 g4 i5|Little Dicing:0 1 3:d9 n1 s6|Upper Crust:0 2 8 9:n4 r5 s7|Broth Abbas:2 9 13:g1 h3 s5|Peel Green:3 10 11:e7 i9 r2|Great Wobble:5 9 12:a6 h4 r6|Freewheel:5 6 8 12 13:d6 r9 s5|Leek St Mary:3 7 11:a3 h2 i7|Ramsons:7 10 12:d6 g9 s6|Tripe Hollow:8 9 11 13:e3 g3 h9|Chive End:6 9 12:a2 h5 s4
7 carthorse|Home:1 2 5:|Market Relish:0 3 4:h5 r5 t5|Gravy Hill:0 5 6:h8 r1 s7|Great Wobble:1 4 10:a4 c5 o9|Scallion Moor:1 3 7 8:a6 e6 r3|Stockpot:0 2 6 9:h1 r7 s6|Spoke Poges:2 5 13:a6 e2 r7|Saddlesore:4 8 10 11:h2 r3 s6|Much Weeping:4 7 9 11 12:c5 s1 t4|Shallot Cross:5 8 12 13:c4 e9 t8|Freewheel:3 7 11:c4 s2 t2|Little Dicing:7 8 10:o9 r7 t3|Ringstead:8 9 13:c2 o9 r4|Old Chutney:6 9 12:a2 c5 t5
8 particles|Home:1 2 4 5:|Great Wobble:0 3 4:p8 s9 t4|Gravy Hill:0 5 6:p4 s2 t6|Freewheel:1 4 7 10:e8 i2 r8|Sageford:0 1 3 7 8:e7 i1 s2|Stockpot:0 2 6 9:c9 r4 t1|Peel Green:2 5 13:c2 i8 p6|Upper Crust:3 4 10 11:e1 l3 r7|Broth Abbas:4 9 12:c7 e8 l4|Chive End:5 8 13:a5 l1 t7|Bulbridge:3 7 11:e3 l1 r1|Scallion Moor:7 10 12:l1 p7 t4|Spoke Poges:8 11 13:e9 i6 p2|Sizzlewick:6 9 12:c4 e9 r7
9 tradesmen|Home:1 2 5:|Old Chutney:0 3 4:e8 n5 s5|Shallot Cross:0 5 6:e3 n5 s4|Sageford:1 7 10:m2 r1 t5|Much Weeping:1 5 8:d4 e1 m7|Saddlesore:0 2 4 6 8 9:d8 e4 t5|Little Dicing:2 5 9 13:e1 m7 t7|Tripe Hollow:3 10 11:d4 e7 t4|Tearby:4 5 11 12:d5 e1 r5|Chive End:5 6 12 13:e7 n1 t7|Stockpot:3 7 11:d6 e6 s4|Spoke Poges:7 8 10:e8 m4 r3|Scallion Moor:8 9 13:e2 n2 r4|Freewheel:6 9 12:d2 m4 s7
10 startling|Home:1 2 4 5:|Sizzlewick:0 3 4:l2 s5 t4|Puncture Fen:0 5 6:l1 n2 s6|Ramsons:1 7 10:a7 g2 r3|Great Wobble:0 1 5 7:l8 n5 t6|Bell Bottom:0 2 4 8:l2 r6 t5|Broth Abbas:2 9 13:g5 s5 t1|Saddlesore:3 4 10 11:a7 g3 l6|Sageford:5 9 11 12:i6 r4 t9|Much Weeping:6 8 13:g8 l7 t6|Upper Crust:3 7 11:a9 s6 t7|Freewheel:7 8 10 12:n3 s4 t9|Bulbridge:8 11 13:i4 s7 t2|Nether Pickle:6 9 12:a5 i7 n9
11 creations|Home:1 2 4:|Stockpot:0 3 4:i4 n5 t8|Much Weeping:0 5 6:i5 n2 t5|Bell Bottom:1 7 10:c9 e3 s4|Tearby:0 1 5 7 8:i4 r8 s2|Ringstead:2 4 8:c5 o3 t3|Bulbridge:2 9 13:o4 r4 s5|Spoke Poges:3 4 10 11:a1 r4 s2|Little Dicing:4 5 9 11 12:e3 n8 s1|Scallion Moor:6 8 13:a2 n4 r4|Saddlesore:3 7 11:a9 e1 r6|Sizzlewick:7 8 10 12:c5 n8 s6|Peel Green:8 11 13:a3 c3 i6|Freewheel:6 9 12:e3 r8 s3
12 casserole|Home:1 2 4:|Broth Abbas:0 3 4:e9 o9 s5|Long Simmer:0 5 6:a6 o3 s9|Market Relish:1 4 10:c7 e2 s2|Little Dicing:0 1 3 7 8:c2 e3 s2|Saddlesore:2 6 8 9:c2 e8 s1|Tearby:2 5 13:c6 r9 s8|Sizzlewick:4 8 10:e3 l5 r5|Ramsons:4 5 7 11 12:e7 l8 r2|Old Chutney:5 12 13:e2 l9 r6|Freewheel:3 7 11:e9 l2 s5|Gravy Hill:8 10 12:l3 r3 s5|Leek St Mary:8 9 11 13:c8 r7 s5|Stockpot:6 9 12:c1 e8 s1
13 spreading|Home:1 2 5:|Gravy Hill:0 3 4:d1 n4 p1|Broth Abbas:0 5 6:d7 g2 s4|Ringstead:1 7 10:g3 i5 n3|Market Relish:1 5 7 8:e1 r9 s9|Ramsons:0 2 4:e7 n9 s8|Tearby:2 9 13:e8 p3 r2|Bulbridge:3 4 8 10 11:p5 r6 s8|Nether Pickle:4 7 9 11 12:a7 e3 n6|Scallion Moor:6 8 12 13:p5 r6 s9|Great Wobble:3 7 11:a1 d5 r9|Peel Green:7 8 10:g9 i3 r4|Sageford:8 9 13:e2 p2 r7|Upper Crust:6 9 12:a7 e3 g9
14 chandlers|Home:1 2 4:|Long Simmer:0 3 4:c1 d1 h3|Puncture Fen:0 5 6:a8 d5 s2|Gravy Hill:1 4 7 10:d9 n7 r6|Great Wobble:0 1 3:c9 d7 h1|Ringstead:2 6 8 9:c3 h3 r2|Stockpot:2 5 13:c8 h1 n7|Bell Bottom:3 10 11:e8 l5 r3|Freewheel:5 9 11 12:d2 h4 r4|Scallion Moor:5 8 12 13:a9 e1 s9|Saddlesore:3 7 11:l3 n7 s4|Peel Green:7 8 10 12:e3 h4 l8|Chive End:8 9 11 13:a8 e9 n2|Nether Pickle:6 9 12:l8 r4 s9
15 clarinets|Home:1 2 5:|Ramsons:0 3 4:l3 n4 t3|Market Relish:0 5 6:l4 n5 s1|Shallot Cross:1 7 10:e6 i5 t4|Gravy Hill:1 5 7:a8 e6 r3|Leek St Mary:0 2 4 6 8 9:e1 n3 s9|Little Dicing:2 5 13:c7 i9 s3|Much Weeping:3 4 10 11:e4 r7 s4|Chive End:5 9 11:c1 l1 r2|Tripe Hollow:5 8 12 13:a7 r8 t2|Sageford:3 7 11:l6 n6 r8|Sizzlewick:7 8 10 12:e5 r9 t6|Old Chutney:9 11 13:a8 e9 l4|Puncture Fen:6 9 12:a1 c1 l3
16 pedalling|Home:1 2 5:|Tripe Hollow:0 3 4:d6 l3 n5|Tearby:0 5 6:l2 n1 p8|Stockpot:1 4 7 10:d9 e5 p3|Ramsons:1 3 8:d5 g6 l7|Chive End:0 2 6:d4 l1 p3|Puncture Fen:2 5 9 13:a9 d9 l2|Great Wobble:3 8 10 11:a7 g5 n3|Nether Pickle:4 7 9 11 12:a3 e7 p3|Saddlesore:6 8 13:a3 g3 n9|Spoke Poges:3 7 11:d3 e6 i6|Shallot Cross:7 8 10 12:a8 e7 g6|Gravy Hill:8 11 13:g8 l1 n9|Sageford:6 9 12:a7 e8 p4
17 shortages|Home:1 2 4:|Spoke Poges:0 3 4:h6 o9 s9|Bell Bottom:0 5 6:h6 r4 s1|Broth Abbas:1 4 7 10:a6 g9 s3|Tripe Hollow:0 1 3 7 8:g9 r1 s7|Little Dicing:2 6 8 9:e7 o7 s5|Tearby:2 5 9 13:e3 r1 s6|Sizzlewick:3 4 10 11:g4 h2 r8|Freewheel:4 5 12:a5 g9 t1|Bulbridge:5 6 13:g4 h8 r5|Shallot Cross:3 7 11:o1 s1 t3|Much Weeping:7 10 12:a1 e8 s5|Puncture Fen:8 11 13:h3 s8 t6|Market Relish:6 9 12:a4 e9 t8
18 roadsides|Home:1 2 5:|Saddlesore:0 3 4:d4 r9 s5|Long Simmer:0 5 6:d8 r4 s4|Ramsons:1 7 10:a4 i1 r7|Peel Green:1 7 8:d9 e8 i6|Puncture Fen:0 2 6 8 9:e7 i1 s7|Spoke Poges:2 5 9 13:d3 e3 s9|Little Dicing:3 4 8 10:e4 r3 s7|Great Wobble:4 5 7 11:d7 e9 o1|Ringstead:5 6 12 13:d6 e3 r8|Market Relish:3 7 11:o5 r3 s6|Upper Crust:8 10 12:d1 i2 r2|Sageford:9 11 13:a2 i6 s7|Tearby:6 9 12:a9 e6 i2
19 gradients|Home:1 2 4:|Ramsons:0 3 4:d4 s7 t9|Broth Abbas:0 5 6:n2 s6 t9|Upper Crust:1 7 10:e4 i4 r2|Stockpot:0 1 5 8:d5 e9 n2|Market Relish:2 4 6 8:g8 r4 t6|Tripe Hollow:2 5 13:a3 n7 s6|Puncture Fen:3 8 10 11:a3 d5 s4|Great Wobble:4 5 7 9 12:a6 g1 i5|Peel Green:8 12 13:e7 g2 n1|Freewheel:3 7 11:e9 n3 s9|Tearby:7 10 12:r1 s4 t3|Nether Pickle:8 9 11 13:a9 e9 r4|Shallot Cross:6 9 12:d6 e8 r3
20 merchants|Home:1 2 4:|Upper Crust:0 3 4:h4 m1 s3|Long Simmer:0 5 6:h7 m2 s8|Shallot Cross:1 4 10:c2 n5 t3|Ramsons:0 1 3 5 7 8:c3 s8 t8|Spoke Poges:2 4 6 8:e2 n1 t9|Scallion Moor:2 5 13:c3 n7 t9|Broth Abbas:4 10 11:c1 e2 h4|Great Wobble:4 5 9 11:h5 m6 r8|Leek St Mary:8 12 13:e9 h5 n8|Freewheel:3 7 11:c5 e6 h3|Stockpot:7 8 10 12:n8 r8 s4|Saddlesore:9 11 13:c9 h5 r4|Tearby:6 9 12:h9 n7 t4
21 streaming|Home:1 2 4:|Gravy Hill:0 3 4:e5 m8 r7|Bell Bottom:0 5 6:n7 r2 t6|Much Weeping:1 4 7 10:g9 m1 r3|Ringstead:0 1 3 5 8:g7 n1 s4|Sageford:2 4 6 8:g6 s2 t5|Puncture Fen:2 5 13:e5 g9 m3|Great Wobble:3 8 10:a7 e3 t5|Peel Green:4 5 7 9 11:e5 i9 t9|Nether Pickle:8 12 13:e8 m8 r2|Bulbridge:3 7 11:g5 m3 s4|Sizzlewick:8 10 12:i6 r4 t7|Saddlesore:9 11 13:g3 i2 m8|Freewheel:6 9 12:m7 n6 s3
22 coastline|Home:1 2 5:|Ringstead:0 3 4:c2 n8 s3|Stockpot:0 5 6:c1 e3 l7|Chive End:1 4 7 10:a4 c5 o9|Tearby:1 3 7 8:i3 l5 s3|Upper Crust:0 2 6 8:i4 s5 t2|Little Dicing:2 5 13:a3 e9 l7|Peel Green:3 4 10 11:c2 s6 t6|Sizzlewick:4 5 9 11 12:a8 e3 o1|Great Wobble:8 12 13:i2 n1 o1|Market Relish:3 7 11:c4 e6 t7|Sageford:7 8 10:e4 s3 t9|Tripe Hollow:8 9 13:e2 l3 o6|Freewheel:6 9 12:c6 n4 o7
23 plastered|Home:1 2 5:|Sageford:0 3 4:l3 s2 t2|Tripe Hollow:0 5 6:p3 s8 t7|Gravy Hill:1 4 7 10:e4 p3 s9|Ramsons:1 3 8:d3 e5 p4|Peel Green:0 2 6 8:e8 s3 t2|Scallion Moor:2 5 9 13:e8 r1 t9|Shallot Cross:3 10 11:a3 d2 s7|Much Weeping:4 5 9 11 12:d6 e4 p7|Stockpot:6 8 12 13:l6 p5 r8|Great Wobble:3 7 11:d7 e7 l5|Upper Crust:7 8 10:e1 r5 t6|Broth Abbas:8 9 13:e2 l8 r7|Ringstead:6 9 12:d1 e6 r4
24 garnished|Home:1 2 5:|Puncture Fen:0 3 4:g4 h6 n4|Broth Abbas:0 5 6:h2 n9 s1|Tripe Hollow:1 7 10:e3 i6 r2|Market Relish:1 5 7:d5 e8 r7|Long Simmer:0 2 4 6 8:e4 r2 s6|Ringstead:2 5 13:d5 e7 r3|Bell Bottom:3 4 8 10 11:g6 i4 s9|Great Wobble:5 7 9 11 12:d9 g6 s5|Sizzlewick:8 12 13:g7 h8 i6|Gravy Hill:3 7 11:d2 h4 s7|Peel Green:7 8 10:e6 i9 n3|Bulbridge:8 9 13:g2 h5 i3|Sageford:6 9 12:e4 i7 n1
25 carthorse|Home:1 2 5:|Little Dicing:0 3 4:h4 o6 t4|Sageford:0 5 6:e2 r3 s5|Long Simmer:1 4 7 10:o2 r5 t8|Broth Abbas:1 3 7:c6 o1 t4|Much Weeping:0 2 6 8 9:o6 s7 t9|Spoke Poges:2 5 13:a2 c7 e5|Bell Bottom:3 4 10:a3 c1 r9|Tearby:5 9 11 12:e5 h9 r5|Ramsons:5 8 12 13:c1 o6 t8|Freewheel:3 7 11:e1 h7 r2|Saddlesore:8 10 12:c3 r3 s5|Tripe Hollow:8 9 11 13:e1 r9 t3|Old Chutney:6 9 12:e7 o6 r5
26 particles|Home:1 2 5:|Much Weeping:0 3 4:i3 p5 t7|Upper Crust:0 5 6:a1 s2 t3|Ramsons:1 4 10:e1 i9 l6|Gravy Hill:1 3 7 8:c1 l2 r3|Tearby:0 2 8 9:c8 s7 t6|Broth Abbas:2 9 13:c7 e2 t4|Sageford:4 8 10 11:i4 p2 t1|Leek St Mary:4 5 7 9:p8 r1 t6|Nether Pickle:5 6 8 12 13:e2 p3 s1|Little Dicing:3 7 11:e2 l2 r5|Puncture Fen:7 10 12:l6 p6 r7|Saddlesore:9 11 13:a8 e6 t2|Ringstead:6 9 12:c3 p9 s6
27 tradesmen|Home:1 2 4:|Upper Crust:0 3 4:m5 s7 t2|Gravy Hill:0 5 6:m4 n2 t1|Scallion Moor:1 4 10:d7 e7 r5|Freewheel:0 1 3 5 7:e4 m2 t7|Nether Pickle:2 4 6 8:e9 n3 r6|Chive End:2 5 13:d8 e6 s7|Sizzlewick:4 8 10 11:e1 n8 r5|Sageford:5 7 9 12:e4 m4 s3|Broth Abbas:8 12 13:e9 s9 t5|Long Simmer:3 7 11:e6 m1 r6|Bulbridge:7 10 12:d6 e3 r1|Great Wobble:8 9 11 13:d6 e7 m5|Peel Green:6 9 12:m2 r7 s3
28 startling|Home:1 2 4 5:|Gravy Hill:0 3 4:i6 n2 s5|Ringstead:0 5 6:a5 l9 t5|Freewheel:1 7 10:a4 l4 r6|Puncture Fen:0 1 8:g9 l6 s1|Leek St Mary:0 2 6 9:l9 n3 t6|Sizzlewick:2 5 9 13:l6 n9 r4|Little Dicing:3 10 11:a6 l7 r2|Sageford:4 9 11 12:n3 r4 t4|Chive End:5 6 8 12 13:l3 r5 t5|Tearby:3 7 11:a3 g7 n2|Saddlesore:7 8 10:l5 n2 s6|Bulbridge:8 9 13:g4 i1 t2|Ramsons:6 9 12:a1 i8 s9
29 creations|Home:1 2 4:|Saddlesore:0 3 4:r2 s5 t1|Puncture Fen:0 5 6:o1 r8 s5|Leek St Mary:1 4 10:c5 n7 t2|Spoke Poges:0 1 3 5 7 8:e6 i8 n7|Shallot Cross:2 4 6 8 9:i6 o6 r3|Long Simmer:2 5 13:c1 e9 s1|Chive End:4 10 11:c9 e1 t9|Old Chutney:4 5 9 12:c9 o8 r4|Ramsons:5 8 13:e2 i4 s6|Bulbridge:3 7 11:a7 e7 n7|Nether Pickle:7 10 12:c2 e8 r4|Upper Crust:8 11 13:a5 o9 t9|Peel Green:6 9 12:i2 n5 s7
30 casserole|Home:1 2 5:|Bulbridge:0 3 4:e8 o3 s9|Peel Green:0 5 6:a8 e3 o5|Ramsons:1 7 10:c4 e3 l3|Shallot Cross:1 5 7 8:c3 e1 l9|Upper Crust:0 2 4 6:l4 o8 s1|Spoke Poges:2 5 9 13:l7 r4 s8|Saddlesore:3 4 8 10:c1 e5 l7|Freewheel:4 7 9 11:c3 r7 s1|Chive End:6 8 12 13:e2 r3 s7|Scallion Moor:3 7 11:c3 e5 l5|Leek St Mary:8 10 12:e7 r2 s4|Much Weeping:9 11 13:c6 l7 s6|Broth Abbas:6 9 12:e6 o3 s1
31 spreading|Home:1 2 5:|Market Relish:0 3 4:n2 p4 s9|Chive End:0 5 6:d6 g9 p4|Scallion Moor:1 7 10:a4 d4 r6|Little Dicing:1 7 8:e4 g6 s1|Sizzlewick:0 2 6 8 9:d9 i5 n8|Leek St Mary:2 5 9 13:e7 i5 n9|Gravy Hill:3 4 10 11:a3 r6 s7|Bulbridge:4 5 11 12:g7 i2 r2|Tearby:5 6 13:d9 e4 p1|Peel Green:3 7 11:e3 i3 r9|Long Simmer:7 8 10 12:d4 i7 p2|Shallot Cross:8 11 13:d9 r2 s8|Upper Crust:6 9 12:d7 n7 s4
32 chandlers|Home:1 2 4:|Ringstead:0 3 4:c9 h1 s9|Ramsons:0 5 6:c7 d1 s5|Shallot Cross:1 7 10:c3 l3 r2|Leek St Mary:0 1 5 7 8:d2 l5 s5|Market Relish:2 4 8:h3 l4 n9|Bell Bottom:2 9 13:c2 l4 s7|Sageford:3 4 10:h7 l5 n8|Broth Abbas:4 5 9 11 12:e2 l5 r3|Tripe Hollow:6 8 12 13:e2 l5 r1|Tearby:3 7 11:h1 n9 s1|Sizzlewick:8 10 12:e1 n2 r8|Stockpot:8 9 11 13:a4 n3 r9|Bulbridge:6 9 12:h9 l1 n6
33 clarinets|Home:1 2 5:|Stockpot:0 3 4:l1 s1 t5|Long Simmer:0 5 6:a5 n8 s3|Leek St Mary:1 4 7 10:c1 e5 t3|Puncture Fen:1 3 8:c4 i1 t5|Nether Pickle:0 2 6 8 9:i8 l5 s5|Upper Crust:2 5 13:e8 n9 r5|Bell Bottom:3 10 11:c7 e3 l2|Tripe Hollow:4 5 11 12:a2 c9 n6|Market Relish:5 12 13:a8 e9 r1|Great Wobble:3 7 11:l1 n6 r6|Sageford:7 8 10 12:c4 r8 t9|Broth Abbas:8 9 11 13:n8 r5 t5|Sizzlewick:6 9 12:c3 e9 r4
34 pedalling|Home:1 2 4:|Leek St Mary:0 3 4:d9 l4 n8|Bell Bottom:0 5 6:d3 l8 n5|Tearby:1 4 7 10:d6 i7 l5|Sizzlewick:0 1 3 5 7 8:d8 g9 l1|Gravy Hill:2 4 6:i1 l2 p9|Shallot Cross:2 5 13:a4 i1 l4|Upper Crust:3 4 10:e2 l7 p2|Scallion Moor:4 9 11 12:d9 l2 n7|Nether Pickle:8 12 13:e9 g6 l5|Much Weeping:3 7 11:a5 e4 i5|Spoke Poges:8 10 12:g5 l9 p3|Peel Green:8 9 11 13:g7 n7 p9|Ringstead:6 9 12:e8 l6 n2
35 shortages|Home:1 2 4 5:|Chive End:0 3 4:g3 h9 s5|Peel Green:0 5 6:o2 s5 t3|Saddlesore:1 4 10:a6 e9 s6|Broth Abbas:0 1 3 5 7:r5 s2 t6|Old Chutney:0 2 4 6 9:g7 o3 s6|Market Relish:2 5 13:o6 r6 s5|Tearby:4 10 11:e3 g7 h3|Gravy Hill:9 11 12:a5 g5 h7|Freewheel:5 8 12 13:g9 h3 s4|Sageford:3 7 11:g5 r6 s9|Much Weeping:7 8 10:o4 r8 s2|Nether Pickle:8 9 13:g3 h1 t3|Ramsons:6 9 12:e6 o7 t1
36 roadsides|Home:1 2 4:|Stockpot:0 3 4:d3 r9 s9|Puncture Fen:0 5 6:i6 r7 s6|Scallion Moor:1 7 10:d2 i2 r9|Gravy Hill:0 1 5 7:e1 o5 r4|Bell Bottom:2 4 6:e9 o3 s2|Old Chutney:2 5 9 13:a3 d2 s6|Nether Pickle:3 4 8 10 11:d4 e2 s7|Chive End:7 9 11 12:a9 i3 r9|Saddlesore:6 8 12 13:d3 e1 s4|Tearby:3 7 11:a8 e5 r6|Ramsons:7 8 10:d5 e1 s1|Long Simmer:8 9 13:e8 i4 o4|Sageford:6 9 12:i4 o9 s2
37 gradients|Home:1 2 4 5:|Bell Bottom:0 3 4:a1 d8 n7|Puncture Fen:0 5 6:d5 n5 t6|Saddlesore:1 4 10:g2 s9 t8|Nether Pickle:0 1 3 5:g6 n7 t7|Gravy Hill:0 2 4 6:i9 n4 r5|Stockpot:2 5 9 13:d7 g4 s6|Sageford:8 10 11:g8 i3 r4|Tripe Hollow:7 9 11 12:a3 e1 s8|Little Dicing:6 8 13:d4 e8 i8|Bulbridge:3 7 11:a9 r3 s3|Ramsons:7 8 10 12:a7 e5 r3|Tearby:8 11 13:a5 e8 g4|Long Simmer:6 9 12:d5 e5 r8
38 merchants|Home:1 2 5:|Scallion Moor:0 3 4:m8 s4 t9|Stockpot:0 5 6:a9 m5 r6|Saddlesore:1 4 10:e1 h5 s1|Old Chutney:1 3 7:c1 e4 h6|Ramsons:0 2 6 8 9:h2 n3 t3|Chive End:2 5 13:n6 r2 t1|Puncture Fen:4 8 10 11:c9 e4 r5|Sageford:5 7 9 11 12:n6 r6 s3|Great Wobble:5 8 13:c6 n5 s6|Gravy Hill:3 7 11:h7 n9 r7|Tearby:7 8 10 12:c5 s1 t3|Peel Green:8 11 13:c6 r1 t3|Sizzlewick:6 9 12:c6 e2 m6
39 streaming|Home:1 2 5:|Old Chutney:0 3 4:g5 n4 s6|Sizzlewick:0 5 6:r5 s3 t6|Bulbridge:1 4 10:g9 s7 t2|Puncture Fen:1 3 7 8:g9 m3 s6|Much Weeping:0 2 6 8 9:i7 m3 r4|Peel Green:2 5 13:g8 m1 r7|Market Relish:4 8 10:a7 m3 t3|Nether Pickle:4 5 7 9 11 12:e1 i5 s5|Tripe Hollow:5 8 13:g8 n5 t1|Bell Bottom:3 7 11:a5 e8 m9|Saddlesore:8 10 12:g6 m6 n2|Little Dicing:8 11 13:a9 i2 m4|Great Wobble:6 9 12:e9 g1 m6
40 coastline|Home:1 2 5:|Chive End:0 3 4:c2 l1 n8|Spoke Poges:0 5 6:c8 i9 t4|Great Wobble:1 7 10:n5 o9 s1|Tearby:1 7 8:a4 i2 l8|Market Relish:0 2 6 9:e1 n8 t2|Ramsons:2 5 9 13:c9 l4 o2|Stockpot:3 4 10:c6 o6 s8|Freewheel:4 9 11 12:a2 e3 l7|Old Chutney:5 6 8 12 13:e8 l5 n4|Sageford:3 7 11:a4 o2 s6|Nether Pickle:8 10 12:i7 s1 t9|Leek St Mary:8 9 11 13:a8 s3 t5|Tripe Hollow:6 9 12:e7 n1 s7
41 plastered|Home:1 2 4 5:|Shallot Cross:0 3 4:d4 s2 t7|Nether Pickle:0 5 6:l3 p3 r9|Sizzlewick:1 4 10:d4 l3 t3|Spoke Poges:0 1 3 7 8:l2 s1 t6|Scallion Moor:0 2 6:l4 s3 t7|Broth Abbas:2 5 9 13:p8 r1 t6|Chive End:4 8 10 11:a1 d7 r4|Long Simmer:4 7 12:d7 e1 s3|Bell Bottom:6 12 13:d6 e4 r7|Saddlesore:3 7 11:e9 p3 r5|Sageford:7 10 12:a1 d3 e5|Bulbridge:8 9 11 13:e2 l9 r3|Peel Green:6 9 12:e1 p3 t9
42 garnished|Home:1 2 5:|Bell Bottom:0 3 4:d3 r5 s2|Scallion Moor:0 5 6:e9 n1 s5|Stockpot:1 4 10:a2 e7 n1|Sageford:1 3 5 8:e2 i6 r7|Bulbridge:0 2 4 6 8 9:d7 h2 n1|Chive End:2 5 9 13:d5 n1 r8|Tearby:8 10 11:e6 n4 s9|Sizzlewick:4 5 7 12:d6 h5 n9|Leek St Mary:5 6 13:g1 h5 s4|Spoke Poges:3 7 11:g5 h6 s9|Freewheel:7 10 12:e8 g8 s6|Peel Green:8 11 13:e3 g9 s1|Ringstead:6 9 12:e8 g1 i8
43 carthorse|Home:1 2 5:|Old Chutney:0 3 4:e4 h6 o5|Long Simmer:0 5 6:o5 r1 t6|Shallot Cross:1 7 10:a6 o1 r8|Sizzlewick:1 5 7:o7 r7 s7|Bell Bottom:0 2 4 8:o8 s9 t7|Saddlesore:2 9 13:e5 r3 s2|Chive End:3 4 8 10:c7 h8 t8|Ringstead:5 7 9 11 12:a9 e7 r9|Freewheel:6 8 12 13:c6 r6 s6|Sageford:3 7 11:c3 e7 t2|Spoke Poges:8 10 12:e1 h3 r3|Bulbridge:8 9 11 13:r7 s3 t5|Scallion Moor:6 9 12:c2 e8 h8
44 particles|Home:1 2 4 5:|Gravy Hill:0 3 4:a8 s3 t2|Market Relish:0 5 6:e2 p4 t9|Chive End:1 4 10:a1 c7 l1|Leek St Mary:0 1 3 7 8:e9 p4 s3|Stockpot:0 2 6:i6 p9 s7|Bell Bottom:2 5 9 13:c5 r1 t9|Great Wobble:4 10 11:c5 l2 s2|Ramsons:4 9 11 12:e3 i3 l8|Peel Green:6 8 12 13:a5 l4 r8|Scallion Moor:3 7 11:c5 i8 r6|Nether Pickle:7 8 10:p4 r3 s6|Much Weeping:8 9 13:c5 l2 r1|Little Dicing:6 9 12:a1 i4 p2
45 tradesmen|Home:1 2 5:|Ringstead:0 3 4:d8 m8 n4|Ramsons:0 5 6:m9 n2 t7|Bulbridge:1 4 10:e7 m9 t6|Long Simmer:1 3 7 8:d1 n1 r9|Tripe Hollow:0 2 6 8 9:d5 e3 t2|Gravy Hill:2 5 13:m4 r4 s4|Bell Bottom:4 8 10:e7 m9 r4|Leek St Mary:4 5 7 9 11 12:d5 e1 s6|Market Relish:5 8 13:e2 r7 s2|Spoke Poges:3 7 11:e1 r4 s7|Saddlesore:8 10 12:a3 e6 s9|Scallion Moor:8 11 13:n5 r3 s1|Little Dicing:6 9 12:d5 e4 m2
46 startling|Home:1 2 4:|Great Wobble:0 3 4:a2 s2 t4|Broth Abbas:0 5 6:l1 n2 t3|Bulbridge:1 4 7 10:g7 r6 t5|Scallion Moor:0 1 3 5 8:g6 n6 t6|Tearby:2 4 6:r1 s6 t7|Shallot Cross:2 5 9 13:l9 r8 s6|Long Simmer:3 8 10 11:a7 l2 r5|Ringstead:4 7 11:g4 r2 t6|Sageford:6 12 13:g1 l5 n3|Little Dicing:3 7 11:n2 s4 t6|Nether Pickle:7 8 10 12:i9 l8 s6|Tripe Hollow:9 11 13:g2 s4 t7|Old Chutney:6 9 12:a6 g6 l1
47 creations|Home:1 2 4:|Peel Green:0 3 4:a5 s8 t7|Saddlesore:0 5 6:o7 r4 s4|Tripe Hollow:1 7 10:i1 n3 o5|Market Relish:0 1 5 7:n7 o2 s7|Long Simmer:2 4 6:a2 e1 s5|Leek St Mary:2 5 9 13:c5 e4 i3|Old Chutney:3 4 8 10 11:c2 e8 r9|Gravy Hill:7 9 12:c2 i2 n4|Spoke Poges:6 8 12 13:c4 n6 s7|Scallion Moor:3 7 11:i9 o9 t7|Bulbridge:7 10 12:c8 e4 r9|Nether Pickle:8 9 11 13:c6 n2 t1|Stockpot:6 9 12:e7 n2 r7
48 casserole|Home:1 2 4:|Chive End:0 3 4:e3 o5 s8|Ringstead:0 5 6:o7 r3 s7|Gravy Hill:1 4 7 10:c7 e8 s2|Sageford:0 1 3 5 7:e8 l1 s1|Little Dicing:2 4 8 9:c9 e7 s2|Spoke Poges:2 9 13:e2 l3 s9|Saddlesore:3 4 10:l8 r5 s9|Tripe Hollow:5 9 11 12:e9 r4 s8|Scallion Moor:5 6 8 13:c6 e8 r5|Old Chutney:3 7 11:e3 l7 r5|Sizzlewick:8 10 12:c4 e2 r3|Ramsons:8 11 13:l3 r9 s3|Much Weeping:6 9 12:c6 e8 l1
49 spreading|Home:1 2 5:|Shallot Cross:0 3 4:d2 i4 p7|Freewheel:0 5 6:e8 p9 s7|Stockpot:1 4 7 10:g9 i1 p9|Ringstead:1 3 5 7 8:d7 e8 i9|Saddlesore:0 2 4 8:g3 n5 s2|Sageford:2 9 13:g7 p6 s8|Old Chutney:3 4 8 10:a5 n6 r9|Chive End:4 5 7 11:n4 r5 s3|Peel Green:6 12 13:d3 p2 s9|Bell Bottom:3 7 11:e6 n1 r9|Tearby:8 10 12:e7 g8 r2|Tripe Hollow:9 11 13:d1 g2 i1|Bulbridge:6 9 12:e7 i2 n3
50 chandlers|Home:1 2 5:|Leek St Mary:0 3 4:c1 n1 s1|Scallion Moor:0 5 6:d8 l2 s8|Upper Crust:1 4 10:c9 d7 s3|Little Dicing:1 3 5 7 8:c6 d3 h2|Sizzlewick:0 2 4:c5 l6 s8|Much Weeping:2 9 13:c5 l3 n5|Stockpot:4 8 10:c9 d8 n1|Ramsons:4 7 9 11 12:e3 n3 s8|Peel Green:6 8 12 13:c9 l1 r7|Great Wobble:3 7 11:h9 n9 s4|Gravy Hill:8 10 12:a1 h9 l2|Freewheel:8 9 11 13:c9 e9 h2|Broth Abbas:6 9 12:e7 n5 r9
51 clarinets|Home:1 2 5:|Spoke Poges:0 3 4:e2 n1 s4|Sizzlewick:0 5 6:c4 n6 s7|Ramsons:1 7 10:e8 i3 t4|Tearby:1 5 7 8:c2 l9 s5|Upper Crust:0 2 4 6 9:n2 s2 t4|Puncture Fen:2 5 9 13:c7 l5 n3|Sageford:3 4 8 10 11:a7 e7 n9|Stockpot:4 7 12:e2 i1 l6|Bell Bottom:5 6 13:a2 e7 i9|Saddlesore:3 7 11:c6 e3 s1|Shallot Cross:7 10 12:a7 i3 l5|Ringstead:8 11 13:e2 i5 t9|Gravy Hill:6 9 12:i8 l8 r9
52 pedalling|Home:1 2 4:|Freewheel:0 3 4:a7 l1 n5|Market Relish:0 5 6:d7 l6 n9|Long Simmer:1 7 10:d4 l5 p6|Bell Bottom:0 1 5:a7 d6 l7|Bulbridge:2 4 6 8 9:d3 l4 p1|Chive End:2 5 9 13:d9 g9 l4|Ramsons:3 8 10:a5 g5 n6|Shallot Cross:5 7 9 11 12:a8 d4 p6|Puncture Fen:5 6 8 13:e8 g2 l8|Nether Pickle:3 7 11:e6 g5 p5|Much Weeping:8 10 12:a5 e8 l6|Peel Green:8 11 13:g7 i7 l3|Sageford:6 9 12:a3 e9 l4
53 shortages|Home:1 2 5:|Ramsons:0 3 4:e8 s3 t5|Upper Crust:0 5 6:h3 r6 s4|Bell Bottom:1 4 7 10:e2 g5 h3|Broth Abbas:1 3 5 8:g7 o8 r6|Saddlesore:0 2 4 6:e3 s7 t2|Stockpot:2 5 9 13:g3 h1 o4|Tearby:3 8 10:r9 s2 t9|Scallion Moor:4 7 9 11:e5 g9 s4|Peel Green:6 8 12 13:r7 s8 t5|Sizzlewick:3 7 11:a7 g3 r5|Sageford:8 10 12:h5 r6 t3|Tripe Hollow:9 11 13:g3 s8 t5|Ringstead:6 9 12:e3 h9 o7
54 roadsides|Home:1 2 4 5:|Nether Pickle:0 3 4:d1 i1 s8|Broth Abbas:0 5 6:d7 e6 s4|Little Dicing:1 7 10:d7 e3 r9|Upper Crust:0 1 5 8:d2 i1 s8|Chive End:0 2 4 6 8:d6 i1 s4|Scallion Moor:2 5 13:d4 r6 s7|Leek St Mary:3 10 11:d3 e5 s3|Gravy Hill:4 5 9 11 12:d6 o2 r9|Long Simmer:8 12 13:e5 i6 s4|Ramsons:3 7 11:a9 d6 o1|Market Relish:7 8 10:a3 e7 s4|Tearby:8 9 13:a4 o8 r5|Peel Green:6 9 12:d6 e1 s2
55 gradients|Home:1 2 4:|Shallot Cross:0 3 4:n2 r3 s3|Spoke Poges:0 5 6:d8 g1 t9|Peel Green:1 4 10:a1 d7 g1|Sizzlewick:0 1 3 7 8:e7 n3 t8|Sageford:2 8 9:g5 n6 s7|Long Simmer:2 9 13:d4 e7 s8|Ramsons:4 8 10 11:e3 n6 r3|Tripe Hollow:4 5 7 11:d6 r6 s3|Scallion Moor:5 6 12 13:e8 i6 n2|Much Weeping:3 7 11:i3 n1 s7|Broth Abbas:7 8 10 12:e4 i7 r6|Upper Crust:9 11 13:a9 i7 t2|Tearby:6 9 12:d5 g3 n4
56 merchants|Home:1 2 5:|Spoke Poges:0 3 4:m9 s4 t5|Sizzlewick:0 5 6:a1 m6 s2|Much Weeping:1 4 7 10:e6 r4 t9|Market Relish:1 3 8:c2 h8 r8|Puncture Fen:0 2 6 8 9:m1 n4 s3|Freewheel:2 5 13:e6 h1 t7|Broth Abbas:3 10 11:h1 m7 n9|Chive End:4 5 9 11 12:c4 n3 r8|Ringstead:5 8 12 13:e3 r7 t8|Bulbridge:3 7 11:e6 h3 s3|Leek St Mary:7 8 10:c1 h2 n9|Tripe Hollow:8 9 13:n5 r2 s9|Upper Crust:6 9 12:c1 e4 h7
57 streaming|Home:1 2 4 5:|Bulbridge:0 3 4:e4 s7 t1|Upper Crust:0 5 6:e9 m1 r8|Long Simmer:1 4 7 10:n6 s7 t5|Stockpot:0 1 3 5 8:n3 r5 s4|Leek St Mary:0 2 4 6:e1 i1 t8|Peel Green:2 5 13:g4 n5 s7|Ramsons:3 8 10:a1 m4 r3|Market Relish:4 7 9 11:g6 i1 r2|Gravy Hill:8 12 13:g4 i5 t8|Sizzlewick:3 7 11:e7 m1 n4|Puncture Fen:8 10 12:a7 e1 g9|Great Wobble:9 11 13:e5 n4 t5|Spoke Poges:6 9 12:a6 e2 n7
58 coastline|Home:1 2 5:|Tearby:0 3 4:c7 l4 s1|Scallion Moor:0 5 6:c6 n2 t9|Tripe Hollow:1 7 10:e2 i1 o8|Sageford:1 7 8:c5 e2 o8|Ramsons:0 2 8 9:c6 n7 t1|Stockpot:2 9 13:c5 o3 s8|Long Simmer:3 4 8 10 11:l9 n8 t1|Sizzlewick:4 5 7 9:e4 i4 o7|Bulbridge:5 6 8 12 13:o1 s8 t5|Market Relish:3 7 11:a9 o7 s2|Peel Green:7 10 12:i9 l6 t8|Ringstead:9 11 13:l5 n3 s6|Nether Pickle:6 9 12:a1 c7 e6
59 plastered|Home:1 2 5:|Broth Abbas:0 3 4:d8 e8 s6|Chive End:0 5 6:l2 r8 t4|Tearby:1 4 7 10:e1 s5 t8|Shallot Cross:1 3 5:e7 p7 r5|Upper Crust:0 2 4 6 8 9:d8 e2 p3|Market Relish:2 5 13:e4 l1 p5|Old Chutney:3 10 11:e5 l5 r2|Spoke Poges:5 11 12:d2 e2 t3|Leek St Mary:5 12 13:d3 e9 r8|Nether Pickle:3 7 11:a1 p8 r1|Peel Green:7 8 10 12:e6 l9 t2|Puncture Fen:8 9 11 13:e4 l7 t8|Sageford:6 9 12:e2 l6 p7
60 garnished|Home:1 2 4 5:|Gravy Hill:0 3 4:h4 n1 r8|Tripe Hollow:0 5 6:n7 r7 s4|Market Relish:1 7 10:a6 g5 i5|Peel Green:0 1 7 8:n5 r2 s8|Much Weeping:0 2 6 9:h1 n4 s6|Spoke Poges:2 5 13:d3 g2 s8|Great Wobble:3 4 10 11:a2 i2 n4|Sageford:4 9 11 12:a8 d1 r9|Bulbridge:5 8 13:a7 g2 h6|Little Dicing:3 7 11:g6 h5 r5|Broth Abbas:7 8 10 12:a6 e5 h1|Upper Crust:8 11 13:e9 g6 h8|Saddlesore:6 9 12:e4 i4 r3
61 carthorse|Home:1 2 4 5:|Leek St Mary:0 3 4:h9 o7 s9|Tripe Hollow:0 5 6:h9 o6 t2|Tearby:1 4 7 10:h1 r1 s2|Market Relish:0 1 3 5 7:c8 o5 t6|Stockpot:0 2 4 6 9:e8 s6 t6|Broth Abbas:2 5 13:r5 s6 t2|Chive End:3 4 10:e5 o4 r6|Old Chutney:9 11 12:a9 c3 r1|Long Simmer:5 8 13:c2 r1 t3|Freewheel:3 7 11:e3 h9 r7|Ringstead:8 10 12:e6 h5 t4|Shallot Cross:8 11 13:c3 e1 o8|Great Wobble:6 9 12:c4 r3 s6
62 particles|Home:1 2 5:|Ramsons:0 3 4:l6 p3 s4|Market Relish:0 5 6:c7 l9 t6|Freewheel:1 4 7 10:a4 p3 r8|Gravy Hill:1 3 5 7:i2 p6 s2|Old Chutney:0 2 4 6 8:a3 e9 t3|Great Wobble:2 5 13:c4 l2 r4|Bulbridge:3 4 10 11:l3 p3 s8|Tripe Hollow:5 9 11 12:c7 e3 r7|Little Dicing:8 12 13:a7 l7 p7|Bell Bottom:3 7 11:e8 r6 t2|Puncture Fen:7 8 10:a8 c2 l1|Upper Crust:8 9 13:c7 i8 r3|Scallion Moor:6 9 12:l7 s8 t8
63 tradesmen|Home:1 2 4:|Puncture Fen:0 3 4:d4 m2 t9|Tearby:0 5 6:m8 n1 t5|Chive End:1 4 10:a8 m4 n3|Little Dicing:0 1 3 5 7 8:r5 s1 t8|Broth Abbas:2 4 8 9:e6 m5 r1|Peel Green:2 9 13:e9 n1 t9|Saddlesore:4 10 11:d5 r3 s9|Leek St Mary:4 5 12:e3 m5 t8|Market Relish:5 6 12 13:d4 e1 s4|Freewheel:3 7 11:e5 r3 s3|Shallot Cross:7 10 12:e3 r8 s2|Ramsons:8 9 11 13:d8 m9 r7|Long Simmer:6 9 12:d5 e3 s6
64 startling|Home:1 2 4:|Old Chutney:0 3 4:l8 s5 t7|Freewheel:0 5 6:l6 n5 t9|Shallot Cross:1 7 10:g7 n3 r9|Scallion Moor:0 1 5 8:l2 r7 t8|Market Relish:2 4 9:g7 l1 r7|Saddlesore:2 9 13:a8 g8 r7|Much Weeping:3 8 10 11:g6 i6 t5|Little Dicing:4 7 11 12:l1 r4 s6|Broth Abbas:5 6 12 13:a7 i5 n7|Sizzlewick:3 7 11:g1 n6 s4|Sageford:7 8 10 12:i3 l8 n2|Chive End:8 9 11 13:r3 s2 t8|Ramsons:6 9 12:a2 n8 s9
65 creations|Home:1 2 4 5:|Broth Abbas:0 3 4:a9 i3 t9|Saddlesore:0 5 6:i8 n7 s3|Long Simmer:1 7 10:a2 c8 e5|Bulbridge:0 1 7 8:o3 r5 t7|Ringstead:0 2 6 8 9:r8 s7 t1|Stockpot:2 5 9 13:e6 o8 s4|Freewheel:3 4 10:i7 n5 t7|Gravy Hill:4 5 11:a4 e3 s6|Sizzlewick:5 6 12 13:c5 e7 s7|Chive End:3 7 11:n3 o7 r3|Peel Green:8 10 12:a4 c7 n8|Little Dicing:9 11 13:n4 o8 r2|Tripe Hollow:6 9 12:c1 n9 s3
66 casserole|Home:1 2 5:|Ramsons:0 3 4:l7 o8 s5|Ringstead:0 5 6:l2 o7 s7|Peel Green:1 4 10:c6 e4 s5|Great Wobble:1 3 5 7:c6 e3 s3|Bulbridge:0 2 4 6 8 9:c6 o9 s9|Spoke Poges:2 5 9 13:c7 e3 s9|Bell Bottom:4 8 10:c6 e8 l9|Freewheel:5 7 11 12:e5 r5 s6|Market Relish:5 6 13:c5 e1 s4|Old Chutney:3 7 11:c1 e5 r5|Nether Pickle:8 10 12:e2 l3 r6|Much Weeping:8 11 13:e1 l9 r9|Scallion Moor:6 9 12:e3 l3 r9
67 spreading|Home:1 2 5:|Spoke Poges:0 3 4:g2 n2 p5|Ringstead:0 5 6:i7 n2 p9|Shallot Cross:1 7 10:e6 g1 s9|Ramsons:1 5 7 8:i9 r7 s5|Little Dicing:0 2 4 8 9:d7 g3 r3|Broth Abbas:2 9 13:e6 n9 r9|Gravy Hill:3 4 8 10:a8 d5 i4|Long Simmer:4 5 7 11 12:e1 p2 s6|Old Chutney:5 6 13:a6 d4 i7|Chive End:3 7 11:d7 i3 r1|Much Weeping:8 10 12:e1 g3 s4|Nether Pickle:8 11 13:d8 i8 n3|Peel Green:6 9 12:g2 r8 s1
68 chandlers|Home:1 2 4 5:|Little Dicing:0 3 4:c2 n3 s9|Sageford:0 5 6:d9 h4 n9|Bulbridge:1 7 10:c4 n4 r4|Leek St Mary:0 1 7 8:c1 n4 s3|Spoke Poges:0 2 6 9:d2 h6 n3|Great Wobble:2 5 13:d5 e9 l8|Shallot Cross:3 4 8 10 11:l8 n9 r4|Much Weeping:4 7 9:c1 r1 s2|Ramsons:5 8 12 13:e2 h3 l6|Bell Bottom:3 7 11:d8 l9 s8|Chive End:7 10 12:h1 n3 s4|Broth Abbas:9 11 13:h2 n6 r5|Tripe Hollow:6 9 12:e8 l5 r8
69 clarinets|Home:1 2 5:|Much Weeping:0 3 4:l9 s1 t5|Scallion Moor:0 5 6:c4 n8 s2|Upper Crust:1 7 10:l5 r7 s5|Sizzlewick:1 7 8:a7 e1 r9|Gravy Hill:0 2 6 8 9:a4 i4 n6|Nether Pickle:2 5 13:r7 s2 t3|Peel Green:3 4 8 10:c8 e8 n8|Ringstead:4 5 7 9 11:e6 n9 t5|Shallot Cross:5 8 12 13:c7 l4 s6|Bell Bottom:3 7 11:a8 c7 s7|Old Chutney:8 10 12:e5 i7 r8|Sageford:9 11 13:e9 l8 t4|Spoke Poges:6 9 12:c1 i6 l5
70 pedalling|Home:1 2 4:|Sageford:0 3 4:d9 g3 n3|Stockpot:0 5 6:d7 l5 n3|Much Weeping:1 4 7 10:e4 g1 l8|Great Wobble:0 1 3 5 7:g8 l8 p1|Long Simmer:2 4 8:d3 i5 p1|Upper Crust:2 9 13:d7 i3 l6|Leek St Mary:3 4 8 10:a1 d5 e1|Freewheel:5 7 11 12:g5 i4 l1|Market Relish:6 12 13:e8 n6 p1|Old Chutney:3 7 11:e3 g2 i2|Puncture Fen:8 10 12:a3 n3 p2|Tripe Hollow:8 9 11 13:e3 g9 i6|Bell Bottom:6 9 12:g9 n4 p8
71 shortages|Home:1 2 4:|Great Wobble:0 3 4:a6 h9 s7|Upper Crust:0 5 6:h6 s7 t5|Gravy Hill:1 4 7 10:a9 e6 g7|Saddlesore:0 1 3 5 7:e7 s5 t4|Bell Bottom:2 4 6 9:e8 r1 t1|Stockpot:2 5 13:g1 h2 s8|Ramsons:3 4 8 10:e3 g6 t9|Nether Pickle:7 9 11:o6 r4 s3|Market Relish:5 8 12 13:e1 g1 t5|Chive End:3 7 11:g5 h1 t5|Old Chutney:8 10 12:e2 s1 t1|Peel Green:9 11 13:g2 r2 s5|Broth Abbas:6 9 12:a4 o1 t6
72 roadsides|Home:1 2 4 5:|Freewheel:0 3 4:d9 i2 s3|Little Dicing:0 5 6:d9 r4 s1|Bell Bottom:1 7 10:d4 e9 s8|Shallot Cross:0 1 7:a9 d7 s6|Saddlesore:0 2 8 9:d2 i5 s9|Chive End:2 9 13:e5 i9 s5|Long Simmer:3 4 10:d4 i5 r2|Leek St Mary:5 9 11 12:a5 i9 s6|Bulbridge:5 6 8 12 13:d1 o5 r2|Sizzlewick:3 7 11:d8 e6 r1|Sageford:8 10 12:e2 i9 o6|Gravy Hill:8 9 11 13:d6 e1 r6|Great Wobble:6 9 12:d7 e3 r3
73 gradients|Home:1 2 4 5:|Leek St Mary:0 3 4:e4 g1 t8|Little Dicing:0 5 6:g5 s4 t4|Nether Pickle:1 7 10:a7 r7 s4|Bulbridge:0 1 5 8:d2 s2 t9|Tearby:0 2 4 9:g8 n7 t6|Scallion Moor:2 9 13:d7 e8 s8|Bell Bottom:3 8 10 11:d9 r5 t8|Freewheel:4 7 9:d5 g5 r2|Spoke Poges:5 6 8 12 13:a8 e1 n2|Chive End:3 7 11:a6 g4 r3|Tripe Hollow:7 10 12:g9 n7 s8|Broth Abbas:9 11 13:i9 n7 r2|Sizzlewick:6 9 12:d2 e7 n4
74 merchants|Home:1 2 4 5:|Much Weeping:0 3 4:n3 s4 t5|Old Chutney:0 5 6:e4 m8 t1|Gravy Hill:1 7 10:c1 r7 t1|Bulbridge:0 1 5 7 8:e4 h1 m5|Upper Crust:0 2 4 8:h6 m2 s9|Broth Abbas:2 9 13:e1 n2 r7|Spoke Poges:3 4 10:e4 r2 s2|Saddlesore:4 5 9 11 12:c6 h2 n9|Long Simmer:6 8 13:h3 m8 r7|Tripe Hollow:3 7 11:e6 h9 t6|Sizzlewick:8 10 12:c1 r2 t6|Chive End:8 11 13:c6 e1 s3|Little Dicing:6 9 12:h5 r9 t1
75 streaming|Home:1 2 4 5:|Stockpot:0 3 4:i6 m8 s4|Gravy Hill:0 5 6:m9 r5 s9|Peel Green:1 7 10:e8 g9 r7|Upper Crust:0 1 7 8:n7 s8 t6|Tearby:0 2 6 9:m5 r2 s2|Long Simmer:2 5 13:g4 i9 m4|Little Dicing:3 4 10 11:m1 n9 t2|Ringstead:4 11 12:e7 i3 m9|Saddlesore:5 12 13:a5 e3 n6|Tripe Hollow:3 7 11:a2 e5 t2|Bell Bottom:7 8 10 12:i3 n9 t8|Great Wobble:8 9 11 13:a7 g3 r4|Broth Abbas:6 9 12:e3 g7 i3
76 coastline|Home:1 2 4:|Ramsons:0 3 4:e8 i9 n7|Bulbridge:0 5 6:c7 n7 t9|Saddlesore:1 4 7 10:o4 s6 t2|Freewheel:0 1 3 5 7:a7 c7 l1|Scallion Moor:2 4 8:e1 n1 t6|Leek St Mary:2 9 13:c1 l9 s4|Stockpot:3 4 10 11:e4 o5 s1|Bell Bottom:5 9 11 12:a2 i5 n7|Broth Abbas:6 8 13:a2 l8 s2|Upper Crust:3 7 11:e5 i6 o9|Market Relish:7 8 10 12:a9 c1 l2|Gravy Hill:8 11 13:a1 e3 s8|Old Chutney:6 9 12:n2 o4 s2
77 plastered|Home:1 2 4:|Peel Green:0 3 4:l1 s3 t6|Sizzlewick:0 5 6:d6 s9 t3|Great Wobble:1 4 10:p8 r4 t1|Long Simmer:0 1 3 5 7 8:d7 e3 l9|Nether Pickle:2 4 8 9:d1 e5 p8|Spoke Poges:2 9 13:e5 p1 r9|Ringstead:4 10 11:e9 l2 p3|Freewheel:4 5 9:d6 e8 l7|Much Weeping:5 6 8 12 13:p7 r3 s5|Upper Crust:3 7 11:d6 e5 r1|Tearby:7 10 12:e6 p3 s8|Stockpot:9 11 13:d9 e2 r5|Scallion Moor:6 9 12:e4 l7 r5
78 garnished|Home:1 2 5:|Chive End:0 3 4:h5 n2 s7|Long Simmer:0 5 6:d4 g2 r8|Broth Abbas:1 7 10:a2 d5 g3|Great Wobble:1 7 8:a2 d5 g2|Freewheel:0 2 6 9:h4 i9 n9|Shallot Cross:2 5 9 13:a9 i6 n7|Much Weeping:3 4 8 10 11:a7 e9 r7|Puncture Fen:4 7 9 12:h2 r6 s3|Ramsons:5 6 8 13:e9 g1 r9|Stockpot:3 7 11:h9 n7 s4|Sageford:7 10 12:d7 i2 s9|Peel Green:8 11 13:e8 g3 i4|Market Relish:6 9 12:e4 n3 s9
79 carthorse|Home:1 2 5:|Little Dicing:0 3 4:r6 s8 t5|Sizzlewick:0 5 6:h9 r2 t1|Shallot Cross:1 4 7 10:c5 e1 r3|Freewheel:1 3 5:c5 h3 r7|Saddlesore:0 2 4 6:a5 o9 t2|Puncture Fen:2 5 9 13:h8 o7 r6|Bulbridge:3 8 10 11:c3 r8 s2|Tearby:7 9 11 12:c6 e7 r6|Ramsons:6 8 12 13:a5 r2 s7|Gravy Hill:3 7 11:e2 o6 r1|Broth Abbas:7 8 10:c1 o2 s3|Great Wobble:8 9 13:e7 o2 t5|Market Relish:6 9 12:a8 r3 t2
80 particles|Home:1 2 4:|Long Simmer:0 3 4:i1 l3 s8|Shallot Cross:0 5 6:p7 s6 t2|Puncture Fen:1 4 7 10:c2 e5 r4|Chive End:0 1 3 8:e3 l7 t6|Gravy Hill:2 8 9:e8 p9 s1|Bulbridge:2 9 13:e9 l5 p3|Nether Pickle:3 8 10:e6 l1 t3|Market Relish:4 5 7 9 11 12:c7 i8 r7|Scallion Moor:5 6 8 13:e8 i5 s2|Peel Green:3 7 11:e3 p8 r7|Ramsons:8 10 12:i7 r6 t9|Freewheel:8 11 13:c5 l8 r9|Stockpot:6 9 12:a6 e1 r5
81 tradesmen|Home:1 2 4 5:|Broth Abbas:0 3 4:d2 e3 t4|Peel Green:0 5 6:d5 e4 n6|Much Weeping:1 7 10:d3 e4 n2|Upper Crust:0 1 7:d9 n9 s1|Scallion Moor:0 2 6 8:m9 s7 t6|Puncture Fen:2 5 13:d6 r5 t5|Long Simmer:3 4 8 10 11:e9 n4 t3|Nether Pickle:5 7 9 11 12:d3 e4 s9|Great Wobble:8 12 13:d7 e9 s5|Sizzlewick:3 7 11:m8 r6 s1|Old Chutney:7 8 10:e5 m2 r9|Bell Bottom:8 9 13:e3 m7 r3|Gravy Hill:6 9 12:n3 r8 t4
82 startling|Home:1 2 4 5:|Tearby:0 3 4:a6 l1 t9|Bulbridge:0 5 6:n5 s3 t6|Market Relish:1 4 10:g5 r1 t7|Chive End:0 1 3 5 7:l6 r8 t7|Spoke Poges:0 2 4 8 9:a7 g1 l4|Freewheel:2 9 13:g1 r9 t3|Nether Pickle:4 8 10:n3 s1 t8|Scallion Moor:5 7 11 12:a6 l9 n2|Sageford:5 6 13:i6 l6 t4|Sizzlewick:3 7 11:g7 i6 r7|Shallot Cross:8 10 12:r9 s7 t1|Much Weeping:8 11 13:a1 n2 t5|Little Dicing:6 9 12:g4 i2 s6
83 creations|Home:1 2 4:|Scallion Moor:0 3 4:n8 s2 t7|Gravy Hill:0 5 6:i9 o5 t5|Upper Crust:1 7 10:c5 n8 r2|Peel Green:0 1 5 7 8:e5 r2 t9|Spoke Poges:2 4 9:a7 e9 t7|Chive End:2 9 13:i4 o7 s2|Ramsons:3 4 8 10:a9 n5 r9|Saddlesore:4 7 9 11 12:c5 e1 i4|Puncture Fen:5 6 8 13:e2 n7 r4|Tripe Hollow:3 7 11:e1 i6 s9|Shallot Cross:8 10 12:e4 n1 s4|Stockpot:8 11 13:e7 n7 r9|Market Relish:6 9 12:a7 c8 n7
84 casserole|Home:1 2 5:|Puncture Fen:0 3 4:l2 o5 s6|Upper Crust:0 5 6:l1 o3 s6|Market Relish:1 4 7 10:e1 r8 s8|Tripe Hollow:1 3 7:c3 e9 s5|Ramsons:0 2 6 8:c1 o3 s1|Shallot Cross:2 5 9 13:c3 l3 s2|Much Weeping:3 4 8 10 11:c7 e6 l6|Freewheel:5 7 9:e2 r4 s6|Stockpot:6 8 12 13:e5 l4 r9|Broth Abbas:3 7 11:c8 l6 r7|Sizzlewick:7 10 12:c3 e3 r4|Ringstead:9 11 13:c1 e4 s7|Bulbridge:6 9 12:c1 e4 s6
85 spreading|Home:1 2 4:|Sizzlewick:0 3 4:d6 g4 s5|Saddlesore:0 5 6:g1 n6 p7|Upper Crust:1 4 7 10:e8 i2 n1|Shallot Cross:0 1 3 5 8:e7 r8 s5|Sageford:2 4 9:e4 p8 r5|Puncture Fen:2 9 13:d6 g3 p8|Bulbridge:3 10 11:a8 e1 g7|Ramsons:4 9 11 12:d6 e1 g4|Tripe Hollow:5 6 8 12 13:d5 n1 r9|Gravy Hill:3 7 11:a4 i5 p1|Chive End:7 8 10:i7 r1 s7|Tearby:8 9 13:i3 p7 s9|Market Relish:6 9 12:a8 e9 n8
86 chandlers|Home:1 2 4:|Sageford:0 3 4:c3 r2 s9|Tripe Hollow:0 5 6:c2 d2 s4|Ringstead:1 7 10:c3 e8 n8|Tearby:0 1 5 7:h6 n9 r4|Upper Crust:2 4 6 8 9:c1 d7 e2|Great Wobble:2 5 9 13:c8 l3 s4|Sizzlewick:3 4 10:c3 h4 r4|Broth Abbas:5 9 11 12:e9 h4 l5|Saddlesore:5 6 8 13:e6 h8 l6|Freewheel:3 7 11:l5 r9 s7|Bell Bottom:8 10 12:a4 c7 d7|Stockpot:8 11 13:e5 h6 r9|Puncture Fen:6 9 12:h9 n9 r3
87 clarinets|Home:1 2 5:|Leek St Mary:0 3 4:l2 s4 t4|Old Chutney:0 5 6:c4 n1 t5|Freewheel:1 7 10:e9 n2 r8|Tripe Hollow:1 5 7 8:c2 e4 s6|Market Relish:0 2 4 6 8 9:c8 s5 t9|Puncture Fen:2 5 13:a6 l4 r9|Broth Abbas:3 4 10 11:a9 l4 r6|Little Dicing:4 5 9 12:c4 n3 r2|Long Simmer:5 8 13:i3 n7 s8|Scallion Moor:3 7 11:c8 e4 r7|Spoke Poges:7 10 12:a3 e5 l5|Sizzlewick:8 11 13:c9 r7 s8|Stockpot:6 9 12:a1 c4 e2
88 pedalling|Home:1 2 5:|Much Weeping:0 3 4:a3 l8 n3|Tearby:0 5 6:e9 l4 n8|Ramsons:1 4 10:d4 g2 p5|Stockpot:1 3 7 8:a5 d9 i9|Freewheel:0 2 8 9:l7 n5 p5|Peel Green:2 9 13:g9 l3 p4|Great Wobble:4 8 10 11:a6 l3 p7|Old Chutney:4 5 7 11 12:e3 g1 l3|Saddlesore:5 6 12 13:i9 l1 p7|Bell Bottom:3 7 11:e6 g5 p9|Sizzlewick:7 8 10:e4 g8 l1|Leek St Mary:8 9 13:a9 e7 g8|Puncture Fen:6 9 12:a5 l6 n6
89 shortages|Home:1 2 4 5:|Shallot Cross:0 3 4:h3 o6 s3|Tripe Hollow:0 5 6:r4 s6 t6|Sageford:1 4 10:h6 o7 s1|Puncture Fen:0 1 3 7 8:h2 r2 s5|Bell Bottom:0 2 8 9:o9 s8 t6|Long Simmer:2 9 13:e9 g4 t8|Market Relish:4 8 10 11:e9 s6 t7|Freewheel:4 5 7:r2 s6 t8|Ringstead:5 6 12 13:a1 g8 s7|Bulbridge:3 7 11:o6 r6 s3|Sizzlewick:7 10 12:e4 g7 s7|Ramsons:9 11 13:e5 g1 r9|Scallion Moor:6 9 12:a7 h4 r6
90 roadsides|Home:1 2 4:|Nether Pickle:0 3 4:a4 d7 s6|Scallion Moor:0 5 6:d4 r5 s1|Ringstead:1 7 10:d4 i6 r5|Chive End:0 1 5 8:d7 r2 s5|Broth Abbas:2 4 6 8 9:d7 e1 s3|Puncture Fen:2 5 13:a6 i9 s3|Bell Bottom:3 8 10 11:a3 i8 r7|Long Simmer:4 5 7 12:d3 o7 s2|Tearby:5 12 13:e8 i8 r8|Little Dicing:3 7 11:a4 e4 i9|Shallot Cross:7 10 12:e5 r4 s1|Spoke Poges:8 9 11 13:a1 o8 s2|Upper Crust:6 9 12:d5 e7 r1
91 gradients|Home:1 2 5:|Freewheel:0 3 4:g5 r5 s2|Little Dicing:0 5 6:d4 g1 s1|Nether Pickle:1 7 10:n2 r4 t6|Gravy Hill:1 5 7 8:d2 r3 t5|Great Wobble:0 2 4 8 9:n5 s9 t5|Saddlesore:2 9 13:g6 i1 t3|Tearby:3 4 10:a9 g3 r6|Broth Abbas:4 5 9 11 12:a9 i8 r8|Peel Green:5 6 8 13:a1 g1 n3|Bulbridge:3 7 11:e4 n8 s3|Upper Crust:8 10 12:d1 g8 n9|Much Weeping:8 11 13:e9 r9 t9|Puncture Fen:6 9 12:e3 g9 i9
92 merchants|Home:1 2 4:|Gravy Hill:0 3 4:a2 m3 t8|Upper Crust:0 5 6:h3 n7 s8|Peel Green:1 4 7 10:h1 n9 t7|Stockpot:0 1 3 5 8:e6 h4 m8|Great Wobble:2 4 8:c8 e1 s9|Much Weeping:2 9 13:e8 m4 r7|Little Dicing:3 8 10:c3 e3 t6|Tearby:4 5 7 9 11 12:c7 r7 t6|Saddlesore:6 8 13:h5 r4 t7|Sageford:3 7 11:c8 h2 s8|Nether Pickle:8 10 12:h6 n5 r5|Puncture Fen:8 11 13:e7 r4 s9|Market Relish:6 9 12:c2 r6 t8
93 streaming|Home:1 2 4:|Tearby:0 3 4:m1 r4 t5|Scallion Moor:0 5 6:r8 s8 t5|Bell Bottom:1 4 7 10:g1 i3 n6|Little Dicing:0 1 3 8:g1 n3 r8|Freewheel:2 6 8:e2 g6 m8|Bulbridge:2 5 9 13:m8 n7 t5|Leek St Mary:3 10 11:g1 n2 r2|Market Relish:4 5 9 11 12:e4 i6 r5|Puncture Fen:6 8 13:g7 m2 r4|Peel Green:3 7 11:e5 m4 t1|Nether Pickle:7 8 10 12:i2 s4 t7|Ringstead:8 11 13:g5 i6 r2|Sizzlewick:6 9 12:i3 s5 t8
94 coastline|Home:1 2 5:|Leek St Mary:0 3 4:c4 l1 n9|Ramsons:0 5 6:l3 n1 t7|Sageford:1 4 10:a9 c5 s3|Market Relish:1 3 7:i1 o8 t5|Broth Abbas:0 2 6 8:c3 l5 t7|Puncture Fen:2 5 9 13:a1 l5 o2|Sizzlewick:4 8 10:a3 i2 l2|Tearby:5 7 9 11 12:e9 n3 s1|Peel Green:6 8 12 13:e3 s9 t6|Upper Crust:3 7 11:n6 s6 t2|Much Weeping:8 10 12:o3 s3 t2|Gravy Hill:8 9 11 13:a8 e5 t5|Bell Bottom:6 9 12:a8 c9 e6
95 plastered|Home:1 2 5:|Sizzlewick:0 3 4:r4 s3 t5|Little Dicing:0 5 6:e4 p2 s1|Market Relish:1 4 7 10:e4 l8 t8|Scallion Moor:1 3 5 7:a5 e3 r4|Gravy Hill:0 2 4 6 9:p3 s5 t7|Tearby:2 5 13:d2 e9 l1|Long Simmer:3 4 8 10:d8 e7 r7|Stockpot:7 9 11 12:d9 p1 t8|Bell Bottom:5 8 13:d3 e8 s3|Leek St Mary:3 7 11:d6 l8 r5|Shallot Cross:8 10 12:d1 e8 l6|Peel Green:8 11 13:a1 p6 r8|Old Chutney:6 9 12:e2 l8 r1
96 garnished|Home:1 2 5:|Chive End:0 3 4:n1 r6 s3|Little Dicing:0 5 6:g2 n1 r4|Ringstead:1 4 7 10:d5 e5 s7|Gravy Hill:1 3 7 8:g6 r8 s7|Market Relish:0 2 8:d9 r5 s4|Broth Abbas:2 9 13:a9 g3 r1|Peel Green:3 4 10 11:a3 g1 i8|Puncture Fen:4 5 9 11 12:a5 e8 h2|Old Chutney:6 8 12 13:d5 g7 h7|Spoke Poges:3 7 11:e7 h1 n6|Scallion Moor:7 8 10:a2 h1 r2|Shallot Cross:8 9 13:d6 e5 n6|Bell Bottom:6 9 12:e5 h5 n1
97 carthorse|Home:1 2 4 5:|Freewheel:0 3 4:e8 h3 s9|Bulbridge:0 5 6:c1 o8 t2|Tripe Hollow:1 7 10:c2 e7 h9|Long Simmer:0 1 5 7:e8 h4 o5|Stockpot:0 2 4 9:o1 s1 t8|Sizzlewick:2 9 13:a8 e1 r1|Shallot Cross:3 4 8 10 11:e9 r5 t2|Puncture Fen:7 9 12:e8 r1 t7|Upper Crust:5 6 8 13:a3 c5 e2|Ramsons:3 7 11:o9 r2 t1|Scallion Moor:7 10 12:o1 r3 s5|Little Dicing:8 11 13:c7 h6 r7|Ringstead:6 9 12:e2 h8 r5
98 particles|Home:1 2 5:|Peel Green:0 3 4:i2 s9 t9|Market Relish:0 5 6:c6 i6 t4|Scallion Moor:1 4 7 10:c1 i5 p7|Saddlesore:1 3 5 7 8:e3 i3 l3|Ringstead:0 2 4 6 9:p4 r7 s7|Chive End:2 5 13:i4 p2 r9|Old Chutney:3 4 10 11:e6 l6 r2|Broth Abbas:4 11 12:c7 e1 l3|Little Dicing:5 12 13:c1 i2 p1|Bell Bottom:3 7 11:c1 p8 r7|Stockpot:7 8 10:e1 l4 p7|Freewheel:8 9 13:l5 p2 s3|Much Weeping:6 9 12:i3 r9 t1
99 tradesmen|Home:1 2 5:|Ringstead:0 3 4:d4 m5 t9|Spoke Poges:0 5 6:n8 s8 t1|Shallot Cross:1 7 10:m7 n3 r9|Saddlesore:1 5 7:e3 n6 r5|Nether Pickle:0 2 4 6:e7 r7 s1|Bell Bottom:2 5 9 13:e6 m6 t4|Market Relish:3 4 8 10 11:d3 e9 m7|Much Weeping:7 9 11 12:d1 e9 s6|Great Wobble:6 8 13:e5 m3 s5|Little Dicing:3 7 11:e2 r7 s8|Tearby:7 8 10 12:n2 r7 s7|Puncture Fen:8 11 13:d8 e2 s4|Gravy Hill:6 9 12:e8 r1 s2
100 startling|Home:1 2 5:|Saddlesore:0 3 4:l3 n3 t7|Nether Pickle:0 5 6:a9 r3 t6|Tearby:1 7 10:a4 g6 n9|Broth Abbas:1 5 7:a4 g8 t8|Gravy Hill:0 2 4 6 9:l6 n4 r7|Chive End:2 5 13:i7 r7 t1|Scallion Moor:3 4 8 10 11:g5 l1 t3|Old Chutney:7 11 12:i2 r6 s7|Shallot Cross:5 12 13:a6 r4 t2|Long Simmer:3 7 11:i1 n4 s9|Little Dicing:7 8 10 12:g9 i2 n3|Much Weeping:8 9 11 13:r1 s7 t9|Upper Crust:6 9 12:g3 i5 s2
101 creations|Home:1 2 4:|Shallot Cross:0 3 4:n7 r4 s1|Tripe Hollow:0 5 6:i8 o5 t6|Peel Green:1 7 10:c9 i8 t1|Long Simmer:0 1 5 7:c1 r8 s2|Little Dicing:2 4 6 8:c2 n3 r8|Leek St Mary:2 5 9 13:i3 o1 t8|Spoke Poges:3 4 10 11:a5 o5 s7|Sageford:5 9 11 12:a3 e6 s1|Market Relish:6 8 12 13:c8 i2 n8|Chive End:3 7 11:e5 o6 s2|Gravy Hill:7 8 10:n3 o8 r5|Scallion Moor:8 9 13:e3 n9 r3|Bell Bottom:6 9 12:a8 c9 r1
102 casserole|Home:1 2 4:|Chive End:0 3 4:l2 o3 s8|Freewheel:0 5 6:e9 o9 s6|Leek St Mary:1 4 10:c8 e8 l2|Broth Abbas:0 1 3 7 8:e2 o9 s7|Peel Green:2 6 8:e8 r3 s5|Ramsons:2 5 13:c6 e7 l5|Bell Bottom:4 8 10:a8 e4 s7|Scallion Moor:4 5 7 9 11 12:c9 e1 l5|Old Chutney:8 12 13:a1 e4 r4|Bulbridge:3 7 11:c8 l1 r6|Ringstead:8 10 12:c8 r7 s5|Upper Crust:8 9 11 13:c7 l4 s4|Sizzlewick:6 9 12:e8 r4 s6
103 spreading|Home:1 2 5:|Broth Abbas:0 3 4:d2 n1 p1|Scallion Moor:0 5 6:i4 n7 p3|Spoke Poges:1 4 10:d6 g3 p2|Shallot Cross:1 3 5 7 8:e1 g2 s4|Ramsons:0 2 4 8:d2 g1 s4|Stockpot:2 9 13:d5 p6 s2|Ringstead:4 10 11:a2 e5 r9|Puncture Fen:4 5 11 12:a4 n9 r9|Sizzlewick:6 12 13:e9 n7 s6|Freewheel:3 7 11:e6 g9 s3|Much Weeping:7 8 10 12:n2 r9 s7|Bulbridge:8 9 11 13:g3 i6 r1|Upper Crust:6 9 12:a2 e3 i2
104 chandlers|Home:1 2 4 5:|Peel Green:0 3 4:c8 d8 l8|Spoke Poges:0 5 6:d7 h7 s8|Ringstead:1 4 7 10:d5 n8 r9|Chive End:0 1 3 5:c6 d8 e7|Little Dicing:0 2 4 9:d2 n1 s5|Much Weeping:2 9 13:c5 d7 l5|Tearby:3 10 11:l4 n1 s7|Leek St Mary:9 11 12:l5 n2 r8|Tripe Hollow:5 6 8 13:c9 e3 l7|Stockpot:3 7 11:a3 e7 h5|Old Chutney:7 8 10 12:e6 h7 n9|Freewheel:8 11 13:e2 h3 r8|Upper Crust:6 9 12:e4 n5 r8
105 clarinets|Home:1 2 5:|Ringstead:0 3 4:l1 s1 t6|Puncture Fen:0 5 6:c8 n5 t5|Tearby:1 4 7 10:a2 e9 i5|Spoke Poges:1 3 5:a8 c2 l9|Tripe Hollow:0 2 4 6 8:a5 n7 t8|Chive End:2 5 13:e9 i8 s6|Sizzlewick:3 8 10 11:c3 r8 s8|Old Chutney:5 7 9 11:c6 e3 l8|Saddlesore:8 12 13:c2 n5 t6|Shallot Cross:3 7 11:a1 l9 r7|Bulbridge:7 8 10 12:l7 r8 s9|Long Simmer:9 11 13:a2 l6 r7|Much Weeping:6 9 12:a8 s6 t6
106 pedalling|Home:1 2 4:|Long Simmer:0 3 4:d2 l4 n5|Ramsons:0 5 6:d5 l4 n9|Spoke Poges:1 7 10:d8 l4 p3|Stockpot:0 1 5:d5 l5 p9|Scallion Moor:2 4 6 8 9:d9 e2 g7|Leek St Mary:2 5 13:d1 n5 p5|Upper Crust:3 8 10 11:e9 g1 i9|Tripe Hollow:5 7 9 12:g4 l9 p5|Sizzlewick:5 8 12 13:a9 e1 i2|Shallot Cross:3 7 11:e9 i9 l4|Nether Pickle:7 10 12:a2 g9 l7|Gravy Hill:8 9 11 13:a3 e2 l6|Chive End:6 9 12:a5 e1 l6
107 shortages|Home:1 2 5:|Saddlesore:0 3 4:h4 s8 t3|Sizzlewick:0 5 6:h1 r9 s4|Long Simmer:1 4 10:e8 g2 o6|Scallion Moor:1 3 7 8:e8 g8 s9|Chive End:0 2 6 8 9:h3 o3 s6|Freewheel:2 5 13:a8 h3 s5|Peel Green:4 8 10:a2 e4 o6|Tripe Hollow:4 5 7 11 12:e5 g3 r8|Spoke Poges:5 12 13:e1 r4 t6|Stockpot:3 7 11:g7 s9 t8|Broth Abbas:8 10 12:g2 r9 t3|Tearby:8 9 11 13:h3 r6 s5|Great Wobble:6 9 12:o5 r7 s3
108 roadsides|Home:1 2 5:|Peel Green:0 3 4:d3 e1 s7|Saddlesore:0 5 6:e9 o3 s8|Great Wobble:1 7 10:i8 o6 s1|Sageford:1 5 7:a1 r2 s9|Little Dicing:0 2 4 6 9:d1 r1 s8|Scallion Moor:2 5 13:d9 o1 s3|Tearby:3 4 8 10 11:d3 r3 s2|Gravy Hill:7 11 12:d3 i2 r5|Long Simmer:5 12 13:d6 i4 o1|Bell Bottom:3 7 11:a3 d5 r4|Spoke Poges:7 8 10 12:e5 o2 r6|Upper Crust:8 9 11 13:e6 i3 o3|Old Chutney:6 9 12:d1 e5 s6
109 gradients|Home:1 2 5:|Shallot Cross:0 3 4:d7 n3 t2|Freewheel:0 5 6:i4 n1 r4|Broth Abbas:1 7 10:e7 i6 r5|Gravy Hill:1 5 7:e2 i4 r5|Leek St Mary:0 2 4 6 8:g7 i4 n1|Sizzlewick:2 5 9 13:d3 s9 t4|Scallion Moor:3 4 8 10 11:e3 g4 r7|Market Relish:5 7 9 12:d1 e7 t9|Upper Crust:6 8 13:e3 i6 s1|Spoke Poges:3 7 11:e2 g6 n1|Sageford:7 10 12:i9 n4 s9|Tearby:8 11 13:a7 n2 s8|Bell Bottom:6 9 12:r6 s1 t3
110 merchants|Home:1 2 4:|Bulbridge:0 3 4:c8 n8 s8|Sizzlewick:0 5 6:m5 n4 t1|Ringstead:1 7 10:c6 e6 h1|Spoke Poges:0 1 5:e8 m6 n8|Chive End:2 4 6 8:c5 h5 r8|Broth Abbas:2 5 13:e4 h7 r2|Peel Green:3 8 10 11:h6 r5 s3|Much Weeping:5 7 9 11 12:c8 s5 t2|Great Wobble:8 12 13:c9 r4 s6|Gravy Hill:3 7 11:e9 n9 r9|Saddlesore:7 8 10 12:c4 r1 t1|Puncture Fen:8 9 11 13:c2 n7 t1|Tearby:6 9 12:n3 r7 t7
111 streaming|Home:1 2 4:|Bell Bottom:0 3 4:g1 m7 n2|Peel Green:0 5 6:e9 n9 t8|Gravy Hill:1 7 10:a7 g7 r2|Ringstead:0 1 7 8:i9 m1 s4|Shallot Cross:2 6 8 9:e1 r2 t3|Sizzlewick:2 5 9 13:g7 i1 t8|Leek St Mary:3 4 10:g2 i9 t6|Old Chutney:4 5 9 11 12:e3 m6 s1|Great Wobble:5 6 8 13:n1 s1 t7|Broth Abbas:3 7 11:r8 s9 t8|Long Simmer:8 10 12:i6 m8 n9|Saddlesore:8 11 13:g5 i7 n8|Nether Pickle:6 9 12:g8 m1 s6
112 coastline|Home:1 2 5:|Bell Bottom:0 3 4:l8 n8 t2|Puncture Fen:0 5 6:l9 n2 t3|Scallion Moor:1 4 7 10:e2 i9 o8|Stockpot:1 3 8:e9 n8 s6|Old Chutney:0 2 6 8:c8 e9 t8|Leek St Mary:2 5 9 13:c4 i9 o9|Sageford:3 8 10:c2 e4 i8|Tripe Hollow:4 5 7 11 12:a9 l8 t5|Little Dicing:6 12 13:a4 e1 s4|Spoke Poges:3 7 11:e4 l4 s6|Great Wobble:8 10 12:a6 e7 n4|Ringstead:8 9 11 13:a7 c3 n8|Upper Crust:6 9 12:c6 e7 i7
113 plastered|Home:1 2 5:|Bulbridge:0 3 4:d3 l6 t9|Chive End:0 5 6:l6 p6 s9|Broth Abbas:1 4 7 10:d7 l5 p8|Stockpot:1 3 5 7:e2 p7 r2|Puncture Fen:0 2 4 6 8:e1 r3 s1|Sizzlewick:2 5 13:e1 s8 t1|Much Weeping:3 4 8 10:d8 l8 r3|Upper Crust:5 7 9 11:e5 r9 s1|Freewheel:8 12 13:l5 p8 t7|Shallot Cross:3 7 11:e3 l6 p2|Spoke Poges:8 10 12:d3 p4 r3|Saddlesore:9 11 13:d4 e3 p8|Peel Green:6 9 12:d4 e5 l7
114 garnished|Home:1 2 4 5:|Scallion Moor:0 3 4:n7 r3 s2|Sizzlewick:0 5 6:d3 h3 n9|Broth Abbas:1 7 10:d5 i6 s8|Tearby:0 1 5 8:a8 d7 s1|Ramsons:0 2 4:d3 h2 n8|Shallot Cross:2 9 13:g7 h9 r2|Nether Pickle:3 8 10 11:h9 n6 s5|Stockpot:4 7 9 11 12:e8 g5 i2|Great Wobble:6 8 12 13:e4 g2 r9|Long Simmer:3 7 11:a3 h3 n3|Tripe Hollow:7 8 10:a5 g6 r3|Puncture Fen:8 9 13:a9 h2 s9|Little Dicing:6 9 12:e8 r4 s4
115 carthorse|Home:1 2 4 5:|Saddlesore:0 3 4:e6 h8 r5|Ramsons:0 5 6:c9 r4 t2|Long Simmer:1 4 7 10:c1 e6 r1|Much Weeping:0 1 3 8:o3 s7 t3|Scallion Moor:0 2 9:e9 h7 o8|Gravy Hill:2 9 13:c9 o6 r6|Tearby:3 8 10:h5 o6 r9|Sageford:4 7 9 11:c9 e2 t1|Upper Crust:5 6 8 12 13:h6 r5 s7|Nether Pickle:3 7 11:c9 r8 s2|Freewheel:8 10 12:h3 r4 s3|Shallot Cross:9 11 13:c3 o4 r1|Old Chutney:6 9 12:h5 o3 r5
116 particles|Home:1 2 5:|Upper Crust:0 3 4:l9 s9 t2|Great Wobble:0 5 6:i3 p4 t9|Bell Bottom:1 7 10:c5 i6 t1|Freewheel:1 5 7 8:a6 e2 l9|Stockpot:0 2 4 6 9:i1 s7 t3|Leek St Mary:2 5 13:i2 l2 r6|Tripe Hollow:3 4 8 10 11:c1 r2 t4|Long Simmer:4 7 9 12:c8 e1 r4|Much Weeping:5 8 13:i7 l2 p9|Spoke Poges:3 7 11:e2 l5 p8|Sageford:7 10 12:c4 e6 p1|Old Chutney:8 11 13:c9 p2 r6|Market Relish:6 9 12:e4 l7 r5
117 tradesmen|Home:1 2 4:|Long Simmer:0 3 4:n8 s6 t5|Gravy Hill:0 5 6:d1 s9 t6|Much Weeping:1 4 10:d8 e8 n9|Market Relish:0 1 3 5 7 8:n9 s6 t6|Ramsons:2 4 6 8 9:d3 e6 m8|Peel Green:2 5 13:a1 e8 m5|Little Dicing:4 10 11:m8 n2 r6|Chive End:4 5 9 12:e3 m7 s5|Scallion Moor:5 8 13:d8 r4 s8|Broth Abbas:3 7 11:d9 e4 r1|Stockpot:7 10 12:e2 r8 t9|Saddlesore:8 11 13:e3 r5 s9|Leek St Mary:6 9 12:e7 m1 r3
118 startling|Home:1 2 5:|Bell Bottom:0 3 4:l3 s5 t8|Sizzlewick:0 5 6:l7 s6 t8|Long Simmer:1 7 10:g8 l4 r5|Tearby:1 5 8:l6 n2 r1|Leek St Mary:0 2 4 6 8:g8 l7 t4|Broth Abbas:2 5 9 13:l5 n3 r3|Little Dicing:3 10 11:n7 r4 t7|Sageford:4 5 9 12:g9 n4 t6|Scallion Moor:6 8 12 13:a6 g7 s8|Stockpot:3 7 11:a8 g1 l3|Saddlesore:7 10 12:n3 s1 t3|Upper Crust:8 9 11 13:i6 l5 n4|Market Relish:6 9 12:a7 g9 t6
119 creations|Home:1 2 4:|Peel Green:0 3 4:i2 o9 s7|Sizzlewick:0 5 6:o5 s2 t2|Freewheel:1 4 7 10:a6 c7 o8|Bulbridge:0 1 3 5:n4 r6 t1|Bell Bottom:2 4 6:e1 s5 t1|Broth Abbas:2 5 9 13:e4 i8 o5|Much Weeping:3 8 10 11:c3 e9 r1|Chive End:7 9 11 12:a6 n9 t3|Spoke Poges:6 8 13:e5 r4 s8|Upper Crust:3 7 11:c4 s3 t5|Great Wobble:7 8 10 12:c7 e4 n3|Old Chutney:8 11 13:a1 e5 o7|Shallot Cross:6 9 12:c5 i7 r9
120 casserole|Home:1 2 4 5:|Leek St Mary:0 3 4:e4 o7 s2|Saddlesore:0 5 6:c9 o3 s1|Ramsons:1 4 10:c6 e2 s2|Broth Abbas:0 1 3 5 7 8:e7 o3 s7|Ringstead:0 2 4 6 9:l9 o1 s7|Shallot Cross:2 5 13:c6 e7 s4|Gravy Hill:4 10 11:c9 e2 r2|Freewheel:4 9 12:c4 l9 s7|Scallion Moor:5 8 13:e8 l7 r2|Bulbridge:3 7 11:e6 l2 s2|Chive End:7 10 12:e5 l3 s3|Much Weeping:8 11 13:e9 l2 r3|Spoke Poges:6 9 12:c9 r9 s7
121 spreading|Home:1 2 4 5:|Gravy Hill:0 3 4:e5 g5 s2|Market Relish:0 5 6:g9 n6 p2|Tearby:1 4 10:g5 p9 r5|Chive End:0 1 3 7:d6 i4 s3|Much Weeping:0 2 6 8 9:g5 n4 p1|Leek St Mary:2 5 13:e7 i9 n3|Sizzlewick:4 8 10 11:a1 e7 s8|Long Simmer:5 7 11 12:d4 n2 r1|Stockpot:5 12 13:a9 g4 n9|Shallot Cross:3 7 11:d6 e5 r1|Tripe Hollow:7 8 10:e9 r6 s8|Freewheel:8 9 13:a6 d7 g7|Little Dicing:6 9 12:d8 e9 i9
122 chandlers|Home:1 2 5:|Nether Pickle:0 3 4:a1 c7 n1|Tearby:0 5 6:d4 h4 s3|Great Wobble:1 7 10:c6 l9 r2|Leek St Mary:1 5 8:c7 h8 r9|Sizzlewick:0 2 4 8 9:c4 d8 s6|Long Simmer:2 9 13:c9 h9 l8|Shallot Cross:3 8 10:a8 d6 l4|Tripe Hollow:4 5 7 11 12:d8 e5 n1|Much Weeping:5 6 12 13:e5 l1 r5|Broth Abbas:3 7 11:d3 e8 s9|Gravy Hill:8 10 12:h2 n1 s3|Little Dicing:8 9 11 13:e3 l2 r5|Scallion Moor:6 9 12:e1 n4 r3
123 clarinets|Home:1 2 4 5:|Saddlesore:0 3 4:n9 s9 t7|Upper Crust:0 5 6:l3 n8 s4|Spoke Poges:1 4 10:c7 e5 r2|Tearby:0 1 3 5 8:e5 l6 r3|Gravy Hill:0 2 4 6 8:c3 n2 s2|Market Relish:2 5 13:c9 s5 t7|Broth Abbas:8 10 11:i8 n9 r7|Great Wobble:4 5 7 9:i1 l1 r5|Sageford:8 12 13:a4 c2 t7|Ramsons:3 7 11:e6 r7 s6|Peel Green:7 10 12:c6 e7 t3|Puncture Fen:9 11 13:a9 e2 n9|Tripe Hollow:6 9 12:c4 i8 l9
124 pedalling|Home:1 2 4:|Scallion Moor:0 3 4:d2 g9 l7|Spoke Poges:0 5 6:l6 n5 p4|Little Dicing:1 4 7 10:d3 l8 p1|Puncture Fen:0 1 3 5:l1 n9 p2|Market Relish:2 4 6 8 9:d2 g8 l2|Bulbridge:2 5 13:d5 l5 p8|Tearby:3 10 11:a1 d8 e1|Shallot Cross:5 9 11 12:a7 e5 p8|Old Chutney:5 8 13:a7 e8 g2|Nether Pickle:3 7 11:e2 g6 l5|Much Weeping:7 8 10 12:g9 l1 p7|Saddlesore:8 11 13:e5 l2 p7|Ringstead:6 9 12:a8 g8 i2
125 shortages|Home:1 2 5:|Sageford:0 3 4:h6 s3 t7|Upper Crust:0 5 6:e4 h8 s9|Leek St Mary:1 4 10:e1 g7 s1|Market Relish:1 3 5 7:a2 e6 s4|Much Weeping:0 2 4 6 8:g5 r8 s5|Stockpot:2 5 13:g1 h6 t3|Ringstead:4 8 10:r3 s1 t9|Bulbridge:5 7 9 11 12:h7 o6 r4|Nether Pickle:8 12 13:a4 e1 h4|Chive End:3 7 11:g2 o1 s2|Spoke Poges:8 10 12:g2 o2 s8|Puncture Fen:8 9 11 13:a3 e4 s2|Ramsons:6 9 12:e8 h6 o8
126 roadsides|Home:1 2 5:|Nether Pickle:0 3 4:d9 o5 s3|Bell Bottom:0 5 6:d1 r1 s7|Peel Green:1 4 10:d4 i6 o4|Market Relish:1 3 5 7 8:d4 e5 o6|Stockpot:0 2 4:a9 e5 s3|Great Wobble:2 9 13:a7 i2 o9|Tripe Hollow:4 8 10 11:d4 e2 s1|Broth Abbas:4 7 9 12:i4 o6 r8|Chive End:6 8 12 13:d8 i3 r5|Bulbridge:3 7 11:e7 i2 r4|Saddlesore:7 10 12:i5 o2 r1|Upper Crust:8 9 11 13:e3 i6 s5|Ramsons:6 9 12:d9 e8 s5
127 gradients|Home:1 2 4:|Nether Pickle:0 3 4:n2 r1 s7|Bell Bottom:0 5 6:d7 n4 s8|Scallion Moor:1 4 10:d9 e2 s9|Spoke Poges:0 1 3 5 8:e5 r7 t4|Upper Crust:2 4 6:g9 i9 n5|Freewheel:2 5 13:d9 g3 t9|Ramsons:8 10 11:a5 i1 t3|Broth Abbas:4 7 9 11 12:e3 r3 s3|Old Chutney:8 12 13:e8 n5 t6|Ringstead:3 7 11:a5 d5 i4|Sageford:7 8 10 12:d4 e6 n5|Saddlesore:8 9 11 13:a9 g6 s3|Little Dicing:6 9 12:a7 g3 n6
128 merchants|Home:1 2 5:|Old Chutney:0 3 4:m6 s9 t2|Nether Pickle:0 5 6:m2 n8 s6|Shallot Cross:1 7 10:h8 s2 t3|Upper Crust:1 7 8:c8 m8 t6|Stockpot:0 2 8 9:c7 m5 n3|Market Relish:2 9 13:e4 h6 n5|Peel Green:3 4 8 10:e6 h8 t2|Tearby:4 5 7 9 11:c2 e2 n7|Broth Abbas:5 6 8 12 13:c3 e4 r4|Puncture Fen:3 7 11:c6 h9 s9|Much Weeping:8 10 12:r2 s3 t3|Freewheel:9 11 13:h6 r5 t9|Ramsons:6 9 12:a1 e9 r5
129 streaming|Home:1 2 4 5:|Puncture Fen:0 3 4:i2 m8 r3|Ringstead:0 5 6:e9 g6 s6|Old Chutney:1 7 10:a9 g2 s7|Gravy Hill:0 1 7:a7 m2 s9|Ramsons:0 2 6 8 9:n1 s6 t2|Long Simmer:2 5 13:e6 i1 n5|Little Dicing:3 4 10 11:g6 i3 t7|Broth Abbas:5 9 12:a9 e5 s4|Tripe Hollow:5 8 12 13:e7 m5 t1|Chive End:3 7 11:g1 r2 t1|Bell Bottom:7 10 12:g2 i4 s4|Market Relish:8 9 11 13:e2 m1 n1|Stockpot:6 9 12:e6 r5 s3
130 coastline|Home:1 2 5:|Long Simmer:0 3 4:c2 n7 t1|Nether Pickle:0 5 6:c3 l2 n4|Upper Crust:1 7 10:e5 l8 n1|Old Chutney:1 5 7 8:a7 l3 s2|Broth Abbas:0 2 4 6:a2 c9 n9|Tripe Hollow:2 5 9 13:i9 l7 o5|Peel Green:3 4 8 10 11:a8 e8 o2|Ringstead:4 7 9:c6 i5 t3|Shallot Cross:6 8 12 13:e5 o6 t5|Bulbridge:3 7 11:c6 n3 t6|Sageford:7 10 12:c5 e1 o1|Market Relish:9 11 13:e4 s3 t7|Freewheel:6 9 12:a4 s1 t3
131 plastered|Home:1 2 5:|Ringstead:0 3 4:d5 s9 t5|Sizzlewick:0 5 6:d4 l4 s2|Ramsons:1 7 10:d2 e5 l4|Stockpot:1 5 8:d7 e8 t3|Market Relish:0 2 4 6 9:p6 r1 t7|Tripe Hollow:2 5 9 13:e5 p5 t4|Long Simmer:3 10 11:l9 p5 r1|Scallion Moor:4 9 11 12:e8 l7 s1|Great Wobble:5 6 8 12 13:d8 e2 p5|Puncture Fen:3 7 11:e5 l6 r8|Freewheel:7 8 10:e7 l9 r8|Bulbridge:8 9 13:e4 r5 s3|Saddlesore:6 9 12:d6 e5 t8
132 garnished|Home:1 2 5:|Peel Green:0 3 4:n5 r7 s2|Ramsons:0 5 6:h6 n4 s9|Much Weeping:1 7 10:d9 g5 s6|Upper Crust:1 5 8:d9 r4 s9|Shallot Cross:0 2 4 8 9:h7 n6 r4|Bulbridge:2 9 13:d9 g5 h1|Long Simmer:3 8 10 11:a4 e7 h1|Broth Abbas:4 5 7 12:a7 e4 r4|Sageford:5 6 12 13:a6 g9 h5|Chive End:3 7 11:a1 g2 r9|Gravy Hill:7 10 12:d2 e3 h2|Old Chutney:8 9 11 13:a9 e3 g8|Stockpot:6 9 12:d9 h8 r2
133 carthorse|Home:1 2 4:|Much Weeping:0 3 4:c2 h2 s4|Shallot Cross:0 5 6:o9 s4 t4|Scallion Moor:1 4 10:h8 r7 t4|Puncture Fen:0 1 3 5 7:o5 r8 t2|Tripe Hollow:2 4 6 8:e1 r1 t1|Tearby:2 5 13:e4 o8 s4|Ringstead:4 10 11:h2 r7 t6|Freewheel:5 9 11 12:c2 o5 r4|Bell Bottom:8 12 13:h8 r4 s3|Spoke Poges:3 7 11:o1 r2 t7|Gravy Hill:7 8 10 12:c8 e8 r8|Old Chutney:8 9 11 13:c8 o5 s6|Saddlesore:6 9 12:r4 s3 t2
134 particles|Home:1 2 5:|Tearby:0 3 4:i5 s8 t5|Great Wobble:0 5 6:e9 s4 t8|Long Simmer:1 4 7 10:e4 i7 p5|Old Chutney:1 3 5 7 8:i7 l1 r9|Puncture Fen:0 2 4 9:l1 p5 t2|Stockpot:2 9 13:a8 c6 p2|Freewheel:3 4 8 10 11:e7 l1 r7|Sageford:4 7 12:c2 r2 t9|Chive End:5 6 13:c4 e1 p4|Saddlesore:3 7 11:c1 i6 r7|Sizzlewick:7 10 12:c9 l5 r4|Broth Abbas:8 11 13:a1 e6 l3|Gravy Hill:6 9 12:c5 r2 s4
135 tradesmen|Home:1 2 4:|Chive End:0 3 4:n6 s7 t5|Upper Crust:0 5 6:m5 n5 s2|Bulbridge:1 4 10:d6 e8 t6|Gravy Hill:0 1 3 8:d9 m2 t5|Tearby:2 6 8 9:d3 m9 s9|Little Dicing:2 5 9 13:d1 e3 r7|Ringstead:8 10 11:d7 s1 t5|Tripe Hollow:4 5 7 9:e1 m1 r7|Stockpot:5 6 8 12 13:d5 e9 s5|Sageford:3 7 11:r3 s5 t4|Sizzlewick:7 10 12:a5 d2 e9|Leek St Mary:9 11 13:m1 n2 t5|Saddlesore:6 9 12:e1 m4 n2
136 startling|Home:1 2 5:|Stockpot:0 3 4:l6 s5 t2|Bell Bottom:0 5 6:l5 n5 r6|Market Relish:1 4 7 10:l4 r2 t7|Nether Pickle:1 3 5 8:a7 r4 s8|Saddlesore:0 2 4 8 9:l9 s7 t4|Long Simmer:2 9 13:l2 r9 t2|Chive End:3 8 10:l3 n3 t2|Great Wobble:4 5 7 11 12:a8 g1 t3|Sageford:5 6 13:g2 s4 t7|Tripe Hollow:3 7 11:a1 i8 t4|Spoke Poges:8 10 12:g5 i1 n4|Ramsons:8 11 13:g8 n6 s6|Puncture Fen:6 9 12:a7 n6 t1
137 creations|Home:1 2 4 5:|Old Chutney:0 3 4:i3 o9 r5|Much Weeping:0 5 6:a8 n9 s1|Market Relish:1 4 10:a4 e4 r5|Bell Bottom:0 1 3 7 8:i2 n5 t5|Upper Crust:0 2 8:o7 r6 t3|Sizzlewick:2 9 13:o6 s5 t3|Shallot Cross:4 10 11:c9 e4 n1|Bulbridge:4 5 9 11 12:c4 i3 r4|Tripe Hollow:6 8 12 13:e7 o2 r6|Little Dicing:3 7 11:c5 e9 o9|Spoke Poges:7 8 10:n4 s5 t1|Ringstead:8 9 13:a3 n5 s7|Gravy Hill:6 9 12:a4 c1 t8
138 casserole|Home:1 2 4:|Long Simmer:0 3 4:l6 o2 s9|Sageford:0 5 6:o4 r8 s7|Nether Pickle:1 4 10:c2 l2 s4|Leek St Mary:0 1 3 5 8:c3 e8 s8|Bulbridge:2 4 6 8 9:c6 l1 s4|Little Dicing:2 5 13:c7 l9 s3|Gravy Hill:8 10 11:l7 r9 s8|Ringstead:4 5 7 9 12:e2 l9 r9|Broth Abbas:5 8 13:c2 e7 r2|Puncture Fen:3 7 11:c3 e2 o5|Tripe Hollow:7 10 12:e5 r2 s8|Upper Crust:8 11 13:e8 l5 r3|Bell Bottom:6 9 12:c5 e5 r3
139 spreading|Home:1 2 5:|Tearby:0 3 4:g2 p2 s7|Bell Bottom:0 5 6:d9 p3 s9|Shallot Cross:1 4 10:a3 i3 n9|Broth Abbas:1 3 7 8:g1 i2 n1|Puncture Fen:0 2 6 8 9:i3 p8 s9|Market Relish:2 5 13:i3 p9 r9|Bulbridge:4 8 10:a4 e9 s4|Ringstead:4 5 7 11 12:e6 p8 r7|Sageford:5 12 13:d3 e5 r6|Old Chutney:3 7 11:e1 n9 s5|Chive End:8 10 12:a7 d6 r9|Long Simmer:8 9 11 13:d1 e8 g8|Great Wobble:6 9 12:a6 n7 r1
140 chandlers|Home:1 2 5:|Old Chutney:0 3 4:c1 d6 s3|Tearby:0 5 6:d8 h1 n9|Tripe Hollow:1 4 7 10:c3 r5 s9|Peel Green:1 3 8:c6 e5 h9|Broth Abbas:0 2 8:c8 e8 l1|Much Weeping:2 9 13:d5 h9 s6|Shallot Cross:3 8 10:h4 n3 s9|Nether Pickle:4 5 7 9 11 12:e2 n2 r2|Leek St Mary:6 8 12 13:e9 l5 r9|Ramsons:3 7 11:h7 l6 r3|Puncture Fen:8 10 12:e4 h3 n4|Great Wobble:8 9 11 13:d1 l2 r6|Stockpot:6 9 12:e1 l7 r7
141 clarinets|Home:1 2 4:|Ringstead:0 3 4:c3 l3 s5|Broth Abbas:0 5 6:l8 n1 t9|Much Weeping:1 7 10:l6 n5 s1|Great Wobble:0 1 5:c9 s4 t7|Ramsons:2 4 6 8 9:e1 l3 n3|Peel Green:2 5 13:c5 l5 t1|Upper Crust:3 8 10:c4 r2 t5|Stockpot:5 7 9 11 12:a4 e9 r6|Chive End:5 8 12 13:l1 n8 r6|Spoke Poges:3 7 11:a9 e4 n3|Bell Bottom:8 10 12:a1 n2 r5|Nether Pickle:8 9 11 13:i9 r7 s1|Little Dicing:6 9 12:a4 c3 e6
142 pedalling|Home:1 2 4 5:|Nether Pickle:0 3 4:l6 n9 p7|Long Simmer:0 5 6:e7 l6 p2|Stockpot:1 4 7 10:a5 g7 l7|Gravy Hill:0 1 3 8:e3 l3 n7|Sageford:0 2 6 8 9:e2 l1 n2|Tripe Hollow:2 5 13:d3 e7 l6|Freewheel:3 10 11:l1 n3 p3|Peel Green:4 5 9:a6 d3 g1|Old Chutney:5 8 12 13:d4 g4 p1|Upper Crust:3 7 11:a4 e4 g1|Tearby:7 10 12:d8 e3 g6|Great Wobble:9 11 13:d1 e3 p4|Ramsons:6 9 12:a2 g9 p1
143 shortages|Home:1 2 4 5:|Sizzlewick:0 3 4:h9 o3 t6|Freewheel:0 5 6:h4 s2 t1|Market Relish:1 7 10:g6 s4 t7|Old Chutney:0 1 5:e2 h5 s7|Sageford:0 2 4 6 9:e1 s9 t2|Bulbridge:2 5 9 13:e2 h7 o6|Ringstead:3 8 10:h7 o8 t2|Spoke Poges:7 9 11:g1 o5 r9|Bell Bottom:5 6 8 12 13:g7 h2 r4|Leek St Mary:3 7 11:o1 r2 t4|Broth Abbas:8 10 12:e4 h8 r9|Tripe Hollow:9 11 13:e2 g4 s3|Saddlesore:6 9 12:g9 h2 o3
144 roadsides|Home:1 2 5:|Old Chutney:0 3 4:d9 r1 s2|Broth Abbas:0 5 6:a3 d5 s2|Little Dicing:1 7 10:d1 e2 i1|Gravy Hill:1 5 7:a7 d7 i8|Stockpot:0 2 4 6 8 9:d3 i6 s6|Spoke Poges:2 5 13:d4 e7 s3|Great Wobble:3 4 8 10:a6 e6 r7|Saddlesore:5 7 9 11 12:e5 o5 r5|Tearby:5 8 13:d5 i3 s7|Market Relish:3 7 11:e6 r5 s2|Long Simmer:8 10 12:e9 o1 r5|Leek St Mary:8 11 13:e2 o4 r7|Bell Bottom:6 9 12:d1 i4 s3
145 gradients|Home:1 2 5:|Broth Abbas:0 3 4:n9 s7 t4|Saddlesore:0 5 6:d8 g7 t3|Nether Pickle:1 7 10:e5 i6 r2|Spoke Poges:1 5 7 8:d1 g2 s7|Old Chutney:0 2 4 6:n6 r4 t5|Great Wobble:2 5 9 13:a3 n2 s9|Sageford:3 4 8 10 11:e9 g3 r4|Sizzlewick:4 7 11 12:i1 n3 r3|Upper Crust:6 12 13:d4 e5 s8|Gravy Hill:3 7 11:e5 i6 t1|Tearby:7 8 10:g2 i6 s1|Ringstead:8 9 13:a1 d3 g1|Leek St Mary:6 9 12:e1 r2 s6
146 merchants|Home:1 2 4:|Spoke Poges:0 3 4:h4 m6 s3|Much Weeping:0 5 6:m6 n2 s5|Gravy Hill:1 4 7 10:c1 e8 s9|Sizzlewick:0 1 3 5:h1 s8 t8|Tripe Hollow:2 4 6 8:c3 h3 r7|Peel Green:2 5 9 13:a6 n5 t3|Sageford:3 8 10 11:c1 n5 s9|Great Wobble:5 7 9:e5 r1 s8|Leek St Mary:6 8 12 13:c2 e4 h4|Market Relish:3 7 11:c7 r4 t7|Broth Abbas:7 10 12:e8 m3 n4|Nether Pickle:9 11 13:c6 e9 h8|Bulbridge:6 9 12:h6 n1 t8
147 streaming|Home:1 2 4:|Tearby:0 3 4:n3 s4 t2|Saddlesore:0 5 6:e2 s3 t5|Broth Abbas:1 4 7 10:g7 i8 m1|Ringstead:0 1 3 5 7:e1 s1 t7|Bulbridge:2 4 6 8 9:e4 m7 n9|Sageford:2 5 13:a5 g6 t3|Scallion Moor:3 4 10:i4 r4 t2|Ramsons:5 9 11 12:a8 m8 s1|Gravy Hill:5 8 13:a2 e9 g8|Shallot Cross:3 7 11:g8 n9 r6|Little Dicing:8 10 12:i3 r9 s3|Bell Bottom:8 11 13:g6 n1 r4|Upper Crust:6 9 12:g5 i9 m7
148 coastline|Home:1 2 4 5:|Sizzlewick:0 3 4:l4 n8 s3|Gravy Hill:0 5 6:i1 l6 t2|Ramsons:1 4 10:e1 o6 t8|Much Weeping:0 1 3 7 8:c2 i8 t3|Bell Bottom:0 2 8 9:l3 n1 t9|Spoke Poges:2 9 13:e3 i8 o6|Puncture Fen:4 10 11:a7 l2 n5|Chive End:4 5 11 12:c6 e1 i7|Great Wobble:5 6 12 13:a7 e6 o3|Little Dicing:3 7 11:i5 s8 t4|Nether Pickle:7 8 10:c8 n9 o1|Saddlesore:8 9 13:a7 c8 s6|Stockpot:6 9 12:n4 s9 t8
149 plastered|Home:1 2 4 5:|Saddlesore:0 3 4:r4 s2 t9|Freewheel:0 5 6:p6 r5 s3|Spoke Poges:1 7 10:a2 e2 t9|Little Dicing:0 1 5 7:a7 d1 t5|Puncture Fen:0 2 4 8 9:d9 l3 s1|Long Simmer:2 9 13:e6 p6 t6|Chive End:3 4 8 10:a6 e6 r4|Broth Abbas:5 7 11 12:d2 e3 l6|Old Chutney:5 6 13:d3 e4 p6|Nether Pickle:3 7 11:d8 e9 p4|Ramsons:8 10 12:d5 p8 s4|Market Relish:8 11 13:a7 e9 l4|Tripe Hollow:6 9 12:a3 e2 l6
150 garnished|Home:1 2 4 5:|Broth Abbas:0 3 4:d7 n4 r7|Chive End:0 5 6:d7 r2 s7|Tripe Hollow:1 7 10:d4 h4 i8|Bulbridge:0 1 7 8:h7 n9 r3|Peel Green:0 2 6 9:a6 h6 s1|Puncture Fen:2 5 13:a5 h2 s6|Saddlesore:3 4 10 11:e4 g7 i6|Long Simmer:4 9 11:d5 e1 g2|Spoke Poges:5 8 12 13:a1 d3 r4|Upper Crust:3 7 11:a5 e7 n5|Great Wobble:7 8 10 12:g8 h6 r3|Tearby:9 11 13:e8 h2 s9|Bell Bottom:6 9 12:e2 g8 h7
151 carthorse|Home:1 2 5:|Scallion Moor:0 3 4:o1 r8 t5|Peel Green:0 5 6:h7 s4 t3|Much Weeping:1 7 10:r8 s5 t6|Freewheel:1 5 7 8:a4 e7 r4|Tripe Hollow:0 2 4 6 9:c9 h5 s6|Bell Bottom:2 5 13:a4 c3 o6|Bulbridge:3 4 8 10:e5 h5 r2|Shallot Cross:4 7 9 11 12:h9 s1 t8|Nether Pickle:5 8 13:c3 e6 s5|Spoke Poges:3 7 11:e3 r7 t9|Ringstead:8 10 12:c3 e3 s3|Stockpot:8 11 13:e8 h1 r5|Ramsons:6 9 12:c7 r9 t7
152 particles|Home:1 2 4:|Spoke Poges:0 3 4:i2 p3 s6|Tripe Hollow:0 5 6:i1 p8 t5|Much Weeping:1 4 10:e7 p6 s3|Saddlesore:0 1 3 5 7 8:i3 r7 s3|Sizzlewick:2 4 9:c5 e6 l2|Scallion Moor:2 9 13:a5 c8 t3|Ramsons:4 8 10 11:c7 e1 p7|Sageford:4 7 12:c1 i8 p2|Shallot Cross:5 6 12 13:a5 e5 l8|Old Chutney:3 7 11:e2 i7 l8|Stockpot:7 10 12:l1 r4 t6|Broth Abbas:8 9 11 13:c5 e6 r9|Market Relish:6 9 12:a3 e7 r8
153 tradesmen|Home:1 2 5:|Great Wobble:0 3 4:m3 s3 t7|Ramsons:0 5 6:e7 r1 t7|Tripe Hollow:1 7 10:e5 r2 t5|Leek St Mary:1 5 8:e6 m4 r2|Peel Green:0 2 4 6 8:n8 s9 t5|Much Weeping:2 5 9 13:d2 e4 m6|Upper Crust:3 8 10:e8 m2 s1|Little Dicing:4 5 7 11 12:d6 r1 s2|Stockpot:6 12 13:e9 m7 n7|Sageford:3 7 11:e9 r8 s2|Freewheel:8 10 12:e3 r3 s8|Saddlesore:8 9 11 13:d5 m2 t6|Broth Abbas:6 9 12:e5 m9 t7
154 startling|Home:1 2 4:|Peel Green:0 3 4:g5 l1 t3|Ramsons:0 5 6:n9 s7 t9|Much Weeping:1 4 10:l3 n3 r9|Leek St Mary:0 1 3 7 8:l2 n9 t7|Chive End:2 6 9:g7 n5 t6|Spoke Poges:2 5 13:n5 r8 s4|Nether Pickle:4 8 10:i3 r3 s8|Scallion Moor:4 7 9 11 12:g1 r6 t7|Great Wobble:5 8 12 13:g5 l1 t6|Puncture Fen:3 7 11:g3 l1 t3|Sizzlewick:8 10 12:a8 n9 t3|Tripe Hollow:8 9 11 13:a3 g7 s7|Bulbridge:6 9 12:a6 i7 s8
155 creations|Home:1 2 4:|Little Dicing:0 3 4:a1 n8 o4|Sizzlewick:0 5 6:n2 s2 t2|Saddlesore:1 4 7 10:c3 r4 s8|Old Chutney:0 1 3 5 7:e4 i4 t4|Spoke Poges:2 4 6 8 9:n6 o9 r2|Puncture Fen:2 5 13:e7 i7 r1|Broth Abbas:3 4 10 11:c5 i4 o7|Gravy Hill:5 9 12:c2 n5 o2|Nether Pickle:5 8 13:c9 i8 t4|Sageford:3 7 11:i6 n5 t9|Chive End:7 10 12:r7 s7 t5|Much Weeping:8 11 13:a6 e2 r9|Ramsons:6 9 12:a5 n8 r3
156 casserole|Home:1 2 4 5:|Peel Green:0 3 4:o8 r1 s3|Tearby:0 5 6:l5 o2 s2|Scallion Moor:1 4 10:c2 l6 s2|Ringstead:0 1 3 7 8:e2 o8 s6|Long Simmer:0 2 6 8:c6 e4 o7|Great Wobble:2 5 9 13:c6 r7 s6|Nether Pickle:4 10 11:e1 l7 r3|Stockpot:4 5 9 12:c7 e6 l2|Broth Abbas:6 8 13:l2 r9 s4|Freewheel:3 7 11:c6 r3 s8|Old Chutney:7 10 12:l8 r7 s2|Spoke Poges:8 11 13:e3 l6 r3|Bell Bottom:6 9 12:e1 l3 r4
157 spreading|Home:1 2 5:|Bulbridge:0 3 4:g9 p1 s8|Little Dicing:0 5 6:n7 p1 r5|Freewheel:1 4 7 10:i3 r3 s2|Old Chutney:1 3 5 8:e4 p1 r1|Nether Pickle:0 2 4 9:d3 g9 r7|Sizzlewick:2 9 13:a6 d8 g4|Market Relish:3 8 10 11:d2 p5 s4|Upper Crust:4 7 11 12:a2 e5 g3|Spoke Poges:5 6 12 13:d1 g8 n8|Shallot Cross:3 7 11:g6 i3 n9|Much Weeping:7 8 10:d7 n9 r8|Ringstead:8 9 13:d1 i2 s2|Leek St Mary:6 9 12:e5 n9 p4
158 chandlers|Home:1 2 5:|Little Dicing:0 3 4:c5 r5 s3|Sageford:0 5 6:c7 n1 s3|Puncture Fen:1 4 10:h3 r9 s8|Spoke Poges:1 3 5 7 8:c1 d1 r1|Old Chutney:0 2 4 6 8:d6 e3 n8|Stockpot:2 5 9 13:c1 d1 n4|Chive End:4 8 10 11:e4 h8 n1|Ramsons:4 5 7:d6 l3 n6|Peel Green:6 12 13:h9 l2 s2|Scallion Moor:3 7 11:d9 h7 s2|Freewheel:7 10 12:h2 l3 r7|Ringstead:9 11 13:c5 e5 h9|Market Relish:6 9 12:c7 d5 r7
159 clarinets|Home:1 2 5:|Much Weeping:0 3 4:c7 s9 t7|Spoke Poges:0 5 6:c4 l2 n3|Old Chutney:1 7 10:e8 l4 s7|Long Simmer:1 5 7 8:e1 r4 s9|Scallion Moor:0 2 4:l4 s8 t8|Stockpot:2 9 13:i9 l2 t5|Sizzlewick:3 4 8 10 11:i9 n9 r6|Peel Green:4 7 9 11 12:e1 i7 r5|Gravy Hill:6 8 13:c1 e1 t5|Ringstead:3 7 11:i3 l3 s9|Tripe Hollow:7 8 10 12:c7 i6 n2|Upper Crust:8 11 13:c2 l6 n9|Market Relish:6 9 12:a9 e7 l2
160 pedalling|Home:1 2 4 5:|Old Chutney:0 3 4:d1 l8 n6|Spoke Poges:0 5 6:d1 l4 n6|Ringstead:1 7 10:a9 g8 p7|Upper Crust:0 1 7:l4 n7 p6|Bulbridge:0 2 6 8 9:d3 l4 n9|Broth Abbas:2 5 13:g8 l3 p1|Saddlesore:3 4 8 10 11:a4 d2 p4|Stockpot:5 7 11 12:e4 g1 l7|Peel Green:5 12 13:a4 d2 l5|Little Dicing:3 7 11:a6 g2 l2|Tripe Hollow:7 8 10:a1 e8 l7|Sageford:8 9 13:a1 e7 p9|Market Relish:6 9 12:e9 l6 p8
161 shortages|Home:1 2 5:|Great Wobble:0 3 4:r1 s8 t8|Nether Pickle:0 5 6:g6 h3 s4|Tripe Hollow:1 4 7 10:e3 g2 r6|Gravy Hill:1 3 7 8:e2 h3 r2|Little Dicing:0 2 6 8:h7 o9 s5|Tearby:2 5 9 13:e3 g6 s9|Upper Crust:3 4 10 11:r7 s8 t8|Old Chutney:4 5 11 12:h4 o3 s7|Ramsons:6 12 13:e6 g4 t5|Much Weeping:3 7 11:e2 g8 t7|Spoke Poges:7 8 10:g9 o2 t3|Ringstead:8 9 13:g3 h1 t4|Shallot Cross:6 9 12:a2 o5 r5
162 roadsides|Home:1 2 4:|Long Simmer:0 3 4:d9 o8 s9|Broth Abbas:0 5 6:d8 r4 s3|Scallion Moor:1 4 10:i2 o9 s9|Peel Green:0 1 3 8:d4 r4 s3|Spoke Poges:2 6 8 9:d2 i1 r3|Tearby:2 5 9 13:i9 o5 s3|Leek St Mary:8 10 11:a2 e1 r4|Chive End:4 5 7 11 12:e1 o6 r6|Bell Bottom:5 6 12 13:d1 e9 i2|Sizzlewick:3 7 11:e8 i1 r1|Saddlesore:7 8 10:o4 r2 s9|Ringstead:8 9 13:o9 r4 s7|Nether Pickle:6 9 12:d2 e8 i9
163 gradients|Home:1 2 4 5:|Freewheel:0 3 4:i3 r8 t5|Little Dicing:0 5 6:n3 r6 t3|Sageford:1 7 10:d2 e9 r8|Bulbridge:0 1 7:d2 r6 s6|Scallion Moor:0 2 6 9:d3 n2 t1|Shallot Cross:2 5 13:e7 g4 t9|Chive End:3 4 8 10:d6 e7 i1|Old Chutney:7 9 11 12:g1 s6 t3|Broth Abbas:5 8 12 13:d6 e3 g1|Leek St Mary:3 7 11:a9 d1 n3|Long Simmer:8 10 12:e3 s7 t9|Tearby:8 9 11 13:g8 n2 r6|Ramsons:6 9 12:i2 n6 r9
164 merchants|Home:1 2 4 5:|Shallot Cross:0 3 4:h2 m9 t9|Bell Bottom:0 5 6:e3 m7 r1|Ramsons:1 4 7 10:h1 n9 s4|Tripe Hollow:0 1 3:a7 m8 t2|Nether Pickle:0 2 6 9:n9 s5 t7|Scallion Moor:2 5 9 13:c1 m3 t1|Saddlesore:3 10 11:c9 r3 t4|Much Weeping:9 11 12:e8 h9 n6|Puncture Fen:5 6 8 12 13:c4 e2 r6|Spoke Poges:3 7 11:r4 s1 t9|Chive End:7 8 10 12:c5 e8 n2|Broth Abbas:8 9 11 13:c1 h3 r3|Upper Crust:6 9 12:h7 m1 s4
165 streaming|Home:1 2 4 5:|Freewheel:0 3 4:g6 i4 s6|Nether Pickle:0 5 6:i6 n3 t9|Tripe Hollow:1 7 10:a7 m1 r2|Leek St Mary:0 1 5 8:n7 r7 s7|Tearby:0 2 4 8:g1 m4 r4|Stockpot:2 9 13:e8 m3 s2|Scallion Moor:3 8 10 11:i9 s4 t9|Broth Abbas:4 5 7 11:a9 g2 t8|Market Relish:6 12 13:g2 m4 s8|Saddlesore:3 7 11:a6 e4 s9|Long Simmer:7 8 10 12:a2 e6 t5|Peel Green:9 11 13:e1 g5 r9|Old Chutney:6 9 12:g3 n9 s6
166 coastline|Home:1 2 4:|Puncture Fen:0 3 4:c2 l2 o2|Ringstead:0 5 6:c8 n2 o6|Tripe Hollow:1 4 7 10:e1 s6 t8|Spoke Poges:0 1 3 7 8:i3 n6 t5|Sizzlewick:2 6 9:a1 c1 o5|Shallot Cross:2 5 13:a5 o9 s6|Gravy Hill:3 4 8 10 11:a8 l5 o8|Bulbridge:4 7 11:e3 l7 s1|Leek St Mary:5 12 13:e1 i2 s1|Market Relish:3 7 11:a6 o1 t8|Chive End:7 8 10 12:e3 l7 t1|Old Chutney:9 11 13:a5 n8 t9|Much Weeping:6 9 12:c3 l5 s8
167 plastered|Home:1 2 4:|Sizzlewick:0 3 4:d8 s5 t7|Sageford:0 5 6:l3 r2 t9|Great Wobble:1 4 7 10:l6 p8 r5|Freewheel:0 1 3 7 8:l6 r6 s7|Little Dicing:2 6 8 9:e5 l3 t6|Scallion Moor:2 5 9 13:d3 p6 s7|Broth Abbas:3 4 10:d6 e8 s3|Peel Green:4 5 11 12:e4 p6 t9|Leek St Mary:5 6 13:d9 e3 l9|Saddlesore:3 7 11:d4 e7 s1|Nether Pickle:8 10 12:e8 l6 r1|Spoke Poges:8 11 13:e8 p2 r4|Gravy Hill:6 9 12:d9 p6 t4
168 garnished|Home:1 2 5:|Shallot Cross:0 3 4:d3 n3 r2|Nether Pickle:0 5 6:d5 n1 s6|Broth Abbas:1 7 10:g6 i3 s5|Tripe Hollow:1 5 7:d7 e8 h1|Great Wobble:0 2 4 6 8:g4 h8 s8|Saddlesore:2 5 9 13:a2 n7 s8|Upper Crust:3 4 10 11:e2 g5 h7|Scallion Moor:5 9 11 12:a7 d8 r8|Puncture Fen:6 8 13:n3 r5 s4|Sageford:3 7 11:a3 h7 n3|Tearby:7 8 10 12:a6 e8 r7|Leek St Mary:8 11 13:a9 h1 r1|Market Relish:6 9 12:g5 i3 s2
169 carthorse|Home:1 2 4:|Gravy Hill:0 3 4:r2 s7 t5|Bell Bottom:0 5 6:e7 h8 r1|Sageford:1 4 10:h9 r4 t4|Nether Pickle:0 1 3 5 8:a3 e3 r4|Upper Crust:2 4 6 8 9:a3 e8 s7|Puncture Fen:2 5 13:a7 o8 s1|Bulbridge:8 10 11:c6 r2 t7|Freewheel:4 5 7 9:c6 e9 t1|Stockpot:5 8 12 13:c6 e6 t8|Long Simmer:3 7 11:e9 s3 t7|Great Wobble:7 10 12:h3 o2 r2|Tripe Hollow:9 11 13:e9 r8 s3|Broth Abbas:6 9 12:c5 e7 r2
170 particles|Home:1 2 4 5:|Bulbridge:0 3 4:l2 s4 t9|Bell Bottom:0 5 6:e3 r9 s7|Ringstead:1 4 10:c2 i6 t9|Peel Green:0 1 3:c4 l8 r4|Saddlesore:0 2 8 9:l6 p3 s6|Broth Abbas:2 9 13:a3 e9 s8|Little Dicing:8 10 11:e7 l8 t7|Sizzlewick:5 7 9 11:p6 r5 s9|Shallot Cross:5 6 8 12 13:e5 i3 r4|Long Simmer:3 7 11:c7 i1 p8|Nether Pickle:7 8 10 12:a1 e9 t1|Tearby:9 11 13:c3 p3 r2|Leek St Mary:6 9 12:a9 c5 r1
171 tradesmen|Home:1 2 4 5:|Freewheel:0 3 4:d6 n1 r6|Old Chutney:0 5 6:e2 n1 t5|Bell Bottom:1 4 10:e3 r5 s3|Chive End:0 1 3 8:m5 n7 t6|Little Dicing:0 2 8 9:e1 n4 s9|Stockpot:2 9 13:e7 m8 s5|Sageford:8 10 11:d1 m7 r8|Puncture Fen:4 5 7 9 12:e6 m9 r1|Tearby:5 6 8 13:e7 r8 s3|Long Simmer:3 7 11:d1 e6 t9|Peel Green:7 10 12:d5 r3 s7|Shallot Cross:8 11 13:e7 m9 t1|Ringstead:6 9 12:d7 e6 s7
172 startling|Home:1 2 5:|Chive End:0 3 4:g5 l7 t5|Scallion Moor:0 5 6:g8 s7 t8|Saddlesore:1 7 10:i9 l5 r3|Ramsons:1 5 7 8:g6 r2 t8|Gravy Hill:0 2 4 8:n2 s1 t5|Nether Pickle:2 9 13:g9 n7 s2|Stockpot:3 4 8 10 11:a4 n2 s7|Sizzlewick:4 5 7 11 12:l9 r3 s3|Leek St Mary:6 12 13:a2 g8 i7|Great Wobble:3 7 11:a7 n6 t6|Upper Crust:7 8 10:i1 r9 t3|Bell Bottom:8 9 13:i7 n7 r5|Little Dicing:6 9 12:a9 g6 l3
173 creations|Home:1 2 5:|Freewheel:0 3 4:r1 s2 t1|Sizzlewick:0 5 6:i8 s4 t5|Much Weeping:1 7 10:a1 n7 r1|Bulbridge:1 7 8:c6 o1 s8|Ringstead:0 2 8 9:o7 s6 t5|Nether Pickle:2 9 13:c2 i8 o1|Leek St Mary:3 4 10 11:e9 i2 n2|Long Simmer:4 5 11 12:c9 e9 r1|Great Wobble:5 6 12 13:o7 s9 t3|Stockpot:3 7 11:a5 c9 e8|Ramsons:7 8 10 12:a1 e9 n1|Scallion Moor:8 9 11 13:a4 e4 n6|Upper Crust:6 9 12:i5 s9 t6
174 casserole|Home:1 2 4:|Upper Crust:0 3 4:a2 o4 s4|Much Weeping:0 5 6:a5 o4 s2|Great Wobble:1 7 10:c9 e8 l9|Saddlesore:0 1 5 7 8:e9 r4 s8|Little Dicing:2 4 9:c4 e5 s7|Peel Green:2 9 13:e4 r3 s7|Chive End:3 4 10 11:l4 r6 s4|Market Relish:4 9 12:e9 l7 r6|Tearby:5 6 8 12 13:c7 l4 r1|Shallot Cross:3 7 11:c2 e1 s9|Sageford:7 10 12:c6 l1 r6|Spoke Poges:8 9 11 13:c8 e9 r7|Gravy Hill:6 9 12:c9 e1 l1
175 spreading|Home:1 2 5:|Saddlesore:0 3 4:d5 g8 p5|Bell Bottom:0 5 6:d3 g8 i8|Ringstead:1 7 10:e9 i3 s2|Ramsons:1 5 7:n9 p8 s1|Little Dicing:0 2 4 6 8 9:g3 n2 s2|Sizzlewick:2 5 13:g6 p2 r1|Shallot Cross:3 4 8 10:d1 e4 i4|Sageford:5 7 11 12:e5 g2 i9|Peel Green:5 12 13:d8 g1 r9|Freewheel:3 7 11:a6 p3 r5|Broth Abbas:8 10 12:n7 r6 s2|Much Weeping:8 9 11 13:g6 n3 r1|Nether Pickle:6 9 12:a7 e5 r4
176 chandlers|Home:1 2 5:|Ringstead:0 3 4:c4 d1 s3|Tearby:0 5 6:c7 h6 s5|Leek St Mary:1 4 7 10:c1 l9 s3|Upper Crust:1 3 7 8:c9 h1 l9|Stockpot:0 2 6 9:c5 d8 n5|Nether Pickle:2 5 13:h2 n8 s9|Great Wobble:3 4 8 10 11:a3 e4 l7|Scallion Moor:4 7 12:l7 n7 s2|Little Dicing:5 12 13:d5 h5 n5|Market Relish:3 7 11:a2 l9 r2|Peel Green:7 10 12:n3 r8 s4|Bell Bottom:8 9 11 13:e3 h5 r9|Much Weeping:6 9 12:e6 n6 r7
177 clarinets|Home:1 2 5:|Broth Abbas:0 3 4:l2 n1 s7|Tripe Hollow:0 5 6:a9 l3 n9|Chive End:1 4 7 10:a9 r1 t1|Little Dicing:1 3 5:a8 e6 i8|Peel Green:0 2 4 8 9:c7 n8 s1|Stockpot:2 9 13:a9 c4 i1|Upper Crust:3 8 10 11:c9 l3 r9|Puncture Fen:5 7 11 12:e7 r5 s4|Great Wobble:5 6 13:c5 s7 t3|Old Chutney:3 7 11:c7 l1 r6|Sizzlewick:7 8 10 12:a5 e4 t3|Market Relish:8 11 13:a4 c5 e5|Long Simmer:6 9 12:i9 l7 t9
178 pedalling|Home:1 2 4:|Tearby:0 3 4:d7 g9 n8|Scallion Moor:0 5 6:a3 e4 l9|Sizzlewick:1 4 10:a4 e8 l9|Great Wobble:0 1 3 7:i5 l7 n7|Saddlesore:2 6 8 9:a1 d8 n8|Old Chutney:2 5 9 13:d4 l1 p9|Spoke Poges:4 10 11:d2 l7 p1|Ramsons:5 9 11 12:e5 g3 p3|Much Weeping:5 6 8 13:g9 l4 p4|Little Dicing:3 7 11:a8 e6 n9|Bulbridge:7 8 10 12:a3 e6 l9|Nether Pickle:8 11 13:d3 i6 p4|Market Relish:6 9 12:d8 g1 i6
179 shortages|Home:1 2 5:|Spoke Poges:0 3 4:h6 s2 t1|Chive End:0 5 6:a7 h7 s2|Little Dicing:1 4 7 10:g2 o3 r8|Long Simmer:1 3 7 8:g8 h3 s9|Broth Abbas:0 2 6 8 9:o1 s3 t6|Nether Pickle:2 5 9 13:h8 o7 s7|Tripe Hollow:3 4 10:e9 o5 t5|Great Wobble:4 5 11:e8 h5 t7|Leek St Mary:5 6 12 13:g3 h4 r5|Ringstead:3 7 11:g1 s3 t2|Tearby:8 10 12:e3 g7 r7|Upper Crust:9 11 13:e3 h5 r6|Sizzlewick:6 9 12:h7 r3 t2
180 roadsides|Home:1 2 4:|Sageford:0 3 4:d5 e5 r6|Shallot Cross:0 5 6:d9 i6 s9|Long Simmer:1 4 10:d4 i6 s9|Old Chutney:0 1 3 5 7 8:d3 e3 r9|Tearby:2 4 6 8 9:d3 r9 s2|Stockpot:2 5 13:d9 e8 s8|Saddlesore:4 10 11:d4 e6 r4|Puncture Fen:4 5 11 12:d2 i1 s3|Freewheel:5 12 13:d2 e5 r2|Much Weeping:3 7 11:a6 d5 o9|Chive End:7 8 10:d8 i7 o5|Spoke Poges:8 9 13:a8 i8 o6|Ringstead:6 9 12:e4 i3 s7
181 gradients|Home:1 2 5:|Stockpot:0 3 4:n6 s2 t9|Puncture Fen:0 5 6:g8 n4 s4|Tripe Hollow:1 7 10:a8 s8 t9|Little Dicing:1 5 7 8:d5 g8 r9|Leek St Mary:0 2 4 6:a1 d6 t4|Chive End:2 5 9 13:d9 r8 t7|Gravy Hill:3 4 8 10:a7 g4 t7|Ringstead:4 7 9 11 12:e6 g9 n1|Peel Green:6 8 13:d4 e9 s5|Tearby:3 7 11:g7 i4 n7|Broth Abbas:8 10 12:e5 g2 s7|Freewheel:8 11 13:d2 g9 r7|Scallion Moor:6 9 12:a4 n3 r8
182 merchants|Home:1 2 5:|Little Dicing:0 3 4:h8 m4 s1|Great Wobble:0 5 6:m3 s3 t7|Scallion Moor:1 7 10:c7 r9 t8|Tripe Hollow:1 5 7:c7 e1 h3|Upper Crust:0 2 4 6 8 9:h9 s2 t7|Broth Abbas:2 5 13:e3 n9 t9|Puncture Fen:3 4 8 10 11:h1 n3 t7|Leek St Mary:5 7 9 12:c3 h4 r4|Sageford:5 8 13:h4 m5 t7|Nether Pickle:3 7 11:c3 e6 r3|Shallot Cross:7 10 12:c5 r4 t5|Ringstead:8 11 13:c9 e3 n7|Market Relish:6 9 12:h8 n7 r5
183 streaming|Home:1 2 4:|Ramsons:0 3 4:g7 s2 t3|Puncture Fen:0 5 6:g1 i4 t4|Ringstead:1 4 7 10:e5 n9 r7|Much Weeping:0 1 3 5:e6 i1 r6|Great Wobble:2 4 6 8 9:g5 m6 r9|Bulbridge:2 5 13:g7 r9 t3|Chive End:3 10 11:a3 e3 s8|Stockpot:5 9 11:e2 n9 t1|Nether Pickle:5 8 12 13:g1 i3 n5|Little Dicing:3 7 11:m6 r2 t6|Long Simmer:7 8 10 12:g9 m3 s4|Leek St Mary:9 11 13:a9 i8 n7|Bell Bottom:6 9 12:i9 m4 t6
184 coastline|Home:1 2 5:|Bulbridge:0 3 4:c4 l3 n5|Spoke Poges:0 5 6:c7 l6 n4|Stockpot:1 4 7 10:c1 e2 s6|Puncture Fen:1 3 8:a9 i4 l5|Broth Abbas:0 2 6 8 9:l7 n6 t7|Ramsons:2 5 9 13:a6 o7 s2|Shallot Cross:3 8 10:e1 o5 t2|Gravy Hill:4 5 7 11 12:c5 e5 i5|Freewheel:5 6 13:a2 e4 t8|Great Wobble:3 7 11:a1 n8 o1|Upper Crust:8 10 12:i9 s7 t1|Chive End:8 11 13:a2 c7 s8|Bell Bottom:6 9 12:e3 o3 s7
185 plastered|Home:1 2 4:|Peel Green:0 3 4:d5 e3 t2|Gravy Hill:0 5 6:d2 p2 r8|Sageford:1 4 7 10:e1 l6 s8|Spoke Poges:0 1 3 7:l5 p3 t8|Bell Bottom:2 6 8 9:e9 p9 t1|Chive End:2 5 13:e7 r6 s2|Freewheel:3 4 8 10:p3 r5 s1|Scallion Moor:5 7 11 12:d5 e6 s9|Upper Crust:5 12 13:e5 l1 t2|Ramsons:3 7 11:d4 e8 l8|Nether Pickle:8 10 12:e7 r4 t6|Shallot Cross:8 9 11 13:a6 e5 s3|Bulbridge:6 9 12:a9 l5 p3
186 garnished|Home:1 2 4:|Broth Abbas:0 3 4:n2 r6 s5|Old Chutney:0 5 6:d4 h7 n6|Long Simmer:1 7 10:h9 r5 s6|Stockpot:0 1 5 8:d8 g5 n3|Shallot Cross:2 4 6 8 9:d5 e5 i5|Upper Crust:2 5 13:d1 r3 s3|Spoke Poges:3 8 10 11:a6 g9 r4|Much Weeping:4 5 7 9 12:a3 n8 r7|Gravy Hill:5 8 13:h6 r7 s5|Bulbridge:3 7 11:e5 h2 n1|Ringstead:7 10 12:a3 h5 i2|Saddlesore:8 11 13:e9 g2 r1|Tripe Hollow:6 9 12:a1 e9 g4
187 carthorse|Home:1 2 4 5:|Saddlesore:0 3 4:o5 r9 s6|Leek St Mary:0 5 6:h7 o9 s3|Much Weeping:1 4 7 10:c6 e3 h3|Bulbridge:0 1 3 7 8:h8 r8 t6|Tearby:0 2 6:h6 o7 t5|Nether Pickle:2 5 13:c6 e7 r6|Spoke Poges:3 4 8 10 11:a3 r5 s3|Upper Crust:4 7 9:c1 e3 o1|Bell Bottom:8 12 13:c5 r5 t7|Broth Abbas:3 7 11:c8 r8 s1|Chive End:7 10 12:a4 o1 t7|Ramsons:9 11 13:c5 e4 r8|Sageford:6 9 12:r9 s6 t1
188 particles|Home:1 2 4:|Long Simmer:0 3 4:l4 s3 t5|Spoke Poges:0 5 6:l9 s6 t3|Ramsons:1 7 10:e8 p7 t8|Great Wobble:0 1 8:i1 l5 p8|Saddlesore:2 6 8:a6 p9 r4|Old Chutney:2 5 9 13:e2 i8 p6|Tearby:3 8 10 11:e2 p6 r3|Stockpot:4 5 7 9 11 12:a4 c6 i7|Sizzlewick:6 8 12 13:l5 p7 t7|Puncture Fen:3 7 11:l2 p5 t5|Market Relish:7 8 10:c1 l4 r8|Scallion Moor:8 9 13:e2 l2 r7|Upper Crust:6 9 12:c8 i4 t9
189 tradesmen|Home:1 2 5:|Upper Crust:0 3 4:m1 n7 s7|Nether Pickle:0 5 6:e6 n6 r8|Ramsons:1 4 7 10:e9 r3 t5|Peel Green:1 3 5 8:e4 m9 s7|Stockpot:0 2 4 6 8 9:d1 s5 t3|Leek St Mary:2 5 13:e1 n7 r2|Little Dicing:3 8 10:d5 e5 t4|Puncture Fen:4 5 7 11:m8 n4 t4|Saddlesore:5 12 13:a5 e6 t6|Broth Abbas:3 7 11:d1 m3 s5|Long Simmer:8 10 12:d4 e2 r9|Freewheel:9 11 13:d5 e7 r9|Scallion Moor:6 9 12:d2 m2 r4
190 startling|Home:1 2 4:|Market Relish:0 3 4:l6 s2 t9|Old Chutney:0 5 6:n1 s6 t8|Upper Crust:1 4 7 10:g4 r4 s9|Spoke Poges:0 1 3 5 8:i2 r2 t4|Shallot Cross:2 4 8 9:l9 n3 t5|Peel Green:2 9 13:g9 s4 t1|Nether Pickle:3 10 11:g6 n4 t3|Broth Abbas:4 5 9:i8 n2 r3|Bell Bottom:5 6 8 12 13:i1 s3 t7|Tripe Hollow:3 7 11:g9 i2 r8|Great Wobble:7 10 12:a4 i3 l7|Long Simmer:9 11 13:i7 r9 s4|Sizzlewick:6 9 12:g4 s9 t8
191 creations|Home:1 2 4:|Scallion Moor:0 3 4:n3 o7 s9|Old Chutney:0 5 6:i6 o3 t8|Spoke Poges:1 4 7 10:e9 n6 o7|Chive End:0 1 3 7 8:c7 n5 o3|Great Wobble:2 6 9:e5 n3 t2|Tearby:2 5 9 13:e6 i8 o8|Shallot Cross:3 4 8 10:c5 o8 r5|Nether Pickle:4 7 11:c2 e2 s1|Little Dicing:5 6 12 13:n1 r7 t9|Sizzlewick:3 7 11:a1 e5 r2|Market Relish:8 10 12:a2 c5 s5|Bell Bottom:9 11 13:r3 s4 t1|Sageford:6 9 12:a5 n2 t9
192 casserole|Home:1 2 4:|Sizzlewick:0 3 4:c2 o8 s9|Tearby:0 5 6:e7 o7 s9|Shallot Cross:1 7 10:c8 e7 s8|Puncture Fen:0 1 7 8:e8 o9 s6|Stockpot:2 6 8 9:c7 e3 s8|Chive End:2 5 13:l7 r1 s9|Ringstead:3 4 8 10:c7 e5 l2|Bulbridge:4 5 7 11 12:c8 e4 r4|Sageford:5 12 13:l2 r1 s3|Little Dicing:3 7 11:c2 r4 s6|Upper Crust:8 10 12:e9 l2 r5|Bell Bottom:8 9 11 13:e3 r1 s6|Scallion Moor:6 9 12:c2 l8 o6
193 spreading|Home:1 2 5:|Ramsons:0 3 4:g3 n7 s5|Stockpot:0 5 6:d1 n1 p7|Nether Pickle:1 4 10:g3 i7 p4|Gravy Hill:1 3 8:e6 n4 s8|Chive End:0 2 8:d8 g3 s5|Upper Crust:2 9 13:d4 e6 s3|Scallion Moor:8 10 11:a1 d1 e8|Peel Green:4 5 7 9 11 12:a4 i9 p9|Leek St Mary:6 8 12 13:e5 p2 r7|Freewheel:3 7 11:a9 d7 r5|Long Simmer:7 8 10 12:a9 e2 s5|Tripe Hollow:8 9 11 13:a6 e8 r9|Much Weeping:6 9 12:a6 r8 s6
194 chandlers|Home:1 2 5:|Shallot Cross:0 3 4:c8 d1 s9|Upper Crust:0 5 6:d1 e9 s3|Saddlesore:1 4 7 10:c4 e6 h4|Peel Green:1 3 7:c9 h4 n2|Long Simmer:0 2 6 8:n2 r3 s4|Gravy Hill:2 5 9 13:c3 h5 l1|Great Wobble:3 4 8 10:d8 n9 s7|Little Dicing:5 7 9 11 12:d9 e5 r4|Puncture Fen:6 8 13:d8 h4 r2|Broth Abbas:3 7 11:c2 l2 r8|Sageford:8 10 12:e5 l2 n7|Leek St Mary:8 11 13:a8 e9 l7|Scallion Moor:6 9 12:h3 n5 r2
195 clarinets|Home:1 2 5:|Upper Crust:0 3 4:i5 l7 n3|Scallion Moor:0 5 6:n6 s1 t7|Tearby:1 4 10:c3 i9 t5|Sizzlewick:1 3 5 7 8:a9 l5 r1|Bell Bottom:0 2 4 8:e6 s1 t7|Great Wobble:2 9 13:c1 r4 s4|Ringstead:4 8 10:a3 c8 t4|Broth Abbas:4 5 7 9 11:a4 e2 l8|Ramsons:6 8 12 13:c6 e3 r8|Market Relish:3 7 11:a2 c1 s8|Stockpot:8 10 12:l2 n1 r7|Saddlesore:9 11 13:e7 r9 t8|Much Weeping:6 9 12:c4 e8 t1
196 pedalling|Home:1 2 4:|Nether Pickle:0 3 4:i4 l8 n5|Freewheel:0 5 6:d9 l5 n7|Market Relish:1 4 7 10:d8 l7 p9|Much Weeping:0 1 3 5 8:a9 g6 l6|Scallion Moor:2 4 9:d6 g5 p8|Peel Green:2 9 13:l5 n4 p4|Sageford:3 8 10 11:d6 e5 l8|Little Dicing:4 7 11:d5 e6 l4|Sizzlewick:5 6 12 13:a9 e7 g2|Broth Abbas:3 7 11:d4 l7 p9|Tearby:7 8 10 12:e2 i6 p1|Bell Bottom:9 11 13:a2 g2 i5|Ringstead:6 9 12:a4 e2 l5
197 shortages|Home:1 2 5:|Ramsons:0 3 4:h6 r3 s7|Spoke Poges:0 5 6:g4 s6 t6|Nether Pickle:1 7 10:g5 o7 s9|Little Dicing:1 5 7:a9 e3 g6|Stockpot:0 2 4 6 9:h2 r1 s4|Upper Crust:2 5 13:g3 h6 s6|Saddlesore:3 4 8 10 11:o2 r8 s1|Tripe Hollow:7 9 11 12:e7 r6 t6|Ringstead:5 8 13:e5 g8 h8|Bell Bottom:3 7 11:h8 o1 t9|Leek St Mary:7 8 10 12:e1 g1 t2|Market Relish:8 11 13:g7 r2 t5|Shallot Cross:6 9 12:h9 o3 t5
198 roadsides|Home:1 2 5:|Ringstead:0 3 4:a9 d5 s5|Ramsons:0 5 6:d2 e8 s4|Stockpot:1 7 10:d1 i7 o1|Old Chutney:1 5 7 8:d8 r4 s2|Scallion Moor:0 2 4 6 8:d8 i2 s4|Saddlesore:2 5 13:d3 e4 s9|Tearby:3 4 8 10:e3 o4 r3|Chive End:4 5 7 9 11:e8 o5 s2|Sageford:8 12 13:a2 i3 r2|Spoke Poges:3 7 11:e1 o3 r4|Much Weeping:8 10 12:d6 o5 s8|Freewheel:9 11 13:d6 i5 r5|Leek St Mary:6 9 12:d4 o7 r3
199 gradients|Home:1 2 4:|Puncture Fen:0 3 4:d6 i2 s3|Nether Pickle:0 5 6:n4 r7 t8|Gravy Hill:1 7 10:d2 s8 t5|Freewheel:0 1 5 7 8:g6 i2 t4|Long Simmer:2 4 8:d6 r2 t2|Tripe Hollow:2 9 13:d7 e5 r1|Spoke Poges:3 4 8 10:a9 e1 r6|Market Relish:4 5 7 9 11 12:d2 i4 n3|Sageford:6 8 13:a8 g7 r4|Shallot Cross:3 7 11:d2 g1 n9|Saddlesore:8 10 12:a9 i3 n2|Ringstead:8 11 13:e5 g3 s6|Leek St Mary:6 9 12:e1 i2 r5
200 merchants|Home:1 2 4:|Puncture Fen:0 3 4:c3 m1 t5|Shallot Cross:0 5 6:m1 n4 s8|Bulbridge:1 4 7 10:e5 n6 t2|Chive End:0 1 3 7:m1 s6 t3|Tearby:2 8 9:e4 n7 t8|Ramsons:2 9 13:c8 m3 n4|Broth Abbas:3 4 8 10 11:c7 h3 r8|Peel Green:5 7 11 12:c6 e9 r5|Long Simmer:5 6 13:n8 r7 t8|Sizzlewick:3 7 11:c7 h5 r5|Scallion Moor:7 8 10 12:c3 r8 t5|Ringstead:8 11 13:e4 h8 r7|Much Weeping:6 9 12:h3 n3 t6
201 streaming|Home:1 2 4:|Nether Pickle:0 3 4:i5 r3 t1|Sizzlewick:0 5 6:e4 m6 s9|Much Weeping:1 4 7 10:e6 s4 t7|Puncture Fen:0 1 3 5:g3 n1 t5|Upper Crust:2 4 6 8 9:g4 i5 r4|Saddlesore:2 5 9 13:e4 r9 s4|Bulbridge:3 8 10 11:e7 g9 n8|Chive End:5 7 12:a2 g9 n8|Great Wobble:5 6 13:a5 r1 s3|Ringstead:3 7 11:m9 r5 s1|Peel Green:7 10 12:m9 n8 s5|Ramsons:8 11 13:n4 s7 t4|Spoke Poges:6 9 12:a8 m4 r7
202 coastline|Home:1 2 4 5:|Freewheel:0 3 4:e2 l1 t3|Spoke Poges:0 5 6:c7 l5 t9|Gravy Hill:1 4 7 10:i3 l2 t7|Upper Crust:0 1 3 7 8:c2 e5 n8|Long Simmer:0 2 6 9:e1 n2 t8|Market Relish:2 5 13:a9 c2 s2|Peel Green:3 4 10:e8 o8 s9|Bell Bottom:4 11 12:a8 c7 s2|Much Weeping:5 12 13:n4 o6 t1|Nether Pickle:3 7 11:a6 n8 t2|Leek St Mary:8 10 12:e8 l5 t2|Shallot Cross:8 9 11 13:c6 s5 t2|Great Wobble:6 9 12:i2 n1 o3
203 plastered|Home:1 2 4 5:|Tearby:0 3 4:p2 r1 t3|Sizzlewick:0 5 6:d2 l3 s6|Shallot Cross:1 4 10:d3 e3 s3|Bulbridge:0 1 3 5 7:l4 r9 t1|Leek St Mary:0 2 4 8:l1 r4 t6|Nether Pickle:2 9 13:d7 e1 r4|Chive End:4 8 10:d3 e9 r8|Tripe Hollow:5 7 9 11 12:e3 r1 t4|Stockpot:6 8 13:a9 p9 s2|Gravy Hill:3 7 11:e1 p9 s2|Old Chutney:8 10 12:a2 e7 p3|Sageford:8 11 13:d2 p6 s7|Freewheel:6 9 12:e6 p5 s6
204 garnished|Home:1 2 4:|Tripe Hollow:0 3 4:d3 e2 s3|Scallion Moor:0 5 6:g1 n4 s9|Great Wobble:1 4 7 10:g1 h5 s1|Broth Abbas:0 1 3 5:d3 n7 r3|Leek St Mary:2 4 6 8:a3 g5 i2|Peel Green:2 5 9 13:a9 g3 r4|Puncture Fen:3 10 11:a5 e5 r9|Stockpot:5 9 11 12:h1 i7 n3|Gravy Hill:6 8 13:h5 r5 s7|Ringstead:3 7 11:e8 i5 r1|Chive End:7 8 10 12:d7 i4 s5|Freewheel:8 11 13:e3 g2 s1|Shallot Cross:6 9 12:e3 h7 r8
205 carthorse|Home:1 2 5:|Bell Bottom:0 3 4:h3 s2 t5|Broth Abbas:0 5 6:h7 o9 t4|Freewheel:1 7 10:a5 e7 r8|Bulbridge:1 5 8:e6 r2 s5|Upper Crust:0 2 4 6 8 9:o3 r8 s7|Scallion Moor:2 5 13:a2 s9 t9|Leek St Mary:3 8 10:a4 r8 t8|Saddlesore:4 5 7 11 12:c2 e5 s8|Sizzlewick:5 12 13:c9 o9 r6|Peel Green:3 7 11:c5 o5 t5|Chive End:8 10 12:e1 r1 s8|Ramsons:8 9 11 13:h7 r4 s5|Old Chutney:6 9 12:c8 h5 r1
206 particles|Home:1 2 5:|Tearby:0 3 4:e1 s7 t8|Bulbridge:0 5 6:i6 p7 t7|Market Relish:1 4 10:e9 p3 r2|Sizzlewick:1 3 5 7:c3 e1 t2|Ramsons:0 2 4 6 9:a7 p7 s3|Peel Green:2 5 9 13:a8 c8 r9|Leek St Mary:4 10 11:c8 e6 l6|Spoke Poges:9 11 12:c7 i6 l2|Sageford:5 6 8 12 13:e7 r7 t2|Great Wobble:3 7 11:a1 e7 i8|Chive End:7 8 10:l1 r4 t6|Bell Bottom:8 9 13:c4 i1 t5|Saddlesore:6 9 12:a8 e6 s1
207 tradesmen|Home:1 2 4:|Puncture Fen:0 3 4:m4 n7 t9|Upper Crust:0 5 6:n2 s4 t3|Sizzlewick:1 4 10:e6 r8 t7|Broth Abbas:0 1 3 7 8:d1 m5 n1|Leek St Mary:2 6 8:e8 r8 t6|Little Dicing:2 5 13:e9 m7 r6|Sageford:4 10 11:d9 r3 s5|Great Wobble:4 5 9 11 12:d3 e5 s4|Tripe Hollow:8 12 13:d3 e6 r9|Bulbridge:3 7 11:d8 m1 t2|Long Simmer:7 8 10 12:e3 s3 t7|Scallion Moor:8 9 11 13:d5 n5 s1|Ringstead:6 9 12:e5 n1 s6
208 startling|Home:1 2 5:|Little Dicing:0 3 4:l6 s9 t5|Tripe Hollow:0 5 6:l9 r6 t5|Tearby:1 7 10:g6 i2 r3|Great Wobble:1 5 7:n2 r7 t5|Long Simmer:0 2 4 8 9:n3 r3 t7|Ringstead:2 9 13:g3 l9 t8|Bulbridge:3 4 8 10 11:g2 i9 l8|Upper Crust:5 7 9:l5 n8 s1|Old Chutney:5 6 8 12 13:g4 i5 r5|Sageford:3 7 11:n9 s3 t8|Ramsons:7 10 12:g4 s6 t5|Saddlesore:9 11 13:g3 s6 t1|Much Weeping:6 9 12:r9 s9 t8
209 creations|Home:1 2 5:|Little Dicing:0 3 4:o9 r5 t1|Tripe Hollow:0 5 6:o3 s4 t6|Stockpot:1 4 10:a7 c3 i1|Peel Green:1 3 5 8:c2 e6 r3|Tearby:0 2 4 6:n8 o5 s8|Sageford:2 5 9 13:c1 i1 o2|Upper Crust:8 10 11:i6 n5 r6|Gravy Hill:4 7 9 11 12:c7 e2 n7|Sizzlewick:6 8 12 13:e3 i7 o8|Spoke Poges:3 7 11:i6 r4 t1|Nether Pickle:7 8 10:i2 n3 s6|Puncture Fen:8 9 13:i1 o1 r1|Ringstead:6 9 12:n3 s1 t3
210 casserole|Home:1 2 4:|Puncture Fen:0 3 4:l8 o8 s8|Nether Pickle:0 5 6:a8 o2 s4|Shallot Cross:1 4 7 10:a6 e7 l1|Sizzlewick:0 1 3 5 7 8:e6 o2 s9|Spoke Poges:2 4 6 9:c2 e1 l1|Little Dicing:2 5 13:c5 e2 l5|Stockpot:3 4 10 11:c8 r1 s2|Market Relish:4 11 12:c9 e2 r5|Gravy Hill:5 12 13:a8 r7 s5|Freewheel:3 7 11:e6 l8 r5|Leek St Mary:7 8 10:e8 l5 s6|Bulbridge:8 9 13:c1 e6 r6|Tearby:6 9 12:a1 e6 r7
211 spreading|Home:1 2 4 5:|Spoke Poges:0 3 4:e8 n7 s1|Market Relish:0 5 6:a7 d7 p7|Ramsons:1 4 7 10:a6 i2 r8|Saddlesore:0 1 3 7 8:g6 i2 n1|Nether Pickle:0 2 9:d1 g6 s9|Shallot Cross:2 9 13:d3 g6 i2|Old Chutney:3 4 10:e7 r2 s7|Ringstead:4 9 11 12:d4 p5 r2|Bell Bottom:5 6 8 13:e2 i6 s8|Upper Crust:3 7 11:g9 p2 s7|Gravy Hill:8 10 12:a1 d7 e7|Puncture Fen:8 11 13:g3 p8 r2|Freewheel:6 9 12:e4 r4 s4
212 chandlers|Home:1 2 5:|Old Chutney:0 3 4:c9 d5 n1|Nether Pickle:0 5 6:d1 n3 s2|Broth Abbas:1 4 7 10:e2 h5 s7|Long Simmer:1 3 5 7:d6 l8 s7|Scallion Moor:0 2 4 6 8:c4 l6 r5|Much Weeping:2 5 13:a1 c3 d4|Bulbridge:3 4 10 11:d2 e5 n3|Great Wobble:5 9 11 12:e5 n7 r8|Gravy Hill:8 12 13:c4 e8 h5|Spoke Poges:3 7 11:a2 h8 l4|Stockpot:7 8 10:e8 r4 s7|Sageford:8 9 13:d8 h6 r2|Ramsons:6 9 12:a8 h8 r6
213 clarinets|Home:1 2 4:|Upper Crust:0 3 4:c2 s3 t1|Bell Bottom:0 5 6:c1 s8 t6|Ringstead:1 7 10:e2 l9 n7|Shallot Cross:0 1 5 7 8:a3 n6 t2|Peel Green:2 4 6 9:e9 l9 n6|Gravy Hill:2 5 9 13:i4 l5 n7|Nether Pickle:3 4 10:l5 r8 s9|Sizzlewick:4 9 11:c3 i8 r4|Little Dicing:5 6 8 12 13:c6 e3 l4|Old Chutney:3 7 11:i6 l4 s6|Puncture Fen:8 10 12:a8 c5 r1|Ramsons:9 11 13:c1 i4 r1|Freewheel:6 9 12:c8 s5 t8
214 pedalling|Home:1 2 4 5:|Little Dicing:0 3 4:d7 i6 l6|Scallion Moor:0 5 6:d2 l7 n6|Saddlesore:1 4 10:d2 l6 p2|Much Weeping:0 1 3 7 8:d5 l9 n3|Peel Green:0 2 6:e3 l2 n8|Spoke Poges:2 5 9 13:e8 l3 p9|Broth Abbas:4 8 10:a9 g4 l5|Gravy Hill:4 7 9 11:a6 d5 p8|Tearby:6 8 12 13:e9 g3 l7|Bell Bottom:3 7 11:e9 g6 p4|Great Wobble:8 10 12:d9 e8 p4|Sageford:9 11 13:a5 g6 i7|Freewheel:6 9 12:a8 e3 n9
215 shortages|Home:1 2 4 5:|Scallion Moor:0 3 4:e8 h9 s7|Puncture Fen:0 5 6:o4 r6 t4|Shallot Cross:1 7 10:e1 s3 t1|Ringstead:0 1 7:g7 h6 o8|Ramsons:0 2 6 8 9:h3 s4 t8|Bulbridge:2 5 9 13:g4 r6 t3|Long Simmer:3 4 10:g6 o4 s4|Chive End:5 9 11 12:e9 g3 s7|Market Relish:5 6 8 13:e8 h8 s2|Spoke Poges:3 7 11:e2 r5 t4|Sizzlewick:8 10 12:e8 r2 s2|Broth Abbas:8 11 13:e6 g4 s7|Peel Green:6 9 12:e1 g4 r9
216 roadsides|Home:1 2 4 5:|Nether Pickle:0 3 4:d2 o2 s1|Puncture Fen:0 5 6:d7 r9 s3|Great Wobble:1 4 10:a2 i5 o4|Chive End:0 1 3 7:d4 r2 s1|Sageford:0 2 6 8:d9 i8 s7|Peel Green:2 5 9 13:d7 r9 s6|Bulbridge:4 8 10:e3 o3 s5|Ramsons:5 7 9 11 12:a8 e3 o2|Bell Bottom:6 8 13:d8 i1 s5|Old Chutney:3 7 11:d6 r1 s1|Ringstead:8 10 12:e4 i9 r5|Sizzlewick:8 11 13:e8 i3 o1|Saddlesore:6 9 12:e1 o3 s5
217 gradients|Home:1 2 4:|Upper Crust:0 3 4:n6 s7 t2|Saddlesore:0 5 6:i6 r6 t3|Bulbridge:1 4 10:d5 g4 r6|Sageford:0 1 3 5 7 8:g9 s4 t6|Tripe Hollow:2 4 9:d3 i5 s7|Puncture Fen:2 9 13:d3 e8 g6|Ramsons:4 8 10 11:d9 e3 n5|Scallion Moor:4 7 9 12:d4 r8 t7|Nether Pickle:5 6 8 13:a9 n6 s9|Shallot Cross:3 7 11:d1 e8 r2|Much Weeping:7 10 12:a2 g8 n8|Tearby:8 11 13:d1 g1 i2|Ringstead:6 9 12:e3 r5 s5
218 merchants|Home:1 2 5:|Old Chutney:0 3 4:m9 n9 t2|Spoke Poges:0 5 6:h9 m4 n4|Freewheel:1 7 10:c6 n6 t2|Sizzlewick:1 5 7 8:e7 h4 t6|Puncture Fen:0 2 4 8 9:m5 n2 s9|Market Relish:2 9 13:h1 r9 s8|Gravy Hill:3 4 10:n1 s2 t3|Ramsons:4 5 9 11 12:c1 h5 r7|Shallot Cross:5 6 8 13:c8 h7 r7|Little Dicing:3 7 11:e8 r3 s4|Great Wobble:8 10 12:c6 e7 r8|Chive End:8 11 13:c9 r2 s1|Bell Bottom:6 9 12:e2 s5 t9
219 streaming|Home:1 2 4 5:|Freewheel:0 3 4:e5 i8 t6|Spoke Poges:0 5 6:e9 n2 t1|Saddlesore:1 7 10:m6 n5 r6|Upper Crust:0 1 5 8:m6 n2 s5|Sizzlewick:0 2 4 6 8 9:e3 m1 t5|Long Simmer:2 5 13:g3 r5 s8|Old Chutney:3 10 11:a6 r3 s5|Puncture Fen:4 5 11 12:g3 m5 r3|Ramsons:5 12 13:g6 i5 r2|Sageford:3 7 11:g9 m6 r8|Tearby:7 8 10:g4 i7 n4|Little Dicing:8 9 13:i6 s1 t2|Peel Green:6 9 12:a9 m6 n1
220 coastline|Home:1 2 5:|Ringstead:0 3 4:c2 n9 s6|Tripe Hollow:0 5 6:c4 n3 s6|Sizzlewick:1 4 10:a9 n5 o5|Little Dicing:1 3 5 7 8:e1 l3 s5|Much Weeping:0 2 4 8 9:c8 l5 s7|Stockpot:2 9 13:l5 o1 t1|Old Chutney:4 8 10:n9 o6 t9|Gravy Hill:4 5 7 11 12:e3 i2 o3|Bulbridge:5 6 13:e2 o3 t5|Tearby:3 7 11:e2 l6 s9|Spoke Poges:8 10 12:a4 i7 l9|Chive End:8 11 13:a7 n7 t8|Long Simmer:6 9 12:c5 e3 t9
221 plastered|Home:1 2 4 5:|Sageford:0 3 4:e8 r4 t1|Tearby:0 5 6:e3 l3 r3|Great Wobble:1 7 10:e2 r7 s1|Saddlesore:0 1 8:e1 l6 t8|Much Weeping:0 2 6 8:p5 s8 t9|Market Relish:2 5 9 13:e6 p1 r4|Long Simmer:3 8 10:d3 l9 p7|Little Dicing:4 5 7 9 11 12:e2 l9 p3|Bulbridge:6 8 13:p4 r8 t7|Tripe Hollow:3 7 11:l5 r8 t8|Peel Green:8 10 12:e1 p7 s7|Scallion Moor:8 11 13:d6 p9 s8|Gravy Hill:6 9 12:d5 s3 t8
222 garnished|Home:1 2 4 5:|Bulbridge:0 3 4:h5 n7 s9|Much Weeping:0 5 6:h5 n9 s1|Puncture Fen:1 4 7 10:a4 g4 r3|Sizzlewick:0 1 3 7:d8 g1 h7|Market Relish:0 2 6 8:d1 h9 n3|Bell Bottom:2 5 13:e8 h7 r2|Scallion Moor:3 4 8 10:g6 i6 s2|Gravy Hill:5 7 9 11:e9 h3 s1|Upper Crust:8 12 13:a4 g5 r1|Leek St Mary:3 7 11:d1 r7 s9|Ringstead:8 10 12:e1 g8 i5|Tearby:9 11 13:h1 r5 s1|Great Wobble:6 9 12:a1 e9 n3
223 carthorse|Home:1 2 4:|Bell Bottom:0 3 4:o3 s5 t3|Ramsons:0 5 6:o5 r2 t7|Puncture Fen:1 4 7 10:a1 c3 r7|Sageford:0 1 3 5:h3 s6 t9|Gravy Hill:2 4 9:e6 h1 r9|Spoke Poges:2 9 13:h8 r9 t2|Bulbridge:3 8 10 11:c9 r2 s1|Much Weeping:7 9 11 12:e7 o9 r1|Freewheel:5 6 8 12 13:c8 h1 s5|Peel Green:3 7 11:a7 e1 t7|Little Dicing:7 8 10:e4 s5 t2|Market Relish:8 9 13:c5 h1 r7|Long Simmer:6 9 12:h7 r4 s8
224 particles|Home:1 2 5:|Upper Crust:0 3 4:e8 p2 t2|Bell Bottom:0 5 6:a8 l4 s7|Puncture Fen:1 4 7 10:c4 l7 s9|Sageford:1 3 5:a4 l9 s8|Great Wobble:0 2 4 6:a3 s1 t3|Old Chutney:2 5 9 13:a1 e1 p8|Market Relish:3 10 11:e4 l3 p2|Shallot Cross:9 11 12:a5 e3 r3|Gravy Hill:6 8 12 13:e3 i9 l8|Scallion Moor:3 7 11:a6 i1 r7|Leek St Mary:7 8 10 12:c1 e1 s2|Broth Abbas:8 9 11 13:l9 r1 t5|Long Simmer:6 9 12:c2 e5 i1
225 tradesmen|Home:1 2 4:|Sizzlewick:0 3 4:e4 r5 t3|Much Weeping:0 5 6:n6 s4 t9|Nether Pickle:1 4 7 10:d5 e7 n9|Ramsons:0 1 3 7 8:m7 s1 t5|Shallot Cross:2 6 8:d6 e7 r3|Scallion Moor:2 5 13:e6 n2 s4|Saddlesore:3 4 10:a8 e8 r2|Peel Green:4 5 9 11 12:d5 e7 m2|Bulbridge:8 12 13:a5 m2 t3|Stockpot:3 7 11:r5 s2 t6|Tripe Hollow:8 10 12:d5 e2 t8|Sageford:8 9 11 13:e7 n3 r7|Broth Abbas:6 9 12:d3 e6 m6
226 startling|Home:1 2 5:|Shallot Cross:0 3 4:l2 s3 t8|Little Dicing:0 5 6:a1 i2 t3|Leek St Mary:1 4 7 10:a8 l1 t7|Gravy Hill:1 3 7:a5 g1 i1|Peel Green:0 2 6 8 9:i7 n1 s8|Scallion Moor:2 5 9 13:i3 l8 r6|Spoke Poges:3 4 8 10:a6 r9 t4|Stockpot:5 7 11 12:g8 n2 r5|Saddlesore:5 6 13:l3 n6 t6|Great Wobble:3 7 11:g3 n7 s3|Chive End:8 10 12:a8 n5 r9|Old Chutney:8 11 13:i9 s3 t4|Bell Bottom:6 9 12:a4 n6 t3
227 creations|Home:1 2 4 5:|Peel Green:0 3 4:a2 e7 s7|Much Weeping:0 5 6:n8 s6 t9|Tearby:1 4 10:c4 e3 o6|Old Chutney:0 1 3 5 7:n4 r4 t2|Shallot Cross:0 2 4 6 8:r4 s9 t9|Stockpot:2 5 9 13:i1 o9 t7|Great Wobble:4 10 11:e1 n2 o7|Saddlesore:5 11 12:a4 c7 n8|Spoke Poges:6 12 13:a4 o1 t6|Long Simmer:3 7 11:a3 c8 s2|Sageford:7 8 10:i8 r7 t3|Ringstead:8 9 13:a5 e4 t9|Bell Bottom:6 9 12:c2 o2 r5
228 casserole|Home:1 2 4:|Stockpot:0 3 4:c4 o6 s4|Upper Crust:0 5 6:e1 o6 s9|Ringstead:1 4 10:e2 l6 s3|Sageford:0 1 3 7 8:e1 o1 s4|Tearby:2 6 8:c8 e5 l2|Old Chutney:2 5 9 13:c6 o7 s5|Saddlesore:4 8 10 11:e2 r4 s6|Ramsons:4 5 7 11:e9 l4 r7|Tripe Hollow:6 12 13:e6 o6 r5|Freewheel:3 7 11:c5 e9 l5|Chive End:7 8 10 12:e1 l2 s5|Sizzlewick:9 11 13:e3 l4 o4|Broth Abbas:6 9 12:a8 l9 r6
229 spreading|Home:1 2 4 5:|Shallot Cross:0 3 4:d1 n8 r8|Saddlesore:0 5 6:d1 g8 n8|Broth Abbas:1 7 10:i3 r6 s7|Long Simmer:0 1 5 8:g3 n8 p5|Peel Green:0 2 4 6 8:e8 i6 s4|Little Dicing:2 5 13:g5 p4 s3|Great Wobble:3 10 11:a5 n9 s6|Upper Crust:4 5 9 11 12:e6 p3 r5|Old Chutney:8 12 13:p3 r8 s6|Puncture Fen:3 7 11:g4 r6 s2|Freewheel:7 8 10:e9 g6 s7|Spoke Poges:8 9 13:d5 e4 r3|Ringstead:6 9 12:a2 n4 r7
230 chandlers|Home:1 2 5:|Market Relish:0 3 4:c5 n5 s2|Ringstead:0 5 6:d5 h2 l4|Chive End:1 4 7 10:c3 e2 n8|Stockpot:1 3 8:d3 h1 s5|Great Wobble:0 2 8:d7 h8 s7|Scallion Moor:2 9 13:h8 l2 n3|Puncture Fen:3 8 10 11:c5 h3 n3|Much Weeping:4 5 7 9 11 12:c6 l7 n5|Nether Pickle:6 8 12 13:d6 e9 l2|Freewheel:3 7 11:l3 n8 r6|Spoke Poges:7 8 10:a6 e1 r3|Leek St Mary:8 9 13:c4 r4 s7|Peel Green:6 9 12:a5 h7 r5
231 clarinets|Home:1 2 4:|Upper Crust:0 3 4:l2 n4 t5|Saddlesore:0 5 6:l1 n2 t9|Ramsons:1 7 10:a1 c8 l6|Bell Bottom:0 1 8:c1 n7 t6|Market Relish:2 6 8 9:a2 e8 n8|Freewheel:2 5 9 13:a5 r9 s7|Tripe Hollow:3 8 10:a1 r9 s5|Stockpot:4 5 7 9 11 12:c3 e8 s6|Gravy Hill:5 6 8 13:l2 r9 s4|Puncture Fen:3 7 11:e3 l2 s9|Spoke Poges:8 10 12:r7 s7 t9|Great Wobble:8 11 13:e5 r6 s1|Nether Pickle:6 9 12:a5 c7 n6
232 pedalling|Home:1 2 4:|Old Chutney:0 3 4:i8 l1 n2|Ramsons:0 5 6:i4 l3 n3|Ringstead:1 4 7 10:d9 i9 p5|Spoke Poges:0 1 3 5 7 8:d7 l7 n2|Long Simmer:2 4 8:d2 l5 p1|Puncture Fen:2 9 13:d5 l8 p8|Chive End:3 4 10:d2 e8 l8|Market Relish:4 5 11 12:e5 g2 l9|Freewheel:6 12 13:g5 l5 p5|Saddlesore:3 7 11:e1 g7 l2|Much Weeping:8 10 12:a1 e9 i6|Little Dicing:8 9 11 13:a9 g7 n3|Bulbridge:6 9 12:a6 e3 p8
233 shortages|Home:1 2 5:|Chive End:0 3 4:a3 h1 s8|Great Wobble:0 5 6:h8 s4 t2|Sizzlewick:1 7 10:e5 g3 s3|Freewheel:1 5 8:g6 h8 s8|Upper Crust:0 2 4 8:h2 s1 t4|Stockpot:2 9 13:g2 o4 s4|Tripe Hollow:3 8 10 11:e9 g9 o1|Sageford:4 5 7 9 11 12:o5 r8 s1|Little Dicing:6 8 13:e9 o3 t9|Gravy Hill:3 7 11:g5 o9 r8|Leek St Mary:7 8 10 12:e4 o7 t6|Old Chutney:8 11 13:e5 g9 r5|Shallot Cross:6 9 12:e3 r5 t4
234 roadsides|Home:1 2 4 5:|Tripe Hollow:0 3 4:a8 d6 s4|Freewheel:0 5 6:d6 o6 s3|Ringstead:1 4 10:a3 d9 r1|Peel Green:0 1 3 7:i4 r5 s1|Scallion Moor:0 2 6 8 9:d9 r8 s1|Bulbridge:2 5 9 13:d7 e8 o5|Gravy Hill:4 8 10 11:d4 r1 s4|Sageford:5 7 12:d9 e4 i7|Stockpot:5 6 13:d9 r9 s1|Saddlesore:3 7 11:i8 o1 s6|Much Weeping:7 10 12:a9 d3 e9|Sizzlewick:8 11 13:e6 r5 s7|Ramsons:6 9 12:a7 o3 r3
235 gradients|Home:1 2 4:|Saddlesore:0 3 4:n6 s5 t5|Leek St Mary:0 5 6:d4 i6 t9|Scallion Moor:1 7 10:e2 g7 i7|Chive End:0 1 8:d6 e2 g1|Puncture Fen:2 8 9:a7 e4 t5|Bell Bottom:2 9 13:d1 g5 n2|Tripe Hollow:3 8 10 11:n1 r8 s3|Great Wobble:4 5 7 9 11 12:i8 n4 r2|Bulbridge:5 6 8 12 13:i6 r6 s6|Old Chutney:3 7 11:d3 g5 r2|Sageford:7 8 10:d2 g6 n7|Long Simmer:8 9 13:e9 i4 s6|Nether Pickle:6 9 12:e9 g3 t8
236 merchants|Home:1 2 5:|Long Simmer:0 3 4:c7 m2 t9|Scallion Moor:0 5 6:h1 n8 s1|Sizzlewick:1 4 10:n1 r4 t7|Bell Bottom:1 3 5 8:e3 n5 t3|Broth Abbas:0 2 4 6 8 9:m2 s7 t9|Market Relish:2 5 9 13:c1 e1 n7|Ramsons:8 10 11:c7 h8 n5|Gravy Hill:4 5 7 12:e4 r5 t9|Saddlesore:5 6 13:c6 h2 m9|Stockpot:3 7 11:c6 e9 r1|Leek St Mary:7 10 12:h9 s4 t9|Tripe Hollow:8 11 13:c3 h7 r3|Chive End:6 9 12:h8 r9 s3
237 streaming|Home:1 2 4 5:|Stockpot:0 3 4:m9 n8 s7|Ramsons:0 5 6:g8 n3 t7|Shallot Cross:1 4 7 10:e7 g1 s7|Upper Crust:0 1 3 5 7:g3 m8 r6|Spoke Poges:0 2 4 8 9:g1 i5 s8|Broth Abbas:2 9 13:e4 g6 t4|Saddlesore:3 4 10:a6 e6 t1|Much Weeping:5 11 12:i1 m5 r1|Bell Bottom:5 6 13:m4 n9 s9|Bulbridge:3 7 11:g6 m6 n6|Market Relish:8 10 12:a7 e3 t8|Peel Green:8 11 13:a1 s5 t2|Tearby:6 9 12:m9 n1 t2
238 coastline|Home:1 2 5:|Freewheel:0 3 4:c6 l8 t5|Ringstead:0 5 6:l8 n3 t2|Market Relish:1 7 10:a9 e4 l7|Gravy Hill:1 5 8:c9 o3 s7|Long Simmer:0 2 4 6 8:c7 n3 o3|Saddlesore:2 5 9 13:a6 e3 l6|Scallion Moor:3 8 10 11:e1 l4 s3|Tripe Hollow:4 5 7 11 12:a6 i6 o2|Chive End:6 12 13:e5 n8 t1|Old Chutney:3 7 11:e9 n8 t3|Ramsons:7 8 10:a6 i8 t1|Nether Pickle:8 9 13:a3 n1 t5|Broth Abbas:6 9 12:a5 e8 l7
239 plastered|Home:1 2 4 5:|Sageford:0 3 4:p8 r7 t7|Little Dicing:0 5 6:p9 s4 t1|Puncture Fen:1 4 7 10:d4 e6 t1|Nether Pickle:0 1 3 5 8:e9 l7 s5|Long Simmer:0 2 4:d4 e4 p7|Old Chutney:2 9 13:e5 s5 t9|Tearby:3 8 10:d7 r8 s4|Leek St Mary:4 7 9 11:e1 l9 p7|Peel Green:6 8 12 13:d7 l8 r4|Ringstead:3 7 11:d4 e6 t9|Broth Abbas:8 10 12:d6 l4 r8|Chive End:9 11 13:e2 l9 r3|Sizzlewick:6 9 12:d2 e9 t8
240 garnished|Home:1 2 5:|Little Dicing:0 3 4:h3 r3 s4|Peel Green:0 5 6:d5 g1 h7|Chive End:1 7 10:d1 i4 s1|Puncture Fen:1 5 7 8:e5 i8 n7|Old Chutney:0 2 4 6 9:a7 n1 r6|Spoke Poges:2 5 13:d1 n7 s2|Scallion Moor:3 4 10 11:a4 g1 i7|Sageford:4 11 12:d3 g7 n1|Great Wobble:5 12 13:g3 r7 s5|Freewheel:3 7 11:a2 i2 n5|Ramsons:7 8 10 12:e2 g9 h7|Leek St Mary:8 9 11 13:e2 g4 r1|Shallot Cross:6 9 12:d1 e8 s8
241 carthorse|Home:1 2 4:|Chive End:0 3 4:h2 o4 t8|Bell Bottom:0 5 6:o8 s7 t8|Shallot Cross:1 7 10:h2 s5 t8|Old Chutney:0 1 8:h3 o2 r4|Saddlesore:2 6 8 9:c1 r7 s4|Market Relish:2 5 13:c3 e4 h9|Freewheel:3 8 10 11:c6 e7 h3|Tripe Hollow:4 5 7 9 11 12:c3 r4 t6|Upper Crust:5 8 12 13:e5 r6 t5|Peel Green:3 7 11:h8 r8 t7|Tearby:7 8 10:c9 h7 o1|Scallion Moor:8 9 13:a2 h1 r5|Great Wobble:6 9 12:e7 r3 s3
242 particles|Home:1 2 4:|Great Wobble:0 3 4:i8 l4 t2|Ramsons:0 5 6:i3 s5 t5|Puncture Fen:1 7 10:l7 p1 s2|Tripe Hollow:0 1 7 8:e2 l6 r8|Saddlesore:2 6 8 9:c6 p6 s9|Sageford:2 5 13:a5 i9 r8|Market Relish:3 4 10 11:c9 l1 r3|Stockpot:4 5 9 11 12:e9 l2 p9|Old Chutney:5 8 12 13:c1 e7 p1|Broth Abbas:3 7 11:c8 r1 s3|Upper Crust:7 8 10:a3 l3 p7|Gravy Hill:8 9 13:i5 r6 s5|Spoke Poges:6 9 12:c4 l7 r8
243 tradesmen|Home:1 2 4:|Much Weeping:0 3 4:e7 n1 t6|Bulbridge:0 5 6:d5 n6 s1|Sageford:1 7 10:m8 n1 t2|Market Relish:0 1 5 8:e3 n1 t9|Tearby:2 4 6 8 9:d3 e7 n5|Chive End:2 5 13:a4 e8 r3|Peel Green:3 8 10:a4 e9 m1|Ringstead:4 5 7 9 11 12:e7 m1 r4|Great Wobble:5 8 13:d8 e5 s3|Gravy Hill:3 7 11:d7 s9 t2|Old Chutney:8 10 12:e3 m9 t5|Broth Abbas:8 11 13:d9 e2 s9|Freewheel:6 9 12:m4 r3 s1
244 startling|Home:1 2 4 5:|Broth Abbas:0 3 4:g6 l6 t1|Leek St Mary:0 5 6:n7 s5 t9|Bulbridge:1 7 10:l5 s5 t1|Freewheel:0 1 5 8:i2 l3 t1|Shallot Cross:0 2 4 6 9:l4 n1 s7|Old Chutney:2 5 13:g6 l4 t7|Ramsons:3 8 10:g5 l5 s1|Great Wobble:4 7 9 11 12:i4 r5 t7|Sageford:5 8 13:g9 r7 t1|Stockpot:3 7 11:n5 r3 t3|Bell Bottom:8 10 12:a1 i9 s4|Puncture Fen:8 11 13:a2 g5 r7|Ringstead:6 9 12:i2 n9 s2
245 creations|Home:1 2 4 5:|Market Relish:0 3 4:i6 o7 t9|Bell Bottom:0 5 6:i8 o6 r5|Little Dicing:1 4 7 10:e8 i9 o9|Tearby:0 1 3 5:n2 r4 t1|Leek St Mary:0 2 4 6 8 9:n8 s8 t3|Nether Pickle:2 5 13:a7 i5 r8|Stockpot:3 10 11:i5 s4 t7|Bulbridge:5 9 12:c8 e5 i6|Tripe Hollow:5 8 13:c2 o4 r2|Chive End:3 7 11:e3 n4 s4|Old Chutney:7 10 12:n4 s2 t7|Much Weeping:8 11 13:a8 c8 o6|Sizzlewick:6 9 12:c9 e4 t1
246 casserole|Home:1 2 5:|Chive End:0 3 4:e1 o9 s4|Stockpot:0 5 6:l8 o9 s2|Long Simmer:1 4 7 10:c8 l9 s8|Much Weeping:1 3 7 8:c6 e3 l5|Puncture Fen:0 2 9:e1 o6 s6|Great Wobble:2 9 13:c9 e3 s1|Shallot Cross:3 4 8 10 11:e7 l7 r4|Little Dicing:4 7 9:c8 e4 r2|Nether Pickle:5 6 8 12 13:e4 r2 s1|Bulbridge:3 7 11:c9 l7 r5|Peel Green:7 10 12:c1 e8 r8|Old Chutney:9 11 13:c5 e6 s1|Sizzlewick:6 9 12:e1 l6 r5
247 spreading|Home:1 2 5:|Upper Crust:0 3 4:d8 g5 n2|Market Relish:0 5 6:n5 p2 s8|Stockpot:1 4 10:g8 n7 p3|Bulbridge:1 3 7 8:g7 n7 r6|Much Weeping:0 2 6:d5 i4 r2|Saddlesore:2 5 9 13:p3 r8 s1|Sizzlewick:4 8 10 11:e9 g5 r9|Spoke Poges:4 7 9 11 12:d9 e4 r6|Ramsons:6 8 13:a9 d9 e5|Tripe Hollow:3 7 11:d7 r5 s1|Great Wobble:7 8 10 12:d1 i1 p2|Nether Pickle:8 11 13:a8 d4 r6|Long Simmer:6 9 12:d6 e5 i6
248 chandlers|Home:1 2 4:|Tearby:0 3 4:c1 h8 s8|Spoke Poges:0 5 6:d7 h4 s7|Peel Green:1 4 7 10:d9 n6 s6|Bell Bottom:0 1 3 7 8:c7 d9 h6|Bulbridge:2 6 8 9:c7 e3 l5|Sizzlewick:2 5 13:d6 h9 s6|Upper Crust:3 4 8 10:d8 n9 r1|Chive End:4 5 7 11:a8 l3 r3|Puncture Fen:5 12 13:e7 h4 n7|Stockpot:3 7 11:d1 e8 h2|Market Relish:8 10 12:e4 n9 r3|Shallot Cross:9 11 13:e9 l5 n9|Sageford:6 9 12:h1 r8 s8
249 clarinets|Home:1 2 4 5:|Upper Crust:0 3 4:c5 n3 s9|Much Weeping:0 5 6:r4 s6 t4|Long Simmer:1 4 10:c3 e9 l3|Scallion Moor:0 1 3 8:c1 r1 s8|Market Relish:0 2 8:l1 n4 t7|Broth Abbas:2 9 13:e6 r7 s7|Ramsons:8 10 11:a3 c4 e8|Leek St Mary:4 5 7 9 11 12:i4 n4 r3|Nether Pickle:6 8 13:c8 i1 t9|Peel Green:3 7 11:c3 e7 t9|Tripe Hollow:7 8 10 12:i4 l2 t6|Ringstead:8 11 13:c5 i9 t3|Chive End:6 9 12:e8 l8 n1
250 pedalling|Home:1 2 4 5:|Tearby:0 3 4:d6 e3 l2|Broth Abbas:0 5 6:d4 l9 n6|Puncture Fen:1 4 7 10:d4 g2 p6|Sizzlewick:0 1 3 7:l4 n5 p9|Nether Pickle:0 2 9:l5 n9 p2|Saddlesore:2 9 13:e2 g4 l1|Much Weeping:3 4 10 11:d5 g2 l3|Leek St Mary:9 11 12:a4 e3 p2|Scallion Moor:5 6 8 13:d4 g6 l9|Market Relish:3 7 11:d8 g1 p5|Great Wobble:7 8 10 12:a4 e5 p1|Little Dicing:8 11 13:g3 i1 l8|Stockpot:6 9 12:a2 e6 g5
251 shortages|Home:1 2 4 5:|Ramsons:0 3 4:h7 s8 t5|Little Dicing:0 5 6:e1 h1 s8|Tearby:1 4 10:h6 s2 t7|Shallot Cross:0 1 3 7 8:e1 h3 s1|Great Wobble:0 2 6 9:e7 o4 s5|Tripe Hollow:2 5 13:a9 h5 o4|Scallion Moor:4 10 11:e3 o9 r7|Old Chutney:4 9 11 12:e7 s3 t6|Nether Pickle:5 8 13:e8 g7 r3|Stockpot:3 7 11:a4 o8 s4|Ringstead:7 8 10 12:g7 r6 t7|Market Relish:8 11 13:g7 r5 s4|Peel Green:6 9 12:g7 r8 t9
252 roadsides|Home:1 2 4:|Market Relish:0 3 4:d3 o5 s2|Chive End:0 5 6:d1 r4 s1|Upper Crust:1 7 10:e3 i8 s2|Gravy Hill:0 1 5 7 8:d5 i7 s6|Leek St Mary:2 4 9:a8 i4 r5|Broth Abbas:2 9 13:d9 i4 s3|Shallot Cross:3 4 10:d7 e4 r9|Nether Pickle:4 9 11 12:d6 e5 s6|Much Weeping:5 6 8 12 13:d1 e2 o9|Freewheel:3 7 11:e5 r5 s3|Stockpot:8 10 12:d7 i6 o4|Old Chutney:8 9 11 13:d5 o2 r9|Tearby:6 9 12:a3 i7 r5
253 gradients|Home:1 2 5:|Puncture Fen:0 3 4:a5 s1 t8|Leek St Mary:0 5 6:d2 i2 t9|Chive End:1 4 10:e9 g5 t3|Freewheel:1 3 7 8:d1 e7 g7|Bell Bottom:0 2 6 9:i4 n5 t3|Long Simmer:2 5 9 13:g7 r9 s4|Little Dicing:4 8 10:r9 s6 t4|Stockpot:4 7 9 11 12:g6 i6 n1|Sageford:5 6 8 13:d3 n3 r4|Broth Abbas:3 7 11:e9 r9 s5|Gravy Hill:8 10 12:d5 e9 i7|Market Relish:8 11 13:n9 r3 t9|Ramsons:6 9 12:d9 e3 i5
254 merchants|Home:1 2 4 5:|Tripe Hollow:0 3 4:c5 m7 s2|Market Relish:0 5 6:h8 m2 s9|Upper Crust:1 7 10:c5 r6 t2|Spoke Poges:0 1 5 7:m6 n8 s1|Stockpot:0 2 4 8:m4 n2 t7|Bulbridge:2 9 13:c7 n3 s5|Sageford:3 4 8 10:e4 r5 t4|Nether Pickle:5 7 9 11 12:e5 h2 n6|Peel Green:6 8 13:a6 c6 r4|Ringstead:3 7 11:h3 n8 r6|Puncture Fen:8 10 12:c7 e1 t7|Sizzlewick:8 11 13:c5 e7 h8|Ramsons:6 9 12:e2 h9 r6
255 streaming|Home:1 2 4 5:|Puncture Fen:0 3 4:r5 s8 t1|Nether Pickle:0 5 6:g1 m6 t3|Spoke Poges:1 4 10:i2 n5 r4|Leek St Mary:0 1 3 5 7 8:m9 s7 t6|Peel Green:0 2 4 6 8:m7 n3 r9|Ringstead:2 5 9 13:i5 m4 s5|Little Dicing:4 10 11:e2 g6 i1|Long Simmer:4 5 11:a4 e4 g7|Market Relish:6 12 13:g8 m5 r5|Ramsons:3 7 11:e9 r9 s9|Sizzlewick:7 8 10 12:n5 r6 t6|Stockpot:9 11 13:a7 e6 n2|Gravy Hill:6 9 12:g4 m5 s4
256 coastline|Home:1 2 5:|Bell Bottom:0 3 4:c1 l3 n5|Freewheel:0 5 6:c6 i4 n5|Puncture Fen:1 4 10:l8 o8 s8|Great Wobble:1 3 5 7 8:a3 e3 t2|Old Chutney:0 2 4 6 8 9:e5 n6 s6|Upper Crust:2 5 13:l2 o6 t2|Stockpot:4 10 11:a6 e1 t6|Saddlesore:4 5 11 12:c4 e6 s5|Leek St Mary:5 12 13:a1 e2 o9|Market Relish:3 7 11:a5 i5 l6|Sizzlewick:7 8 10:e4 i7 n4|Tearby:8 9 13:e7 s9 t9|Peel Green:6 9 12:c7 e9 t4
257 plastered|Home:1 2 5:|Nether Pickle:0 3 4:l5 p1 t1|Long Simmer:0 5 6:e2 s7 t5|Upper Crust:1 7 10:d8 s4 t3|Leek St Mary:1 7 8:a5 d9 e8|Bell Bottom:0 2 6 8:a1 s9 t4|Bulbridge:2 5 9 13:e5 l7 r8|Market Relish:3 4 8 10 11:p5 s5 t2|Freewheel:4 5 7 9 12:d1 e5 r2|Sageford:6 8 13:e2 l4 s8|Great Wobble:3 7 11:d1 l3 p2|Broth Abbas:7 10 12:d4 e3 t1|Much Weeping:8 11 13:e8 p7 r6|Ramsons:6 9 12:d5 e8 t4
258 garnished|Home:1 2 5:|Scallion Moor:0 3 4:d3 h3 n1|Long Simmer:0 5 6:h2 i8 s4|Great Wobble:1 4 10:d3 i8 r6|Chive End:1 3 5 7:e6 h6 i1|Saddlesore:0 2 4 6 8 9:h4 r9 s6|Sizzlewick:2 5 13:d1 g1 r8|Sageford:4 8 10 11:n2 r3 s8|Market Relish:5 7 9:d3 e1 n7|Stockpot:5 8 12 13:d6 g4 n8|Gravy Hill:3 7 11:a7 g4 n4|Ramsons:7 10 12:a6 d9 g6|Tripe Hollow:9 11 13:e8 h5 r3|Spoke Poges:6 9 12:a9 h9 i5
259 carthorse|Home:1 2 5:|Little Dicing:0 3 4:h4 o2 t9|Upper Crust:0 5 6:e8 h1 r3|Market Relish:1 4 7 10:a9 c3 r4|Ramsons:1 3 7:h7 r9 s5|Long Simmer:0 2 6 8 9:o2 r5 s2|Tripe Hollow:2 5 13:a9 c3 r6|Shallot Cross:3 4 8 10:a3 e8 t4|Stockpot:5 7 9 11:c8 r8 s2|Chive End:5 8 12 13:a6 e4 r3|Nether Pickle:3 7 11:c7 h7 r4|Sizzlewick:8 10 12:h4 r8 t6|Sageford:9 11 13:a9 r2 s9|Leek St Mary:6 9 12:h7 r3 t2
260 particles|Home:1 2 5:|Sageford:0 3 4:l2 p5 t5|Bell Bottom:0 5 6:e1 p7 s3|Market Relish:1 4 7 10:a5 p2 t5|Sizzlewick:1 3 5 8:c8 r7 s7|Saddlesore:0 2 4 6:i4 s1 t1|Little Dicing:2 5 13:i5 l1 p2|Gravy Hill:3 8 10 11:e3 l5 r7|Ringstead:4 7 9 11 12:c8 i9 l4|Much Weeping:8 12 13:c4 r2 s9|Bulbridge:3 7 11:l3 r3 s4|Nether Pickle:7 8 10:e3 l2 p1|Long Simmer:8 9 13:e2 l1 r9|Old Chutney:6 9 12:c5 i1 l3
261 tradesmen|Home:1 2 5:|Saddlesore:0 3 4:m8 n4 s2|Old Chutney:0 5 6:n8 s3 t3|Puncture Fen:1 7 10:d5 e1 r3|Sizzlewick:1 5 7:e7 m9 r4|Stockpot:0 2 4 8 9:d3 m3 t8|Tripe Hollow:2 9 13:d1 r3 t2|Broth Abbas:3 4 8 10 11:d6 m3 s4|Sageford:5 7 11 12:e7 r7 s8|Peel Green:5 6 12 13:d2 s9 t5|Leek St Mary:3 7 11:e9 n6 t4|Little Dicing:7 8 10:e2 r2 t5|Gravy Hill:8 9 13:d7 e2 r3|Market Relish:6 9 12:d5 e8 r1
262 startling|Home:1 2 5:|Great Wobble:0 3 4:l4 n9 t3|Bulbridge:0 5 6:g7 n2 t6|Tearby:1 4 10:g9 l3 r6|Spoke Poges:1 3 5 7 8:l9 r1 s5|Freewheel:0 2 4 8 9:g6 n2 t5|Stockpot:2 9 13:g5 l9 t8|Ringstead:4 8 10 11:i1 s6 t5|Shallot Cross:4 5 7:a7 i6 s2|Peel Green:5 6 12 13:l7 r4 t5|Long Simmer:3 7 11:g1 r8 t6|Nether Pickle:7 10 12:a8 n3 s9|Gravy Hill:9 11 13:a7 l6 t7|Leek St Mary:6 9 12:n9 s6 t6
263 creations|Home:1 2 4 5:|Stockpot:0 3 4:i6 n6 o7|Gravy Hill:0 5 6:n9 r5 s1|Leek St Mary:1 4 7 10:a2 c9 t4|Old Chutney:0 1 3 8:a8 e5 s9|Ramsons:0 2 8 9:a3 e3 n5|Upper Crust:2 9 13:i3 s1 t4|Scallion Moor:3 8 10:r4 s8 t7|Ringstead:4 5 7 11 12:c5 n9 r5|Shallot Cross:5 6 13:a2 n9 t2|Puncture Fen:3 7 11:c9 e5 s9|Little Dicing:8 10 12:a3 e9 s5|Saddlesore:8 11 13:a2 o9 r3|Market Relish:6 9 12:c1 e8 s6
264 casserole|Home:1 2 5:|Gravy Hill:0 3 4:c2 o3 s2|Tearby:0 5 6:c3 o5 s9|Spoke Poges:1 4 7 10:c4 e1 l9|Ringstead:1 3 8:c9 l3 s1|Tripe Hollow:0 2 6 9:c2 o5 s8|Stockpot:2 5 9 13:e2 l6 r1|Sizzlewick:3 10 11:e2 r8 s7|Old Chutney:4 9 11 12:e6 r5 s4|Ramsons:5 6 8 13:e1 l5 r5|Upper Crust:3 7 11:e2 r4 s9|Chive End:7 8 10 12:c2 l3 r2|Scallion Moor:8 11 13:c5 e6 s5|Much Weeping:6 9 12:e6 l8 r8
265 spreading|Home:1 2 4 5:|Puncture Fen:0 3 4:e8 n7 p1|Long Simmer:0 5 6:d9 g5 s1|Peel Green:1 4 10:a6 g1 i3|Sizzlewick:0 1 3 5 7 8:g4 r1 s9|Gravy Hill:0 2 4 6:d6 p1 s9|Tripe Hollow:2 5 13:d3 e3 p7|Broth Abbas:4 10 11:i2 n7 r2|Shallot Cross:4 9 12:a2 g7 p4|Sageford:8 12 13:a6 e5 s6|Freewheel:3 7 11:d7 p2 r3|Stockpot:7 10 12:e8 g2 r6|Bell Bottom:8 9 11 13:e9 n2 p8|Saddlesore:6 9 12:a9 e2 r8
266 chandlers|Home:1 2 5:|Stockpot:0 3 4:a2 c4 d7|Bulbridge:0 5 6:c4 d2 n5|Leek St Mary:1 4 10:d5 l4 n7|Gravy Hill:1 3 8:d6 h1 l5|Puncture Fen:0 2 9:c9 d5 s5|Sizzlewick:2 9 13:c1 l4 n1|Tearby:8 10 11:e4 h8 n3|Sageford:4 7 9 11 12:h5 r9 s3|Market Relish:5 6 8 12 13:c8 r9 s3|Tripe Hollow:3 7 11:l5 n5 r3|Ramsons:7 8 10 12:e7 h5 n3|Ringstead:8 9 11 13:e1 h8 n6|Peel Green:6 9 12:e6 h4 r5
267 clarinets|Home:1 2 4 5:|Upper Crust:0 3 4:i1 l6 n9|Little Dicing:0 5 6:n3 s1 t4|Ringstead:1 7 10:a6 s3 t5|Tearby:0 1 8:c3 e3 t9|Scallion Moor:0 2 9:c4 s1 t3|Nether Pickle:2 9 13:e8 n6 t6|Old Chutney:3 8 10 11:c8 i8 l9|Saddlesore:4 7 9 11:i1 l1 s2|Much Weeping:5 6 8 12 13:c2 e2 r6|Chive End:3 7 11:l4 r5 s5|Leek St Mary:7 8 10 12:a7 e1 s3|Sizzlewick:9 11 13:l2 n6 r6|Long Simmer:6 9 12:a6 i1 l3
268 pedalling|Home:1 2 5:|Nether Pickle:0 3 4:d1 l8 n3|Great Wobble:0 5 6:l8 n6 p1|Shallot Cross:1 4 7 10:g4 l8 p2|Sizzlewick:1 3 7 8:d8 i8 l7|Market Relish:0 2 6:e3 l5 n4|Little Dicing:2 5 9 13:d5 i7 p8|Peel Green:3 4 10 11:a3 g7 l9|Spoke Poges:4 9 11 12:a7 e8 g8|Tearby:6 8 12 13:e6 g1 p3|Broth Abbas:3 7 11:d8 g8 i9|Freewheel:7 8 10:e2 l4 p3|Puncture Fen:8 9 13:g4 i2 l8|Bell Bottom:6 9 12:e3 l7 n3
269 shortages|Home:1 2 4 5:|Little Dicing:0 3 4:r8 s7 t2|Market Relish:0 5 6:g1 h9 s5|Spoke Poges:1 7 10:a3 g5 h6|Shallot Cross:0 1 5 7 8:h8 o5 s4|Puncture Fen:0 2 4 6 9:e1 r5 s5|Freewheel:2 5 13:a1 g5 o4|Peel Green:3 4 10 11:g7 r3 t2|Sizzlewick:4 9 12:h3 o2 t8|Scallion Moor:5 8 13:e7 o8 r8|Saddlesore:3 7 11:a6 e5 t7|Bulbridge:7 10 12:e4 h2 t3|Long Simmer:8 11 13:e1 o4 t8|Bell Bottom:6 9 12:r7 s4 t9
270 roadsides|Home:1 2 4:|Little Dicing:0 3 4:d8 r5 s4|Bulbridge:0 5 6:d9 r4 s1|Long Simmer:1 4 10:a9 d2 s4|Puncture Fen:0 1 3 5 8:d1 r8 s6|Saddlesore:2 4 8:a1 d4 i5|Leek St Mary:2 9 13:a6 d9 i6|Chive End:8 10 11:d2 i8 r9|Tripe Hollow:4 5 7 11 12:e7 r4 s2|Stockpot:6 12 13:o1 r1 s3|Gravy Hill:3 7 11:d1 i1 o8|Sizzlewick:7 8 10 12:e4 o4 r5|Freewheel:8 9 11 13:e7 i8 s9|Broth Abbas:6 9 12:e4 i9 r8
271 gradients|Home:1 2 5:|Ringstead:0 3 4:i3 n5 s5|Shallot Cross:0 5 6:g5 n1 r3|Saddlesore:1 4 7 10:d8 e2 s3|Gravy Hill:1 3 5 7:d9 g8 t2|Little Dicing:0 2 4 8:n4 s5 t2|Much Weeping:2 9 13:d5 g5 s5|Spoke Poges:3 4 8 10 11:a4 n2 r6|Nether Pickle:5 7 9:d6 r3 t9|Broth Abbas:6 8 12 13:e5 i2 t2|Old Chutney:3 7 11:a2 e6 r6|Scallion Moor:7 10 12:a8 e6 g2|Long Simmer:9 11 13:a3 e2 g6|Bell Bottom:6 9 12:a2 g4 r6
272 merchants|Home:1 2 4 5:|Shallot Cross:0 3 4:a8 c1 m7|Puncture Fen:0 5 6:h1 m9 s3|Tearby:1 4 10:h5 n9 t2|Market Relish:0 1 3 5 8:c7 h3 n5|Stockpot:0 2 4 6 9:n2 s6 t3|Old Chutney:2 5 13:c1 e5 t1|Ramsons:8 10 11:a9 n2 s2|Ringstead:4 7 11 12:c7 r4 s1|Gravy Hill:5 12 13:e6 h1 r2|Saddlesore:3 7 11:h2 m4 s2|Leek St Mary:7 8 10:e7 m1 n1|Bulbridge:8 9 13:e9 m1 r1|Freewheel:6 9 12:e6 h8 n3
273 streaming|Home:1 2 5:|Nether Pickle:0 3 4:n3 r5 t7|Stockpot:0 5 6:g4 i6 t4|Tearby:1 4 10:e4 g6 r3|Broth Abbas:1 3 8:e7 g1 m7|Much Weeping:0 2 6 9:e8 n9 t4|Ramsons:2 5 9 13:e2 r6 s5|Scallion Moor:8 10 11:a6 s4 t2|Freewheel:4 7 9 12:i8 m2 s4|Gravy Hill:5 6 8 12 13:m5 n1 r3|Market Relish:3 7 11:a6 e8 r6|Old Chutney:7 10 12:a7 i1 s7|Little Dicing:8 9 11 13:g6 i9 s3|Spoke Poges:6 9 12:a1 g3 i1
274 coastline|Home:1 2 4:|Bell Bottom:0 3 4:c3 n2 s9|Tripe Hollow:0 5 6:c4 l7 t9|Nether Pickle:1 7 10:a4 o2 s5|Peel Green:0 1 5 7 8:l7 n6 s4|Gravy Hill:2 4 6 9:e1 l1 o1|Broth Abbas:2 5 13:a1 e3 s2|Long Simmer:3 4 10 11:a2 n9 s5|Ramsons:4 9 12:e2 l8 t9|Great Wobble:5 8 12 13:a1 e7 l7|Saddlesore:3 7 11:l5 o1 s7|Shallot Cross:7 10 12:c4 i7 s7|Spoke Poges:8 9 11 13:c3 e3 l9|Bulbridge:6 9 12:i5 o6 t5
275 plastered|Home:1 2 4:|Peel Green:0 3 4:l6 r9 s9|Much Weeping:0 5 6:d2 l1 t3|Scallion Moor:1 7 10:e6 s1 t2|Shallot Cross:0 1 5 8:e4 p9 s2|Ramsons:2 4 8:e8 p1 r8|Sageford:2 9 13:e9 p7 s9|Chive End:3 8 10 11:d3 l2 t1|Sizzlewick:4 5 7 9 11:d1 e4 l4|Spoke Poges:6 8 12 13:e3 p7 r7|Market Relish:3 7 11:e7 p7 r1|Ringstead:7 8 10 12:e5 l2 s8|Old Chutney:9 11 13:a4 p9 r8|Gravy Hill:6 9 12:l6 r7 t3
276 garnished|Home:1 2 5:|Chive End:0 3 4:n4 r2 s7|Ringstead:0 5 6:d7 n2 r1|Tripe Hollow:1 4 10:h2 i3 r4|Bulbridge:1 3 5 7:d8 g6 n2|Peel Green:0 2 4 8:e2 i6 s5|Leek St Mary:2 9 13:e4 i5 s7|Nether Pickle:4 8 10 11:e8 g7 r8|Sizzlewick:5 7 9 11 12:d2 g4 r3|Spoke Poges:6 8 12 13:a3 n8 s5|Stockpot:3 7 11:a4 e5 h9|Tearby:7 8 10:h3 i3 n5|Scallion Moor:8 9 13:e7 g3 h3|Upper Crust:6 9 12:d1 h2 n5
277 carthorse|Home:1 2 5:|Upper Crust:0 3 4:h5 o7 s1|Leek St Mary:0 5 6:a4 h5 s8|Stockpot:1 4 7 10:r7 s6 t1|Spoke Poges:1 3 7 8:a1 e3 r4|Peel Green:0 2 6 8:a3 r4 t5|Ramsons:2 5 13:e2 h9 t1|Little Dicing:3 4 10 11:c8 o8 r1|Bell Bottom:4 5 9 11:e4 o1 r7|Broth Abbas:8 12 13:c1 e9 o9|Sizzlewick:3 7 11:c7 s3 t8|Much Weeping:7 8 10 12:c4 r7 s2|Old Chutney:9 11 13:h6 r3 t8|Chive End:6 9 12:e6 o3 r2
278 particles|Home:1 2 5:|Stockpot:0 3 4:p5 s3 t2|Sizzlewick:0 5 6:p7 s8 t6|Saddlesore:1 4 10:c8 l4 r3|Tripe Hollow:1 3 5 7 8:p7 r5 t5|Little Dicing:0 2 4 6:i4 s2 t5|Much Weeping:2 5 9 13:e5 p8 s1|Chive End:4 8 10 11:a6 i1 l7|Leek St Mary:4 7 11 12:c1 e1 r7|Shallot Cross:6 12 13:c4 r9 s8|Scallion Moor:3 7 11:a3 e3 t6|Ramsons:7 8 10:a9 l5 t6|Broth Abbas:8 9 13:e6 l2 r5|Peel Green:6 9 12:i6 l7 s6
279 tradesmen|Home:1 2 4 5:|Bulbridge:0 3 4:m6 n8 r3|Spoke Poges:0 5 6:d2 n6 s7|Chive End:1 4 10:e1 m9 r5|Long Simmer:0 1 3 5 7 8:e2 n7 t7|Sageford:0 2 4 8:e4 s2 t5|Much Weeping:2 9 13:e2 m6 n6|Bell Bottom:4 8 10:d5 e6 m6|Tearby:4 5 7 11:d7 e5 r2|Old Chutney:6 12 13:r2 s4 t4|Tripe Hollow:3 7 11:d5 m5 t1|Nether Pickle:8 10 12:d3 m6 s6|Peel Green:9 11 13:e1 m4 n7|Stockpot:6 9 12:d8 e4 r4
280 startling|Home:1 2 4:|Ringstead:0 3 4:l1 s2 t3|Sizzlewick:0 5 6:n8 s4 t3|Stockpot:1 4 7 10:g8 i1 s5|Great Wobble:0 1 3 7:a2 r2 t2|Broth Abbas:2 8 9:l9 r4 t8|Saddlesore:2 9 13:a8 n6 s1|Long Simmer:3 4 10 11:a6 l3 s9|Nether Pickle:5 9 11 12:a2 l1 n3|Freewheel:5 6 8 12 13:g4 l5 s1|Ramsons:3 7 11:a3 g6 r3|Old Chutney:7 8 10:g1 n2 t6|Tearby:8 9 13:a1 i3 s4|Market Relish:6 9 12:l4 s5 t4
281 creations|Home:1 2 4 5:|Tearby:0 3 4:e8 r4 s6|Peel Green:0 5 6:e8 o4 t8|Saddlesore:1 7 10:a3 i3 n2|Market Relish:0 1 5 7:n1 r5 s6|Nether Pickle:0 2 4 8:o7 r4 s3|Old Chutney:2 9 13:e5 i3 o3|Scallion Moor:3 4 8 10:a2 s9 t7|Chive End:5 7 9 11 12:c8 i3 t9|Broth Abbas:6 8 13:c2 n2 t5|Bell Bottom:3 7 11:e8 i1 r5|Ringstead:8 10 12:a9 c6 e8|Great Wobble:8 11 13:c1 i6 r5|Spoke Poges:6 9 12:c3 n4 s7
282 casserole|Home:1 2 4:|Chive End:0 3 4:c7 o5 s3|Nether Pickle:0 5 6:c6 o8 s8|Puncture Fen:1 7 10:c5 l2 s6|Bell Bottom:0 1 5 8:c1 o4 s9|Sizzlewick:2 4 6 9:c4 e1 s5|Old Chutney:2 5 13:c2 e8 s9|Stockpot:3 8 10:e7 r4 s9|Spoke Poges:4 7 9 11 12:c3 l3 r3|Broth Abbas:5 8 12 13:c5 e4 r6|Ringstead:3 7 11:e7 l8 s1|Ramsons:8 10 12:e8 l1 s3|Sageford:8 9 11 13:c3 e5 r3|Gravy Hill:6 9 12:c5 l5 r9
283 spreading|Home:1 2 4:|Old Chutney:0 3 4:g7 p1 s7|Tearby:0 5 6:g5 n7 s8|Saddlesore:1 7 10:d8 i5 p9|Ramsons:0 1 5 8:p1 r8 s3|Broth Abbas:2 4 8 9:d2 e9 r3|Sageford:2 9 13:g2 n2 p7|Market Relish:3 10 11:d7 i1 n6|Puncture Fen:4 5 9 11 12:d2 n6 r6|Little Dicing:5 6 8 12 13:a9 e2 n8|Chive End:3 7 11:g4 p8 r2|Spoke Poges:7 8 10:i9 n3 r4|Much Weeping:8 9 13:a7 g8 i5|Freewheel:6 9 12:e7 i5 s3
284 chandlers|Home:1 2 5:|Broth Abbas:0 3 4:c8 n1 s4|Chive End:0 5 6:d5 h6 l2|Shallot Cross:1 4 10:c1 n8 s2|Peel Green:1 3 7:c4 n3 r8|Spoke Poges:0 2 6 9:d3 h5 s9|Upper Crust:2 5 9 13:l8 n4 r6|Bulbridge:4 8 10 11:h3 l7 n4|Puncture Fen:7 9 12:e1 l4 n8|Tearby:5 6 8 12 13:e5 n6 r4|Scallion Moor:3 7 11:h1 l3 r1|Much Weeping:7 10 12:d7 h7 n3|Long Simmer:8 9 11 13:c2 e4 l8|Bell Bottom:6 9 12:d6 l9 r6
285 clarinets|Home:1 2 4:|Bell Bottom:0 3 4:c3 i6 s4|Broth Abbas:0 5 6:c7 n4 t9|Great Wobble:1 7 10:i7 n4 t7|Saddlesore:0 1 5:e4 l1 s2|Long Simmer:2 4 6 8:l2 n5 r2|Leek St Mary:2 5 9 13:e9 n7 r8|Ramsons:3 8 10 11:c6 e1 s8|Stockpot:5 7 9 12:a7 e2 l3|Spoke Poges:6 8 12 13:n3 s6 t2|Nether Pickle:3 7 11:i9 r3 s2|Sageford:7 10 12:i5 l1 r4|Peel Green:8 9 11 13:i8 r3 t2|Little Dicing:6 9 12:a4 l5 n5
286 pedalling|Home:1 2 5:|Upper Crust:0 3 4:i8 l1 n6|Leek St Mary:0 5 6:e2 l6 n5|Tripe Hollow:1 7 10:d5 l5 p3|Gravy Hill:1 7 8:e9 g1 l6|Sageford:0 2 6 8 9:d6 l2 p5|Old Chutney:2 5 13:d8 i1 l6|Scallion Moor:3 4 8 10 11:e4 g1 p6|Sizzlewick:4 5 7 9:a5 d2 p2|Chive End:5 8 12 13:e5 l9 p3|Saddlesore:3 7 11:a9 g7 i4|Puncture Fen:7 10 12:e6 g2 n1|Market Relish:9 11 13:a2 g6 n4|Freewheel:6 9 12:e6 g3 l5
287 shortages|Home:1 2 4:|Much Weeping:0 3 4:h2 r3 s2|Shallot Cross:0 5 6:h6 s9 t8|Puncture Fen:1 4 10:e4 g3 s1|Peel Green:0 1 3 5 7 8:e4 r9 s3|Spoke Poges:2 4 6 9:g6 h5 s2|Stockpot:2 5 13:g3 o9 s3|Gravy Hill:4 10 11:e3 r3 t7|Leek St Mary:4 9 12:a9 g6 r3|Market Relish:5 8 12 13:e3 g9 t9|Great Wobble:3 7 11:o3 s9 t7|Little Dicing:7 10 12:h7 r8 t8|Tearby:8 9 11 13:h3 r8 t6|Freewheel:6 9 12:o4 r9 t9
288 roadsides|Home:1 2 4 5:|Saddlesore:0 3 4:d7 r7 s6|Tearby:0 5 6:d8 r1 s8|Leek St Mary:1 7 10:a6 d9 o6|Broth Abbas:0 1 5:d9 o2 s1|Ramsons:0 2 4 8 9:d8 e9 s1|Sizzlewick:2 9 13:i1 r8 s8|Puncture Fen:3 8 10 11:d3 i8 r3|Little Dicing:5 7 9:d4 o1 s2|Chive End:5 6 8 12 13:d8 e5 s1|Gravy Hill:3 7 11:e3 r7 s4|Sageford:7 10 12:a2 i7 s9|Tripe Hollow:9 11 13:e5 i3 r8|Bulbridge:6 9 12:e2 o2 r5
289 gradients|Home:1 2 4 5:|Old Chutney:0 3 4:e7 s6 t7|Shallot Cross:0 5 6:d8 g2 n7|Saddlesore:1 7 10:d9 e7 s4|Tearby:0 1 7:n9 r9 t6|Sizzlewick:0 2 6 8 9:g7 i5 r2|Long Simmer:2 5 9 13:d3 n4 s5|Upper Crust:3 4 10 11:a3 e6 g2|Great Wobble:5 11 12:e2 i4 s9|Broth Abbas:5 6 13:d9 n7 r6|Freewheel:3 7 11:r9 s9 t4|Ramsons:7 8 10 12:a5 d7 n4|Puncture Fen:8 11 13:g4 s6 t6|Chive End:6 9 12:a1 g3 n8
290 merchants|Home:1 2 4:|Leek St Mary:0 3 4:h5 m5 s9|Spoke Poges:0 5 6:m9 n3 s2|Bell Bottom:1 4 7 10:c9 n5 t9|Much Weeping:0 1 3 5 7 8:c4 m4 s4|Stockpot:2 4 8:e3 n3 t2|Shallot Cross:2 9 13:e8 n6 r3|Freewheel:3 4 8 10 11:h9 n5 r6|Little Dicing:4 5 7:c7 h1 t3|Sizzlewick:6 12 13:e7 h6 t7|Peel Green:3 7 11:a6 h7 r5|Upper Crust:7 10 12:c4 e1 r4|Broth Abbas:9 11 13:e1 h2 t5|Gravy Hill:6 9 12:c4 s1 t6
291 streaming|Home:1 2 5:|Tearby:0 3 4:e7 i1 n1|Bulbridge:0 5 6:e8 n7 r4|Long Simmer:1 7 10:g3 m9 r1|Old Chutney:1 5 7:a2 i4 s6|Leek St Mary:0 2 4 6 8 9:n1 s7 t1|Freewheel:2 5 13:a4 n9 r5|Much Weeping:3 4 10 11:g5 r9 t9|Saddlesore:5 9 11 12:e7 m7 r2|Little Dicing:5 8 13:a9 e5 m6|Great Wobble:3 7 11:m2 s8 t9|Ramsons:7 8 10 12:e7 g5 t4|Nether Pickle:8 11 13:a1 i1 s9|Upper Crust:6 9 12:g8 m3 t2
292 coastline|Home:1 2 5:|Much Weeping:0 3 4:c5 i9 n8|Sageford:0 5 6:c1 o8 t9|Great Wobble:1 7 10:o5 s5 t1|Sizzlewick:1 7 8:e7 l6 s3|Old Chutney:0 2 6 8 9:c5 n2 t3|Shallot Cross:2 5 9 13:a5 e4 o8|Market Relish:3 4 10 11:n5 o6 t5|Nether Pickle:4 5 12:e3 l3 t9|Scallion Moor:5 6 12 13:a2 l5 n3|Tearby:3 7 11:i8 o8 s4|Gravy Hill:7 10 12:a4 e4 i8|Freewheel:8 9 11 13:l9 n7 s4|Long Simmer:6 9 12:l3 s1 t6
293 plastered|Home:1 2 5:|Upper Crust:0 3 4:p2 s9 t9|Bulbridge:0 5 6:e3 l1 t6|Old Chutney:1 4 10:a7 d6 t4|Sizzlewick:1 3 7 8:e8 p9 s3|Puncture Fen:0 2 6 9:r2 s3 t2|Tripe Hollow:2 5 9 13:a1 e5 t8|Broth Abbas:4 8 10 11:l6 r6 t1|Tearby:4 7 11:d1 p8 r3|Long Simmer:5 6 12 13:e6 r8 t2|Chive End:3 7 11:d9 e1 p5|Little Dicing:7 8 10 12:e1 l4 s1|Nether Pickle:9 11 13:d7 l7 p1|Bell Bottom:6 9 12:e6 l9 r1
294 garnished|Home:1 2 4:|Market Relish:0 3 4:a8 d6 h7|Little Dicing:0 5 6:d9 r5 s4|Ramsons:1 7 10:d5 e2 g1|Stockpot:0 1 5:h8 n7 s9|Nether Pickle:2 4 6 8 9:e9 r2 s2|Old Chutney:2 5 9 13:g6 i2 n8|Ringstead:3 8 10 11:e5 h8 n4|Spoke Poges:5 7 12:a3 e6 i4|Much Weeping:5 6 12 13:g7 i7 s1|Tripe Hollow:3 7 11:d4 e8 h4|Scallion Moor:7 10 12:g4 n5 r8|Peel Green:8 9 11 13:g7 i7 s1|Gravy Hill:6 9 12:a1 n3 r3
295 carthorse|Home:1 2 4:|Saddlesore:0 3 4:h5 o5 r4|Stockpot:0 5 6:o4 s9 t6|Sizzlewick:1 7 10:a6 r1 s5|Little Dicing:0 1 5 7 8:h9 s2 t4|Market Relish:2 4 6:c7 o3 r7|Puncture Fen:2 5 9 13:e7 h6 r4|Broth Abbas:3 4 10 11:c5 h2 t8|Spoke Poges:4 9 12:e9 r3 t6|Scallion Moor:6 8 12 13:r5 s2 t9|Shallot Cross:3 7 11:h9 o3 r7|Tripe Hollow:7 10 12:c3 r4 s7|Nether Pickle:8 9 11 13:c1 e3 r4|Peel Green:6 9 12:e4 o6 r1
296 particles|Home:1 2 4:|Upper Crust:0 3 4:p5 r8 t4|Ringstead:0 5 6:p9 s7 t2|Spoke Poges:1 4 10:e2 s1 t4|Nether Pickle:0 1 3 5 7 8:c7 s8 t1|Old Chutney:2 4 9:e7 l8 s2|Bell Bottom:2 9 13:a1 s9 t7|Chive End:4 10 11:p9 r1 t1|Long Simmer:4 9 11 12:e5 i7 r3|Leek St Mary:5 6 8 13:c8 e3 l4|Gravy Hill:3 7 11:c8 l5 p8|Peel Green:7 8 10 12:l4 p7 r5|Shallot Cross:8 11 13:a2 i6 r9|Saddlesore:6 9 12:a1 c7 s6
297 tradesmen|Home:1 2 5:|Ramsons:0 3 4:n3 s5 t1|Peel Green:0 5 6:d2 n5 t1|Gravy Hill:1 4 10:d4 e3 m2|Market Relish:1 3 5 7 8:d9 e2 r7|Leek St Mary:0 2 4 9:m6 n8 s9|Spoke Poges:2 9 13:m5 n8 r5|Bulbridge:4 8 10 11:e6 r8 t9|Scallion Moor:4 7 11 12:d1 e6 r8|Upper Crust:5 6 13:d3 e1 t9|Little Dicing:3 7 11:d5 m6 s4|Shallot Cross:7 8 10 12:d7 e1 t2|Sageford:8 11 13:n3 r3 t1|Long Simmer:6 9 12:d6 m2 s9
298 startling|Home:1 2 4:|Tearby:0 3 4:n3 r2 t3|Leek St Mary:0 5 6:l9 s1 t6|Scallion Moor:1 7 10:g8 l7 n1|Chive End:0 1 8:l7 s2 t2|Spoke Poges:2 6 8 9:a6 g6 l9|Puncture Fen:2 5 9 13:g8 i3 r5|Upper Crust:3 10 11:g3 l9 n6|Saddlesore:4 5 9 11:a1 r6 t6|Peel Green:5 6 8 12 13:l6 n1 t2|Market Relish:3 7 11:i4 r8 s1|Freewheel:7 8 10 12:g6 r6 t3|Sizzlewick:9 11 13:i9 n4 s5|Great Wobble:6 9 12:l4 n6 t7
299 creations|Home:1 2 5:|Sageford:0 3 4:o2 s9 t4|Tearby:0 5 6:a1 r9 s1|Ramsons:1 7 10:n3 s3 t1|Much Weeping:1 5 7 8:a5 e5 o3|Scallion Moor:0 2 4 6 8 9:i2 r3 s4|Nether Pickle:2 5 9 13:e9 r6 t2|Broth Abbas:3 4 10:c6 i1 s2|Chive End:4 5 11 12:c3 e1 r9|Great Wobble:5 6 13:i4 r6 t1|Long Simmer:3 7 11:c5 i7 r9|Leek St Mary:8 10 12:c3 n5 s3|Spoke Poges:8 11 13:a9 o8 r6|Gravy Hill:6 9 12:c9 n1 s5
300 casserole|Home:1 2 5:|Saddlesore:0 3 4:c3 o7 s4|Bell Bottom:0 5 6:e3 o7 s3|Stockpot:1 4 10:c4 l5 r6|Ringstead:1 3 5 7:c4 e5 l1|Spoke Poges:0 2 4 9:o1 r8 s4|Upper Crust:2 9 13:e5 l5 s7|Sizzlewick:4 10 11:c8 e6 r7|Market Relish:9 11 12:c3 r9 s4|Shallot Cross:5 6 8 12 13:c7 e3 s4|Broth Abbas:3 7 11:e6 l6 r4|Much Weeping:7 8 10 12:e7 l4 s2|Tripe Hollow:8 9 11 13:e5 l3 s1|Chive End:6 9 12:c7 e1 s4
301 spreading|Home:1 2 4:|Nether Pickle:0 3 4:i4 p7 s1|Saddlesore:0 5 6:d9 p1 s3|Tripe Hollow:1 4 10:d6 g6 s3|Broth Abbas:0 1 3 8:g8 i9 n4|Stockpot:2 6 8:e6 i5 p9|Ringstead:2 5 9 13:e6 g4 s3|Sizzlewick:8 10 11:d5 i8 r3|Old Chutney:4 5 7 9 11 12:e1 g1 n8|Gravy Hill:6 8 12 13:d9 n2 r2|Great Wobble:3 7 11:n5 r9 s3|Scallion Moor:7 8 10:a2 d6 e1|Little Dicing:8 9 13:a8 d6 p9|Bell Bottom:6 9 12:e4 r8 s4
302 chandlers|Home:1 2 5:|Nether Pickle:0 3 4:c3 d5 n8|Peel Green:0 5 6:a9 d9 s6|Old Chutney:1 4 7 10:l9 r1 s3|Stockpot:1 3 5 8:c5 h9 l5|Bulbridge:0 2 4 9:c1 l7 s1|Freewheel:2 9 13:c7 l9 s9|Broth Abbas:3 8 10 11:e1 n5 r5|Sageford:4 7 12:d7 h3 r1|Saddlesore:5 6 12 13:h3 n2 r3|Ringstead:3 7 11:e1 h2 n3|Much Weeping:7 10 12:l7 n2 s1|Long Simmer:8 9 11 13:d8 e3 h1|Tripe Hollow:6 9 12:e5 n2 s3
303 clarinets|Home:1 2 4:|Peel Green:0 3 4:a4 i3 n9|Bulbridge:0 5 6:l8 s7 t1|Bell Bottom:1 4 10:c8 e6 r1|Little Dicing:0 1 3 5 7 8:l3 n4 t7|Broth Abbas:2 4 6 8 9:e6 s2 t6|Saddlesore:2 5 13:n2 r7 s6|Scallion Moor:4 8 10:c2 e3 s7|Puncture Fen:4 5 7 11:c2 n7 r8|Stockpot:5 12 13:c1 e7 n6|Gravy Hill:3 7 11:c4 i6 l8|Old Chutney:8 10 12:c7 i8 t2|Freewheel:9 11 13:e9 r7 t2|Long Simmer:6 9 12:a6 c6 i3
304 pedalling|Home:1 2 4:|Scallion Moor:0 3 4:i3 l1 n5|Long Simmer:0 5 6:i7 l3 n1|Saddlesore:1 4 7 10:g8 l1 p5|Shallot Cross:0 1 3 5 8:g4 n3 p2|Stockpot:2 4 6 8 9:a6 d4 e5|Puncture Fen:2 5 13:d7 e6 p7|Upper Crust:3 8 10:a7 e3 l1|Broth Abbas:4 5 7 11:g4 l4 p2|Much Weeping:5 12 13:a5 e3 g7|Tripe Hollow:3 7 11:a1 g8 i5|Tearby:8 10 12:e2 l7 p5|Bell Bottom:9 11 13:a5 e6 p9|Ramsons:6 9 12:d4 g1 l5
305 shortages|Home:1 2 4 5:|Nether Pickle:0 3 4:a5 h6 s7|Saddlesore:0 5 6:a2 g4 t3|Little Dicing:1 7 10:a9 e8 r7|Shallot Cross:0 1 7 8:g3 o3 s8|Chive End:0 2 6:e2 s4 t5|Peel Green:2 5 13:e3 r4 s2|Sageford:3 4 8 10 11:h5 o6 t2|Market Relish:4 7 9 11 12:h8 o9 t4|Broth Abbas:8 12 13:e4 r2 t7|Ramsons:3 7 11:a7 r6 s1|Leek St Mary:7 8 10:a2 e7 s3|Sizzlewick:8 9 13:g8 h6 o5|Old Chutney:6 9 12:g3 r7 s4
306 roadsides|Home:1 2 4:|Ringstead:0 3 4:d5 o5 s8|Gravy Hill:0 5 6:d6 e6 s6|Much Weeping:1 4 7 10:d2 i8 r7|Sageford:0 1 3:d7 r2 s4|Scallion Moor:2 8 9:d3 e1 r5|Shallot Cross:2 9 13:e6 i8 s4|Ramsons:3 8 10 11:a9 i6 o5|Broth Abbas:5 7 9 11:a2 r5 s5|Little Dicing:5 6 8 12 13:e2 o9 r8|Market Relish:3 7 11:d3 e2 s6|Great Wobble:7 8 10 12:i9 o7 r1|Spoke Poges:9 11 13:d8 i4 s5|Sizzlewick:6 9 12:d3 o8 s8
307 gradients|Home:1 2 5:|Stockpot:0 3 4:g5 r1 s7|Little Dicing:0 5 6:e1 n4 s5|Tripe Hollow:1 4 7 10:d7 s1 t1|Upper Crust:1 3 7 8:g6 i3 t3|Ramsons:0 2 6 9:e2 n7 s8|Chive End:2 5 13:d9 e7 i3|Scallion Moor:3 4 8 10 11:e5 g5 n1|Bulbridge:4 7 9:a4 d7 g9|Gravy Hill:5 8 12 13:e4 g7 r6|Saddlesore:3 7 11:d5 r4 t3|Sageford:7 10 12:e8 n6 t1|Nether Pickle:9 11 13:g4 i3 n2|Peel Green:6 9 12:a4 d3 r6
308 merchants|Home:1 2 5:|Leek St Mary:0 3 4:h8 m7 s9|Upper Crust:0 5 6:h4 m7 s4|Scallion Moor:1 7 10:h5 n4 s2|Broth Abbas:1 5 7 8:c7 e7 t8|Market Relish:0 2 4 6:m1 n6 s1|Bulbridge:2 5 13:h9 n3 s9|Spoke Poges:3 4 8 10:n1 r2 t5|Tripe Hollow:4 7 9 11 12:e6 n3 r4|Bell Bottom:8 12 13:c2 e1 r3|Puncture Fen:3 7 11:e3 n2 t3|Old Chutney:8 10 12:c8 e5 r4|Sageford:8 9 11 13:c3 s1 t1|Ringstead:6 9 12:h4 r7 t5
309 streaming|Home:1 2 4:|Stockpot:0 3 4:r6 s3 t4|Broth Abbas:0 5 6:i5 n6 t4|Scallion Moor:1 4 7 10:e6 i9 n3|Nether Pickle:0 1 3 5 7 8:e7 n6 r4|Bulbridge:2 4 9:g7 i7 s7|Spoke Poges:2 9 13:m7 r6 t2|Gravy Hill:3 4 8 10:e9 r6 s2|Puncture Fen:4 7 11 12:e6 g4 m5|Ramsons:5 6 13:i3 m7 r2|Long Simmer:3 7 11:a7 i8 m4|Bell Bottom:8 10 12:a4 g5 s6|Shallot Cross:8 11 13:m2 n5 t6|Upper Crust:6 9 12:e8 g6 s6
310 coastline|Home:1 2 4:|Market Relish:0 3 4:n3 s5 t3|Great Wobble:0 5 6:c2 e4 l7|Puncture Fen:1 7 10:e2 i3 n3|Stockpot:0 1 5 8:c3 n5 t8|Peel Green:2 4 8:e6 i1 o5|Tearby:2 9 13:e3 i3 s1|Long Simmer:3 8 10 11:l8 n5 t4|Much Weeping:4 5 7 9 11 12:a8 c3 l5|Sizzlewick:6 8 12 13:a3 l7 o4|Shallot Cross:3 7 11:c7 e6 s6|Tripe Hollow:7 8 10:l3 s5 t6|Leek St Mary:8 9 13:i7 l7 s4|Chive End:6 9 12:a7 s1 t2
311 plastered|Home:1 2 5:|Tripe Hollow:0 3 4:d8 p6 s8|Leek St Mary:0 5 6:r4 s1 t7|Ringstead:1 4 10:a5 e3 p3|Much Weeping:1 3 5 7:d6 e7 l3|Tearby:0 2 4 8 9:e5 l1 t2|Sageford:2 9 13:e2 s6 t2|Nether Pickle:4 8 10:a9 d5 l3|Long Simmer:5 7 9 11:e1 p2 t3|Ramsons:5 6 8 12 13:d4 e6 l7|Saddlesore:3 7 11:e1 p1 r4|Bell Bottom:8 10 12:d7 l6 s5|Stockpot:9 11 13:e3 r7 t1|Spoke Poges:6 9 12:d7 e7 p5
312 garnished|Home:1 2 5:|Ramsons:0 3 4:h1 n1 r5|Bulbridge:0 5 6:h4 r3 s8|Sageford:1 4 10:g1 n4 r9|Spoke Poges:1 3 7:i5 r4 s8|Little Dicing:0 2 6 8:h3 n4 s4|Tripe Hollow:2 5 9 13:d9 g7 s8|Nether Pickle:4 8 10 11:a1 d1 e9|Great Wobble:5 7 9 11:a1 d2 e3|Scallion Moor:6 8 12 13:a7 d1 h3|Old Chutney:3 7 11:a5 g8 r9|Upper Crust:7 8 10 12:e6 g4 h3|Peel Green:9 11 13:g6 h8 n3|Broth Abbas:6 9 12:g1 h7 i9
313 carthorse|Home:1 2 4:|Ramsons:0 3 4:a1 r2 t1|Gravy Hill:0 5 6:h9 o1 t3|Great Wobble:1 4 10:c2 e7 s6|Leek St Mary:0 1 3 7 8:h1 s9 t7|Little Dicing:2 6 9:c9 r1 t8|Tripe Hollow:2 5 9 13:a9 c7 s9|Old Chutney:4 8 10:a7 e4 r5|Long Simmer:4 7 9 11 12:c6 e2 r5|Nether Pickle:5 6 8 13:a6 c6 r6|Puncture Fen:3 7 11:e6 o1 r9|Bulbridge:8 10 12:h8 r9 s3|Ringstead:8 11 13:a8 c3 r5|Spoke Poges:6 9 12:o1 r5 s8
314 particles|Home:1 2 4 5:|Much Weeping:0 3 4:i7 p2 s8|Sizzlewick:0 5 6:e1 r4 t2|Nether Pickle:1 4 10:a3 p7 t2|Tearby:0 1 3 5 7:p4 s5 t7|Leek St Mary:0 2 4 6 9:i3 s4 t3|Bulbridge:2 5 13:a4 e7 i4|Long Simmer:4 8 10:l6 p4 r8|Bell Bottom:7 9 11 12:c9 e3 l8|Sageford:5 8 13:e2 r6 s4|Peel Green:3 7 11:c1 i3 t7|Broth Abbas:8 10 12:c9 l8 r4|Puncture Fen:8 11 13:e3 i6 l6|Market Relish:6 9 12:c8 e4 r5
315 tradesmen|Home:1 2 4 5:|Nether Pickle:0 3 4:d8 e1 t6|Bulbridge:0 5 6:d5 e9 s1|Little Dicing:1 7 10:e1 m1 r3|Scallion Moor:0 1 5 8:n7 s8 t5|Stockpot:0 2 4 8 9:e5 n9 s3|Long Simmer:2 9 13:m5 n5 r3|Tearby:3 8 10:d5 e9 r7|Ramsons:4 5 7 11 12:d5 e9 n6|Much Weeping:5 6 13:e7 m1 r5|Puncture Fen:3 7 11:e4 m7 n7|Sageford:8 10 12:e1 m9 r5|Freewheel:8 11 13:d2 e5 n3|Tripe Hollow:6 9 12:d8 e1 s6
316 startling|Home:1 2 4:|Tripe Hollow:0 3 4:l2 n6 t4|Spoke Poges:0 5 6:l1 s7 t4|Saddlesore:1 4 7 10:g2 i4 r5|Much Weeping:0 1 3 5 8:i4 n4 r4|Peel Green:2 4 9:a1 l6 t5|Bell Bottom:2 9 13:r6 s3 t7|Ramsons:3 8 10:g4 s4 t4|Stockpot:4 7 9 11:a7 g8 t8|Leek St Mary:5 6 8 12 13:i5 n5 t6|Freewheel:3 7 11:l2 r9 t8|Upper Crust:8 10 12:g1 s2 t8|Old Chutney:9 11 13:a4 g9 i9|Scallion Moor:6 9 12:i7 n9 t2
317 creations|Home:1 2 4:|Stockpot:0 3 4:a1 n2 o3|Peel Green:0 5 6:n1 o9 s7|Ramsons:1 4 7 10:e4 i7 n6|Great Wobble:0 1 3 7 8:i1 n3 t5|Upper Crust:2 6 9:n9 o3 s2|Spoke Poges:2 5 9 13:a6 c4 r4|Freewheel:3 4 8 10:c1 e4 t8|Scallion Moor:4 7 11:i5 s4 t9|Market Relish:5 6 12 13:c6 e2 t8|Broth Abbas:3 7 11:e8 o5 t9|Chive End:8 10 12:e3 r9 s6|Old Chutney:9 11 13:c9 n9 r9|Saddlesore:6 9 12:c9 e4 t9
318 casserole|Home:1 2 5:|Chive End:0 3 4:a4 o9 s1|Nether Pickle:0 5 6:e7 o1 s7|Freewheel:1 4 10:c5 e6 r9|Broth Abbas:1 3 5 8:c2 l7 s6|Shallot Cross:0 2 4 6 8 9:e4 o5 s3|Sageford:2 5 13:c6 e9 r1|Old Chutney:8 10 11:c4 e4 l7|Ramsons:4 5 7 9:c1 e1 r4|Gravy Hill:5 8 12 13:e9 l4 r9|Bell Bottom:3 7 11:e3 l4 r5|Spoke Poges:7 10 12:l4 r3 s1|Saddlesore:9 11 13:e8 r1 s4|Stockpot:6 9 12:c9 l5 r6
319 spreading|Home:1 2 4:|Little Dicing:0 3 4:d3 n1 p2|Stockpot:0 5 6:g2 n9 p7|Market Relish:1 4 10:d3 e1 p2|Broth Abbas:0 1 3 5 7 8:i4 n7 s5|Spoke Poges:2 4 6 9:d9 e5 s3|Bell Bottom:2 5 13:g5 i5 r3|Great Wobble:4 8 10 11:a1 n4 r6|Bulbridge:4 7 11 12:d4 e2 s1|Nether Pickle:5 12 13:d4 e9 g6|Ramsons:3 7 11:a6 d1 e4|Long Simmer:7 8 10:a1 e6 n4|Tearby:8 9 13:a8 r7 s8|Peel Green:6 9 12:a6 g6 r4
320 chandlers|Home:1 2 4:|Market Relish:0 3 4:c1 d4 l7|Great Wobble:0 5 6:d6 h3 s9|Tearby:1 4 7 10:l8 n9 s8|Chive End:0 1 3 5 8:c4 l8 s7|Much Weeping:2 4 8:c4 d5 l6|Old Chutney:2 9 13:c1 d7 l7|Stockpot:3 8 10 11:h7 l3 n6|Bulbridge:4 5 7 11 12:e3 n7 r2|Bell Bottom:6 12 13:e1 r5 s7|Ramsons:3 7 11:e7 h2 n8|Upper Crust:7 8 10:e6 n4 r4|Scallion Moor:8 9 13:h8 n3 s7|Spoke Poges:6 9 12:e2 h6 n2
321 clarinets|Home:1 2 4 5:|Bulbridge:0 3 4:c3 n9 t4|Saddlesore:0 5 6:e2 l7 n9|Tearby:1 7 10:e5 r8 s6|Spoke Poges:0 1 5 7:c5 e1 n9|Old Chutney:0 2 4 6 8 9:r8 s8 t3|Gravy Hill:2 5 13:a5 c9 r4|Little Dicing:3 4 10:a9 l9 t7|Stockpot:5 9 11:e3 i3 n4|Broth Abbas:5 8 12 13:r7 s7 t9|Much Weeping:3 7 11:i9 l6 r6|Sizzlewick:8 10 12:c7 l9 r9|Bell Bottom:9 11 13:a8 e3 l5|Chive End:6 9 12:c2 e5 l8
322 pedalling|Home:1 2 4:|Much Weeping:0 3 4:g8 l4 n1|Stockpot:0 5 6:e1 l9 n5|Tearby:1 4 10:d1 l3 p2|Long Simmer:0 1 3 5 8:i1 n7 p7|Ramsons:2 4 8:e9 l6 p9|Sizzlewick:2 9 13:d6 g5 l9|Chive End:8 10 11:a7 e8 n1|Bulbridge:4 5 7 9 11 12:a4 e8 l9|Gravy Hill:6 8 13:d1 g1 p3|Nether Pickle:3 7 11:d5 e4 g1|Shallot Cross:7 8 10 12:a2 e6 g6|Broth Abbas:8 11 13:a6 g2 i1|Ringstead:6 9 12:a8 e8 p2
323 shortages|Home:1 2 5:|Bulbridge:0 3 4:h6 s3 t3|Little Dicing:0 5 6:h6 s4 t9|Nether Pickle:1 4 7 10:r5 s4 t3|Gravy Hill:1 3 5 7 8:e2 g4 h7|Chive End:0 2 4:h5 r7 s8|Shallot Cross:2 9 13:o7 r9 s7|Spoke Poges:3 4 10 11:a8 g6 r3|Scallion Moor:4 9 12:g4 o7 r3|Peel Green:6 8 12 13:g7 o5 s8|Tearby:3 7 11:e9 o7 s6|Much Weeping:7 10 12:a6 g2 s5|Stockpot:8 9 11 13:e2 g7 r8|Broth Abbas:6 9 12:e5 s7 t4
324 roadsides|Home:1 2 5:|Ramsons:0 3 4:d9 i4 s5|Peel Green:0 5 6:d7 i4 s5|Bell Bottom:1 4 10:d9 r1 s7|Bulbridge:1 3 5 7:e9 i7 r2|Gravy Hill:0 2 4 6 8:d7 e7 s5|Broth Abbas:2 5 9 13:a6 d2 i7|Sageford:4 8 10:d6 e3 r5|Nether Pickle:5 7 9 11 12:d2 r9 s5|Market Relish:6 8 13:o4 r6 s8|Freewheel:3 7 11:d3 i9 o1|Upper Crust:8 10 12:e2 o6 s2|Spoke Poges:8 11 13:d4 r8 s9|Tripe Hollow:6 9 12:e5 i1 s3
325 gradients|Home:1 2 4 5:|Broth Abbas:0 3 4:g7 i9 t9|Saddlesore:0 5 6:e3 i8 r7|Old Chutney:1 4 10:g6 n4 r4|Nether Pickle:0 1 3:r4 s6 t2|Sageford:0 2 6 8:d1 g3 t2|Stockpot:2 5 9 13:d4 g4 i9|Long Simmer:8 10 11:d4 e7 r1|Bell Bottom:5 7 9 11 12:a1 i6 r7|Ramsons:6 8 12 13:e8 i1 n3|Spoke Poges:3 7 11:n2 s6 t4|Ringstead:7 8 10:e1 i9 s8|Shallot Cross:8 9 13:d2 g7 r3|Bulbridge:6 9 12:d4 g4 r8
326 merchants|Home:1 2 5:|Nether Pickle:0 3 4:e9 m3 s1|Sageford:0 5 6:m6 s6 t3|Gravy Hill:1 7 10:h6 n3 r9|Broth Abbas:1 5 7 8:c3 e2 t5|Shallot Cross:0 2 4 8:c2 m1 s2|Scallion Moor:2 9 13:c3 n3 t4|Leek St Mary:3 4 8 10:h9 r4 t5|Puncture Fen:4 5 7 11 12:c4 h7 r4|Peel Green:6 12 13:m3 n8 r6|Saddlesore:3 7 11:a7 h3 s2|Stockpot:8 10 12:e7 n7 r5|Freewheel:8 9 11 13:e8 h4 t3|Little Dicing:6 9 12:e6 h9 n4
327 streaming|Home:1 2 5:|Gravy Hill:0 3 4:n5 s9 t2|Little Dicing:0 5 6:m9 n8 t5|Shallot Cross:1 7 10:e8 m1 r8|Tripe Hollow:1 7 8:e5 i2 r4|Peel Green:0 2 9:g9 i9 s1|Tearby:2 9 13:g7 r4 t2|Chive End:3 4 8 10 11:i1 m9 n4|Saddlesore:4 7 9 11 12:g8 n4 s9|Market Relish:5 6 8 12 13:i1 r7 s4|Ringstead:3 7 11:a4 e1 g6|Nether Pickle:7 8 10:i9 m9 s8|Puncture Fen:8 9 13:e9 g6 i9|Great Wobble:6 9 12:e7 m8 r7
328 coastline|Home:1 2 4 5:|Leek St Mary:0 3 4:c9 n8 t4|Long Simmer:0 5 6:c9 i3 l9|Peel Green:1 4 10:l1 n9 s1|Tearby:0 1 3 8:e6 l3 n7|Ramsons:0 2 8 9:c9 n1 s6|Ringstead:2 9 13:e7 n5 t7|Gravy Hill:8 10 11:i7 s4 t6|Broth Abbas:4 5 7 12:a4 l6 o6|Upper Crust:5 6 12 13:l4 o5 s3|Much Weeping:3 7 11:e4 n3 o7|Scallion Moor:7 10 12:e9 s2 t1|Nether Pickle:8 9 11 13:a2 c1 t2|Bulbridge:6 9 12:a5 e8 o3
329 plastered|Home:1 2 4 5:|Market Relish:0 3 4:d7 e6 t5|Little Dicing:0 5 6:e3 r2 s6|Sageford:1 7 10:e7 p3 r4|Nether Pickle:0 1 5 8:d7 l5 r3|Scallion Moor:0 2 4 8:e1 l9 r5|Spoke Poges:2 9 13:p2 s7 t1|Chive End:3 8 10 11:a9 d3 e8|Ringstead:4 5 7 9 12:d6 l1 p3|Leek St Mary:6 8 13:e1 l6 s5|Long Simmer:3 7 11:a3 e1 l2|Great Wobble:7 10 12:d1 e4 r6|Bell Bottom:8 11 13:e1 s5 t7|Puncture Fen:6 9 12:e5 l6 t5
330 garnished|Home:1 2 5:|Stockpot:0 3 4:d6 h4 s4|Market Relish:0 5 6:a1 i1 n8|Scallion Moor:1 7 10:d1 n8 s4|Freewheel:1 5 8:d9 i4 s7|Sageford:0 2 4 6 8 9:h6 r1 s4|Shallot Cross:2 5 9 13:g3 h1 r8|Much Weeping:3 8 10:e4 h5 s6|Tripe Hollow:4 5 7 11 12:h1 i7 n7|Little Dicing:5 6 13:e6 g1 i9|Chive End:3 7 11:e9 g2 h1|Tearby:8 10 12:a3 d5 s9|Gravy Hill:8 11 13:e4 g6 i5|Upper Crust:6 9 12:e3 g2 r4
331 carthorse|Home:1 2 4 5:|Bell Bottom:0 3 4:h9 r7 t1|Old Chutney:0 5 6:c7 o1 s2|Tearby:1 4 7 10:c2 r8 t1|Spoke Poges:0 1 3 8:e8 o9 t9|Puncture Fen:0 2 8:e1 o9 s3|Sageford:2 9 13:c4 e8 h6|Long Simmer:3 8 10:e7 o8 r4|Leek St Mary:4 5 7 9 11:c3 h8 r5|Bulbridge:6 8 12 13:h9 s3 t1|Chive End:3 7 11:c6 e6 h2|Peel Green:8 10 12:e9 h1 r9|Nether Pickle:9 11 13:c6 e7 r9|Freewheel:6 9 12:a7 o3 r3
332 particles|Home:1 2 4:|Great Wobble:0 3 4:a4 p5 s5|Tripe Hollow:0 5 6:i7 s5 t8|Upper Crust:1 7 10:p4 r4 s6|Spoke Poges:0 1 5 8:a3 l8 t5|Sizzlewick:2 4 6 9:e5 l4 p1|Broth Abbas:2 5 9 13:p7 s8 t8|Saddlesore:3 8 10:a3 e2 i5|Market Relish:4 7 9 11 12:i2 l4 r8|Leek St Mary:5 6 8 13:a5 c5 r5|Gravy Hill:3 7 11:c6 e8 i8|Ringstead:8 10 12:a5 c6 e3|Bell Bottom:8 11 13:e2 i8 r3|Much Weeping:6 9 12:c1 e3 l4
333 tradesmen|Home:1 2 4 5:|Sizzlewick:0 3 4:d2 m9 t8|Nether Pickle:0 5 6:n1 s6 t3|Tearby:1 4 10:d1 e4 r6|Much Weeping:0 1 3 7 8:d8 s4 t8|Bell Bottom:0 2 6 8 9:e2 m1 r2|Bulbridge:2 5 13:d1 e6 t6|Leek St Mary:4 10 11:e5 r4 t2|Chive End:4 5 11 12:d8 e1 m7|Market Relish:5 12 13:d4 e2 t2|Great Wobble:3 7 11:e3 n2 s3|Little Dicing:7 8 10:e2 n1 s3|Long Simmer:8 9 13:m5 s5 t2|Ringstead:6 9 12:d8 e9 m3
334 startling|Home:1 2 4:|Puncture Fen:0 3 4:l8 s4 t9|Leek St Mary:0 5 6:n5 s7 t4|Long Simmer:1 7 10:g3 l9 t1|Scallion Moor:0 1 5 7:l2 r6 t4|Much Weeping:2 4 6 8 9:a4 i7 n6|Nether Pickle:2 5 13:g9 l6 t1|Sizzlewick:3 4 10 11:l7 r8 t6|Upper Crust:5 9 11 12:a3 g5 n1|Saddlesore:5 8 12 13:a1 g8 s8|Chive End:3 7 11:g9 l3 s2|Market Relish:7 8 10:a6 s7 t8|Peel Green:8 9 13:g7 n3 t3|Tripe Hollow:6 9 12:n5 r9 t1
335 creations|Home:1 2 4:|Tripe Hollow:0 3 4:i4 o2 t1|Long Simmer:0 5 6:i9 r1 t1|Ramsons:1 4 7 10:c8 i5 o5|Stockpot:0 1 3 7:c5 n7 o4|Upper Crust:2 8 9:c2 i4 s7|Saddlesore:2 9 13:a7 e4 n2|Nether Pickle:3 4 8 10:a8 e2 s4|Much Weeping:5 7 11 12:e5 i6 s4|Spoke Poges:5 6 12 13:c6 e5 t1|Chive End:3 7 11:n5 s1 t2|Old Chutney:8 10 12:e1 r2 s4|Bell Bottom:8 9 11 13:a5 n7 r9|Ringstead:6 9 12:a7 c4 r6
336 casserole|Home:1 2 5:|Saddlesore:0 3 4:o8 r4 s2|Scallion Moor:0 5 6:e1 o8 s8|Old Chutney:1 7 10:c2 e8 l5|Ramsons:1 5 7 8:c9 e3 s2|Great Wobble:0 2 4 8:c5 o8 s1|Leek St Mary:2 9 13:e2 l7 s2|Sageford:3 4 8 10 11:c8 e7 l9|Gravy Hill:4 5 7 9:c3 e6 r6|Bell Bottom:6 8 12 13:e8 l4 r3|Broth Abbas:3 7 11:e8 r5 s5|Long Simmer:7 10 12:l8 r3 s9|Tearby:9 11 13:c5 l9 r9|Freewheel:6 9 12:e8 r5 s5
337 spreading|Home:1 2 4 5:|Ramsons:0 3 4:i9 p1 s4|Nether Pickle:0 5 6:d1 p5 s4|Puncture Fen:1 4 7 10:e8 n7 p8|Ringstead:0 1 3:g7 i5 p8|Great Wobble:0 2 6 8 9:e9 g7 s4|Tripe Hollow:2 5 13:e8 i2 n3|Scallion Moor:3 8 10:d5 n6 r5|Much Weeping:5 7 9 11:n9 r3 s3|Shallot Cross:5 8 12 13:g1 i4 n6|Gravy Hill:3 7 11:d3 g7 r8|Leek St Mary:8 10 12:d2 n1 r6|Broth Abbas:9 11 13:a9 p5 r8|Market Relish:6 9 12:a3 e9 g8
338 chandlers|Home:1 2 4:|Upper Crust:0 3 4:c4 d1 s7|Bulbridge:0 5 6:c8 d1 n7|Long Simmer:1 4 7 10:c7 l5 r9|Little Dicing:0 1 3 5 8:d8 e6 n6|Sageford:2 4 8 9:h7 l3 r8|Saddlesore:2 9 13:d8 l8 r7|Old Chutney:3 8 10 11:d2 e2 s8|Spoke Poges:4 5 7:h7 l4 n4|Puncture Fen:5 6 12 13:a5 e6 s8|Ramsons:3 7 11:a8 h9 r3|Great Wobble:7 10 12:d6 h5 r7|Shallot Cross:9 11 13:e3 l9 n3|Nether Pickle:6 9 12:a8 l1 n6
339 clarinets|Home:1 2 5:|Peel Green:0 3 4:n6 s9 t1|Old Chutney:0 5 6:l2 n4 s6|Little Dicing:1 7 10:e6 l4 r5|Upper Crust:1 7 8:c4 e8 i1|Ringstead:0 2 8 9:c8 l8 n2|Tearby:2 9 13:c5 i8 l7|Scallion Moor:3 4 10:e5 i7 t5|Spoke Poges:4 5 9 11 12:i4 l4 r8|Leek St Mary:5 6 8 12 13:a9 n7 t2|Broth Abbas:3 7 11:l8 r1 s6|Saddlesore:8 10 12:l2 n5 t2|Shallot Cross:8 9 11 13:c2 e3 s5|Puncture Fen:6 9 12:a5 l9 r5
340 pedalling|Home:1 2 5:|Bulbridge:0 3 4:d5 l6 n8|Leek St Mary:0 5 6:d6 g6 l4|Freewheel:1 4 10:g2 l8 p8|Peel Green:1 3 5:i8 l8 p5|Market Relish:0 2 4 6 8 9:d3 g6 n5|Tearby:2 5 13:i3 l4 p5|Little Dicing:8 10 11:a1 i4 n2|Great Wobble:5 7 11 12:g1 i9 l5|Nether Pickle:5 12 13:g5 l6 n4|Long Simmer:3 7 11:a1 g8 l7|Stockpot:7 8 10 12:d5 e5 l7|Bell Bottom:8 9 11 13:d4 e4 n4|Old Chutney:6 9 12:d8 e6 i2
341 shortages|Home:1 2 4:|Broth Abbas:0 3 4:h6 s8 t5|Little Dicing:0 5 6:h2 s2 t6|Tripe Hollow:1 4 7 10:e6 r3 s1|Much Weeping:0 1 3 5 8:e9 o9 t2|Chive End:2 4 9:a3 e7 s5|Spoke Poges:2 9 13:e5 o6 s3|Market Relish:3 10 11:a3 r3 s2|Leek St Mary:4 9 11 12:g4 r9 s8|Tearby:5 6 8 12 13:g1 o9 r1|Peel Green:3 7 11:e1 g1 o2|Old Chutney:7 8 10:g3 r8 t7|Long Simmer:8 9 13:h9 o8 r1|Gravy Hill:6 9 12:g5 h1 s2
342 roadsides|Home:1 2 4:|Freewheel:0 3 4:a5 d7 s3|Little Dicing:0 5 6:a1 d1 s1|Much Weeping:1 4 10:d9 i8 s9|Ringstead:0 1 3 5 7 8:d4 r1 s3|Upper Crust:2 4 6 9:d9 e9 o5|Nether Pickle:2 5 13:d1 i5 s5|Leek St Mary:4 8 10:a4 e4 i5|Peel Green:4 7 11 12:d7 e3 i5|Sageford:5 12 13:i2 r9 s7|Great Wobble:3 7 11:d2 o4 r8|Scallion Moor:8 10 12:d6 i6 o9|Bell Bottom:8 9 11 13:e7 r5 s6|Stockpot:6 9 12:d3 e7 s2
343 gradients|Home:1 2 5:|Puncture Fen:0 3 4:d8 s9 t6|Ramsons:0 5 6:e1 s6 t9|Chive End:1 4 10:i2 s2 t9|Nether Pickle:1 3 8:e5 i8 t4|Freewheel:0 2 6 9:n6 r1 t5|Leek St Mary:2 5 13:g8 i1 s4|Stockpot:8 10 11:a4 i7 n9|Old Chutney:4 7 9 11 12:d5 e8 i8|Upper Crust:5 8 12 13:d3 i9 r3|Sizzlewick:3 7 11:a8 g3 s4|Long Simmer:7 8 10 12:e9 n6 r3|Shallot Cross:8 9 11 13:d5 e5 g8|Market Relish:6 9 12:g9 n7 r4
344 merchants|Home:1 2 4:|Peel Green:0 3 4:h2 m9 s2|Stockpot:0 5 6:e8 m5 n4|Little Dicing:1 4 7 10:a4 e5 t8|Sageford:0 1 3 5:h7 n5 s4|Gravy Hill:2 4 6 9:a4 r6 s6|Ramsons:2 5 9 13:h8 r4 t4|Long Simmer:3 10 11:a6 m8 s9|Much Weeping:9 11 12:c6 h3 t1|Tearby:5 6 8 13:c6 e4 h7|Bell Bottom:3 7 11:a9 r7 t4|Freewheel:7 8 10 12:a3 n6 t7|Nether Pickle:8 11 13:m5 n3 t5|Bulbridge:6 9 12:e6 s5 t5
345 streaming|Home:1 2 4:|Sizzlewick:0 3 4:e6 i6 s3|Much Weeping:0 5 6:n6 s1 t1|Saddlesore:1 4 10:e6 g5 r1|Leek St Mary:0 1 3 5 7 8:a5 m5 s1|Puncture Fen:2 4 8:g8 r4 t6|Tripe Hollow:2 9 13:e4 m4 n1|Gravy Hill:4 10 11:a5 m8 r7|Scallion Moor:4 5 9 11 12:a8 n5 r6|Nether Pickle:6 8 13:g4 i3 m6|Freewheel:3 7 11:e4 g4 s2|Upper Crust:7 8 10 12:a8 e8 n8|Chive End:8 11 13:e7 g7 r3|Ramsons:6 9 12:m7 n6 t7
346 coastline|Home:1 2 4 5:|Bulbridge:0 3 4:c4 l4 n4|Scallion Moor:0 5 6:l4 n6 t4|Nether Pickle:1 4 10:a7 o4 t2|Much Weeping:0 1 3 5 7:c2 e6 n8|Puncture Fen:0 2 4 6 9:c3 o3 s9|Ringstead:2 5 13:a4 e7 i7|Tearby:4 10 11:c7 l3 t5|Chive End:9 11 12:a1 e1 s8|Shallot Cross:5 8 12 13:i5 o3 t9|Little Dicing:3 7 11:o3 s4 t1|Gravy Hill:7 8 10:a5 c4 e2|Saddlesore:8 9 13:a4 n8 t3|Bell Bottom:6 9 12:a1 c3 l2
347 plastered|Home:1 2 4:|Upper Crust:0 3 4:l5 s2 t5|Nether Pickle:0 5 6:l3 p5 s1|Scallion Moor:1 7 10:e1 p7 t1|Bell Bottom:0 1 7 8:d2 s5 t1|Broth Abbas:2 6 8:d4 e5 s9|Long Simmer:2 5 13:e2 p6 s5|Tripe Hollow:3 4 8 10 11:d2 e7 s7|Gravy Hill:4 5 7 9 11 12:e4 p9 r1|Little Dicing:8 12 13:e3 p6 t3|Great Wobble:3 7 11:l7 r6 t2|Market Relish:7 8 10:d9 e5 t3|Shallot Cross:8 9 13:p9 r7 s6|Sageford:6 9 12:d2 e9 t3
348 garnished|Home:1 2 4:|Leek St Mary:0 3 4:g3 i8 r8|Gravy Hill:0 5 6:d4 h3 n4|Shallot Cross:1 4 10:h7 i1 s8|Sizzlewick:0 1 3 8:h2 n6 s2|Peel Green:2 6 8:d7 e6 r4|Tripe Hollow:2 5 9 13:d3 e1 s9|Scallion Moor:8 10 11:g9 n8 r7|Nether Pickle:4 5 7 9 11 12:e5 g9 s6|Great Wobble:6 8 12 13:e1 g9 s6|Upper Crust:3 7 11:a4 h3 s1|Spoke Poges:7 8 10:e7 g5 r4|Stockpot:8 9 13:d2 e8 n7|Bell Bottom:6 9 12:d3 h2 i4
349 carthorse|Home:1 2 4:|Upper Crust:0 3 4:h8 s2 t2|Peel Green:0 5 6:e5 o2 s5|Saddlesore:1 7 10:c7 e4 s7|Spoke Poges:0 1 5:h8 o4 r5|Tearby:2 4 8 9:o7 r6 t4|Great Wobble:2 9 13:c7 e4 h3|Bulbridge:3 8 10 11:c9 r8 s7|Gravy Hill:5 7 9 11 12:e8 r1 t6|Stockpot:5 6 8 12 13:h5 r4 t9|Leek St Mary:3 7 11:e8 h6 r2|Market Relish:7 8 10:e8 r1 s7|Much Weeping:8 9 13:c6 h6 r6|Scallion Moor:6 9 12:c4 e9 t8
350 particles|Home:1 2 4:|Old Chutney:0 3 4:i4 r7 s6|Bell Bottom:0 5 6:i5 p7 t9|Stockpot:1 7 10:l2 p8 t9|Nether Pickle:0 1 5 7 8:r4 s5 t2|Gravy Hill:2 4 6 9:c2 e5 s7|Saddlesore:2 5 9 13:c8 s7 t2|Peel Green:3 4 8 10 11:c6 e9 t9|Sageford:4 7 12:c5 e7 l5|Shallot Cross:5 6 13:e7 i8 p6|Tearby:3 7 11:c7 i8 l4|Bulbridge:7 10 12:i2 l6 p6|Tripe Hollow:8 11 13:a8 l2 r6|Long Simmer:6 9 12:c7 r1 t5
351 tradesmen|Home:1 2 5:|Chive End:0 3 4:d1 n1 s1|Sageford:0 5 6:m6 n5 t5|Spoke Poges:1 7 10:e6 m9 s1|Old Chutney:1 5 7 8:e8 m7 s9|Great Wobble:0 2 4 6:d4 n4 t6|Scallion Moor:2 5 13:d3 e7 r8|Gravy Hill:3 4 8 10 11:e2 r3 t2|Puncture Fen:4 7 9 11 12:e9 r1 t6|Tearby:8 12 13:d9 e7 t2|Leek St Mary:3 7 11:e2 m7 n6|Long Simmer:7 8 10:d8 e1 m5|Shallot Cross:8 9 13:e9 n5 r7|Bell Bottom:6 9 12:d1 m5 s5
352 startling|Home:1 2 5:|Chive End:0 3 4:l1 n7 s9|Market Relish:0 5 6:i3 l9 t5|Spoke Poges:1 4 10:g6 i9 r2|Ramsons:1 3 7:g5 l8 t2|Old Chutney:0 2 6 8 9:g5 n2 t2|Sageford:2 5 9 13:a1 i7 l4|Peel Green:4 10 11:i8 n6 s8|Ringstead:5 11 12:g4 i5 t3|Shallot Cross:5 6 12 13:i5 l2 r7|Broth Abbas:3 7 11:n4 r3 t1|Long Simmer:7 8 10 12:a9 i7 t6|Puncture Fen:8 9 11 13:l7 n7 r7|Stockpot:6 9 12:l8 s5 t2
353 creations|Home:1 2 4:|Puncture Fen:0 3 4:r7 s8 t6|Shallot Cross:0 5 6:i9 n1 s6|Broth Abbas:1 7 10:c8 e8 s4|Ramsons:0 1 5 8:n2 o5 t7|Great Wobble:2 4 6 8:e3 i9 n3|Sageford:2 5 9 13:c4 o9 r2|Old Chutney:3 8 10 11:r9 s1 t9|Market Relish:4 5 7 9 12:a2 c4 t1|Chive End:6 8 13:c8 e1 n9|Saddlesore:3 7 11:a8 e4 r4|Much Weeping:7 10 12:e8 i7 n8|Upper Crust:8 11 13:e4 r9 s1|Leek St Mary:6 9 12:a7 e8 r9
354 casserole|Home:1 2 4 5:|Ringstead:0 3 4:e5 o5 s5|Market Relish:0 5 6:l3 o1 s8|Peel Green:1 7 10:e2 o2 s7|Spoke Poges:0 1 5:c2 o1 s1|Tearby:0 2 4 8 9:c2 e3 l4|Broth Abbas:2 9 13:e7 l8 s6|Freewheel:3 10 11:a2 c2 e4|Sageford:5 9 11 12:c8 r8 s2|Old Chutney:5 6 8 12 13:c4 e1 r2|Puncture Fen:3 7 11:c8 l8 s4|Ramsons:7 8 10:e5 l6 r4|Stockpot:8 9 13:e7 r9 s5|Bell Bottom:6 9 12:c8 r6 s9
355 spreading|Home:1 2 5:|Little Dicing:0 3 4:d8 g4 p1|Great Wobble:0 5 6:e1 g5 s5|Broth Abbas:1 7 10:i8 n5 s9|Upper Crust:1 5 7:i6 p8 r1|Sageford:0 2 4 6 9:g4 n9 s8|Peel Green:2 5 9 13:e9 g8 p6|Bell Bottom:3 4 8 10 11:e9 i5 n2|Tripe Hollow:7 11 12:a1 g5 s2|Market Relish:5 6 12 13:e3 n1 r8|Much Weeping:3 7 11:d5 p5 r5|Saddlesore:7 8 10:e5 i9 p4|Shallot Cross:8 9 13:d1 i9 n5|Sizzlewick:6 9 12:d1 g2 r2
356 chandlers|Home:1 2 5:|Market Relish:0 3 4:c9 d4 s8|Leek St Mary:0 5 6:c5 d9 h2|Gravy Hill:1 4 10:c8 h6 l3|Great Wobble:1 3 5 7 8:c2 e5 n6|Spoke Poges:0 2 4 6 9:l8 n8 s9|Freewheel:2 5 13:d7 e1 l4|Chive End:4 8 10 11:a3 h4 r6|Scallion Moor:4 7 12:l2 n4 r6|Sageford:5 12 13:c4 d9 e8|Saddlesore:3 7 11:e6 r5 s6|Long Simmer:7 10 12:a6 c6 n4|Upper Crust:8 9 11 13:e2 h4 n2|Old Chutney:6 9 12:n2 r7 s5
357 clarinets|Home:1 2 5:|Much Weeping:0 3 4:l6 n4 t7|Ramsons:0 5 6:i1 l1 s8|Bulbridge:1 4 7 10:c5 r3 t3|Long Simmer:1 3 8:c7 r9 s9|Gravy Hill:0 2 6 9:i9 l7 n4|Bell Bottom:2 5 13:c6 e9 t2|Spoke Poges:3 10 11:e2 r7 t2|Freewheel:4 9 11 12:a7 s8 t9|Ringstead:5 8 12 13:e4 n7 r8|Shallot Cross:3 7 11:e3 i1 n2|Great Wobble:7 8 10 12:i9 n9 s4|Tearby:8 9 11 13:c8 e3 i9|Leek St Mary:6 9 12:e3 r4 t4
358 pedalling|Home:1 2 5:|Long Simmer:0 3 4:a2 l5 n1|Upper Crust:0 5 6:d5 l6 n4|Saddlesore:1 4 7 10:e5 g7 p2|Gravy Hill:1 3 8:a8 d3 p4|Scallion Moor:0 2 6 8 9:d4 l3 p3|Nether Pickle:2 5 13:d6 g4 l9|Ramsons:3 8 10:a8 e8 l6|Stockpot:4 5 7 9 11:i6 l8 p1|Freewheel:5 8 12 13:d2 l4 p8|Ringstead:3 7 11:a1 e9 g9|Great Wobble:8 10 12:a9 g6 l4|Peel Green:9 11 13:a1 e7 g7|Leek St Mary:6 9 12:d7 e3 l4
359 shortages|Home:1 2 5:|Market Relish:0 3 4:r6 s5 t1|Spoke Poges:0 5 6:h4 r7 s7|Gravy Hill:1 7 10:g1 h9 r5|Chive End:1 5 7 8:e6 h5 o8|Little Dicing:0 2 4:e4 h8 s5|Sageford:2 9 13:e1 r1 s4|Leek St Mary:3 4 10 11:a2 g7 o8|Tearby:4 9 11 12:g6 r3 t1|Shallot Cross:6 8 12 13:g5 o9 t9|Much Weeping:3 7 11:e8 r9 s3|Broth Abbas:7 8 10 12:a2 s4 t6|Puncture Fen:8 9 11 13:e8 g6 r6|Scallion Moor:6 9 12:a4 e1 t6
360 roadsides|Home:1 2 5:|Ringstead:0 3 4:i6 r6 s2|Ramsons:0 5 6:d7 r2 s6|Shallot Cross:1 7 10:d7 i9 s5|Upper Crust:1 5 7 8:d3 i2 r3|Sageford:0 2 4 6 8:d9 e2 s4|Much Weeping:2 5 9 13:a3 d9 e4|Sizzlewick:3 4 10:a7 d5 o9|Old Chutney:4 5 9 11:a2 e2 s4|Leek St Mary:6 8 12 13:i3 o4 s6|Saddlesore:3 7 11:d5 e9 i5|Market Relish:8 10 12:d8 e2 r4|Nether Pickle:9 11 13:a6 d9 s4|Chive End:6 9 12:a3 d7 r3
361 gradients|Home:1 2 5:|Peel Green:0 3 4:g9 s4 t7|Stockpot:0 5 6:g2 n6 r7|Long Simmer:1 4 10:e6 i1 n3|Chive End:1 3 5 8:d1 g2 i2|Sizzlewick:0 2 4 8 9:i1 s8 t8|Sageford:2 9 13:d4 e8 g6|Shallot Cross:8 10 11:d4 g2 n8|Upper Crust:4 5 7 11 12:d2 e6 r1|Much Weeping:5 6 13:a2 r2 s8|Bulbridge:3 7 11:d1 e4 r1|Great Wobble:7 8 10 12:r8 s2 t2|Ringstead:8 11 13:a6 n2 s8|Saddlesore:6 9 12:a6 e6 s5
362 merchants|Home:1 2 4:|Long Simmer:0 3 4:c5 m1 s2|Tripe Hollow:0 5 6:a5 m6 s2|Much Weeping:1 7 10:c6 e3 s9|Ringstead:0 1 7 8:e8 m3 t7|Tearby:2 6 8:e7 n6 t4|Upper Crust:2 5 13:c1 h9 t4|Nether Pickle:3 4 10 11:c3 h7 r4|Sizzlewick:4 5 9 11 12:c2 r8 t6|Market Relish:8 12 13:c8 h5 n3|Sageford:3 7 11:c4 n1 t8|Freewheel:7 8 10 12:c4 h2 n9|Scallion Moor:8 9 11 13:m6 n2 r5|Puncture Fen:6 9 12:e5 n6 s1
363 streaming|Home:1 2 4 5:|Broth Abbas:0 3 4:e9 m5 t2|Market Relish:0 5 6:g4 n5 t8|Sageford:1 4 7 10:m6 r6 s5|Scallion Moor:0 1 3 8:e8 m4 t4|Tripe Hollow:0 2 6 8 9:g6 i7 n2|Puncture Fen:2 5 13:a2 e1 r9|Ringstead:3 8 10 11:a8 n6 s7|Shallot Cross:4 5 7:e9 g1 r4|Upper Crust:5 12 13:e4 g5 t6|Gravy Hill:3 7 11:i9 m5 r3|Old Chutney:7 10 12:g8 i9 s1|Ramsons:9 11 13:e5 r8 t6|Bulbridge:6 9 12:a2 n5 t3
364 coastline|Home:1 2 4:|Much Weeping:0 3 4:c6 l5 n6|Tearby:0 5 6:c4 l7 t7|Nether Pickle:1 7 10:e7 l4 s9|Old Chutney:0 1 5 8:c5 l6 n5|Saddlesore:2 4 8:c4 e8 o2|Peel Green:2 9 13:e3 i8 o5|Sizzlewick:3 8 10 11:i3 o6 t9|Broth Abbas:4 5 7 9 11 12:e2 n6 s1|Market Relish:6 8 12 13:n6 s2 t3|Ramsons:3 7 11:e9 i7 n8|Gravy Hill:7 8 10:a7 i6 l1|Long Simmer:8 9 13:i8 o1 t5|Upper Crust:6 9 12:a7 c6 o1
365 plastered|Home:1 2 5:|Bulbridge:0 3 4:d1 l8 p5|Tearby:0 5 6:p1 r5 s4|Sageford:1 7 10:d4 e2 t7|Tripe Hollow:1 5 8:l6 r7 t3|Upper Crust:0 2 4 6 8 9:e6 s4 t9|Scallion Moor:2 5 9 13:e3 r3 s3|Sizzlewick:3 8 10:e3 p1 r5|Leek St Mary:4 5 7 11:d4 e7 p3|Old Chutney:5 6 12 13:e8 l4 r7|Much Weeping:3 7 11:e2 l3 r1|Peel Green:8 10 12:d4 l4 r4|Nether Pickle:9 11 13:d7 e4 s7|Saddlesore:6 9 12:e6 p1 t8
366 garnished|Home:1 2 5:|Much Weeping:0 3 4:h9 n6 r8|Market Relish:0 5 6:g4 n4 r4|Ringstead:1 7 10:a6 d3 g9|Puncture Fen:1 5 7:e4 g7 s6|Leek St Mary:0 2 4 8 9:a1 n9 s8|Upper Crust:2 9 13:d3 e6 i8|Chive End:3 4 10:h8 i9 s5|Sizzlewick:5 9 11 12:d5 e3 r5|Tearby:5 6 8 12 13:g9 h4 r1|Stockpot:3 7 11:e5 i5 s5|Scallion Moor:8 10 12:a4 g6 s2|Little Dicing:8 9 11 13:a5 g1 r2|Ramsons:6 9 12:a6 e4 n8
