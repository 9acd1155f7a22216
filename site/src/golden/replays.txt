1: 11 sweeps, 0 L left, 4a6b0b07
2: 9 sweeps, 0 L left, 4ca114a0
3: 11 sweeps, 2 L left, d86543e0
4: 11 sweeps, 0 L left, 09068095
5: 15 sweeps, 0 L left, 175d6a21
6: 16 sweeps, 0 L left, 0ec258c7
7: 15 sweeps, 0 L left, ab45d1bb
8: 12 sweeps, 0 L left, 97594c2e
9: 16 sweeps, 35 L left, 85432645
10: 12 sweeps, 6 L left, 65cacb06
11: 9 sweeps, 0 L left, 30fd669f
12: 13 sweeps, 97 L left, 077b3da6
13: 13 sweeps, 4 L left, 01db268d
14: 14 sweeps, 0 L left, 25ddef2a
15: 16 sweeps, 0 L left, f05afedd
16: 11 sweeps, 0 L left, 836502a1
17: 19 sweeps, 33 L left, 5362c5f8
18: 15 sweeps, 92 L left, 60581301
19: 16 sweeps, 0 L left, 778d7b7c
20: 10 sweeps, 0 L left, e017be3e
21: 15 sweeps, 33 L left, 566a1ee6
22: 13 sweeps, 0 L left, 5f5b2f97
23: 17 sweeps, 5 L left, abac4d3d
24: 14 sweeps, 0 L left, e74d0a85
25: 10 sweeps, 0 L left, abb46d20
26: 17 sweeps, 0 L left, be2152af
27: 14 sweeps, 106 L left, 2f7cedd2
28: 15 sweeps, 5 L left, ab4d4cd0
29: 12 sweeps, 4 L left, 7d2994aa
30: 13 sweeps, 8 L left, 385f0f92
