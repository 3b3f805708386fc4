speed,power_kw,thrust_coefficient
3,40,0.84
4,200,0.82
5,440,0.81
6,790,0.8
7,1260,0.8
8,1880,0.79
9,2600,0.74
10,3170,0.62
11,3380,0.45
12,3400,0.33
14,3400,0.2
16,3400,0.13
20,3400,0.07
25,3400,0.04
