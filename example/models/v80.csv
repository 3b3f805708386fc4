speed,power_kw,thrust_coefficient
4,66,0.82
6,282,0.8
8,696,0.81
10,1341,0.79
12,1866,0.71
15,2000,0.25
22,2000,0.07
