direction,speed,percent
0,1,0.25
0,3,0.77
0,5,0.97
0,7,0.79
0,9,0.46
0,11,0.19
0,13,0.06
0,15,0.01
30,1,0.28
30,3,0.85
30,5,1.09
30,7,0.91
30,9,0.54
30,11,0.23
30,13,0.07
30,15,0.02
60,1,0.31
60,3,0.96
60,5,1.28
60,7,1.15
60,9,0.75
60,11,0.37
60,13,0.14
60,15,0.04
60,17,0.01
90,1,0.34
90,3,1.06
90,5,1.46
90,7,1.37
90,9,0.95
90,11,0.51
90,13,0.21
90,15,0.07
90,17,0.02
120,1,0.35
120,3,1.09
120,5,1.49
120,7,1.37
120,9,0.94
120,11,0.49
120,13,0.20
120,15,0.06
120,17,0.01
150,1,0.34
150,3,1.05
150,5,1.41
150,7,1.26
150,9,0.82
150,11,0.41
150,13,0.15
150,15,0.04
150,17,0.01
180,1,0.37
180,3,1.18
180,5,1.68
180,7,1.67
180,9,1.27
180,11,0.76
180,13,0.37
180,15,0.14
180,17,0.04
180,19,0.01
210,1,0.49
210,3,1.61
210,5,2.45
210,7,2.67
210,9,2.32
210,11,1.66
210,13,0.99
210,15,0.50
210,17,0.21
210,19,0.07
210,21,0.02
240,1,0.62
240,3,2.07
240,5,3.22
240,7,3.67
240,9,3.38
240,11,2.61
240,13,1.71
240,15,0.96
240,17,0.47
240,19,0.19
240,21,0.07
270,1,0.58
270,3,1.93
270,5,2.98
270,7,3.36
270,9,3.04
270,11,2.29
270,13,1.46
270,15,0.79
270,17,0.37
270,19,0.15
270,21,0.05
300,1,0.39
300,3,1.28
300,5,1.88
300,7,1.95
300,9,1.58
300,11,1.02
300,13,0.54
300,15,0.24
300,17,0.08
300,19,0.02
300,21,0.01
330,1,0.28
330,3,0.86
330,5,1.15
330,7,1.03
330,9,0.67
330,11,0.33
330,13,0.12
330,15,0.04
330,17,0.01
