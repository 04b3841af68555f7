chamber,celsius,days,value
A,60,0,1184
A,60,15,1166
A,60,30,1086
A,60,60,1042
B,70,0,1216
B,70,15,1090
B,70,30,1010
B,70,60,843
C,80,0,1196
C,80,15,912
C,80,30,748
C,80,60,534
D,90,0,1210
D,90,15,683
D,90,30,475
D,90,60,305
