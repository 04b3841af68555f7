chamber,celsius,days,value
A,60,0,62.5
A,60,90,54.5
A,60,180,48.0
A,60,270,42.0
A,60,360,37.4
B,70,0,62.4
B,70,30,55.2
B,70,60,47.9
B,70,90,42.1
B,70,120,36.8
C,80,0,62.8
C,80,10,55.7
C,80,20,49.7
C,80,30,42.9
C,80,40,38.3
D,90,0,61.6
D,90,4,55.0
D,90,8,48.2
D,90,12,42.9
D,90,16,37.2
