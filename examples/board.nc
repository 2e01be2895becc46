(A slot through an 18 mm board, and then a pocket)
G10 P1 Z18 (Z zero is on top of the board)
S18000 M3 M8
G0 Z15
X50 Y20
G1 Z-18.2 F600
X100
G0 Z15
X200
G1 Z-5
X250
G0 Z15
M5 M9 M2
