G10 P1 X100 Y100 Z0
S18000 M3 M8
G0 Z15
X0 Y0
G1 Z-1 F600
X10 Z-2 F3000
X20 Z-3.5
(next row)
Y1
X10 Z-2.25
G0 Z15
M30
