(Two slots in a cabin panel)
G20 T2 M6
G10 P2 X4 Y8
G55 S18000 M3 M8
G0 Z0.5
X1 Y1
G1 Z-0.25 F20
G91 X6 F80
G0 Z0.35
Y2
G1 Z-0.35 F20
X-6 F80
G0 Z0.75
M5 M9 M2
