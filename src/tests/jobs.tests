// The jobs that the tests of more than one rule use.

pub const panel = """
  (Two slots in a cabin panel)
  G20 T2 M6
  G10 P2 X4 Y8
  G55 S18000 M3 M8
  G0 Z0.5
  X1 Y1
  G1 Z-0.25 F20
  G91 X6 F80
  G0 Z0.35
  Y2
  G1 Z-0.35 F20
  X-6 F80
  G0 Z0.75
  M5 M9 M2

  """

pub const panel_from_11 = """
  (Restart from line 11)
  G21 G53 G0 Z12.7                (rise to clearance height)
  T2 M6                           (load and measure the new bit)
  S18000 M3 M8                    (restore the spindle and the extractor)
  G4 P5                           (let the spindle reach its speed)
  G53 G0 X279.4 Y279.4            (travel to the entry point)
  G53 G1 Z2.54 F508               (come down to where the entry starts)
  G10 P1 X0 Y0 Z0                 (restore the origin of G54)
  G10 P2 X101.6 Y203.2 Z0         (restore the origin of G55)
  G10 P3 X0 Y0 Z0                 (restore the origin of G56)
  G10 P4 X0 Y0 Z0                 (restore the origin of G57)
  G10 P5 X0 Y0 Z0                 (restore the origin of G58)
  G10 P6 X0 Y0 Z0                 (restore the origin of G59)
  G52 X0 Y0 Z0                    (restore the shift)
  G20 G91 G55 G1 T2               (restore the modes and the next bit)
  (The job goes on from its line 11)
  G1 Z-0.35 F20
  X-6 F80
  G0 Z0.75
  M5 M9 M2

  """

// Its Z zero is on top of an 18 mm board, so its Z15 is Z33 on the table.
pub const thick_board = """
  G10 P1 Z18
  S18000 M3
  G0 Z15
  X50
  Z2
  G1 Z-6 F600
  X100
  Z-12
  X50
  Z-18.2
  X100

  """

pub const two_faces = """
  S18000 M3 M8
  G4 P30
  G0 Z15
  X10 Y10
  G1 Z-6 F600
  X200
  G0 Z15
  M5 M0 (turn the panel over)
  M3
  G0 X10 Y50
  G1 Z-3
  X200 (no M0 here)
  G0 Z15 M0
  M30

  """

pub const fast_ramp = """
  S18000 M3
  G0 Z15
  X10 Y10
  G1 Z0 F200
  F6000
  X110 Z-3
  X300
  G0 Z15
  M2

  """

pub const two_grooves = """
  S18000 M3 M8
  G0 Z15
  X10 Y10
  G1 Z-6 F600
  X200
  G0 Z15
  X10 Y60
  Z2
  G1 Z-6
  X200 F2400
  G0 Z15
  M30

  """
