import ./machine { Point, machine_after, run_text }
import ./numbers { Gap }

test "a preamble, worked by hand" {
  target = machine_after(
    "T2 M6\nT3 S18000 M3 M8\nG20 G10 P2 X4 Y8\nG52 Z-0.125\nG55 X1 Y1 Z0.25\nG91 G2 F40"
  )
  expect text(Goal { target, clearance: 20 * one, surface: 0, longest_wait: 0 }) == """
    G21 G53 G0 Z20                  (rise to clearance height)
    T2 M6                           (load and measure the new bit)
    S18000 M3 M8                    (restore the spindle and the extractor)
    G4 P5                           (let the spindle reach its speed)
    G53 G0 X127 Y228.6              (travel to the entry point)
    G53 G1 Z3.175 F1016             (come down to where the entry starts)
    G10 P1 X0 Y0 Z0                 (restore the origin of G54)
    G10 P2 X101.6 Y203.2 Z0         (restore the origin of G55)
    G10 P3 X0 Y0 Z0                 (restore the origin of G56)
    G10 P4 X0 Y0 Z0                 (restore the origin of G57)
    G10 P5 X0 Y0 Z0                 (restore the origin of G58)
    G10 P6 X0 Y0 Z0                 (restore the origin of G59)
    G52 X0 Y0 Z-3.175               (restore the shift)
    G20 G91 G55 G2 T3               (restore the modes and the next bit)

    """
}

test "the text takes any stopped machine up, across and down to the target" (
  stopped: Machine,
  wanted: Machine,
  wanted_height: Length,
  surface: Length,
  longest_wait: Amount,
  plunge_feed: Feed?,
  approach: Gap?,
) {
  // An entry has just moved, so if it cuts, it has a feed.
  var target = wanted
  if target.settings.feed == 0 { target.settings.motion = :rapid }

  // A clearance below the entry's start is refused.
  height = max(wanted_height, target.position.z)

  var machine = stopped
  goal = Goal { target, clearance: height, surface, longest_wait, plunge_feed, approach }
  var path = run_text(edit machine, text(goal))
  expect machine == target

  var expected: List<Point> = [
    Point { ..stopped.position, z: height },
    Point { ..target.position, z: height },
  ]
  if approach is some(gap) and target.position.z + gap < height and surface + gap < height {
    expected.push(Point { ..target.position, z: max(target.position.z + gap, surface + gap) })
  }

  expected.push(target.position)
  path.dedup()
  expected.dedup()
  expect path == expected
}
