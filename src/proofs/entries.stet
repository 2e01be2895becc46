// Proves that an entry holds all that a restart needs. Nothing calls this function.
part of entries

// When a line becomes an entry, running it from the entry's machine leaves exactly what the
// original run of it left. A machine holds all that lingers, so every later line then does the same
// too.
pub fn resumes_exactly(before: Tracker, block: Block, line: Line) -> Bool {
  claim succeeds and result

  var original = before.machine
  original.run(block) catch _ { return true }
  var tracker = before
  tracker.run(block, line)
  if tracker.machine != original { return false }
  if original.position.z >= before.request.surface or line.number > before.request.broke_at {
    return true
  }

  if before.machine.position.z < before.request.surface and not before.goes_on_cutting(block) {
    return true
  }

  entry = tracker.entry(0) else return false
  var resumed = copy entry.machine
  resumed.run(block)
  resumed == original
}
