# Notes

## Open questions about the spec
SPEC.md is a short brief, so these were decided without the owner.

1. **What is the machine language?** The spec calls it invented and doesn't define it. README.md
   defines one that looks like G-code. It isn't any real controller's: a job starts at X0 Y0 Z0 with
   every offset at zero, and a restart sets all the offsets.
2. **Where is the wood?** It's everything below one level surface, which is Z0 on the table unless
   `--surface` says otherwise. Offsets don't move it.
3. **What is the clearance height?** It's the highest that the job has taken the tool up to the
   requested line, unless `--clearance` gives one.
4. **What is "the requested line"?** It's a line of the file, counted from 1, and not an `N` label.
5. **Why remember several recent entry points, when the restart is the latest?** A bit often snaps
   some time before anyone notices, so the last 16 can be listed and chosen from.

## Rules that must always hold
1. No cut is skipped, and no more is repeated than has to be: the restart is the latest entry point
   at or before the line that I asked for.
2. The tool rises to clearance height before any sideways travel, and the preamble never takes it
   into the wood, whatever settings the stopped job left in the machine. The bit is only changed at
   that height, and the tool only comes down once the spindle is back up to speed.
3. From the restart on, every move reaches exactly the same coordinates at the same speed as in the
   original, with the same bit, spindle and extractor.
4. If the command can't be sure of a restart, it says why and writes no program.
5. My original job is never changed, and a saved restart is never half written.
6. A job of any size is scanned in the same small amount of memory.

## Other rules that a user would notice
- The first move goes straight to clearance height, so a tool that's parked higher comes down to it.
- If the entry starts above the given clearance, the tool travels at the entry's height instead.
- A clearance that isn't above the surface is refused, even when it's the default.
- The tool comes down at the entry move's own speed, which is rapid only if that move is.
- The preamble always changes the bit, and then waits 5 seconds for the spindle.
- A line past the end of the file, or past M2 or M30, is refused, since the machine never ran it.
- Lines after the requested one are copied byte for byte, and aren't checked.
- The job has to be a regular file, and not a pipe. If it changes during a run, the run fails.
  Renaming it, replacing it or changing its permissions counts as a change.
- Neither `--out` nor the output that's printed can go to the job itself, as with `>> JOB`. If
  standard error goes there, the command exits with 2 and says nothing.
- A run that fails leaves an earlier `--out` file as it was.
