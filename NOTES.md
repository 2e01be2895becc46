# Notes

## Open questions about the spec
SPEC.md is a short brief, so these were decided without the owner.

1. **What is the machine language?** The spec calls it invented and doesn't define it. README.md
   defines one that looks like G-code. It isn't any real controller's: a job starts at X0 Y0 Z0 with
   every offset at zero, and a restart sets all the offsets.
2. **Where is the wood?** It's everything below one level surface, which is Z0 on the table unless
   `--surface` says otherwise. Offsets don't move it.
3. **What is the clearance height?** It's the highest that the job has taken the tool up to the
   requested line, unless `--clearance` gives one.
4. **What is "the requested line"?** It's a line of the file, counted from 1, and not an `N` label.
5. **Why remember several recent entry points, when the restart is the latest?** A bit often snaps
   some time before anyone notices, so the last 16 can be listed and chosen from.
6. **May the first move go down?** It goes straight to clearance height, so a tool that's parked
   higher comes down to it at rapid speed, even over a taller clamp. The language has no "rise to at
   least", so the alternative is to require `--clearance`, or to know the top of the machine's travel.
7. **May a restart go back past a pause?** It does, with no warning. If the clamps or the panel were
   moved at that M0, the earlier cut is repeated in the new layout. It could refuse or warn instead.
8. **Are 5 seconds enough for the spindle?** The preamble waits that long even if the job waited 30.
   It could take an option, or repeat the job's own dwell.
9. **How fast may the tool come down?** It uses the entry move's speed, which is rapid only if that
   move is. Before a fast, shallow ramp, that can be far faster than the job itself came down to the
   surface. It could use a fixed slow feed instead.
10. **What is a CR with no LF?** It's a space, or part of a comment, and doesn't end a line. If an
    editor or the machine ends a line there, its line numbers differ from ours. It could be refused.
11. **Should the lines after the requested one be checked?** They're copied byte for byte, mistakes
    and all, so the machine meets whatever it would have met in the original.

## Rules that must always hold
1. No cut is skipped, and no more is repeated than has to be: the restart is the latest entry point
   at or before the line that I asked for.
2. The tool rises to clearance height before any sideways travel, and the preamble never takes it
   into the wood, whatever settings the stopped job left in the machine. The bit is only changed at
   that height, and the tool only comes down once the spindle is back up to speed.
3. From the restart on, every move reaches exactly the same coordinates at the same speed as in the
   original, with the same bit, spindle and extractor.
4. If the command can't be sure of a restart, it says why and writes no program.
5. My original job is never changed, and a saved restart is never half written.
6. A job of any size is scanned in the same small amount of memory.

## Other rules that a user would notice
- If the entry starts above the given clearance, the tool travels at the entry's height instead.
- A clearance that isn't above the surface is refused, even when it's the default.
- The preamble always changes the bit, and then waits 5 seconds for the spindle.
- A line past the end of the file, or past M2 or M30, is refused, since the machine never ran it.
- An arc's end isn't checked against its centre.
- `--list` takes no notice of `--back` or `--clearance`.
- The job has to be a regular file, and not a pipe. If it changes during a run, the run fails.
  Renaming it, replacing it or changing its permissions counts as a change.
- Neither `--out` nor the output that's printed can go to the job itself, as with `>> JOB`. If
  standard error goes there, the command exits with 2 and says nothing.
- A run that fails leaves an earlier `--out` file as it was. One that's killed may leave a hidden
  draft beside it, which the next save there removes.
