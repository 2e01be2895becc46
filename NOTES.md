# Notes

## Open questions about the spec
Should a save fail if the job is replaced in its very last instant, while the finished restart is
being renamed into place? Any other run fails if JOB names another file at its end, but failing then
would leave a saved program, against rule 4. So a save's last look at the job comes just before that
rename, once the restart is on the disk, and a later change counts as being after the run.

## Rules that must always hold
1. No cut is skipped, and no more is repeated than has to be: the restart is the latest entry point
   at or before the line where the bit broke, or with `--in-cut` the latest cut. That line is
   `--broke-at` if I give it, and otherwise LINE, which is the line that the machine had reached.
2. The tool rises to clearance height before any sideways travel, whatever settings the stopped job
   left in the machine. The bit is only changed at that height, which is never below the job's
   highest point by LINE.
3. From the restart on, every move reaches exactly the same coordinates at the same speed as in the
   original, with the same bit, spindle and extractor. My plunge feed never lingers into the job.
4. If the command can't be sure of a restart, it says why and writes no program.
5. My original job is never changed, and a saved restart is never half written.
6. A job of any size is scanned in the same small amount of memory.
7. Unless I give `--past-pause`, no restart repeats a cut from before a pause that the machine had
   reached, whatever `--broke-at` says. An M0 on the chosen line counts, and so does one on LINE.
8. The new bit never comes down below clearance height until the spindle has had 5 seconds, or the
   job's longest wait before the chosen line if that's longer.
9. The preamble only takes the new bit into the wood with `--in-cut`. It then goes straight down
   from clearance height, turning and up to speed, no faster than my plunge feed, and stops exactly
   where the original had the tool before the chosen line. `--approach` only speeds up the part of
   that descent that's through the air, and never any below the surface.
10. The quick move of `--approach MM` only starts once the new bit is loaded and the spindle has had
    its wait, and it never ends less than MM above the chosen move's start, or less than MM above
    the wood.

## Other rules that a user would notice
- The machine language is the one in README.md, and no real controller's. A job starts at X0 Y0 Z0
  with every offset at zero, and a restart sets all the offsets.
- The wood is everything below one level surface, which is Z0 on the table unless `--surface` says
  otherwise. Offsets don't move it.
- The clearance height is the highest that the job has taken the tool by LINE, unless `--clearance`
  gives a higher one. The Z0 that a job starts at counts.
- LINE and `--broke-at` are lines of the file, counted from 1, and not `N` labels.
- The last 16 entry points up to the break, or with `--in-cut` the last 16 cuts, can be listed and
  chosen from.
- A line holds a move if it has X, Y, Z, I or J, and no G10, G52 or G92. So a full circle can be a
  cut, and so can a move to where the tool already is.
- With `--in-cut`, too large a `--back` gets the same message as it does for entry points.
- The first move goes straight to clearance height, so a tool that's parked higher comes down to it
  at rapid speed, even over a taller clamp.
- Without `--plunge`, the tool comes down to the entry at the entry move's speed, which is rapid
  only if that move is. Before a fast, shallow ramp, that can be far faster than the job itself came
  down to the surface.
- The spindle that has to be turning in a cut is the one that the chosen move has, so an M3, M5, M6
  or S on that line counts. A cut that fails this is refused, and no earlier one is tried.
- A CR with no LF is a space, or part of a comment, and doesn't end a line.
- The lines after LINE aren't checked. They're copied byte for byte, mistakes and all.
- A clearance that isn't above the surface is refused, even when it's the default. If it's also lower
  than the job has been, the message is the one about the surface.
- The preamble always changes the bit, and then waits for the spindle, even if the entry has it
  stopped. The job's waits aren't added up, and those after the entry don't count.
- Going back past a pause is only reported if nothing else refuses the restart. The message and
  `--list` both name the latest pause.
- A LINE past the end of the file, or past M2 or M30, is refused, since the machine never ran it.
- An arc's end isn't checked against its centre.
- `--list` takes no notice of `--back`, `--clearance`, `--past-pause`, or a valid `--plunge` or
  `--approach`.
- The job has to be a regular file, and not a pipe. If it changes during a run, the run fails.
  Renaming it, replacing it or changing its permissions counts as a change, and so does JOB coming to
  name another file or none. That's reported in place of any refusal of the old job.
- Neither `--out` nor the output that's printed can go to the job itself, as with `>> JOB`. If
  standard error goes there, the command exits with 2 and says nothing, even for `--help`.
- A run that fails leaves an earlier `--out` file as it was. One that's killed may leave a hidden
  draft beside it, which the next save there removes.
