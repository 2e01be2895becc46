# Notes

## Rules that must always hold
1. No cut is skipped, and no more is repeated than has to be: the restart is the latest entry point
   at or before the line where the bit broke, or with `--in-cut` the latest cut. That line is
   `--broke-at` if I give it, and otherwise LINE, which is the line that the machine had reached.
2. The preamble takes the tool to clearance height before any sideways travel, whatever settings the
   stopped job left in the machine. It only changes the bit at that height, which is never below the
   job's highest point by LINE.
3. From the restart on, every move reaches exactly the same coordinates at the same speed as in the
   original, with the same bit, spindle and extractor. My plunge feed never lingers into the job.
4. If the command can't be sure of a restart, it says why and writes no program.
5. My original job is never changed, and a saved restart is never half written.
6. A job of any size is scanned in the same small amount of memory.
7. Unless I give `--past-pause`, no restart repeats a cut from before a pause that the machine had
   reached, whatever `--broke-at` says. An M0 on the chosen line counts, and so does one on LINE.
8. The preamble only comes down below clearance height once the new bit is loaded and the spindle
   has had 5 seconds, or the job's longest wait before the chosen line if that's longer. It goes
   straight down, and stops exactly where the original had the tool before that line. The quick move
   of `--approach MM` ends at least MM above both that place and the wood. The bit only goes into the
   wood with `--in-cut`, turning and no faster than my plunge feed.

Rules 2 and 8 are about the preamble alone. The job's own lines run as they're written, so an M6 on
the chosen line changes the bit again wherever the tool then is, with no wait after it.

## Other rules that a user would notice
- The Z0 that a job starts at counts towards its highest point.
- A clearance that isn't above the surface is refused, even when it's the default. If it's also lower
  than the job has been, the message is the one about the surface.
- A line holds a move if it has X, Y, Z, I or J, and no G10, G52 or G92. So a full circle can be a
  cut, and so can a move to where the tool already is.
- The spindle that has to be turning in a cut is the one that the chosen move has, so an M3, M5, M6
  or S on that line counts. A cut that fails this is refused, and no earlier one is tried.
- The preamble always changes the bit, and then waits for the spindle, even if the entry has it
  stopped.
- A LINE past the end of the file, or past M2 or M30, is refused, since the machine never ran it.
- The lines after LINE aren't checked. They're copied byte for byte, mistakes and all.
- An arc's end isn't checked against its centre.
- `--list` takes no notice of `--back`, `--clearance`, `--past-pause`, or a valid `--plunge` or
  `--approach`.
- The job has to be a regular file, and not a pipe.
- Renaming the job or changing its permissions during a run counts as changing it. A change is
  reported in place of any refusal of the old job.
- A change that comes after a save's last look at the job, which is just before the rename, counts
  as being after the run. Failing then would leave a saved program, against rule 4.
