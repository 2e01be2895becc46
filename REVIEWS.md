# Reviews

## 2027-01-07, of d0d073a (with `--approach`)
One small bug. No wrong move or wrong choice of line was found. Below, `/` separates a job's lines.

### What was tried
- 18,000 runs on 1,500 generated jobs, against a model written for this review in exact fractions.
  They mixed units, offsets, arcs, pauses, bit changes, odd spellings, CR LF and 64 KB comments with
  `--surface`, `--clearance`, `--back`, `--past-pause`, `--plunge`, `--in-cut` and `--approach`. All
  5,829 restarts matched move for move, and the other runs were rightly refused.
- The limits and spellings of LINE and of each option that takes a length or a feed.
- Badly spelled words, a byte order mark, lone CRs, a job cut short, and restarting a restart.
- Output to the job under other names, to a dangling link, to a full disk and to a closed stream.
  Four saves at once, a killed save, and a job that grows or is replaced during a run.
- Ten million moves, which took 0.6 to 0.8 seconds.

### Bug: a wrong command line writes its message into the job
- **Input:** with `job` a copy of examples/panel.nc, `restart job 12 --in-cut >> job 2>&1`.
- **Right answer:** exit code 2, and the job unchanged, as happens without `--in-cut`. Rule 5 in
  NOTES.md says that the job is never changed, and a later line there says that if standard error
  goes to the job, "the command exits with 2 and says nothing".
- **What it did:** it exited with 2, and the job gained a line 15, `restart: --in-cut needs --plunge,
  unless --list is given (see --help)`. With `--approach 0 2<> job`, the message overwrote the job's
  first five lines and part of the sixth. `--help >> job` appends to it too.

It takes two slips at once. README.md hints at it ("once the command line has been understood"), but
NOTES.md makes no exception.

### For the owner to decide
Each of these was seen, and follows the rules as written, but could hurt. The likeliest come first.

1. **Giving an earlier line hides a pause.** README.md advises an earlier line if the bit broke
   earlier than you noticed, but pauses are only looked for up to that line. Take `S9000 M3 / G0 Z15 /
   G1 Z-5 F300 / X50 / G0 Z60 / M0 (turn the panel over) / X200 / G1 Z-5 / X250`, stopped at line 9,
   with `--in-cut --plunge 100`. `9 --back 2` is refused for the pause. `4` chooses the same cut and
   plunges into the turned panel with no warning. It also travels at Z15, where the job had needed
   Z60. `--help` invites this too, by calling LINE "the line … at which the bit broke". Should the
   command take both lines, or the advice carry a warning?
2. **The quick move can end touching the wood.** This is the open question in NOTES.md. For
   `S18000 M3 / G0 Z15 / G1 Z-6 F600 / X100 / X200`, `5 --in-cut --plunge 100 --clearance 120
   --approach 5` gives `G53 G0 Z0`. That's safer than the ticket's Z-1, but a board that's a little
   thick is hit at rapid speed. Stopping MM above the surface would keep both "must hold" rules.
3. **The default clearance ignores later lines.** For `S18000 M3 / G0 Z15 / X10 / G1 Z-6 F600 / X100 /
   G0 Z15 / Z60 / X400`, line 5 travels at Z15. A tool parked higher first drops to that at rapid
   speed, even over the clamp that the job's Z60 is for.
4. **A forgotten `--surface` can choose the wrong line without warning.** Take an 18 mm board with
   `G10 P1 Z18`, and a job with a through cut to Z-18.2 and then a pocket to Z-5. Only the through cut
   counts as an entry, so a break in the pocket restarts from the through cut.
5. **Without `--plunge`, the bit can meet the surface fast.** For `S18000 M3 / G0 Z60 / Z15 /
   G1 Z0 F200 / X110 Z-3 F6000`, line 5 comes down to Z0 at F6000, where the job used F200.
6. **`--plunge` does nothing if the entry starts at clearance height.** For `S9000 M3 / G0 Z15 /
   G1 Z-6 F3000`, `3 --plunge 100` leaves the whole descent to the job's own line, at F3000.
7. **An `M6` on the chosen line runs again, below clearance.** For `S9000 M3 G0 Z15 / G1 Z-3 F200 /
   M6 M3 X5`, `3 --in-cut --plunge 100` lowers the new bit to Z-3, changes it there, and cuts with no
   wait. The original did the same, but rules 2 and 8 in NOTES.md read as if that can't happen.
8. **A lone CR after `;` hides a move.** With `G0 Z15 ; up`, a CR and `X100` before the entry, the
   restart is at X0. That's 100 mm out on a machine that ends a line at a CR.
9. **A job that's cut short is copied without warning,** even if it stops inside a number after the
   requested line, as `X25` for `X250`, and has no `M2` or `M30`.
10. **A job that's named like a draft is deleted.** With the job at `.o.af63e24c8601f6be.saving~`,
    `--out o` exits with 0 and removes it. That only hurts someone who restarts from a leftover draft.

## 2027-01-07, of 86f4e5a (the same code, where the first review didn't look)
One more small bug. Again, no wrong move or wrong choice of line was found.

### What was tried
- 35,121 runs on 20,000 generated jobs, against a new model of the language. Two thirds of the jobs
  had bytes damaged at random, half straddled the 64 KB boundary between reads, and each restart was
  itself restarted, up to four deep. All 16,357 restarts chose the right line, travelled at clearance
  height, restored every setting and copied the rest exactly. The other runs were rightly refused.
- Readers that stall for over two minutes, on a pipe, a non-blocking pipe, a socket, a terminal and a
  named pipe. Each got all 30 MB, and the command peaked at 2.3 MB (README.md says about 1 MB).
- Five kinds of signal, and a stop and resume, at 40 moments each of a save and of a print. No save
  was half written, and no short print exited with 0. Ctrl-C during a save usually leaves the draft.
- An entry past byte 2^32, and one past line 2^32. Millions of lines in lower case, with tabs or with
  comments, none of which took a second.
- About 40 odd paths for JOB and `--out`, such as `-`, `link/../job`, `/dev/fd/3`, a 255-byte name
  and a name that isn't UTF-8. About 40 mistyped options. Piping the command into itself.
- Not tried: a FAT disk, a power cut, and files that the user has no permission for.

### Bug: a job that's replaced while `--out` waits for a named pipe isn't noticed
- **Input:** with `job` a copy of examples/panel.nc, correct its fixture's origin after starting the
  command, and before starting whatever reads the pipe:

      mkfifo pipe
      restart job 12 --out pipe &
      sleep 1; sed -i 's/X4 Y8/X5 Y8/' job
      cat pipe

- **Right answer:** exit code 2, and a message that the job has changed. NOTES.md says of the job,
  "If it changes during a run, the run fails. Renaming it, replacing it or changing its permissions
  counts as a change." The same `sed` does fail a run that's waiting to print.
- **What it did:** it exited with 0, said nothing, and sent a restart of the old job. That travels to
  X279.4, where the job as it now stands gives X304.8, so every cut is an inch out. Renaming the job,
  deleting it or changing its permissions during that wait also gives 0.

It's small, since it takes a named pipe, and the program is a true restart of the job as it was when
the command began. Two like cases also exit with 0 and the old job, even while printing: pointing a
link that's given as JOB at another job, and replacing the job's folder.

### For the owner to decide
Each of these was seen, and follows the rules as written, but could hurt. The likeliest come first,
and the numbers go on from the first review's.

11. **A `--clearance` far below the job's own is taken without a word.** It's in millimetres on the
    table, which is easy to forget. For `G20 S18000 M3 / G0 Z2 / X10 / Z0.1 / G1 Z-0.25 F20 / X12`,
    `6 --clearance 3`, meant as inches, travels at 3 mm where the job used 50.8. With `G10 P1 Z18`, a
    through cut and no `--surface`, `--clearance 15` travels at rapid speed 3 mm inside the board.
    If the option is given twice, the last wins, even if it's lower. Should a low one get a warning?
12. **An `N` label that's given as LINE skips cuts.** Take `N2 S9000 M3 / N4 G0 Z15 / N6 G1 Z-3 F300 /
    N8 X50 / N10 G0 Z15 / N12 X100 / N14 G1 Z-3 / N16 X150`, broken at N8. `8` restarts from N14, and
    leaves the first slot unfinished. Any long job with labels has this trap.
13. **`--out` replaces any other file, even the original job.** After a second break,
    `restart rest.nc 18 --out panel.nc` exits with 0, and the start of the original is gone.
14. **A refusal leaves the last restart in place.** After `job 8 --out rest.nc`, a mistyped
    `job 99 --out rest.nc` fails, but rest.nc is still there to be run, from the earlier break.
15. **"The new bit" needn't be the kind that broke.** For `S9000 M3 / G0 Z15 / G1 Z-3 F300 / X50 /
    G0 Z15 / T2 M6 / M3 X100`, T2 breaks at line 7. The restart rightly goes back to T1's cut, but
    says `T1 M6 (load and measure the new bit)`. Someone who fits the new T2 there spoils that cut.
16. **The wait can be far too short or too long.** A spindle that's run up in stages, as in `S6000 M3 /
    G4 P4 / S12000 / G4 P4 / S24000 / G4 P4`, gets 5 seconds to reach S24000, where the job gave it
    12. After a `G4 P1800` for glue, with the spindle off, the restart spins the bit for half an
    hour, and then sets off by itself.
17. **`--in-cut` comes straight down into an undercut slot.** For a dovetail that's entered from
    beyond the edge, `S18000 M3 / G0 Z15 / X-20 / G1 Z-8 F300 / X50 / X100`, `6 --in-cut --plunge 100`
    plunges at X50, through the slot's lips. Only README.md warns of it, and `--help` doesn't.
18. **`> job` and `| tee job` both empty the job.** The command can't prevent either. README.md only
    warns of the first.
19. **An edit through a memory mapping can mix two versions.** With the job already mapped and
    written to, an edit during the print gave the old preamble, the new last line and exit code 0.
    README.md names this gap, and few editors save that way.
