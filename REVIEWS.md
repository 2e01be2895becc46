# Reviews

## 2027-01-07, of d0d073a (with `--approach`)
One small bug. No wrong move or wrong choice of line was found. Below, `/` separates a job's lines.

### What was tried
- 18,000 runs on 1,500 generated jobs, against a model written for this review in exact fractions.
  They mixed units, offsets, arcs, pauses, bit changes, odd spellings, CR LF and 64 KB comments with
  `--surface`, `--clearance`, `--back`, `--past-pause`, `--plunge`, `--in-cut` and `--approach`. All
  5,829 restarts matched move for move, and the other runs were rightly refused.
- The limits and spellings of LINE and of each option that takes a length or a feed.
- Badly spelled words, a byte order mark, lone CRs, a job cut short, and restarting a restart.
- Output to the job under other names, to a dangling link, to a full disk and to a closed stream.
  Four saves at once, a killed save, and a job that grows or is replaced during a run.
- Ten million moves, which took 0.6 to 0.8 seconds.

### Bug: a wrong command line writes its message into the job
- **Input:** with `job` a copy of examples/panel.nc, `restart job 12 --in-cut >> job 2>&1`.
- **Right answer:** exit code 2, and the job unchanged, as happens without `--in-cut`. Rule 5 in
  NOTES.md says that the job is never changed, and a later line there says that if standard error
  goes to the job, "the command exits with 2 and says nothing".
- **What it did:** it exited with 2, and the job gained a line 15, `restart: --in-cut needs --plunge,
  unless --list is given (see --help)`. With `--approach 0 2<> job`, the message overwrote the job's
  first five lines and part of the sixth. `--help >> job` appends to it too.

It takes two slips at once. README.md hints at it ("once the command line has been understood"), but
NOTES.md makes no exception.

### For the owner to decide
Each of these was seen, and follows the rules as written, but could hurt. The likeliest come first.

1. **Giving an earlier line hides a pause.** README.md advises an earlier line if the bit broke
   earlier than you noticed, but pauses are only looked for up to that line. Take `S9000 M3 / G0 Z15 /
   G1 Z-5 F300 / X50 / G0 Z60 / M0 (turn the panel over) / X200 / G1 Z-5 / X250`, stopped at line 9,
   with `--in-cut --plunge 100`. `9 --back 2` is refused for the pause. `4` chooses the same cut and
   plunges into the turned panel with no warning. It also travels at Z15, where the job had needed
   Z60. `--help` invites this too, by calling LINE "the line … at which the bit broke". Should the
   command take both lines, or the advice carry a warning?
2. **The quick move can end touching the wood.** This is the open question in NOTES.md. For
   `S18000 M3 / G0 Z15 / G1 Z-6 F600 / X100 / X200`, `5 --in-cut --plunge 100 --clearance 120
   --approach 5` gives `G53 G0 Z0`. That's safer than the ticket's Z-1, but a board that's a little
   thick is hit at rapid speed. Stopping MM above the surface would keep both "must hold" rules.
3. **The default clearance ignores later lines.** For `S18000 M3 / G0 Z15 / X10 / G1 Z-6 F600 / X100 /
   G0 Z15 / Z60 / X400`, line 5 travels at Z15. A tool parked higher first drops to that at rapid
   speed, even over the clamp that the job's Z60 is for.
4. **A forgotten `--surface` can choose the wrong line without warning.** Take an 18 mm board with
   `G10 P1 Z18`, and a job with a through cut to Z-18.2 and then a pocket to Z-5. Only the through cut
   counts as an entry, so a break in the pocket restarts from the through cut.
5. **Without `--plunge`, the bit can meet the surface fast.** For `S18000 M3 / G0 Z60 / Z15 /
   G1 Z0 F200 / X110 Z-3 F6000`, line 5 comes down to Z0 at F6000, where the job used F200.
6. **`--plunge` does nothing if the entry starts at clearance height.** For `S9000 M3 / G0 Z15 /
   G1 Z-6 F3000`, `3 --plunge 100` leaves the whole descent to the job's own line, at F3000.
7. **An `M6` on the chosen line runs again, below clearance.** For `S9000 M3 G0 Z15 / G1 Z-3 F200 /
   M6 M3 X5`, `3 --in-cut --plunge 100` lowers the new bit to Z-3, changes it there, and cuts with no
   wait. The original did the same, but rules 2 and 8 in NOTES.md read as if that can't happen.
8. **A lone CR after `;` hides a move.** With `G0 Z15 ; up`, a CR and `X100` before the entry, the
   restart is at X0. That's 100 mm out on a machine that ends a line at a CR.
9. **A job that's cut short is copied without warning,** even if it stops inside a number after the
   requested line, as `X25` for `X250`, and has no `M2` or `M30`.
10. **A job that's named like a draft is deleted.** With the job at `.o.af63e24c8601f6be.saving~`,
    `--out o` exits with 0 and removes it. That only hurts someone who restarts from a leftover draft.
