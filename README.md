# restart

Your bit snapped halfway through a job. Give `restart` the job and the line that the machine had
reached, and it writes a program that picks up where the tool last entered the wood, or, if you ask,
inside the cut.

It reads the invented machine language below. That looks like G-code, but **don't run its output on
a real G-code controller**: among other things, it overwrites every work offset.

## Using it
Build it with `stet build -o tmp/restart`. Then, for a machine that had reached line 12:

    $ tmp/restart examples/panel.nc 12
    (Restart from line 11)
    G21 G53 G0 Z12.7                (rise to clearance height)
    T2 M6                           (load and measure the new bit)
    S18000 M3 M8                    (restore the spindle and the extractor)
    G4 P5                           (let the spindle reach its speed)
    G53 G0 X279.4 Y279.4            (travel to the entry point)
    G53 G1 Z2.54 F508               (come down to where the entry starts)
    G10 P1 X0 Y0 Z0                 (restore the origin of G54)
    G10 P2 X101.6 Y203.2 Z0         (restore the origin of G55)
    G10 P3 X0 Y0 Z0                 (restore the origin of G56)
    G10 P4 X0 Y0 Z0                 (restore the origin of G57)
    G10 P5 X0 Y0 Z0                 (restore the origin of G58)
    G10 P6 X0 Y0 Z0                 (restore the origin of G59)
    G52 X0 Y0 Z0                    (restore the shift)
    G20 G91 G55 G1 T2               (restore the modes and the next bit)
    (The job goes on from its line 11)
    G1 Z-0.35 F20
    X-6 F80
    G0 Z0.75
    M5 M9 M2

LINE is always the line that the machine had reached. If the bit broke earlier than you noticed,
give that line as `--broke-at N`, from 1 to LINE:

    $ tmp/restart examples/panel.nc 12 --broke-at 8 | head -n 1
    (Restart from line 7)

Only entry points at or before N are then chosen, counted or listed. Pauses, the clearance, and the
job's mistakes and its end still go by LINE. If you aren't sure where it broke, choose one of the
last 16 entry points:

    $ tmp/restart examples/panel.nc 12 --list
    --back 0: line 11, at X279.4 Y279.4, with T2
    --back 1: line 7, at X127 Y228.6, with T2
    $ tmp/restart examples/panel.nc 12 --back 1 --out tmp/rest.nc

Lines are counted in the file, from 1. An *entry point* is a line whose move starts at or above the
wood's surface and ends below it. These two heights are in millimetres on the table:

- `--surface MM` is the top of the wood. It's Z0 by default.
- `--clearance MM` is the height to travel at. By default it's the highest that the job had been by
  LINE, so give it if your clamps are taller than that. A lower one is refused.

You may have turned the work over or moved a clamp at a pause, so a restart that *goes back past a
pause* is refused. That's one with an `M0` on any line from the entry's through LINE, both
included. Put the work and the clamps back as they were for that cut, and give `--past-pause`. The
program is then the usual one, and still has its `M0`. In `--list`, each entry that needs the flag
ends with the latest such pause, as in `, before the pause at line 8`.

The preamble gives the spindle as long as the longest single `G4` before the entry's line, and never
less than 5 seconds. The command can't tell what a wait was for, so a long one for another purpose
lengthens this one too. From the entry's line on, the job is copied as it is, so if it starts the
spindle or changes the bit there, no wait is added.

It exits with 1 if the job can't be restarted from that line, and with 2 for a wrong command line or
a file that can't be read or written. If a pipe closes while a program is printed, it ends with 141.
`--out` saves the whole program to a file, or nothing. If you print it or send it to a pipe instead,
only use it if the exit code is 0.

It also exits with 2, and says that the job has changed, if the job is edited during the run, or if
JOB names another file or none by the end of it, as when a link is repointed or a folder is
replaced.

**Take care:**

- A pause after LINE isn't noticed, and nor is a higher clearance that the job needed there. So never
  give an earlier line than the machine had reached as LINE. Use `--broke-at`.
- A tool that's parked above clearance height first comes straight down to it, at rapid speed, even
  over a taller clamp.
- A CR with no LF doesn't end a line. If your editor or your machine ends one there, its line numbers
  differ from the command's.
- `> JOB` makes the shell empty the job before the command can refuse, so `--out` is the safe way to
  save.
- The command says nothing into the job, and exits with 2 if its output or its errors lead there. If
  the command line is wrong or asks for help, it can't tell which word is the job, so it takes any
  regular file that one of the words names to be the job. So `--out log --oops 2> log` says nothing.
  If you mistype the job's name as well, so that no word names it, it isn't protected.

A job of ten million lines (273 MB) takes about 0.6 seconds, and about 2 MB of memory. With
`--in-cut` it takes about a tenth longer.

## Coming down gently, and picking up inside a cut
The preamble usually comes down at the speed of the move that it restarts with. With `--plunge FEED`
it comes down by a `G1` at FEED, or at that move's feed if it's slower and isn't a rapid. It then
restores the job's feed. FEED is in millimetres a minute, whatever the job's units, and is above 0.

A carved relief may enter the wood once and stay there for hours. `--in-cut` lowers the new bit into
what's already cut, and goes on from there. It needs `--plunge`, except with `--list`:

    $ tmp/restart examples/relief.nc 9 --in-cut --plunge 300
    (Restart from line 9)
    G21 G53 G0 Z15                  (rise to clearance height)
    T1 M6                           (load and measure the new bit)
    S18000 M3 M8                    (restore the spindle and the extractor)
    G4 P5                           (let the spindle reach its speed)
    G53 G0 X120 Y100                (travel to the entry point)
    G53 G1 Z-3.5 F300               (come down into the cut)
    F3000                           (restore the feed)
    G10 P1 X100 Y100 Z0             (restore the origin of G54)
    G10 P2 X0 Y0 Z0                 (restore the origin of G55)
    G10 P3 X0 Y0 Z0                 (restore the origin of G56)
    G10 P4 X0 Y0 Z0                 (restore the origin of G57)
    G10 P5 X0 Y0 Z0                 (restore the origin of G58)
    G10 P6 X0 Y0 Z0                 (restore the origin of G59)
    G52 X0 Y0 Z0                    (restore the shift)
    G21 G90 G54 G1 T1               (restore the modes and the next bit)
    (The job goes on from its line 9)
    Y1
    X10 Z-2.25
    G0 Z15
    M30
    $ tmp/restart examples/relief.nc 9 --in-cut --list
    --back 0: line 9, at X120 Y100 Z-3.5, with T1
    --back 1: line 7, at X110 Y100 Z-2, with T1
    --back 2: line 6, at X100 Y100 Z-1, with T1
    --back 3: line 5, at X100 Y100 Z15, with T1

A *cut* is a line whose move, of any kind, ends below the surface, from the job's first entry point
on. The restart is the latest cut at or before LINE, or `--broke-at` if you give it, and that whole
move is repeated. `--back` and `--list` count the last 16 cuts, and the list says where each one
starts. The rules above for clearance, pauses and the spindle's wait apply, with the cut's line in
place of the entry's. If the cut starts below the surface, and its move has the spindle stopped or
at S0, it's refused.

**Take care with `--in-cut`:**

- Everything before the chosen line is taken as already cut. If the bit broke earlier than you
  noticed, give that line as `--broke-at`, and leave LINE as the one that the machine had reached.
- The command can't tell that a bit undercuts, as a dovetail or keyhole bit does. Coming straight
  down would spoil such a slot.

## Coming down quickly through the air
From a tall clearance, a gentle plunge takes a long time. With `--approach MM`, a rapid move first
takes the new bit straight down, once the spindle has had its wait. It stops MM above the start of
the chosen move or the surface, whichever is higher, and the usual line covers the rest of the way.
MM is in millimetres, whatever the job's units, and is above 0. It goes with any other option, or
alone:

    $ tmp/restart examples/panel.nc 12 --clearance 120 --plunge 100 --approach 5 | head -n 9
    (Restart from line 11)
    G21 G53 G0 Z120                 (rise to clearance height)
    T2 M6                           (load and measure the new bit)
    S18000 M3 M8                    (restore the spindle and the extractor)
    G4 P5                           (let the spindle reach its speed)
    G53 G0 X279.4 Y279.4            (travel to the entry point)
    G53 G0 Z7.54                    (come down quickly)
    G53 G1 Z2.54 F100               (come down to where the entry starts)
    F508                            (restore the feed)

The quick move is left out if it wouldn't end below clearance height.

## The machine language
A line holds words, in any order. A word is a letter, in either case, and then a number with up to 9
digits before its point and 6 after it. `(Comments)` close on their own line, and `;` starts one that
runs to the line's end. Lines end with LF or CR LF. A line's settings take effect before its move.

| Words | Meaning | A job starts with |
|-|-|-|
| `X` `Y` `Z` | Move there. An axis that's left out stays where it is | X0 Y0 Z0 on the table |
| `G0` `G1` `G2` `G3` | Moves are rapid, straight, clockwise or counterclockwise. An arc is level or a helix, and `I` and `J` give its centre from its start | `G0` |
| `G20` `G21` | Inches or millimetres | `G21` |
| `G90` `G91` | Absolute or relative moves | `G90` |
| `G54` to `G59` | Which of six fixtures absolute moves are measured from | `G54` |
| `G10 P1` to `P6` | X, Y and Z set that fixture's origin on the table | All zero |
| `G52` | X, Y and Z set a shift, which is added to every origin | Zero |
| `G92` | Sets the same shift, so that the tool is at this X, Y and Z without moving | |
| `G53` | This line's move is in absolute table coordinates | |
| `F` | The feed, in units a minute. It keeps its speed if the units change | `F0`, which can't cut |
| `S`, `M3` `M4` `M5` | The spindle's speed, and forward, backward or stopped | `S0 M5` |
| `M8` `M9` | The dust extractor is on or off | `M9` |
| `T1` to `T999`, `M6` | T chooses a bit. M6 stops the spindle, loads and measures that bit, and leaves its tip where the last one's was | `T1` loaded |
| `G4 P` | Wait for P seconds | |
| `M0`, `M2` or `M30` | Pause, and end the job | |
| `N` | A label, which does nothing | |

The machine counts in whole nanometres and never rounds, so a length in inches has to come to a whole
number of them. Any with five places does. A word that isn't in the table stops the scan, since it
might be a setting that lingers.

## What's proved, and what's only tested
The proofs take the program's own picture of the language as given: its byte-at-a-time reader
(src/scanner.stet), the meaning of each word (src/blocks.stet) and the machine (src/machine.stet).
They also suppose that the job doesn't change while it's read. A restart is an *opening*, which is
the preamble and its two comments, followed by the job from some byte on.

**Proved,** for any job, from the file's bytes to the opening's text. src/rules.stet and
src/safety.stet state the rules for a restart. With `--in-cut`, "the entry" is the chosen cut. "The
wood" is whatever is below `--surface`, and nothing proves that clearance height clears your clamps.

- The scan runs each line through LINE, once and in order, however the file is cut into
  chunks. It refuses the job at the first mistake, or if it ends too soon, and for nothing else.
- Reading whole words at once gives the same words and the same mistakes as reading single bytes.
  Both read a number such as `-12.345` exactly.
- The job goes on from the first byte of the latest entry at or before the break, or of the one that
  `--back` names. Choosing it only fails if there's no such entry, the clearance isn't above the
  surface or is lower than the job has been, it starts in the wood with the spindle stopped or at S0,
  or it goes back past a pause without `--past-pause`.
- Clearance height is never below any point that the job had reached by LINE.
- A refusal for the spindle names the chosen line, and a refusal for a pause names the latest pause.
  Every other reason to refuse comes first, then the spindle, and then a pause.
- Without `--past-pause`, the job goes on from after every pause up to and including LINE, whatever
  `--broke-at` says. **If the machine got further than LINE, a later pause isn't noticed.**
- A restart or a list is only saved or printed after a check that it isn't going to the job. The help
  and the messages only go out after their stream has been checked too.
- Scanning a chunk allocates no memory, and no job under 2^56 bytes makes the command's own code
  crash.

**Proved of the opening,** as it's written, from any state that the machine was stopped in:

- The tool only moves sideways, or has its bit changed, at clearance height or above.
- No step makes an arc, stops the job, or ends lower than the entry's start.
- No step ends above clearance height.
- The spindle isn't started until the bit has been changed.
- The tool only comes down below clearance height once the new bit is loaded, the spindle and the
  extractor are set as the entry has them, and the spindle has had its wait. That's 5 seconds, or the
  longest single `G4` before the entry's line if that's longer. No step waits longer than that.
- The quick move of `--approach MM` waits for all of that too. It never ends less than MM above the
  entry's start, or less than MM above the wood.
- Any other move down below clearance height is no faster than the entry's own move, which may be a
  rapid one. If you give `--plunge`, it's no faster than that either.
- No step ends in the wood without `--in-cut`. With it, the bit only gets there by one `G1` straight
  down to exactly the entry's start, with the spindle turning. That move begins at clearance height,
  or where the quick move ends.
- The position and every setting end up as the entry has them, and the entry's line then leaves the
  machine exactly as it did in the original. So the plunge feed doesn't linger.

The limits above end with the opening. The job's own lines, from the entry's on, run as they're
written, so they may come down faster than `--plunge`, or change the bit below clearance height.

**Only tested:**

- That the picture of the language matches the table above, including comments, lower case, what
  counts as a mistake, and numbers such as `+1` or `.5`. The tests restart generated jobs from every
  line, with `--clearance`, `--back`, `--plunge`, `--in-cut`, `--approach` and `--broke-at` too, and
  compare each move with the original's on a separate, plain model of the router. That model also
  checks the spindle's wait, and which restarts need `--past-pause`. The tests plant each kind of
  mistake too, and endings.
- That the plunge is no slower than it has to be, that the quick move is a rapid one and is left out
  when it has nowhere to go, and the wording of the opening's comments.
- Sending the opening to the output, and then each piece of the rest. It's proved that the rest is
  read from the right byte, with no limit on its length.
- The command line, `--list` and the pauses that it names, the messages and the exit codes, and that
  a refusal writes no program.
- That the check before the help or a message finds the job, under any of its names.
- That a saved restart is whole or isn't there, even if the power is cut.
- That the whole command's memory stays small. A test scans and copies a 6 MB job under a cap of 1 MB,
  with `--plunge`, `--in-cut` and `--approach` too.

**Checked on every run:** that JOB still names the same file, with the same size, modification time
and status change time. That's checked after the scan, and again after the last write. For a saved
restart, that's just before it's renamed into place. An edit that changes none of them isn't
noticed. That can happen on a disk with coarse times, such as a FAT one, or if the edit is made
through a memory mapping.
