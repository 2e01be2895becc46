# restart

This command is for when a router bit snaps halfway through a job. You give it the job and the line
that the machine had reached, and it writes a new program. That loads a new bit, restores every
setting, and picks up where the tool last entered the wood, so you needn't repeat hours of cutting.

It reads an invented [machine language](#the-machine-language) that looks like G-code. **Don't run
its output on a real G-code controller**, and read the [warnings](#warnings) before you cut.

## Restarting a job
Build the command once, with `stet build -o tmp/restart`. Then run `tmp/restart JOB LINE`, where JOB
is the job's file and LINE is the line that the machine had reached. Lines are counted in the file,
from 1. This machine had reached line 12:

    $ tmp/restart examples/panel.nc 12
    (Restart from line 11)
    G21 G53 G0 Z12.7                (rise to clearance height)
    T2 M6                           (load and measure the new bit)
    S18000 M3 M8                    (restore the spindle and the extractor)
    G4 P5                           (let the spindle reach its speed)
    G53 G0 X279.4 Y279.4            (travel to the entry point)
    G53 G1 Z2.54 F508               (come down to where the entry starts)
    G10 P1 X0 Y0 Z0                 (restore the origin of G54)
    G10 P2 X101.6 Y203.2 Z0         (restore the origin of G55)
    G10 P3 X0 Y0 Z0                 (restore the origin of G56)
    G10 P4 X0 Y0 Z0                 (restore the origin of G57)
    G10 P5 X0 Y0 Z0                 (restore the origin of G58)
    G10 P6 X0 Y0 Z0                 (restore the origin of G59)
    G52 X0 Y0 Z0                    (restore the shift)
    G20 G91 G55 G1 T2               (restore the modes and the next bit)
    (The job goes on from its line 11)
    G1 Z-0.35 F20
    X-6 F80
    G0 Z0.75
    M5 M9 M2

The job goes on from line 11, which is the latest *entry point*. That's a line whose move starts at
or above the wood's surface and ends below it. The lines before it are the *preamble*, which takes
the machine there from wherever it stopped.

**If the job's Z zero is on top of the board, say where that is with `--surface MM`.** The surface is
a height in millimetres on the table, whatever the job's units and offsets, and it's Z0 by default.
This job puts its zero on top of an 18 mm board with `G10 P1 Z18`, and the bit broke in its pocket:

    $ tmp/restart examples/board.nc 11 --surface 18 | head -n 1
    (Restart from line 10)

Without `--surface`, only the slot that goes right through the board would count, and the restart
would be from line 6.

**To save the program,** give `--out FILE`. It saves the whole program, or nothing:

    $ tmp/restart examples/panel.nc 12 --out tmp/rest.nc

**If the bit broke earlier than you noticed,** give that line as `--broke-at N`, from 1 to LINE. Keep
LINE as the line that the machine had reached:

    $ tmp/restart examples/panel.nc 12 --broke-at 8 | head -n 1
    (Restart from line 7)

Only entry points at or before N are then chosen, counted or listed. Pauses, the clearance, and the
job's mistakes and its end still go by LINE.

**If you aren't sure where it broke,** list the last 16 entry points, and choose one with `--back`:

    $ tmp/restart examples/panel.nc 12 --list
    --back 0: line 11, at X279.4 Y279.4, with T2
    --back 1: line 7, at X127 Y228.6, with T2
    $ tmp/restart examples/panel.nc 12 --back 1 --out tmp/rest.nc

**If your clamps are taller than the job has been,** give the height to travel at as
`--clearance MM`. That's in millimetres on the table too. By default it's the highest that the job
had been by LINE, and a lower one is refused.

## Warnings
These can spoil the panel:

- The preamble overwrites every work offset, which is one reason not to run it on a real controller.
- LINE and `--broke-at` are lines of the file. An `N` label that's given as LINE can skip cuts.
- A forgotten `--surface` can choose the wrong line with no warning.
- A pause after LINE isn't noticed, and nor is a higher clearance that the job needed there. So never
  give an earlier line than the machine had reached as LINE. Use `--broke-at`.
- "The new bit" is the one that the chosen line uses, which may not be the kind that broke. Fit the
  one that the preamble's `M6` line names.
- A refusal leaves an earlier restart in the `--out` file, ready to be run by mistake. So does any
  other run that fails.
- A program that's printed or sent to a pipe can be cut short. Only use it if the exit code is 0.
- A tool that's parked above clearance height first comes straight down to it, at rapid speed, even
  over a taller clamp.
- Without `--plunge`, the tool comes down at the speed of the chosen move. Before a fast, shallow
  ramp, that can be far faster than the job itself came down to the surface.
- With `--in-cut`, everything before the chosen line is taken as already cut. So give `--broke-at` if
  the bit broke earlier than you noticed.
- With `--in-cut`, the command can't tell that a bit undercuts, as a dovetail or keyhole bit does.
  Coming straight down would spoil such a slot.
- A CR with no LF doesn't end a line. If your editor or your machine ends one there, its line numbers
  differ from the command's.

These can lose a file:

- `--out` refuses JOB itself, but it replaces any other file. That includes the original job, if
  you're restarting a restart.
- `> JOB` and `| tee JOB` both empty the job, and the command can't prevent either. Save with
  `--out` instead.
- A save that's killed may leave a hidden draft beside the `--out` file, which the next save there
  removes. A job that's named like that draft is removed by the save too. Its name starts with a dot
  and ends with `.saving~`.
- If you mistype the job's name, so that no word of the command line names it, it isn't protected
  from a message that the shell sends there.

## Pauses, and the spindle's wait
You may have turned the work over or moved a clamp at a pause, so a restart that *goes back past a
pause* is refused. That's one with an `M0` on any line from the entry's through LINE, both
included. Put the work and the clamps back as they were for that cut, and give `--past-pause`. The
program is then the usual one, and still has its `M0`. In `--list`, each entry that needs the flag
ends with the latest such pause, as in `, before the pause at line 8`.

The preamble gives the spindle as long as the longest single `G4` before the entry's line, and never
less than 5 seconds. The command can't tell what a wait was for, so a long one for another purpose
lengthens this one too. From the entry's line on, the job is copied as it is, so if it starts the
spindle or changes the bit there, no wait is added.

## Coming down gently, and picking up inside a cut
The preamble usually comes down at the speed of the move that it restarts with, which is rapid only
if that move is. With `--plunge FEED` it comes down by a `G1` at FEED, or at that move's feed if it's
slower and isn't a rapid. It then restores the job's feed. FEED is in millimetres a minute, whatever
the job's units, and is above 0.

A carved relief may enter the wood once and stay there for hours. `--in-cut` lowers the new bit into
what's already cut, and goes on from there. It needs `--plunge`, except with `--list`:

    $ tmp/restart examples/relief.nc 9 --in-cut --plunge 300
    (Restart from line 9)
    G21 G53 G0 Z15                  (rise to clearance height)
    T1 M6                           (load and measure the new bit)
    S18000 M3 M8                    (restore the spindle and the extractor)
    G4 P5                           (let the spindle reach its speed)
    G53 G0 X120 Y100                (travel to the entry point)
    G53 G1 Z-3.5 F300               (come down into the cut)
    F3000                           (restore the feed)
    G10 P1 X100 Y100 Z0             (restore the origin of G54)
    G10 P2 X0 Y0 Z0                 (restore the origin of G55)
    G10 P3 X0 Y0 Z0                 (restore the origin of G56)
    G10 P4 X0 Y0 Z0                 (restore the origin of G57)
    G10 P5 X0 Y0 Z0                 (restore the origin of G58)
    G10 P6 X0 Y0 Z0                 (restore the origin of G59)
    G52 X0 Y0 Z0                    (restore the shift)
    G21 G90 G54 G1 T1               (restore the modes and the next bit)
    (The job goes on from its line 9)
    Y1
    X10 Z-2.25
    G0 Z15
    M30
    $ tmp/restart examples/relief.nc 9 --in-cut --list
    --back 0: line 9, at X120 Y100 Z-3.5, with T1
    --back 1: line 7, at X110 Y100 Z-2, with T1
    --back 2: line 6, at X100 Y100 Z-1, with T1
    --back 3: line 5, at X100 Y100 Z15, with T1

A *cut* is a line whose move, of any kind, ends below the surface, from the job's first entry point
on. The restart is the latest cut at or before LINE, or `--broke-at` if you give it, and that whole
move is repeated. `--back` and `--list` count the last 16 cuts, and the list says where each one
starts. The rules above for clearance, pauses and the spindle's wait apply, with the cut's line in
place of the entry's. If the cut starts below the surface, and its move has the spindle stopped or
at S0, it's refused.

## Coming down quickly through the air
From a tall clearance, a gentle plunge takes a long time. With `--approach MM`, a rapid move first
takes the new bit straight down, once the spindle has had its wait. It stops MM above the start of
the chosen move or the surface, whichever is higher, and the usual line covers the rest of the way.
MM is in millimetres, whatever the job's units, and is above 0. It goes with any other option, or
alone:

    $ tmp/restart examples/panel.nc 12 --clearance 120 --plunge 100 --approach 5 | head -n 9
    (Restart from line 11)
    G21 G53 G0 Z120                 (rise to clearance height)
    T2 M6                           (load and measure the new bit)
    S18000 M3 M8                    (restore the spindle and the extractor)
    G4 P5                           (let the spindle reach its speed)
    G53 G0 X279.4 Y279.4            (travel to the entry point)
    G53 G0 Z7.54                    (come down quickly)
    G53 G1 Z2.54 F100               (come down to where the entry starts)
    F508                            (restore the feed)

The quick move is left out if it wouldn't end below clearance height.

## Exit codes, files and pipes
The command exits with 1 if the job can't be restarted from that line, and with 2 for a wrong command
line or a file that can't be read or written. If a pipe closes while a program is printed, it ends
with 141.

It also exits with 2, and says that the job has changed, if the job is edited during the run, or if
JOB names another file or none by the end of it, as when a link is repointed or a folder is
replaced.

It writes nothing into the job, and exits with 2 if its output or its errors lead there, as with
`>> JOB`. If its errors do, it says nothing, even for `--help`. When the command line is wrong or
asks for help, it can't tell which word is the job, so it takes any regular file that one of the
words names to be the job. So `--out log --oops 2> log` says nothing.

A job of ten million lines (273 MB) takes about 0.6 seconds, and about 2 MB of memory. With
`--in-cut` it takes about a tenth longer.

## The machine language
A line holds words, in any order. A word is a letter, in either case, and then a number with up to 9
digits before its point and 6 after it. `(Comments)` close on their own line, and `;` starts one that
runs to the line's end. Lines end with LF or CR LF, and a CR with no LF is a space or part of a
comment. A line's settings take effect before its move.

| Words | Meaning | A job starts with |
|-|-|-|
| `X` `Y` `Z` | Move there. An axis that's left out stays where it is | X0 Y0 Z0 on the table |
| `G0` `G1` `G2` `G3` | Moves are rapid, straight, clockwise or counterclockwise. An arc is level or a helix, and `I` and `J` give its centre from its start | `G0` |
| `G20` `G21` | Inches or millimetres | `G21` |
| `G90` `G91` | Absolute or relative moves | `G90` |
| `G54` to `G59` | Which of six fixtures absolute moves are measured from | `G54` |
| `G10 P1` to `P6` | X, Y and Z set that fixture's origin on the table | All zero |
| `G52` | X, Y and Z set a shift, which is added to every origin | Zero |
| `G92` | Sets the same shift, so that the tool is at this X, Y and Z without moving | |
| `G53` | This line's move is in absolute table coordinates | |
| `F` | The feed, in units a minute. It keeps its speed if the units change | `F0`, which can't cut |
| `S`, `M3` `M4` `M5` | The spindle's speed, and forward, backward or stopped | `S0 M5` |
| `M8` `M9` | The dust extractor is on or off | `M9` |
| `T1` to `T999`, `M6` | T chooses a bit. M6 stops the spindle, loads and measures that bit, and leaves its tip where the last one's was | `T1` loaded |
| `G4 P` | Wait for P seconds | |
| `M0`, `M2` or `M30` | Pause, and end the job | |
| `N` | A label, which does nothing | |

The machine counts in whole nanometres and never rounds, so a length in inches has to come to a whole
number of them. Any with five places does. A word that isn't in the table stops the scan, since it
might be a setting that lingers.

## What's proved, and what's only tested
In short, it's proved that the right line is chosen, and that the preamble takes any stopped machine
there safely, with every setting as the job had it. Copying the rest of the job, saving, `--list`,
the command line and the messages are only tested.

The proofs take the program's own picture of the language as given: its byte-at-a-time reader
(src/scanner.stet), the meaning of each word (src/blocks.stet) and the machine (src/machine.stet).
They also suppose that the job doesn't change while it's read. A restart is an *opening*, which is
the preamble and its two comments, followed by the job from some byte on.

**Proved,** for any job, from the file's bytes to the opening's text. src/rules.stet and
src/safety.stet state the rules for a restart. With `--in-cut`, "the entry" is the chosen cut. "The
wood" is whatever is below `--surface`, and nothing proves that clearance height clears your clamps.

- The scan runs each line through LINE, once and in order, however the file is cut into
  chunks. It refuses the job at the first mistake, or if it ends too soon, and for nothing else.
- Reading whole words at once gives the same words and the same mistakes as reading single bytes.
  Both read a number such as `-12.345` exactly.
- The job goes on from the first byte of the latest entry at or before the break, or of the one that
  `--back` names. Choosing it only fails if there's no such entry, the clearance isn't above the
  surface or is lower than the job has been, it starts in the wood with the spindle stopped or at S0,
  or it goes back past a pause without `--past-pause`.
- Clearance height is never below any point that the job had reached by LINE.
- A refusal for the spindle names the chosen line, and a refusal for a pause names the latest pause.
  Every other reason to refuse comes first, then the spindle, and then a pause.
- Without `--past-pause`, the job goes on from after every pause up to and including LINE, whatever
  `--broke-at` says. **If the machine got further than LINE, a later pause isn't noticed.**
- A restart or a list is only saved or printed after a check that it isn't going to the job. The help
  and the messages only go out after their stream has been checked too.
- Scanning a chunk allocates no memory, and no job under 2^56 bytes makes the command's own code
  crash.

**Proved of the opening,** as it's written, from any state that the machine was stopped in:

- The tool only moves sideways, or has its bit changed, at clearance height or above.
- No step makes an arc, stops the job, or ends lower than the entry's start.
- No step ends above clearance height.
- The spindle isn't started until the bit has been changed.
- The tool only comes down below clearance height once the new bit is loaded, the spindle and the
  extractor are set as the entry has them, and the spindle has had its wait. That's 5 seconds, or the
  longest single `G4` before the entry's line if that's longer. No step waits longer than that.
- The quick move of `--approach MM` waits for all of that too. It never ends less than MM above the
  entry's start, or less than MM above the wood.
- Any other move down below clearance height is no faster than the entry's own move, which may be a
  rapid one. If you give `--plunge`, it's no faster than that either.
- No step ends in the wood without `--in-cut`. With it, the bit only gets there by one `G1` straight
  down to exactly the entry's start, with the spindle turning. That move begins at clearance height,
  or where the quick move ends.
- The position and every setting end up as the entry has them, and the entry's line then leaves the
  machine exactly as it did in the original. So the plunge feed doesn't linger.

The limits above end with the opening. The job's own lines, from the entry's on, run as they're
written, so they may come down faster than `--plunge`, or change the bit below clearance height.

**Only tested:**

- The picture of the language matches the table above, including comments, lower case, what counts
  as a mistake, and numbers such as `+1` or `.5`. The tests restart generated jobs from every line,
  with `--clearance`, `--back`, `--plunge`, `--in-cut`, `--approach` and `--broke-at` too, and
  compare each move with the original's on a separate, plain model of the router. That model also
  checks the spindle's wait, and which restarts need `--past-pause`. The tests plant each kind of
  mistake too, and endings.
- The plunge is no slower than it has to be. The quick move is a rapid one, and is left out when it
  has nowhere to go. The opening's comments are worded as shown above.
- The opening is sent to the output, and then each piece of the rest. It's proved that the rest is
  read from the right byte, with no limit on its length.
- The command line is read rightly, `--list` names the right entries and pauses, and the messages and
  exit codes are as described. A refusal writes no program.
- The check before the help or a message finds the job, under any of its names.
- A saved restart is whole or isn't there, even if the power is cut.
- The whole command's memory stays small. A test scans and copies a 6 MB job under a cap of 1 MB,
  with `--plunge`, `--in-cut` and `--approach` too.

**Every run checks** that JOB still names the same file, with the same size, modification time and
status change time. It looks after the scan, after the copy, and again after the last write. For a
saved restart, that's just before it's renamed into place. An edit that changes none of them isn't
noticed. That can happen on a disk with coarse times, such as a FAT one, or if the edit is made
through a memory mapping.
