#!/bin/sh
# Runs large jobs through the built program: ten million moves, and one line of 64 MB.
set -eu

# Ten million relative steps have to add up exactly, and span thousands of chunks.
{
  echo 'G20 G91 G0 Z1 F50'
  echo 'G1 Z-1.25'
  yes 'X0.00001 Y-0.00003' | head -n 10000000
  echo 'Z0.5'
  echo 'Z-0.5'
} > job
"$PROGRAM" job 10000004 > out
grep -qF '(Restart from line 10000004)' out
grep -qF 'G53 G0 X2540 Y-7620 ' out
grep -qF 'G53 G1 Z6.35 F1270 ' out

# The entry can be any distance before the requested line.
"$PROGRAM" job 10000003 --out saved
grep -qF '(Restart from line 2)' saved
tail -n +2 job | cksum > expected
tail -n +17 saved | cksum | cmp - expected
rm saved

# A relief enters the wood once, and each of its ten million moves is a cut.
{
  echo 'S18000 M3 G0 Z15'
  echo 'G91 G1 Z-16 F3000'
  yes 'X0.001 Z-0.000001' | head -n 10000000
} > job
"$PROGRAM" job 10000001 --in-cut --plunge 300 > out
grep -qF '(Restart from line 10000001)' out
grep -qF 'G53 G0 X9999.998 Y0 ' out
grep -qF 'G53 G1 Z-10.999998 F300 ' out
tail -n 2 job > expected
tail -n +18 out | cmp - expected
"$PROGRAM" job 10000001 --in-cut --plunge 300 --approach 12 > quick
grep -qF 'G53 G0 Z12 ' quick
grep -vF '(come down quickly)' quick | cmp - out
"$PROGRAM" job 10000001 --in-cut --list > out
tail -n 1 out | grep -qxF -- '--back 15: line 9999986, at X9999.983 Y0 Z-10.999983, with T1'

# The break can be any number of cuts before the line that the machine reached.
"$PROGRAM" job 10000002 --broke-at 1003 --in-cut --plunge 300 > out
grep -qF '(Restart from line 1003)' out
grep -qF 'G53 G1 Z-1.001 F300 ' out

# A pause and a wait are remembered from any distance back, and through any number of entries.
{
  printf 'G4 P30\nZ5\n'
  yes "$(printf 'Z-1\nZ5')" | head -n 1000000
  echo 'M0'
  yes 'G4 P60' | head -n 1000000
} > job
code=0
"$PROGRAM" job 2000003 > out 2> err || code=$?
[ "$code" = 1 ]
[ ! -s out ]
grep -qF 'past the pause at line 1000003,' err
"$PROGRAM" job 2000003 --list > out
[ "$(grep -c ', before the pause at line 1000003$' out)" = 16 ]
"$PROGRAM" job 2000003 --past-pause > out
grep -qF '(Restart from line 1000001)' out
grep -qF 'G4 P30 ' out

{
  printf 'Z5 ('
  head -c 64000000 /dev/zero
  printf ') X7\nZ-1\n'
} > job
"$PROGRAM" job 2 > out
grep -qF 'G53 G0 X7 Y0 ' out
rm job
