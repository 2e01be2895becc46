#!/bin/sh
# Runs large jobs through the built program: ten million moves, and one line of 64 MB.
set -eu

# Ten million relative steps have to add up exactly, and span thousands of chunks.
{
  echo 'G20 G91 G0 Z1 F50'
  echo 'G1 Z-1.25'
  yes 'X0.00001 Y-0.00003' | head -n 10000000
  echo 'Z0.5'
  echo 'Z-0.5'
} > job
"$PROGRAM" job 10000004 > out
grep -qF '(Restart from line 10000004)' out
grep -qF 'G53 G0 X2540 Y-7620 ' out
grep -qF 'G53 G1 Z6.35 F1270 ' out

# The entry can be any distance before the requested line.
"$PROGRAM" job 10000003 --out saved
grep -qF '(Restart from line 2)' saved
tail -n +2 job | cksum > expected
tail -n +17 saved | cksum | cmp - expected
rm saved

{
  printf 'Z5 ('
  head -c 64000000 /dev/zero
  printf ') X7\nZ-1\n'
} > job
"$PROGRAM" job 2 > out
grep -qF 'G53 G0 X7 Y0 ' out
rm job
