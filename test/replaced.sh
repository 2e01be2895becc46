#!/bin/sh
# Changes the job while the built program waits for a pipe. It runs in an empty folder.
set -eu

if [ ! -e /proc/self/stat ]; then
  echo 'it needs /proc, to see when the program is waiting' > "$SKIP_FILE"
  exit 0
fi

# Returns once the program has opened the job and gone to sleep.
await_program() {
  for _ in $(seq 600); do
    if ls -l "/proc/$program/fd" | grep -q '/job$' && grep -q ') S ' "/proc/$program/stat"; then
      return
    fi
    sleep 0.05
  done
  kill "$program"
  echo 'the program never waited'
  exit 1
}

expect_change_noticed() {
  code=0
  wait "$program" || code=$?
  if [ "$code" != 2 ] || ! grep -qF 'it has changed' err; then
    echo "$1: expected to hear that the job has changed, but got exit code $code: $(cat err)"
    exit 1
  fi
}

mkfifo pipe
printf 'G10 P1 X4\nG0 X1 Z5\nG1 Z-1 F100\nX20\n' > job
"$PROGRAM" job 4 --out pipe 2> err &
program=$!
await_program
sed -i 's/X4/X5/' job
cat pipe > out
expect_change_noticed 'sed -i'
[ ! -s out ]

# A pipe that's already full holds up the last write, after the job has been read.
for arguments in '4' '4 --list' '4 --out pipe'; do
  for change in 'ln -sf other link' 'rm link' 'mv folder old; cp -r old folder' 'echo M2 >> link'; do
    rm -rf folder old link
    mkdir folder
    cp job folder/job
    cp job other
    ln -s folder/job link

    exec 3<> pipe
    dd if=/dev/zero of=pipe bs=4096 oflag=nonblock 2> /dev/null || true
    "$PROGRAM" link $arguments > pipe 2> err 3>&- &
    program=$!
    await_program
    sleep 0.2
    eval "$change"
    exec 4< pipe 3>&-
    cat <&4 > /dev/null
    exec 4<&-
    expect_change_noticed "$arguments, and then $change"
  done
done
