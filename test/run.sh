#!/bin/sh
# Tests the output and exit codes of the built program, $PROGRAM. It runs in an empty folder.
set -eu

# Runs a command, saves what it prints in the files out and err, and checks its exit code.
expect_exit() {
  expected_code=$1
  shift
  code=0
  "$@" > out 2> err || code=$?
  if [ "$code" != "$expected_code" ]; then
    echo "$*: expected exit code $expected_code, but got $code: $(cat err)"
    exit 1
  fi
}

expect_text() {
  grep -qF -- "$2" "$1" || { echo "expected '$2' in $1, but got: $(cat "$1")"; exit 1; }
}

printf 'G0 Z5\nX10\nG1 Z-1 F100\nX20\n' > job
expect_exit 0 "$PROGRAM" job 4
expect_text out '(Restart from line 3)'
mv out printed

expect_exit 0 "$PROGRAM" job 4 --out saved
cmp printed saved

expect_exit 1 "$PROGRAM" job 5
expect_text err 'the job ends at line 4'

expect_exit 2 "$PROGRAM" missing 1
expect_text err 'no such file or folder'

# Another name for the job is still the job.
ln -s job link
expect_exit 2 "$PROGRAM" job 4 --out link
expect_text err 'is the job itself'

# So is a standard output that the shell has sent to it.
cp job original
code=0
"$PROGRAM" job 4 >> job 2> err || code=$?
cmp job original
[ "$code" = 2 ]
expect_text err 'standard output is the job itself'

# Whatever the command has to say, on either stream, none of it lands in the job.
ln job hard_link
for arguments in '4' '4 --list' '4 --out /dev/stdout' '4 --out /dev/stderr' '4 --out job' '1' '5'; do
  for redirection in '>> job' '1<> link' '2>> hard_link' '>> job 2>&1'; do
    # If the restart goes to standard error, it doesn't matter where standard output leads.
    case "$arguments $redirection" in
      *'stderr >> job' | *'stderr 1<> link') wanted=0 ;;
      *) wanted=2 ;;
    esac
    expect_exit "$wanted" sh -c "\"\$0\" job $arguments $redirection" "$PROGRAM"
    cmp job original
  done
done

# Nor does the help, or the message for a wrong command line.
for command in '--in-cut >> job 2>&1' '--help >> job' '--approach 0 2<> job'; do
  expect_exit 2 sh -c "\"\$0\" job 4 $command" "$PROGRAM"
  cmp job original
done

# That holds wherever the job's name stands, and whatever the other words are.
ln -s loop loop
long_name=$(printf '%0300d' 0)
for arguments in 'job' '4 job' 'job 0' 'job 4 5' 'job 4 --back' 'job 4 --broke-at 5' '--oops link 4' \
  '--out ./job' 'job 4 --list -o new' "'' loop $long_name job/x . -- job" '-h job' 'link 4 --help'; do
  for redirection in '>> job' '1<> link' '2>> hard_link' '2<> job' '>> job 2>&1'; do
    expect_exit 2 sh -c "\"\$0\" $arguments $redirection" "$PROGRAM"
    cmp job original
    [ ! -s out ]
    case "$arguments $redirection" in
      *2[\<\>]*) ;;
      *-h*) expect_text err 'standard output is the job itself' ;;
      *) expect_text err '(see --help)' ;;
    esac
  done
done

# They're still said to a file that no word names, and to anything that isn't a regular file.
expect_exit 2 "$PROGRAM" job 4 --oops '' loop "$long_name" job/x .
echo 'restart: unknown option --oops (see --help)' | cmp - err
expect_exit 0 "$PROGRAM" job 4 --help
expect_text out usage
"$PROGRAM" job 4 --out /dev/stdout --help | cmp - out
"$PROGRAM" job 4 --out /dev/stderr --oops 2>&1 | grep -qF 'unknown option --oops'

# A pipe can't be read twice.
mkfifo pipe
expect_exit 2 "$PROGRAM" pipe 4
expect_text err 'regular file'

expect_exit 0 "$PROGRAM" --help
expect_text out usage
