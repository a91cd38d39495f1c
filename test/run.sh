#!/bin/sh
# Tests the output and exit codes of the built program, $PROGRAM. It runs in an empty folder.
set -eu

# Runs a command, saves what it prints in the files out and err, and checks its exit code.
expect_exit() {
  expected_code=$1
  shift
  code=0
  "$@" > out 2> err || code=$?
  if [ "$code" != "$expected_code" ]; then
    echo "$*: expected exit code $expected_code, but got $code: $(cat err)"
    exit 1
  fi
}

expect_text() {
  grep -qF -- "$2" "$1" || { echo "expected '$2' in $1, but got: $(cat "$1")"; exit 1; }
}

printf 'page 100\n|Hello\nviewer Ann\n0 100\n' > in
expect_exit 0 "$PROGRAM" --plain in
expect_text out '0.24s  100 arrived after 0.24s'
expect_text out '|Hello  '

echo 'page 1' > bad
expect_exit 1 "$PROGRAM" bad
expect_text err 'line 1'

expect_exit 2 "$PROGRAM" missing
expect_text err 'no such file or folder'

expect_exit 0 "$PROGRAM" --help
expect_text out usage

# Output is lost when the disk is full. A short report is only written as the program ends, and a
# long one fails part way.
onto_full_disk() { "$@" > /dev/full; }

{ cat in; seq -f '%g reveal' 1000; } > long
for script in in long; do
  for show in screens waits schedule; do
    expect_exit 3 onto_full_disk "$PROGRAM" "$script" --show "$show"
    expect_text err 'carousel: the output is incomplete: "standard output": the disk is full'
  done
done

expect_exit 3 onto_full_disk "$PROGRAM" --help
expect_text err 'carousel: the output is incomplete: "standard output": the disk is full'

# A pipe whose reader has gone ends it quietly, even if whoever started it ignores SIGPIPE.
mkfifo pipe
onto_closed_pipe() { (trap '' PIPE; exec 3<> pipe > pipe 3<&-; exec "$@"); }

for argument in in long --help; do
  expect_exit 141 onto_closed_pipe "$PROGRAM" "$argument"
  [ ! -s err ] || { echo "$argument: expected no message, but got: $(cat err)"; exit 1; }
done
