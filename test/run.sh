#!/bin/sh
# Tests the output and exit codes of the built program, $PROGRAM. It runs in an empty folder.
set -eu

# Runs a command, saves what it prints in the files out and err, and checks its exit code.
expect_exit() {
  expected_code=$1
  shift
  code=0
  "$@" > out 2> err || code=$?
  if [ "$code" != "$expected_code" ]; then
    echo "$*: expected exit code $expected_code, but got $code: $(cat err)"
    exit 1
  fi
}

expect_text() {
  grep -qF -- "$2" "$1" || { echo "expected '$2' in $1, but got: $(cat "$1")"; exit 1; }
}

cp "$(dirname "$0")/../examples/ashby.json" job.json
expect_exit 0 "$PROGRAM" job.json
expect_text out 'Ashby to Kirkholm'
expect_text out "Can't be met"

expect_exit 2 "$PROGRAM" missing
expect_text err 'no such file or folder'

cp "$(dirname "$0")"/../examples/kirkholm.* .
mkdir pictures
ln -s pictures link
for job in job.json kirkholm.json; do
  for folder in . "$PWD" pictures link; do
    expect_exit 3 "$PROGRAM" "$job" --svg "$folder"
    echo "tamping: $folder: the picture can't be written there, as that names a folder" | diff - err
    diff /dev/null out
  done
done

expect_exit 0 "$PROGRAM" --help
expect_text out usage
