#!/bin/sh
# Tests the output and exit codes of the built program, $PROGRAM. It runs in an empty folder.
set -eu

# Runs a command, saves what it prints in the files out and err, and checks its exit code.
expect_exit() {
  expected_code=$1
  shift
  code=0
  "$@" > out 2> err || code=$?
  if [ "$code" != "$expected_code" ]; then
    echo "$*: expected exit code $expected_code, but got $code: $(cat err)"
    exit 1
  fi
}

expect_text() {
  grep -qF -- "$2" "$1" || { echo "expected '$2' in $1, but got: $(cat "$1")"; exit 1; }
}

mkdir inbox
printf 'meter,start,revision,wh\nroof,2026-11-30T12:00:00+09:00,1,900\n' > inbox/1.csv

expect_exit 2 "$PROGRAM" inbox archive --today 2027-01-07 --apply
expect_text err "ARCHIVE archive doesn't exist"
test ! -e archive

mkdir archive
expect_exit 0 "$PROGRAM" inbox archive --today 2027-01-07
expect_text out 'replaces      1.csv'
test -z "$(ls -A archive)"

# An upload that's still open may get more rows, so it stays until it's closed.
exec 3>> inbox/1.csv
expect_exit 1 "$PROGRAM" inbox archive --today 2027-01-07 --apply 3>&-
expect_text err 'still being written'
expect_text out "1.csv, which couldn't be removed"
printf 'roof,2026-11-30T12:30:00+09:00,1,800\n' >&3
exec 3>&-

cp inbox/1.csv expected
expect_exit 0 "$PROGRAM" inbox archive --today 2027-01-07 --apply
diff expected archive/2026-11/roof.csv
test -z "$(ls -A inbox)"

expect_exit 2 "$PROGRAM" missing archive
expect_text err 'no such file or folder'

expect_exit 0 "$PROGRAM" --help
expect_text out usage
