#!/bin/sh
# Tests the output and exit codes of the built program, $PROGRAM. It runs in an empty folder.
set -eu

# Runs a command, saves what it prints in the files out and err, and checks its exit code.
expect_exit() {
  expected_code=$1
  shift
  code=0
  "$@" > out 2> err || code=$?
  if [ "$code" != "$expected_code" ]; then
    echo "$*: expected exit code $expected_code, but got $code: $(cat err)"
    exit 1
  fi
}

expect_text() {
  grep -qF -- "$2" "$1" || { echo "expected '$2' in $1, but got: $(cat "$1")"; exit 1; }
}

cat > export.csv <<END
time,closet,switch,serial,port,link,uptime,in,out
2026-01-01T00:00:00Z,3W,sw1,A,p1,down,100,5,5
2026-01-02T00:00:00Z,3W,sw1,A,p1,down,86500,5,5
END
expect_exit 0 "$PROGRAM" import export.csv
expect_exit 0 "$PROGRAM" show sw1 p1
expect_text out 'Proven quiet     1 day'

mkdir elsewhere
expect_exit 0 "$PROGRAM" --ledger elsewhere/ports import export.csv
expect_exit 1 "$PROGRAM" --ledger elsewhere/ports show sw1 p2

expect_exit 2 "$PROGRAM" import missing
expect_text err 'no such file or folder'

expect_exit 0 "$PROGRAM" --help
expect_text out usage
