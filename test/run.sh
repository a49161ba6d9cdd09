#!/bin/sh
# Tests the output and exit codes of the built program, $PROGRAM. It runs in an empty folder.
set -eu

# Runs a command, saves what it prints in the files out and err, and checks its exit code.
expect_exit() {
  expected_code=$1
  shift
  code=0
  "$@" > out 2> err || code=$?
  if [ "$code" != "$expected_code" ]; then
    echo "$*: expected exit code $expected_code, but got $code: $(cat err)"
    exit 1
  fi
}

expect_text() {
  grep -qF -- "$2" "$1" || { echo "expected '$2' in $1, but got: $(cat "$1")"; exit 1; }
}

printf 'time,position,1mA\n0,REF,0.6\n1,A1,0.6\n2,A2,0.60001\n3,REF,0.6\n' > session
printf 'circuit,kind,sets,tolerance_uv\nVCO,pair,1,10\n' > loose
printf 'circuit,kind,sets,tolerance_uv\nVCO,pair,1,9\n' > tight
expect_exit 0 "$PROGRAM" session loose
expect_text out 'A1, A2'

expect_exit 1 "$PROGRAM" session tight
expect_text out 'short by 1 pair'

expect_exit 2 "$PROGRAM" missing loose
expect_text err 'no such file or folder'

expect_exit 0 "$PROGRAM" --help
expect_text out usage
expect_text out --standby

# Only the last four parts match, their numbers need 17 bits, and it takes a swap to pair them all.
awk 'BEGIN {
  print "time,position,1mA\n0,REF,0"
  for (part = 1; part <= 65536; part++) printf "0,A%d,%.4f\n", part, part / 10000
  print "0,B1,0\n0,B2,0.000010\n0,B3,0.000011\n0,B4,0.000021\n0,REF,0"
}' > large
printf 'circuit,kind,sets,tolerance_uv\nVCO,pair,2,10\n' > two
expect_exit 0 "$PROGRAM" large two --bridge --max-offset 9000000
expect_text out 'B1, B2'
expect_text out 'B3, B4'
