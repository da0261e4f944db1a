#!/bin/sh
# Tests the output and exit codes of the built program, $PROGRAM. It runs in an empty folder.
set -eu

# Runs a command, saves what it prints in the files out and err, and checks its exit code.
expect_exit() {
  expected_code=$1
  shift
  code=0
  "$@" > out 2> err || code=$?
  if [ "$code" != "$expected_code" ]; then
    echo "$*: expected exit code $expected_code, but got $code: $(cat err)"
    exit 1
  fi
}

expect_text() {
  grep -qF -- "$2" "$1" || { echo "expected '$2' in $1, but got: $(cat "$1")"; exit 1; }
}

example=$(dirname "$0")/../example
printf '%-40s\r\n' \
  'D 00103 907711 B7   Cleo Marsh' \
  'C 00104 550132 C1   Dev Patel' \
  'A 00106 907711 B7   Fox, Finn' \
  'D 00101 481516 A1   Ada Okafor' \
  'C 00102 481516 A2   Ben Ruiz' \
  'A 00101 234200 A1   Ada Okafor' > expected
expect_exit 0 "$PROGRAM" "$example/old.csv" "$example/new.csv" "$example/layout.txt" --out updates
cmp expected updates

units=$example/units
printf '%-19s\n' 'D 00102 234200 A2' 'C 00101 481516 A7' 'A 00103 907700 B7' > expected
expect_exit 0 "$PROGRAM" "$units/old.csv" "$units/new.csv" "$units/layout.txt" --out updates
cmp expected updates
expect_text err 'tenant 00102 is suspended'

{ cat "$example/new.csv"; echo '107,118844,D4,Gus Tan'; } > duplicate.csv
expect_exit 1 "$PROGRAM" "$example/old.csv" duplicate.csv "$example/layout.txt" --out refused
expect_text err 'duplicate.csv:7: the code is the same as on line 5'
test ! -e refused

# A link is another way to name an input as the output.
cp "$example/new.csv" new.csv
ln -s new.csv link
expect_exit 2 "$PROGRAM" "$example/old.csv" new.csv "$example/layout.txt" --out link
cmp "$example/new.csv" new.csv

expect_exit 0 "$PROGRAM" --help
expect_text out usage
