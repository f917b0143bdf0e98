#!/bin/sh
# Tests the output and exit codes of the built program, $PROGRAM. It runs in an empty folder.
set -eu

# Runs a command, saves what it prints in the files out and err, and checks its exit code.
expect_exit() {
  expected_code=$1
  shift
  code=0
  "$@" > out 2> err || code=$?
  if [ "$code" != "$expected_code" ]; then
    echo "$*: expected exit code $expected_code, but got $code: $(cat err)"
    exit 1
  fi
}

expect_text() {
  grep -qF -- "$2" "$1" || { echo "expected '$2' in $1, but got: $(cat "$1")"; exit 1; }
}

example="$(dirname "$0")/../examples/campus.map"
expect_exit 1 "$PROGRAM" "$example" new/signs
expect_text out '1 spot needs a sign'
expect_text new/signs/gaps.csv 'Outdoors,,ramp-foot,west,bend has no sign'
expect_text new/signs/faces.txt '→ ♿ Auditorium, Cedar Lab'
expect_text new/signs/faces.txt '↑ 109, 110, 201–220, Birch (209)'
expect_text new/signs/faces.txt '← 101–108, Cafeteria'

# With a sign at that spot, nothing is left to report.
{ cat "$example"; echo 'sign P3 at ramp-foot facing west'; } > mended.map
expect_exit 0 "$PROGRAM" mended.map new/signs
expect_text new/signs/faces.txt 'P3: Outdoors, at ramp-foot, facing west'
expect_text new/signs/faces.html '<b>P3</b>'

expect_exit 2 "$PROGRAM" missing signs
expect_text err 'no such file or folder'

expect_exit 0 "$PROGRAM" --help
expect_text out usage
