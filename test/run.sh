#!/bin/sh
# Tests the output and exit codes of the built program, $PROGRAM. It runs in an empty folder.
set -eu

# Runs a command, saves what it prints in the files out and err, and checks its exit code.
expect_exit() {
  expected_code=$1
  shift
  code=0
  "$@" > out 2> err || code=$?
  if [ "$code" != "$expected_code" ]; then
    echo "$*: expected exit code $expected_code, but got $code: $(cat err)"
    exit 1
  fi
}

expect_text() {
  grep -qF -- "$2" "$1" || { echo "expected '$2' in $1, but got: $(cat "$1")"; exit 1; }
}

cat > hall <<'END'
{"clearance": 10, "merge_distance": 0, "edge_distance": 100,
 "walls": [{"name": "W", "x": [0, 5000], "y": [0, 200], "z": [0, 3000]}]}
END
cat > water <<'END'
{"trade": "water", "routes": [
  {"name": "P", "boxes": [{"x": [500, 600], "y": [-900, 900], "z": [700, 800]}]}]}
END
sed s/water/gas/ water > gas

expect_exit 0 "$PROGRAM" hall water
expect_text out 'W-1         490   690    120     120  water/P box 1'

expect_exit 1 "$PROGRAM" hall water gas
expect_text out '1 collision,'

expect_exit 2 "$PROGRAM" hall missing
expect_text err 'no such file or folder'

expect_exit 0 "$PROGRAM" --help
expect_text out usage

# A clear site whose report is lost mustn't look clear.
if [ -w /dev/full ]; then
  expect_exit 3 sh -c '"$PROGRAM" hall water > /dev/full'
  expect_text err 'the output is incomplete'
fi
