#!/bin/sh
# Tests the output and exit codes of the built program, $PROGRAM. It runs in an empty folder.
set -eu

# Runs a command, saves what it prints in the files out and err, and checks its exit code.
expect_exit() {
  expected_code=$1
  shift
  code=0
  "$@" > out 2> err || code=$?
  if [ "$code" != "$expected_code" ]; then
    echo "$*: expected exit code $expected_code, but got $code: $(cat err)"
    exit 1
  fi
}

expect_text() {
  grep -qF -- "$2" "$1" || { echo "expected '$2' in $1, but got: $(cat "$1")"; exit 1; }
}

printf 'wall -9 0 9 0 0.25\nsource bell 0 4\nlistener path 6 4\n' > in
cat > expected <<'END'
listener path at (6, 4): 2 paths
source  delay  direction    energy
bell      840        270  1.000000
bell     1399        217  0.750000

no identical tables
END
expect_exit 0 "$PROGRAM" in
diff expected out

expect_exit 2 "$PROGRAM" missing
expect_text err 'no such file or folder'

expect_exit 0 "$PROGRAM" --help
expect_text out usage
expect_text out 'clap NAME'
expect_text out 'area NAME X1 Y1 X2 Y2 EVERY'
expect_text out '--alike SAMPLES,DEGREES,PERCENT'
expect_text out '--strongest N'

if [ -c /dev/full ]; then
  expect_exit 3 sh -c '"$PROGRAM" in > /dev/full'
  expect_text err 'the output is incomplete'
fi
