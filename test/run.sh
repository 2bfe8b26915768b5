#!/bin/sh
# Tests the output and exit codes of the built program, $PROGRAM. It runs in an empty folder.
set -e

here=$(dirname "$0")
example=$here/../examples/islands.json

# Runs a command, saves what it prints in the files out and err, and checks its exit code.
expect_exit() {
  expected_code=$1
  shift
  code=0
  "$@" > out 2> err || code=$?
  if [ "$code" != "$expected_code" ]; then
    echo "$*: expected exit code $expected_code, but got $code: $(cat err)"
    exit 1
  fi
}

expect_text() {
  grep -qF -- "$2" "$1" || { echo "expected '$2' in $1, but got: $(cat "$1")"; exit 1; }
}

expect_exit 0 "$PROGRAM" pack "$example"
mv out plan.json
expect_exit 0 "$PROGRAM" check "$example" plan.json
expect_text out 'The plan is safe'

expect_exit 0 "$PROGRAM" no-show "$example" plan.json red-car
mv out struck.json
expect_exit 0 "$PROGRAM" check "$example" struck.json
expect_text out "it didn't turn up"
expect_exit 1 "$PROGRAM" no-show "$example" plan.json coach
expect_text err 'over the limit'

pickups=$here/../examples/pickups.json
expect_exit 0 "$PROGRAM" pack "$pickups"
mv out plan.json
expect_exit 0 "$PROGRAM" check "$pickups" plan.json
expect_text out 'Boarding at Coll'
expect_text out 'it would block or be blocked'

sed s/7000/6999/ "$here/hand-plan.json" > edited.json
expect_exit 1 "$PROGRAM" check "$example" edited.json
expect_text out 'too close'

expect_exit 2 "$PROGRAM" check "$example" missing
expect_text err 'no such file or folder'

expect_exit 0 "$PROGRAM" --help
expect_text out usage
