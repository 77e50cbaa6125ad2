#!/bin/sh
# Tests the output and exit codes of the built program, $PROGRAM. It runs in an empty folder.
set -eu

# Runs a command, saves what it prints in the files out and err, and checks its exit code.
expect_exit() {
  expected_code=$1
  shift
  code=0
  "$@" > out 2> err || code=$?
  if [ "$code" != "$expected_code" ]; then
    echo "$*: expected exit code $expected_code, but got $code: $(cat err)"
    exit 1
  fi
}

expect_text() {
  grep -qF -- "$2" "$1" || { echo "expected '$2' in $1, but got: $(cat "$1")"; exit 1; }
}

cat > walk.world <<END
terrain ..........
cell 5 by 1
owners AB
character ann at 0,0 carrying key
route ann 9,0
END
expect_exit 0 "$PROGRAM" walk.world --delay 4 --loss 30
expect_text out 'B  takes ann [key] from A'
expect_text out '|.....|....a|'

if [ -w /dev/full ]; then
  expect_exit 3 sh -c '"$0" walk.world > /dev/full' "$PROGRAM"
  expect_text err 'the output is incomplete'
fi

echo 'route bob 1,0' >> walk.world
expect_exit 1 "$PROGRAM" walk.world
expect_text err "walk.world:6: there's no character called bob"

expect_exit 2 "$PROGRAM" missing
expect_text err 'no such file or folder'

expect_exit 0 "$PROGRAM" --help
expect_text out usage
