#!/bin/sh
# Tests the output and exit codes of the built program, $PROGRAM. It runs in an empty folder.
set -e
set -u

# Runs a command, saves what it prints in the files out and err, and checks its exit code.
expect_exit() {
  expected_code=$1
  shift
  code=0
  "$@" > out 2> err || code=$?
  if [ "$code" != "$expected_code" ]; then
    echo "$*: expected exit code $expected_code, but got $code: $(cat err)"
    exit 1
  fi
}

expect_text() {
  grep -qF -- "$2" "$1" || { echo "expected '$2' in $1, but got: $(cat "$1")"; exit 1; }
}

printf 'recipe jam\n  makes 4 jars\n  figs: 2 kg\nwant\n  jam: 5 jars\n' > in
expect_exit 0 "$PROGRAM" in
expect_text out '1. jam: 2 batches, making 8 jars'

printf 'want\n  jam: 2 kg\n' > more
expect_exit 1 "$PROGRAM" in more
expect_text err 'more:2: jam is measured in kg here, but in jars in its recipe'

expect_exit 2 "$PROGRAM" missing
expect_text err 'no such file or folder'

# A plan that couldn't be written in full isn't passed off as a whole one.
if [ -c /dev/full ]; then
  expect_exit 3 sh -c '"$PROGRAM" in > /dev/full'
  expect_text err 'the output is incomplete'
fi

expect_exit 0 "$PROGRAM" --help
expect_text out usage

# The larger example that README.md names.
here=$(dirname "$0")
expect_exit 0 "$PROGRAM" "$here/../example/recipes.txt" "$here/../example/this-fall.txt"
diff "$here/example.out" out
