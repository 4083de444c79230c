#!/bin/sh
# Tests the output and exit codes of the built program, $PROGRAM. It runs in an empty folder.
set -e

# Runs a command, saves what it prints in the files out and err, and checks its exit code.
expect_exit() {
  expected_code=$1
  shift
  code=0
  "$@" > out 2> err || code=$?
  if [ "$code" != "$expected_code" ]; then
    echo "$*: expected exit code $expected_code, but got $code: $(cat err)"
    exit 1
  fi
}

expect_text() {
  grep -qF -- "$2" "$1" || { echo "expected '$2' in $1, but got: $(cat "$1")"; exit 1; }
}

printf '@ 9:00\nTea 2\nPie 4\n@ 12:00\nTea 3\n' > menu
expect_exit 0 "$PROGRAM" menu --plan
expect_text out 'cross out "Pie 4"'

# The menu is safe from -o when it comes in on standard input too.
expect_exit 3 "$PROGRAM" -o menu < menu
cat menu | expect_exit 3 "$PROGRAM" -o menu
expect_text menu 'Pie 4'

ln -s loop loop
expect_exit 3 "$PROGRAM" menu -o loop

printf '@ 9:00\nCaf\351\n' > latin1
expect_exit 1 "$PROGRAM" latin1
expect_text err "isn't UTF-8"

expect_exit 2 "$PROGRAM" missing
expect_text err 'no such file or folder'

expect_exit 0 "$PROGRAM" --help
expect_text out usage
