#!/bin/sh
# Tests the output and exit codes of the built program, $PROGRAM. It runs in an empty folder.
set -eu

# Runs a command, saves what it prints in the files out and err, and checks its exit code.
expect_exit() {
  expected_code=$1
  shift
  code=0
  "$@" > out 2> err || code=$?
  if [ "$code" != "$expected_code" ]; then
    echo "$*: expected exit code $expected_code, but got $code: $(cat err)"
    exit 1
  fi
}

expect_text() {
  grep -qF -- "$2" "$1" || { echo "expected '$2' in $1, but got: $(cat "$1")"; exit 1; }
}

printf 'price\n19.99\n' > in
expect_exit 0 "$PROGRAM" in
expect_text out 'price: use decimal(9,2)'

printf 'a,b\n1\n' | expect_exit 1 "$PROGRAM"
expect_text err ":2: this row doesn't have as many cells"

# Whatever it prints, and however that's lost, it says so.
for arguments in in '--changes int8 in' '--merges int8 in' '--sql postgres in' \
    --help -h 'in --help'; do
  for loss in '> /dev/full' '>&-'; do
    expect_exit 3 sh -c "\"\$PROGRAM\" $arguments $loss"
    expect_text err 'the output is incomplete'
  done
done

expect_exit 2 "$PROGRAM" missing
expect_text err 'no such file or folder'

expect_exit 0 "$PROGRAM" --help
expect_text out usage
