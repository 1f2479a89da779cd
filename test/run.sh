#!/bin/sh
# Tests the output and exit codes of the built program, $PROGRAM. It runs in an empty folder.
set -eu

# Runs a command, saves what it prints in the files out and err, and checks its exit code.
expect_exit() {
  expected_code=$1
  shift
  code=0
  "$@" > out 2> err || code=$?
  if [ "$code" != "$expected_code" ]; then
    echo "$*: expected exit code $expected_code, but got $code: $(cat err)"
    exit 1
  fi
}

expect_text() {
  grep -qF -- "$2" "$1" || { echo "expected '$2' in $1, but got: $(cat "$1")"; exit 1; }
}

printf 'size,count\n90,3\n100,2\n' > in
expect_exit 0 "$PROGRAM" in --ceiling 30B --min-group 5
expect_text out 'least-waste, most-cover'

expect_exit 1 "$PROGRAM" - --ceiling 29B --min-group 5 < in
expect_text out 'Groups of 5 files need a ceiling of 30 bytes (--ceiling 30B).'

expect_exit 0 "$PROGRAM" in --ceiling 30B --min-group 5 --export most-cover
printf 'pad_to\n100\n' | cmp - out

mv out live
expect_exit 0 "$PROGRAM" - --ceiling 30B --min-group 5 --steps live < in
expect_text out 'least-waste, most-cover, given'

if [ -w /dev/full ]; then
  full='"standard output": the disk is full'
  expect_exit 3 sh -c '"$PROGRAM" in --ceiling 30B --min-group 5 > /dev/full'
  expect_text err "padplan: the report is incomplete: $full"
  expect_exit 3 sh -c '"$PROGRAM" in --ceiling 30B --min-group 5 --export most-cover > /dev/full'
  expect_text err "padplan: the steps are incomplete: $full"
  expect_exit 3 sh -c '"$PROGRAM" --help > /dev/full'
  expect_text err "padplan: the help is incomplete: $full"
  expect_exit 3 sh -c '"$PROGRAM" -h > /dev/full'
fi

expect_exit 2 "$PROGRAM" missing --ceiling 30B --min-group 5
expect_text err 'no such file or folder'

expect_exit 0 "$PROGRAM" --help
expect_text out usage
expect_text out '--show PLAN'
