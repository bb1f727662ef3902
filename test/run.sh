#!/bin/sh
# Tests the output and exit codes of the built program, $PROGRAM. It runs in an empty folder.
set -eu
. "$(dirname "$0")/helpers.sh"
models=$(dirname "$0")/../models

# Runs the program, and checks its exit code and how its output begins.
expect_run() {
  expected_code=$1
  expected_text=$2
  shift 2
  code=0
  "$PROGRAM" "$@" picture.svg > out 2>&1 || code=$?
  if [ "$code" != "$expected_code" ] || ! head -n 1 out | grep -qF -- "$expected_text"; then
    echo "$*: expected $expected_code and '$expected_text', but got $code: $(cat out)"
    exit 1
  fi
}

expect_run 0 'releases in 3 pieces' "$models/mug.txt"
expect_run 0 'releases in 4 pieces' "$models/teapot.txt"
expect_well_formed_picture
expect_run 2 'no such file or folder' missing
