# What the scripts that check reports and pictures share. Each runs in an empty folder, with the
# built program in $PROGRAM.

# Takes a model's lines, and saves them as the file `model`, for expect_report.
write_model() { printf '%s\n' "$@" | tee model; }

expect_well_formed_picture() {
  python3 -c 'import xml.dom.minidom as xml; xml.parse("picture.svg")'
}

# Takes the exit code and then the options, and reads the whole report from standard input. It
# leaves the program's standard error in the file `notes`.
expect_report() {
  expected_code=$1
  shift
  echo "$*"
  rm -f picture.svg
  code=0
  "$PROGRAM" model picture.svg "$@" < /dev/null > out 2> notes || code=$?
  cat notes
  diff - out
  [ "$code" = "$expected_code" ]
  expect_well_formed_picture
}
