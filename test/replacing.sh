#!/bin/sh
# Tests which files the built program's picture replaces, on a real disk.
set -eu

echo 'sphere 0,0,0,20' > ball
draw() { "$PROGRAM" ball "$1" --detail 1 > out 2> message; }

# Takes the picture's name, and the file that it leads to.
expect_kept() {
  echo "keeps $2"
  code=0
  draw "$1" || code=$?
  [ "$code" = 2 ]
  [ ! -s out ]
  grep -qF "$1" message
  [ "$(cat "$2")" = precious ]
}

expect_drawn() {
  echo "draws $2"
  draw "$1"
  grep -qF '</svg>' "$2"
}

mkdir folder.svg
for name in cup.txt svg cupsvg cup.svg.txt cup.svgz folder.svg/cup; do
  echo precious > "$name"
  expect_kept "$name" "$name"
done

for name in old.svg old.SVG old.txt.sVg .svg; do
  echo old > "$name"
  expect_drawn "$name" "$name"
done

expect_drawn new.txt new.txt
draw /dev/null

# A link is followed, so the name that counts is that of the file at its end.
ln -s cup.txt link.svg
expect_kept link.svg cup.txt
echo old > old.svg
ln -s old.svg latest
expect_drawn latest old.svg
ln -s missing.txt dangling
expect_drawn dangling missing.txt

# Another name of the same file keeps what it had.
ln cup.txt twin.svg
expect_drawn twin.svg twin.svg
[ "$(cat cup.txt)" = precious ]

# A file that appears while the mold is being planned is kept too. Planning takes some seconds.
"$PROGRAM" ball late.txt --detail 120 > out 2> message &
sleep 0.2
echo precious > late.txt
code=0
wait $! || code=$?
[ "$code" = 2 ]
[ ! -s out ]
[ "$(cat late.txt)" = precious ]
