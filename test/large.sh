#!/bin/sh
# Runs the built program, $PROGRAM, on maps of a million squares, and on a long series of surveys.
set -eu

# draw SIZE TEST [MARK] prints a square map, with two pins above it, that has coral wherever TEST
# holds of row r and column c, and sand or MARK elsewhere.
draw() {
  awk -v size="$1" -v mark="${3:-.}" 'BEGIN {
    printf "12"; for (c = 2; c < size; c++) printf "."; print ""
    for (r = 0; r < size; r++) {
      for (c = 0; c < size; c++) printf "%s", ('"$2"') ? "A" : mark
      print ""
    }
  }'
}

expect_count() {
  count=$(grep -cE -- "$2" out || true)
  [ "$count" = "$1" ] || { echo "expected $1 lines like '$2', but got $count"; exit 1; }
}

# One colony breaks into 250,000, which then merge again.
draw 1000 1 > solid
draw 1000 'r % 2 == 0 && c % 2 == 0' > specks
"$PROGRAM" solid specks solid > out
expect_count 250000 '^Colony '
expect_count 249999 ' split from A1$'
expect_count 249999 ' merged into A1$'
expect_count 1 '^  all +1000000 +0 +750000 +250000$'
expect_count 1 '^  all +250000 +750000 +0 +1000000$'
"$PROGRAM" --growth solid specks solid > out
expect_count 250000 '^  overall: not known$'

# With silt in place of the sand, the 250,000 patches stay one colony.
draw 1000 'r % 2 == 0 && c % 2 == 0' '?' > silted
"$PROGRAM" solid silted solid > out
expect_count 1 '^Colony '
expect_count 2 ' no change seen$'
expect_count 1 '^ +2 +250000 +0 +0 +750000 +0 '
"$PROGRAM" --growth solid silted solid > out
expect_count 1 '^  overall: no change$'

# 625 colonies settle and disappear, 100 times over.
draw 50 'r % 2 == 0 && c % 2 == 0' > bloom
draw 50 0 > bare
set --
while [ $# -lt 200 ]; do set -- "$@" bloom bare; done
"$PROGRAM" "$@" > out
expect_count 62500 ' disappeared$'
"$PROGRAM" --growth "$@" > out
expect_count 62500 '^  overall: shrank by 1 \(100%\)$'
"$PROGRAM" --summary "$@" > out
expect_count 200 '^ +[0-9]+ +625 +0 +(625 +0|0 +625) +0 +0 +0$'
expect_count 200 '^ +[0-9]+ +0 +0 +0 +0 +0 +0 +625$'

# 250,000 colonies merge, and split again under silt, so each has all 250,000 in its line.
draw 1000 0 '?' > buried
"$PROGRAM" --summary specks solid buried specks solid > out
expect_count 2 '^ +4 +1000998 +250000 +25.0 +0 +0 +0 +0 +0 +750000$'
expect_count 2 '^ +4 +250000 +0 +0 +0 +249999 +0 +0$'
expect_count 1 '^  all +250000 +250000 +0 +0$'

# The full report tells of the same 750,000 squares.
"$PROGRAM" specks solid buried specks solid > out
expect_count 1 '  lost 750000 while hidden; split off A250001, '

# A million squares shrink to one under silt, and that one lives.
draw 1000 'r + c == 0' > last
"$PROGRAM" --growth solid buried last > out
expect_count 1 '  lost 999999 while hidden$'
expect_count 1 '^  overall: shrank by 999999 \(99%\)$'

# A wider map comes later, and the splits along the old edge stay sure.
draw 1002 0 > wider
"$PROGRAM" solid specks wider > out
expect_count 249999 '  split from A1$'
