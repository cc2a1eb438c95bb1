#!/bin/sh
# Runs the built program, $PROGRAM, on a real disk. It starts in an empty folder.
set -eu

expect_count() {
  found=$(grep -cF -- "$2" "$3" || true)
  [ "$found" = "$1" ] || { echo "expected '$2' on $1 lines, but got: $(cat "$3")"; exit 1; }
}

"$PROGRAM" init 3 > out
"$PROGRAM" stock E250 'flat 50x10' 6000 > out
"$PROGRAM" add E250 'flat 50x10' 1000 1000 1000 > out
printf 'grade,section,length,quantity\nE250,flat 50x10,900,1\n' > job.csv

# Twelve jobs race for three offcuts.
pids=
for n in 1 2 3 4 5 6 7 8 9 10 11 12; do
  "$PROGRAM" plan "job-$n" job.csv > "sheet-$n" &
  pids="$pids $!"
done
for pid in $pids; do wait "$pid"; done
cat sheet-* > sheets
for label in R1 R2 R3; do expect_count 1 " $label " sheets; done
expect_count 9 '0 offcuts and 1 new bar' sheets

# A job can come down a pipe, and the rack can be in another folder.
mkdir office
(cd office && cat ../job.csv | "$PROGRAM" --rack ../rack.json plan piped - > out)
"$PROGRAM" jobs > out
expect_count 13 planned out

# A confirmation stands even if its labels can't be printed.
if [ -c /dev/full ]; then
  code=0
  "$PROGRAM" confirm piped > /dev/full 2> err || code=$?
  [ "$code" = 4 ]
  "$PROGRAM" labels --job piped > out
  expect_count 1 'R4   5097 mm' out
fi
