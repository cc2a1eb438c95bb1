#!/bin/sh
# Plans and confirms jobs that are far larger than a workshop's, and checks that every bar adds up.
set -eu

# Reads a cutting list, and checks each bar's row and the number of pieces.
check_sheet() {
  awk -v expected="$1" '
    $1 ~ /^[0-9]+$/ && $2 ~ /^(new|yard|buy|R[0-9]+)$/ {
      total = 0
      for (at = 4; ; at += 2) {
        count = split($at, term, "x") == 2 ? term[1] : 1
        pieces += count
        total += count * (2 in term ? term[2] : term[1])
        if ($(at + 1) != "+") break
      }
      if (total + $(at + 1) + $(at + 2) != $3) { print "this does not add up: " $0; exit 1 }
    }
    END { if (pieces != expected) { print pieces " pieces, not " expected; exit 1 } }'
}

# Takes a job's name and its number of pieces, and reads its rows.
run_job() {
  { echo grade,section,length,quantity; cat; } > job.csv
  start=$(date +%s)
  "$PROGRAM" plan "$1" job.csv > sheet
  check_sheet "$2" < sheet
  "$PROGRAM" confirm "$1" > labels
  grep -qF "$1 is finished." labels
  echo "$1: $2 pieces took $(( $(date +%s) - start )) s"
}

"$PROGRAM" init 3 > out
"$PROGRAM" stock E250 flat 6000 > out
"$PROGRAM" stock E250 coil 100000 > out
"$PROGRAM" add E250 flat $(awk 'BEGIN { for (n = 0; n < 5000; n++) print 100 + n * 37 % 3000 }') > out

awk 'BEGIN { for (n = 0; n < 10000; n++) print "E250,flat," 100 + n * 7919 % 5800 ",1" }' |
  run_job many-lengths 10000
awk 'BEGIN { for (n = 0; n < 20; n++) print "E250,flat," 50 + n * 97 ",10000" }' |
  run_job largest-quantities 200000
printf 'E250,coil,%s,10000\n' 1 33333 100000 | run_job longest-bars 30000

# Each of these terms has more pieces than millimeters, and is only asked for on the job's last row.
# It has a steel of its own, so that bar 1 is a new bar.
"$PROGRAM" stock E250 wire 100000 > out
awk 'BEGIN {
  print "grade,section,length,quantity"
  for (n = 1; n < 10000; n++) print "E250,wire," 1000 + n % 10 ",1"
  print "E250,wire,1,10000"
}' > job.csv
"$PROGRAM" plan many-terms job.csv > sheet
"$PROGRAM" release many-terms > out
"$PROGRAM" plan many-terms > sheet
list=$(awk 'NR == 1 { print $3 }' sheet)
terms=$(awk 'BEGIN { for (n = 1; n < 5000; n++) printf "2x1+"; print "2x1" }')
"$PROGRAM" confirm many-terms --list "$list" --cut "1=$terms" > labels
grep -qF ' 10000x1 ' labels

# Sixty long offcuts hold two of these pieces each, so the search for a place for all has to give up.
"$PROGRAM" stock E250 short 1000 > out
"$PROGRAM" add E250 short $(awk 'BEGIN { for (n = 0; n < 60; n++) print 5000 + n }') > out
awk 'BEGIN {
  print "grade,section,length,quantity"
  for (n = 0; n < 121; n++) print "E250,short," 2000 + n ",1"
}' > job.csv
code=0
"$PROGRAM" plan one-too-many job.csv 2> err || code=$?
[ "$code" = 1 ]
grep -qF 'no free offcut is left' err

# The yard is full, of bars that all differ, and there are ten lengths to buy.
"$PROGRAM" stock E250 angle $(awk 'BEGIN { for (n = 0; n < 10; n++) print 3300 + n * 300 }') > out
"$PROGRAM" count E250 angle "$(awk 'BEGIN { for (n = 1; n < 10000; n++) printf "%d+", 1000 + n; print 11000 }')" > out
awk 'BEGIN { for (n = 0; n < 5; n++) print "E250,angle," 500 + n * 397 ",8000" }' |
  run_job full-yard 40000
[ "$(grep -c '^ *[0-9]*  buy ' sheet)" = 0 ]
"$PROGRAM" yard > out
left=$(awk 'NR > 1 { bars += $4 } END { print bars }' out)
[ $((left + $(grep -c '^ *[0-9]*  yard ' sheet))) = 10000 ]

# What's left of it can't supply this job, and the sheet and the yard agree on what to buy.
awk 'BEGIN {
  print "grade,section,length,quantity"
  for (n = 0; n < 20; n++) print "E250,angle," 50 + n * 97 ",10000"
}' > job.csv
"$PROGRAM" plan shortfall job.csv > sheet
check_sheet 200000 < sheet
"$PROGRAM" yard > out
[ "$(awk 'NR > 1 { bars += $6 } END { print bars }' out)" = "$(grep -c '^ *[0-9]*  buy ' sheet)" ]

# Every end of a list of 10,000 bars is measured, each at a length of its own. Half go by label.
"$PROGRAM" stock E250 tube 100000 > out
"$PROGRAM" add E250 tube $(awk 'BEGIN { for (n = 0; n < 5000; n++) print 90000 }') > out
printf 'grade,section,length,quantity\nE250,tube,60000,10000\n' > job.csv
"$PROGRAM" plan measured job.csv > sheet
"$PROGRAM" confirm measured \
  $(awk '$4 == 60000 && $1 ~ /^[0-9]+$/ { print "--left", ($2 == "new" ? $1 : $2) "=" 20000 + $1 }' sheet) > labels
[ "$(awk '$4 == 60000 && $6 == 20000 + $1 && $4 + $5 + $6 == $3' labels | wc -l)" -eq 10000 ]
"$PROGRAM" labels --job measured > out
[ "$(awk '$4 == "mm" && $3 == 30000 - seen { seen++ } END { print seen }' out)" = 10000 ]

# A full yard is cut, and every bar is of an odd length. Each end would save a second list a bar.
"$PROGRAM" stock E250 rod 6000 > out
"$PROGRAM" count E250 rod 5000x6000+5000x6000 > out
printf 'grade,section,length,quantity\nE250,rod,5800,10000\n' > job.csv
"$PROGRAM" plan odd-bars job.csv > sheet
printf 'grade,section,length,quantity\nE250,rod,6000,10000\nE250,rod,150,1\n' > job.csv
"$PROGRAM" plan saved job.csv > sheet
"$PROGRAM" confirm odd-bars \
  $(awk 'BEGIN { for (n = 1; n <= 10000; n++) print "--length", n "=" 6001 + n % 50 }') > labels
[ "$(grep -c 'keep: saves saved a new bar' labels)" = 10000 ]
"$PROGRAM" yard > out
[ "$(awk '$2 == "rod" { print $3, $4 }' out)" = '6000 0' ]

# Each of 10,000 unlisted offcuts is cut in place of a new bar.
"$PROGRAM" stock E250 strip 200 > out
printf 'grade,section,length,quantity\nE250,strip,150,10000\n' > job.csv
"$PROGRAM" plan swapped job.csv > sheet
"$PROGRAM" add E250 strip $(awk 'BEGIN { for (n = 0; n < 10000; n++) print 160 }') > labels
strays=$(awk '$4 == "mm" { print "--cut", $2 "=150" }' labels)
code=0
"$PROGRAM" confirm swapped $strays 2> err || code=$?
[ "$code" = 1 ]
grep -qF 'more of a piece than it lacks' err
"$PROGRAM" confirm swapped $strays \
  $(awk 'BEGIN { for (n = 1; n <= 10000; n++) print "--cut", n "=none" }') > labels
grep -qF 'swapped is finished.' labels

# The ditto marks come after 100,000 rows that have quoted cells of two lines.
awk 'BEGIN {
  print "grade,section,length,quantity,note"
  for (n = 0; n < 100000; n++) print "E250,strip,150,1,\"bend,\ndrill\""
  for (n = 0; n < 2; n++) print "E250,strip,150,1,\""
}' > job.csv
code=0
"$PROGRAM" plan dittos job.csv 2> err || code=$?
[ "$code" = 2 ]
grep -qF 'line 200002: a lone' err

"$PROGRAM" list > out
"$PROGRAM" labels > out
