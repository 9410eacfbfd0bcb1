#!/bin/sh
# Runs the built program, $PROGRAM, on a line that was pasted many times over. It mustn't be
# compared night by night with each copy.
set -eu
ulimit -t 10

{
  echo 'room a floor 50'
  awk 'BEGIN { for (copy = 0; copy < 3000; copy++) print "2027-06-01..2027-06-26 sat 100" }'
  echo '2027-07-03 120'
} > rates
sed 's/ 120$/ 130/' rates > expected
"$PROGRAM" set rates a 130 2027-07-03 > out
cmp rates expected
