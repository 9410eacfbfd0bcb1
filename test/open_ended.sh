#!/bin/sh
# Runs the built program, $PROGRAM, on lines that last until the calendar ends. The time that a
# change takes mustn't depend on how far they reach beyond it.
set -eu
ulimit -t 20

# Prints a line for nearly every night of ten years.
nightly() {
  awk 'BEGIN {
    for (year = 2027; year <= 2036; year++)
      for (month = 1; month <= 12; month++)
        for (day = 1; day <= 28; day++)
          printf "%d-%02d-%02d %d\n", year, month, day, 101 + (count++ * 7) % 30
  }'
}

onward=2027-01-01..9999-12-31

# Old prices are kept above the one that has replaced them.
{
  echo 'room a floor 50'
  for price in 75 80 85 90 95 100; do echo "$onward $price"; done
  nightly
} > rates
sed 's/^2027-07-02 .*/2027-07-02 150/' rates > expected
"$PROGRAM" set rates a 150 2027-07-02 > out
cmp rates expected
