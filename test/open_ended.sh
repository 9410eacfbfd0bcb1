#!/bin/sh
# Runs the built program, $PROGRAM, on lines that last until the calendar ends. The time that a
# change takes mustn't depend on how far they reach beyond it.
set -eu
ulimit -t 10

# Prints a line for nearly every night of ten years.
nightly() {
  awk 'BEGIN {
    for (year = 2027; year <= 2036; year++)
      for (month = 1; month <= 12; month++)
        for (day = 1; day <= 28; day++)
          printf "%d-%02d-%02d %d\n", year, month, day, 101 + (count++ * 7) % 30
  }'
}

for always in 2027-01-01..9999-12-31 0000-01-01..2036-12-31 0000-01-01..9999-12-31; do
  # Removing: old prices are kept above the one that has replaced them.
  {
    echo 'room a floor 50'
    for price in 75 80 85 90 95 100; do echo "$always $price"; done
    nightly
  } > rates
  sed 's/^2027-07-02 .*/2027-07-02 150/' rates > expected
  "$PROGRAM" set rates a 150 2027-07-02 > out
  cmp rates expected

  # Joining: each weekend comes to agree with the first line, and the second keeps them apart.
  {
    printf '%s\n' 'room a floor 50' "$always 100" "$always fri,sat 140 min 2"
    nightly
  } > rates
  "$PROGRAM" set rates a 100 2027-01-01..2036-12-31 > out
  grep -q '^2027-07-02..2027-07-03 100$' rates
done
