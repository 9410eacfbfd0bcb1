#!/bin/sh
# Runs the built program, $PROGRAM, on a long file and on the longest range of dates.
set -eu

# Ten years with a line for nearly every night, and 19 rooms that follow, some under contract.
awk 'BEGIN {
  print "room base floor 50"
  print "2027-01-01..2036-12-31 100"
  for (year = 2027; year <= 2036; year++)
    for (month = 1; month <= 12; month++)
      for (day = 1; day <= 28; day++)
        printf "%d-%02d-%02d %d\n", year, month, day, 101 + (count++ * 7) % 30
  for (room = 1; room < 20; room++) {
    print "room r" room " floor 80"
    print "2027-01-01..2036-12-31 base -" room (room % 5 ? "" : " contract")
  }
}' > rates
cp rates original

"$PROGRAM" set rates base -20 2027-01-01..2036-12-31 > out
grep -q ' 80 instead of base -19$' rates
"$PROGRAM" set rates base +20 2027-01-01..2036-12-31 > out
cmp rates original

decade=2027-01-01..2036-12-31
"$PROGRAM" set rates base keep $decade --min 3 --comment fair --followers > out
grep -q "^$decade base -19  min 3  # fair$" rates
"$PROGRAM" set rates r1 'base -25' $decade > out
grep -q ' 80 instead of base -25  min 3  # fair$' rates
"$PROGRAM" set rates r1 'base -1' $decade > out
"$PROGRAM" set rates base keep $decade --min 1 --comment '' --followers > out
cmp rates original

# Rounding gives the followers some 45,000 exceptions. Every fifth follower is contracted.
"$PROGRAM" set rates base +7% $decade --round 5 > out
"$PROGRAM" show rates $decade | sed 's/contract//g' | awk 'NR > 1 {
  for (room = 0; room < 20; room++)
    if ((room == 0 || room % 5) && $(room + 3) ~ /[05]\.00$/) rounded++
} END { exit rounded != 3653 * 17 }'
"$PROGRAM" set rates base 101 $decade > out
test "$(grep -v contract rates | grep -c 'instead of')" = 0

always=0000-01-01..9999-12-31
printf '%s\n' 'room a floor 50' "$always 100" 'room b floor 70' "$always a -20" > rates
"$PROGRAM" set rates a 60 $always --days fri > out
printf '%s\n' 'room a floor 50' "$always 100" "$always fri 60" \
  'room b floor 70' "$always a -20" "$always fri 70 instead of a -20" | cmp rates -
test "$("$PROGRAM" show rates $always | tail -n 1)" = '9999-12-31 fri  60.00   70.00'
"$PROGRAM" set rates a +0 $always --days fri --round 8 > out
printf '%s\n' 'room a floor 50' "$always 100" "$always fri 64" \
  'room b floor 70' "$always a -20" "$always fri 72 instead of a -20" | cmp rates -

# A season and its weekend line, cut up by 500 years of holidays that one change puts back.
awk 'BEGIN {
  print "room a floor 50"
  for (year = 2001; year <= 2500; year++)
    print year "-01-01.." year "-12-24 100\n" year "-12-25.." year "-12-31 120"
  print "2501-01-01..2501-12-24 100"
  for (year = 2001; year <= 2501; year++) print year "-01-01.." year "-12-24 fri,sat 120"
}' > rates
holidays=$(awk '$2 == 120 { print $1 }' rates)
"$PROGRAM" set rates a 100 $holidays --days sun-thu > out
season=2001-01-01..2501-12-24
printf '%s\n' 'room a floor 50' "$season 100" "$season fri,sat 120" | cmp rates -

# A contract that's blacked out for ten years gets an exception for nearly every night.
sed '/^room r1 /,$d' original > rates
printf '%s\n' 'room crew floor 50' "$decade base -15% contract" "$decade 150" >> rates
cp rates original
"$PROGRAM" set rates base +20 $decade > out
test "$(grep -c 'instead of' rates)" -gt 3000
"$PROGRAM" set rates base -20 $decade > out
cmp rates original

# One change lengthens 500 summers, and the line beneath them stays whole.
summers() {
  printf '%s\n' 'room a floor 50' "$always 90"
  awk -v last="$1" 'BEGIN {
    for (year = 2001; year <= 2500; year++) print year "-06-01.." year "-" last " 100"
  }'
}
summers 08-31 > rates
weeks=$(awk 'BEGIN { for (year = 2001; year <= 2500; year++) print year "-09-01.." year "-09-07" }')
"$PROGRAM" set rates a 100 $weeks > out
summers 09-07 | cmp rates -
