#!/bin/sh
# Runs the built program, $PROGRAM, with nowhere to print. A change that's saved has to exit with 0,
# or a script would try it again and move the price twice.
set -eu

price_is() { printf '%s\n' 'room a floor 50' "2027-07-02 $1" | cmp rates -; }
raise() { "$PROGRAM" set rates a +10 2027-07-02 "$@"; }

printf '%s\n' 'room a floor 50' '2027-07-02 100' > rates
raise >&- 2> errors
grep -q "^ratepatch: the change is in the file, but its summary couldn't be printed" errors
price_is 110

raise >&- 2>&-
price_is 120

# Leaves descriptor 3 as a pipe whose reader has gone, as after `| head`.
mkfifo pipe
true < pipe &
exec 3> pipe
wait
raise >&3 2>&3
price_is 130

# All that a dry run does is print, so that has failed.
if raise --dry-run >&3 2>&3; then exit 1; fi
price_is 130
