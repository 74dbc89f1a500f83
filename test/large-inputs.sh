#!/bin/sh
# Previews a delivery of 100,000 meters. That takes about a second, or minutes if the time grows
# with the square of the input.
set -eu

mkdir inbox
awk 'BEGIN {
  print "meter,start,revision,wh"
  for (i = 0; i < 100000; i++) printf "roof-%d,2026-11-30T12:00:00+09:00,1,1\n", i
}' > inbox/1.csv

timeout 30 "$PROGRAM" inbox archive --today 2027-01-07 > report
test "$(grep -c '^  replaces' report)" = 100000
