#!/bin/sh
# Moves a correction within the inbox just as the built program starts, while a roof keeps
# delivering. The run has to end, and to find the correction or give an error.
set -eu
header=meter,start,revision,wh
noon=2026-11-30T12:00:00+09:00

mkdir -p archive inbox/incoming inbox/arriving $(seq -f inbox/roof-%g 20)
printf '%s\n' $header r,$noon,1,100 > inbox/day.csv
"$PROGRAM" inbox archive --today 2026-12-10 --apply > report
printf '%s\n' $header r,$noon,2,7 > inbox/incoming/fix.csv
awk -v header=$header 'BEGIN {
  for (i = 0; i < 20 * 1440; i++) {
    file = "inbox/roof-" (1 + i % 20) "/" i ".csv"
    print header "\nroof,2027-01-01T12:00:00+09:00," i ",1" > file
    close(file)
  }
}'

for i in $(seq 20000); do
  [ ! -e stop ] || break
  printf '%s\n' $header "roof,2027-01-02T12:00:00+09:00,$i,1" > inbox/arriving/.upload
  mv inbox/arriving/.upload "inbox/arriving/$i.csv"
done &
trap 'touch stop; wait' EXIT

statement() {
  timeout 30 "$PROGRAM" inbox archive --today 2026-12-10 --statement 2026-11 > report 2> errors
}

statement
grep -q 'correction waiting' report

folder=incoming
for delay in 0.01 0.02 0.04 0.08 0.16 0.32; do
  statement &
  run=$!
  sleep $delay
  mv inbox/$folder inbox/incoming-$delay
  folder=incoming-$delay
  code=0
  wait $run || code=$?
  case $code in
    0) grep -q 'correction waiting' report ;;
    1) grep -q 'fix.csv: no such file' errors ;;
    *) echo "exit code $code: $(cat errors)"; exit 1 ;;
  esac
done
