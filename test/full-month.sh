#!/bin/sh
# Compacts a whole month of half-hourly files with the built program, and checks the totals against
# sums that awk works out. Set ROOFS for a larger run.
set -eu
roofs=${ROOFS:-20}
mkdir archive

# Each roof sends November's 1,440 files, with a repeat and a correction on every day.
for roof in $(seq "$roofs"); do mkdir -p "inbox/roof-$roof"; done
awk -v roofs="$roofs" '
  function deliver(suffix, revision, wh,    file) {
    file = sprintf("inbox/roof-%d/%02d-%02d%s.csv", roof, day, slot, suffix)
    printf "meter,start,revision,wh\nroof-%d,2026-11-%02dT%02d:%02d:00+09:00,%d,%d\n",
      roof, day, int(slot / 2), slot % 2 * 30, revision, wh > file
    close(file)
  }
  BEGIN {
    for (roof = 1; roof <= roofs; roof++)
      for (day = 1; day <= 30; day++)
        for (slot = 0; slot < 48; slot++) {
          wh = (roof * 31 + day * 17 + slot * 113) % 2500
          deliver("", 1, wh)
          if (slot == 20) deliver("-again", 1, wh)
          if (slot == 24) deliver("-corrected", 2, ++wh)
          total += wh
        }
    printf "%.0f\n", total > "expected-total"
  }'

"$PROGRAM" inbox archive --today 2026-12-01 > preview
test "$(grep -c 'would close, complete' preview)" = "$roofs"
test "$(grep -c '^  replaces' preview)" = $((roofs * 1500))

"$PROGRAM" inbox archive --today 2026-12-01 --statement 2026-11 > statement
test "$(grep -c 'not closed, .* Wh so far (1,440 of 1,440 half hours)' statement)" = "$roofs"

"$PROGRAM" inbox archive --today 2026-12-01 --apply --brief > report
test -z "$(find inbox -type f)"

awk -F, 'FNR > 1 { total += $4 } END { printf "%.0f\n", total }' archive/2026-11/*.csv > total
diff expected-total total

"$PROGRAM" inbox archive --today 2026-12-01 --statement 2026-11 > statement
tail -1 statement | cut -d, -f2- | cut -d. -f1 | tr -cd '0-9\n' | diff expected-total -

fates=$(awk -F, '{ rows[$5]++ } END { print rows["kept"], rows["repeated"], rows["superseded"] }' \
  archive/ledgers/2026-11/*.csv)
test "$fates" = "$((roofs * 1440)) $((roofs * 30)) $((roofs * 30))"
