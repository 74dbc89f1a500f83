#!/bin/sh
# Prints a statement for 2,000 roofs whose months have closed, and checks it against what awk works
# out. Then it tries --meter on them. It takes a few seconds for each statement.
set -eu
mkdir -p inbox archive/2026-11 archive/ledgers/2026-11

# Each roof lacks the first noon. Every tenth has since sent it, and the others a repeat.
awk 'BEGIN {
  header = "meter,start,revision,wh"
  for (roof = 1; roof <= 2000; roof++) {
    monthly = "archive/2026-11/roof-" roof ".csv"
    ledger = "archive/ledgers/2026-11/roof-" roof ".csv"
    delivery = "inbox/" roof ".csv"
    print header > monthly
    print header ",fate,source,line" > ledger
    for (at = 0; at < 1440; at++) {
      if (at == 24) continue
      wh = (roof * 31 + at * 113) % 2500
      row = sprintf("roof-%d,2026-11-%02dT%02d:%02d:00+09:00,1,%d",
        roof, int(at / 48) + 1, int(at % 48 / 2), at % 2 * 30, wh)
      print row > monthly
      print row ",kept," at ".csv,2" > ledger
      if (roof % 10 != 0) total += wh
    }
    if (roof % 10 == 0) row = "roof-" roof ",2026-11-01T12:00:00+09:00,1,40"
    print header "\n" row > delivery
    close(monthly); close(ledger); close(delivery)
  }
  printf "Ready to bill: 1800 meters %.0f Wh. Not ready: 200 meters.\n", total > "expected"
}'

timeout 30 "$PROGRAM" inbox archive --today 2026-12-10 --statement 2026-11 > statement
tail -1 statement | tr -d , | diff expected -
test "$(grep -c '^  missing .*01T12:00.* (1 half hour)$' statement)" = 1800
test "$(grep -c '^  changes .*01T12:00.* from no reading to 40 Wh$' statement)" = 200
test "$(wc -l < statement)" -eq $((1800 * 2 + 200 * 3 + 1))

# Giving every roof by --meter makes no difference.
timeout 30 "$PROGRAM" inbox archive --today 2026-12-10 --statement 2026-11 \
  $(seq -f '--meter=roof-%g' 2000) > chosen
cmp statement chosen

# Two of the 200 corrections are merged, and no other roof's files are touched.
checksums() { find inbox archive -type f -exec cksum {} + | sort; }
checksums > before
"$PROGRAM" inbox archive --today 2026-12-10 --meter roof-10 --meter roof-200 --apply > report
test "$(tail -1 report)" = 'Closed 2 months, removed 2 originals and left 0.'
checksums | comm -3 before - | awk '{ print $3 }' | sort -u > changed
for roof in 10 200; do
  printf '%s\n' inbox/$roof.csv archive/2026-11/roof-$roof.csv archive/ledgers/2026-11/roof-$roof.csv
done | sort | diff - changed
