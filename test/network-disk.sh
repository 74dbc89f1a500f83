#!/bin/sh
# A roof delivers a correction under an original's name just as that original is being set aside,
# on a disk whose renames can't refuse to replace, such as NFS. strace plays that disk, and holds
# the run after each link or rename. A simulated disk can't be paused inside one of those calls.
set -eu

if ! strace -o /dev/null true 2> /dev/null; then
  echo "strace isn't available" > "$SKIP_FILE"
  exit 0
fi

deliver() {
  printf 'meter,start,revision,wh\n%s\n' "$1" > inbox/.upload
  mv inbox/.upload inbox/1.csv
}

mkdir inbox archive
deliver roof,2026-11-30T12:00:00+09:00,1,900
strace -f -o /dev/null -P "$(pwd -P)/inbox" \
  -e inject=renameat2:error=EINVAL -e inject=linkat,renameat:delay_exit=2s \
  "$PROGRAM" inbox archive --today 2027-01-07 --apply > report &
run=$!

until [ -e inbox/1.csv.clearing ]; do
  kill -0 "$run"
  sleep 0.05
done

deliver roof,2026-11-30T12:00:00+09:00,2,950
cp inbox/1.csv expected
wait "$run"

"$PROGRAM" inbox archive --today 2027-01-07 --apply > report
diff expected archive/2026-11/roof.csv
test -z "$(ls -A inbox)"
