#!/bin/sh
# A roof keeps an upload open during a run, and the system can't say so. strace plays that system,
# by refusing the question as Linux does for another user's file.
set -eu

if ! strace -o /dev/null true 2> /dev/null; then
  echo "strace isn't available" > "$SKIP_FILE"
  exit 0
fi

apply() {
  upload=$(pwd -P)/inbox/late.csv
  strace -f -o /dev/null -P "$upload" -P "$upload.clearing" -e inject=fcntl:error=EACCES \
    "$PROGRAM" inbox archive --today 2026-12-10 --apply > report 3>&-
}

mkdir inbox archive
exec 3> inbox/late.csv
printf 'meter,start,revision,wh\nroof,2026-11-30T12:00:00+09:00,1,900\n' >&3
apply
printf 'roof,2026-11-30T12:30:00+09:00,1,800\n' >&3
exec 3>&-
cp inbox/late.csv expected
grep -qxF '  leaves        late.csv, which may still be uploading' report

touch -d '31 minutes ago' inbox/late.csv
apply
diff expected archive/2026-11/roof.csv
test -z "$(ls -A inbox)"
