# meter-compact

Replaces half-hourly rooftop meter files with one file for each meter and month. It previews by default. With `--apply` it writes the monthly files, reads them back, and then removes the originals whose rows are all accounted for. With `--statement` it says what a month can be billed for.

    stet build -o tmp/meter-compact
    tmp/meter-compact --help

## Try it

    mkdir -p tmp/inbox tmp/archive
    header=meter,start,revision,wh
    printf '%s\n' $header roof-17,2026-11-30T12:00:00+09:00,1,1000 > tmp/inbox/noon.csv
    printf '%s\n' $header roof-17,2026-11-30T12:00:00+09:00,2,1200 > tmp/inbox/fixed.csv
    printf '%s\n' $header roof-17,2026-11-30T23:30:00+09:00,1,0 \
      roof-17,2026-12-01T00:00:00+09:00,1,0 > tmp/inbox/night.csv
    tmp/meter-compact tmp/inbox tmp/archive --today 2026-12-10

That prints:

    roof-17 2026-11: would close, past its waiting period (2 of 1,440 half hours)
      monthly file  2026-11/roof-17.csv
      kept          2 rows, 1,200 Wh
      repeated      0 rows, 0 Wh
      superseded    1 row, 1,000 Wh
      replaces      fixed.csv
      leaves        night.csv, until roof-17 2026-12 closes
      replaces      noon.csv
    roof-17 2026-12: open, the month isn't over (1 of 1,488 half hours)
    Would close 1 month, remove 2 originals and leave 1.
    Nothing was changed. To go ahead, add --apply.

| Option | Meaning |
|-|-|
| `--apply` | Make the changes. |
| `--statement YYYY-MM` | Say what that month can be billed for, in place of the report. |
| `--meter ID` | Deal only with that meter. Give it again for more. |
| `--wait-days DAYS` | How long an incomplete month stays open after its last day. It's 7 by default. |
| `--today YYYY-MM-DD` | Act as on this date in Japan. |
| `--brief` | Count the originals, and don't list them. Leave out the `changes` and `missing` lines. |

It exits with 0 if all is well, even if months are still waiting. 1 means that something needs attention, such as a conflict or a bad file, and that the rest was done. 2 means that it couldn't start.

## The files

A **delivery** is any `.csv` file in the inbox or below it, in UTF-8, with the header `meter,start,revision,wh` and a line ending after every row. It can have up to 250,000,000 bytes, and a larger one is a bad delivery, whatever it holds. `meter` is made of up to 244 ASCII letters, digits, `-` and `_`. `start` is an RFC 3339 time on the half hour, with any offset. `revision` and `wh` are whole numbers from 0 up, and `wh` is the energy of one half hour, not a running total.

A symbolic link in or below the inbox is never followed or removed. Unless its name or its folder's is hidden, every run reports it as it does a bad delivery, with exit code 1. INBOX and ARCHIVE themselves may be links.

A meter's month, in Japan's time, closes once it's over and has every half hour, or once its waiting period has passed. It then has two files in the archive:

- `2026-11/roof-17.csv`, the **monthly file**, has the kept readings in order of time, in the same format as a delivery.
- `ledgers/2026-11/roof-17.csv`, the **ledger**, has every input row, the file and line that it came from, and its fate. The first row with a half hour's highest revision is `kept`, its copies are `repeated`, and lower revisions are `superseded`.

A month that has rows in its ledger stays closed. The next `--apply` merges its late rows and corrections, whatever the date and the waiting period. If it's neither complete nor past that period, the report gives the reason "already in the archive". Merging needs the ledger, so leave the archive where it is.

ARCHIVE has to exist, and the command never makes it. If it's missing, any run changes nothing and exits with 2, so make the folder yourself for a new archive. **Any folder that exists is accepted, even an empty one.** So a mistyped ARCHIVE that names another folder still takes corrections away from the real one.

An INBOX that looks like an archive is refused with exit code 2, so swapping the folders changes nothing once the archive has a ledger. That's an INBOX with a file `ledgers/YYYY-MM/METER.csv` whose first line is a ledger's header. **An archive's month folder, given alone as INBOX, isn't recognized,** and nor is an archive further down in INBOX. Their monthly files are taken for deliveries, and removed.

Rows that disagree at a half hour's highest revision hold that meter's month open. To settle it, deliver a higher revision, or take the wrong delivery out of the inbox. If the wrong row is already in a ledger, only a higher revision will do.

**Upload under a hidden name, and rename the file when it's whole.** `--apply` leaves a file that's still open for writing, but the system can only tell it so on a local disk, and for the user's own files unless that's root. Where it can't say, an original stays if its modification time is less than 30 minutes from now, either way. That goes by the clock, whatever `--today` says. Its rows count, it's listed as one that "may still be uploading", which isn't an error, and a later run removes it. **An upload that's paused for longer than that can still be removed, and its later rows lost.** So can one whose modification time is that far off, as on a network disk whose clock is wrong.

A run lists the inbox again after reading it, and reads the files that it hasn't met. So if a delivery or its folder is moved once within the inbox during a run, its rows count once, or else the run gives an error and exits with 1. **A delivery that's moved twice during a run can still be passed over without a word,** and a move of its folder counts as one of those. So can one that's moved to a name that no delivery has, such as a hidden one, and any on a disk that doesn't give each file its own inode number.

A delivery that arrives during a run counts in that run or the next, and its arrival is no error. One that isn't whole yet under a visible name is still reported if the first listing has it. A bad file that only the second listing has, and that was written during the run, is taken for such an upload and left for the next run. So a bad file that's both written and moved during a run may go unreported until the next.

If the folders are on a network disk, run the command from one machine only, since its locks may not reach the others.

A preview can't foresee that the disk will refuse a step, as when it's full, that an upload will still be open, or that a disk which ignores case will give the meters `A1` and `a1` one file. `--apply` reports those, and leaves their originals. It also judges the 30 minutes afresh, so it may remove a file that an earlier preview left as still uploading.

If a run is interrupted, run it again. It holds the inbox's rows in memory: on a test machine, 750,000 files (500 roofs for a month) took 400 MB, 11 seconds to preview and 42 seconds to apply. One delivery of the largest size took 2.4 GB, and one that was all commas took 6 GB to refuse.

## Corrections

In a month that has already closed, a **change** is a half hour to which the inbox gives its first reading, or different kept watt-hours from its ledger's. A higher revision with the same watt-hours is no change. Where there are changes, a preview and `--apply` print the month's old and new totals, even if they're equal, and then each change in order of time:

    correction    from 1,205 Wh to 145 Wh
    changes       2026-11-30T12:00:00+09:00 from 1,200 Wh to 100 Wh
    changes       2026-11-30T12:30:00+09:00 from no reading to 40 Wh

**An interrupted run may merge a change without reporting it.** So may one that meets a disk error, or whose output is lost. Once a change is in the ledger, no later run takes it for one.

## The statement

`meter-compact INBOX ARCHIVE --statement YYYY-MM` changes nothing. It lists every meter that has a monthly file, a ledger or an inbox row for that month or the month before, and counts the half hours that have a reading in the ledger or the inbox. For the files under "Try it", after an `--apply`:

    roof-17 2026-11: ready to bill, 1,200 Wh (2 of 1,440 half hours)
      missing       2026-11-01T00:00:00+09:00 to 2026-11-30T11:30:00+09:00 (1,416 half hours)
      missing       2026-11-30T12:30:00+09:00 to 2026-11-30T23:00:00+09:00 (22 half hours)
    Ready to bill: 1 meter, 1,200 Wh. Not ready: 0 meters.

A meter's state is the first of these that applies, and only the last is ready:

| State | Meaning |
|-|-|
| `damaged` | A run would refuse its files, or it has a ledger but no monthly file with exactly the kept readings, in order. An error names the file. |
| `held open by 1 conflict` | The conflicts follow, as in the report. |
| `silent` | It has no rows. |
| `not closed, 700 Wh so far` | It has no ledger. That's what would be kept. |
| `correction waiting` | It has changes, which follow. The next `--apply` merges them. |
| `ready to bill, 1,205 Wh` | That's its monthly file's total. |

Each `missing` line is a longest run of half hours with no reading, given by its first and last starts. Only days before today in Japan count. Gaps don't hold a meter back. **Nor does a bad delivery or a link,** though it may have a correction in it, so look at the errors before you bill.

A statement reads, locks and refuses folders as a preview does. `--wait-days` makes no difference to it. It exits with 1 for damage, a conflict, a bad delivery or a link. It exits with 2, and prints no statement, if the month is malformed, if `--apply` is also given, or if an archive folder for either month is there but can't be listed.

On a test machine, a statement of 2,000 closed months took 4 seconds. It also reads the whole inbox, which added 7 seconds for 750,000 files.

## One roof at a time

With `--meter ID`, a preview, `--apply` or a statement deals with that meter alone. Give it once for each of a site's meters, in any order. An ID matches exactly, so `roof-1` is neither `roof-17` nor `Roof-1`. One that starts with a dash has to be joined to the option, as in `--meter=-north`.

    tmp/meter-compact tmp/inbox tmp/archive --meter roof-17 --apply

A preview or `--apply` lists only those meters' months, and its last line counts only them and the originals with a row of theirs. A meter with no rows in the inbox isn't listed, and isn't an error. A statement lists exactly the meters given. One with nothing for that month is `silent`, so a mistyped ID shows up. On a disk that ignores case, one that differs from an archived meter's only by case is `damaged` instead.

**A delivery that also has another meter's rows stays in the inbox,** since removing it could lose them. The chosen meters' rows in it are merged, and it's listed as one "which also has another meter's rows", whatever else keeps it. Even if that meter's month has closed before, the file goes only when one run closes all of its months: one without `--meter`, or with each of its meters.

Another meter's conflict or damage isn't reported, and doesn't affect the exit code. Any bad delivery or link still is, with exit code 1. An ID that no delivery could have gives exit code 2, and every other refusal still applies.

The whole inbox is still read and locked. On a test machine, a run for one roof among 750,000 files took 6 seconds and 140 MB.

## How sure it is

The proofs are about the rows that a run has read. **That it reads every row of a file, unaltered, is only tested.** The checks before a removal use the same reader, so they wouldn't notice a row that it skipped.

Nor do the proofs cover what a crash or another program does to the files during a run, or say that a run gets its work done, since a disk may refuse any step.

**Proved of closing a month:**
- A month is worked out from all the rows that were read for it from the inbox. Each is of that meter, and starts in that month in Japan.
- A month is due to close exactly when no rows disagree at a half hour's highest revision, and it's complete, is past its waiting period or has rows in its ledger. No other month is saved. The period goes by `--wait-days`, and by `--today` or else the clock's date in Japan.
- A month's count of half hours is the number that have a reading. It's complete exactly when it's over and all of them have one.
- A month's new ledger has each row from the inbox and from its old ledger exactly once, and no others. A ledger that's there but can't be read is never taken for an empty one.
- No half hour is kept twice, and the kept row has its highest revision. A repeated row equals a kept reading, and a superseded row has a lower revision than the kept one.
- The monthly file gets just the kept readings, so its watt-hours are exactly theirs. Kept, repeated and superseded together add up to all the rows' watt-hours.

**Proved of your files:**
- A preview or a statement writes and removes nothing.
- An original is deleted only once it has a name that ends in `.clearing`. It's given such a name only if no file had it a moment before.
- An original is deleted only after the system has said that it isn't open for writing. Where the system can't say, its modification time has to be at least 30 minutes from the clock.
- No run makes the folder ARCHIVE.
- A delivery is read with a limit of 250,000,000 bytes. That a larger one is reported, and the run goes on, is only tested.
- No run exits with 0 if a listing of the inbox showed a link that isn't hidden. That the listings cover the whole inbox, and that the error names the link, are only tested.
- No delivery is read until a search of INBOX has found no ledger. The search itself is only tested.

**Proved of corrections and statements:**
- When a closed month closes again, it has a correction exactly when a half hour gets its first reading, or different kept watt-hours. The correction has just those half hours, with their old and new values. Its totals are the kept watt-hours before and after, and differ by exactly the sum of its changes.
- Unless its files are found to be damaged, a meter is ready to bill exactly when its ledger has rows, no rows conflict, and no row from the inbox would change a half hour's watt-hours. Its amount is the sum of its monthly file.
- A statement's total is exactly the sum of the meters that are ready, and all the others count as not ready.
- A month's gaps are in order, and are exactly its longest runs of half hours with no reading, in the days before the statement's date.

**Proved of `--meter`:**
- No other meter's month is saved.
- A chosen meter gets all of its rows from the deliveries that were read, as it does without the option.
- A statement has exactly the chosen meters.

**Checked on every run,** with a proof that the check can't be skipped:
- A month isn't saved or billed if its monthly file has a reading that its ledger lacks.
- No meter is ready to bill unless its monthly file has exactly its ledger's kept readings, in order of time.
- A new ledger's text has to give back the month's rows and fates before it's saved. Neither file is replaced until a draft of the new one has been read back.
- Once saved, both files are read back and compared with what they should hold, before their rows count as accounted for.
- An original is read again before it's removed, and stays unless each of its rows was read back from a ledger in this run. New code in archive.stet could get around this check without failing a proof.

**Only tested:**
- Finding the deliveries in the inbox, and reading and writing the rows of a delivery, a monthly file or a ledger. Just one step of that is proved: turning a row's four cells into its meter, half hour, revision and watt-hours.
- That a run whose ARCHIVE is missing is refused, and changes nothing.
- That the archive is read and written in the folder given as ARCHIVE, the names of its files, the order of their rows, and noticing a ledger whose fates were edited.
- That a month which isn't saved, as in a preview, is checked for damage and worked out with its ledger's rows.
- That a month which is due to close does get saved, and its originals cleared.
- That an original which may still be uploading keeps its name, and that a later run removes it.
- What the report prints, including its numbers and the order of its changes, and that a preview says just what `--apply` then does.
- That a chosen meter's files and state are the same in every detail as without `--meter`, which originals such a run counts, and that it refuses an impossible ID.
- Which meters a statement lists without `--meter`, that it calls none damaged without cause, that it's given the operator's folders, month and date, and what it prints and its exit code.
- Recovery from kills, power cuts and disk errors, runs at the same time, and deliveries that arrive or are moved during a run. The scripts that play a disk like NFS, and a system that can't say whether a file is open, need `strace`, and are skipped without it.
- That a preview's time doesn't grow with the square of its input, and that a statement for 2,000 roofs takes seconds.

Generated histories are compared with a simple model, down to each line of the report and each byte of the archive. They have previews, statements, corrections, complete months, bad deliveries, files that were taken out or left by a crash, a name that's near the disk's limit, files of several ages, a user who can't be told whether they're open, swapped folders, each choice of meters, and three waiting periods. Each `--apply` in them with the folders in order follows a preview. It has to remove exactly the originals that the preview named, and change no other files but the named monthly ones and their ledgers.
