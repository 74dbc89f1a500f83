# meter-compact

meter-compact is a command for the people who look after a Japanese solar aggregator's meter data, and who bill from it. Each roof's meter sends a small file every half hour, so the folder that they arrive in, the **inbox**, soon has more files than anyone can manage. This command replaces them with one file for each meter and month, in a second folder, the **archive**. It merges repeated and corrected readings, and records what became of every row.

A file that a roof sends is a **delivery**. Once a run has read it, the report calls it an **original**, since the monthly files take its place. An original is removed only after all of its rows have been read back from the archive.

There are three kinds of run:

- `meter-compact INBOX ARCHIVE` is a **preview**. It says which months would close and which originals would go, and changes nothing.
- With `--apply`, it writes those months' files, reads them back, and removes their originals.
- With `--statement YYYY-MM`, it prints a **statement** of what that month can be billed for, and changes nothing.

Read [Limits](#limits) before you use it on real readings. [How sure it is](#how-sure-it-is) says what's proved and what's only tested, and NOTES.md has the finer rules.

## Try it

Build the command, and make an empty archive and three deliveries. The second corrects the first, and the third crosses into December.

    stet build -o tmp/meter-compact
    mkdir -p tmp/inbox tmp/archive
    header=meter,start,revision,wh
    printf '%s\n' $header roof-17,2026-11-30T12:00:00+09:00,1,1000 > tmp/inbox/noon.csv
    printf '%s\n' $header roof-17,2026-11-30T12:00:00+09:00,2,1200 > tmp/inbox/fixed.csv
    printf '%s\n' $header roof-17,2026-11-30T23:30:00+09:00,1,0 \
      roof-17,2026-12-01T00:00:00+09:00,1,0 > tmp/inbox/night.csv

Start with a preview. Each command here has `--today`, so that it prints the same on any date. Leave that out in real use.

    tmp/meter-compact tmp/inbox tmp/archive --today 2026-12-10

November would close, but `night.csv` has to stay for December:

    roof-17 2026-11: would close, past its waiting period (2 of 1,440 half hours)
      monthly file  2026-11/roof-17.csv
      kept          2 rows, 1,200 Wh
      repeated      0 rows, 0 Wh
      superseded    1 row, 1,000 Wh
      replaces      fixed.csv
      leaves        night.csv, until roof-17 2026-12 closes
      replaces      noon.csv
    roof-17 2026-12: open, the month isn't over (1 of 1,488 half hours)
    Would close 1 month, remove 2 originals and leave 1.
    Nothing was changed. To go ahead, add --apply.

Now make the changes:

    tmp/meter-compact tmp/inbox tmp/archive --today 2026-12-10 --apply

It writes `tmp/archive/2026-11/roof-17.csv`, and does just what the preview said:

    roof-17 2026-11: closed, past its waiting period (2 of 1,440 half hours)
      monthly file  2026-11/roof-17.csv
      kept          2 rows, 1,200 Wh
      repeated      0 rows, 0 Wh
      superseded    1 row, 1,000 Wh
      replaces      fixed.csv
      leaves        night.csv, until roof-17 2026-12 closes
      replaces      noon.csv
    roof-17 2026-12: open, the month isn't over (1 of 1,488 half hours)
    Closed 1 month, removed 2 originals and left 1.

Then ask for November's statement:

    tmp/meter-compact tmp/inbox tmp/archive --today 2026-12-10 --statement 2026-11

It gives the amount to bill, and the half hours that have no reading:

    roof-17 2026-11: ready to bill, 1,200 Wh (2 of 1,440 half hours)
      missing       2026-11-01T00:00:00+09:00 to 2026-11-30T11:30:00+09:00 (1,416 half hours)
      missing       2026-11-30T12:30:00+09:00 to 2026-11-30T23:00:00+09:00 (22 half hours)
    Ready to bill: 1 meter, 1,200 Wh. Not ready: 0 meters.

To go through it again, remove `tmp/inbox` and `tmp/archive` first.

## Options and exit codes

| Option | Meaning |
|-|-|
| `--apply` | Make the changes. |
| `--statement YYYY-MM` | Say what that month can be billed for, in place of the report. |
| `--meter ID` | Deal only with that meter. Give it again for more. |
| `--wait-days DAYS` | How long an incomplete month stays open after its last day. It's 7 by default. |
| `--today YYYY-MM-DD` | Act as on this date in Japan. |
| `--brief` | Count the originals, and don't list them. Leave out the `changes` and `missing` lines. |
| `--help` | List the options. |

The command exits with 0 if all is well, even if months are still waiting. 1 means that something needs attention, such as a conflict or a bad file, and that the rest was done. 2 means that it couldn't start. If a run is interrupted, run it again.

## The inbox

A delivery is any `.csv` file in the inbox or below it, in UTF-8, with the header `meter,start,revision,wh` and a line ending after every row. Other files are ignored, and so is anything **hidden**, which means that its name or its folder's starts with a dot.

- `meter` is the meter's ID, which is made of up to 244 ASCII letters, digits, `-` and `_`.
- `start` is an RFC 3339 time on the half hour, with any offset.
- `revision` is a whole number from 0 up. A roof corrects a reading by sending it again with a higher one.
- `wh` is a whole number from 0 up. It's the watt-hours of that half hour, and not a running total.

A **bad delivery** is one that has a bad row, no rows, no final line ending or more than 250,000,000 bytes, or that can't be read. Every run reports it, with exit code 1. It stays in the inbox, and none of its rows count.

A symbolic link in or below the inbox is never followed or removed. Unless it's hidden, every run reports it as it does a bad delivery. INBOX and ARCHIVE themselves may be links.

Have the roofs upload under a hidden name, and rename each file when it's whole. `--apply` leaves and reports a file that's still open for writing, but the system can only tell it so on a local disk, and for the user's own files unless that's root. Where it can't say, an original stays if its modification time is less than 30 minutes from now, either way. That goes by the clock, whatever `--today` says. Its rows count, it's listed as one that "may still be uploading", which isn't an error, and a later run removes it.

A run lists the inbox again after reading it, and reads the files that it hasn't met. So if a delivery or its folder is moved once within the inbox during a run, its rows count once, or else the run gives an error and exits with 1.

A delivery that arrives during a run counts in that run or the next, and its arrival is no error. One that isn't whole yet under a visible name is still reported if the first listing has it. A bad file that only the second listing has, and that was written during the run, is taken for such an upload and left for the next run.

## The archive

A meter's month, in Japan's time, **closes** once it's over and has every half hour. One that's incomplete closes after a **waiting period**, which is 7 days after its last day unless `--wait-days` says otherwise. A closed month has two files in the archive:

- `2026-11/roof-17.csv`, the **monthly file**, has the kept readings in order of time, in the same format as a delivery.
- `ledgers/2026-11/roof-17.csv`, the **ledger**, has every input row, the file and line that it came from, and its fate. The first row with a half hour's highest revision is `kept`, its copies are `repeated`, and lower revisions are `superseded`.

A month that has rows in its ledger stays closed. The next `--apply` merges its late rows and corrections, whatever the date and the waiting period. If it's neither complete nor past that period, the report gives the reason "already in the archive". Merging needs the ledger, so leave the archive where it is.

Rows that disagree at a half hour's highest revision are a **conflict**, which holds that meter's month open, and no other. To settle it, deliver a higher revision, or take the wrong delivery out of the inbox. If the wrong row is already in a ledger, only a higher revision will do.

ARCHIVE has to exist, and the command never makes it. If it's missing, any run changes nothing and exits with 2, so make the folder yourself for a new archive.

An INBOX that looks like an archive is refused with exit code 2, so swapping the folders changes nothing once the archive has a ledger. That's an INBOX with a file `ledgers/YYYY-MM/METER.csv` whose first line is a ledger's header.

## Corrections

In a month that has already closed, a **change** is a half hour to which the inbox gives its first reading, or different kept watt-hours from its ledger's. A higher revision with the same watt-hours is no change. Where there are changes, a preview and `--apply` print the month's old and new totals, even if they're equal, and then each change in order of time:

    correction    from 1,205 Wh to 145 Wh
    changes       2026-11-30T12:00:00+09:00 from 1,200 Wh to 100 Wh
    changes       2026-11-30T12:30:00+09:00 from no reading to 40 Wh

## The statement

`meter-compact INBOX ARCHIVE --statement YYYY-MM` changes nothing. It lists every meter that has a monthly file, a ledger or an inbox row for that month or the month before, and counts the half hours that have a reading in the ledger or the inbox.

A meter's state is the first of these that applies, and only the last is ready:

| State | Meaning |
|-|-|
| `damaged` | A run would refuse its files, or it has a ledger but no monthly file with exactly the kept readings, in order. An error names the file. |
| `held open by 1 conflict` | The conflicts follow, as in the report. |
| `silent` | It has no rows. |
| `not closed, 700 Wh so far` | It has no ledger. That's what would be kept. |
| `correction waiting` | It has changes, which follow. The next `--apply` merges them. |
| `ready to bill, 1,205 Wh` | That's its monthly file's total. |

Each `missing` line is a longest run of half hours with no reading, given by its first and last starts. Only days before today in Japan count. Gaps don't hold a meter back.

A statement reads, locks and refuses folders as a preview does. `--wait-days` makes no difference to it. It exits with 1 for damage, a conflict, a bad delivery or a link. It exits with 2, and prints no statement, if the month is malformed, if `--apply` is also given, or if an archive folder for either month is there but can't be listed.

## One roof at a time

With `--meter ID`, a preview, `--apply` or a statement deals with that meter alone. Give it once for each of a site's meters, in any order. An ID matches exactly, so `roof-1` is neither `roof-17` nor `Roof-1`. One that starts with a dash has to be joined to the option, as in `--meter=-north`.

A preview or `--apply` lists only those meters' months, and its last line counts only them and the originals with a row of theirs. A meter with no rows in the inbox isn't listed, and isn't an error. A statement lists exactly the meters given. One with nothing for that month is `silent`, so a mistyped ID shows up. On a disk that ignores case, one that differs from an archived meter's only by case is `damaged` instead.

A delivery that also has another meter's rows stays in the inbox, since removing it could lose them. The chosen meters' rows in it are merged, and it's listed as one "which also has another meter's rows", whatever else keeps it. Even if that meter's month has closed before, the file goes only when one run closes all of its months: one without `--meter`, or with each of its meters.

Another meter's conflict or damage isn't reported, and doesn't affect the exit code. Any bad delivery or link still is, with exit code 1. An ID that no delivery could have gives exit code 2, and every other refusal still applies.

## Limits

### These can lose a reading

- An upload that's paused for more than 30 minutes can be removed, and its later rows lost, where the system can't say whether it's open. So can one whose modification time is that far off, as on a network disk whose clock is wrong.
- Some network disks may not get the 30 minutes' wait at all. If a disk says that a file isn't open while another machine is writing it, as a FUSE disk such as sshfs might, the upload is removed. This was only simulated, and hasn't been seen on a real disk.
- A network disk's locks may not reach other machines, so two runs could overwrite each other's work. Run the command from one machine only.

### These can give a wrong bill

- A bad delivery or a link holds nothing back, though it may have a correction in it, so look at the errors before you bill. A month can also close on one reading while a conflicting one is in a bad file, and once that's mended only a higher revision settles it.
- A correction in a file that's ignored isn't billed, and gives no error. A statement doesn't mention a file such as `fix.csv.txt`, and no run even counts one under a hidden folder.
- Any folder that exists is accepted as ARCHIVE, even an empty one. So a mistyped ARCHIVE that names another folder takes corrections away from the real one.
- A month can come back smaller, and be ready to bill. If both of its files are moved away, a late row closes it again with only that row. If its monthly file is missing and its ledger has lost its last lines, a late row has it made again from what's left, with no error.
- A wrong `--today` closes a month for good. With a date in the future, `--apply` closes even the current month, and a statement then calls it ready to bill.
- A correction can be merged and never reported, if the run is interrupted, meets a disk error or loses its output. Once a change is in the ledger, no later run takes it for one.
- A row with the highest possible revision, 2^63 - 1, can never be corrected. Neither a wild revision nor wild watt-hours get a warning, and a row can't be withdrawn from a ledger.
- A delivery that's moved twice during a run can be passed over without a word, and a move of its folder counts as one of those. So can one that's moved to a name that no delivery has, such as a hidden one, and any that's moved on a disk that doesn't give each file its own inode number.
- A bad file that's both written and moved during a run may go unreported until the next.
- A roof can't keep appending to one file. Once that's been removed, the next row starts a file with no header, which is a bad delivery.
- A roof's wrong clock isn't flagged. A row dated 1970 closes a month of its own, and one dated 2099 keeps its file in the inbox until then.
- A dead roof drops off the statement. One with nothing for that month or the month before isn't listed, even as `silent`, unless `--meter` names it.

### Other limits

- An archive isn't recognized if one of its month folders is given alone as INBOX, if it's further down in INBOX, or if its `ledgers` is a link and the folders are swapped. Its monthly files are then taken for deliveries, and removed, and their readings go to the folder that was given as ARCHIVE.
- Giving one roof's folder as INBOX can record a row twice. If its file stays, a later run on the whole inbox knows it by another name, and records the row again as a repeat. The bill is still right.
- A preview can't foresee that the disk will refuse a step, as when it's full, that an upload will still be open, or that a disk which ignores case will give the meters `A1` and `a1` one file. `--apply` reports those, and leaves their originals. It also judges the 30 minutes afresh, so it may remove a file that an earlier preview left as still uploading.
- A run reads and locks the whole inbox, even with `--meter`, and holds the rows that it deals with in memory. A small machine could run out.

These times and sizes were measured on a test machine, where 750,000 files are about 500 roofs for a month:

| Run | Time | Memory |
|-|-|-|
| A preview of 750,000 files | 11 seconds | 400 MB |
| `--apply` on them | 42 to 84 seconds | 400 MB |
| A statement on them | 7 seconds | 400 MB |
| A run for one roof among them | 7 seconds | 140 MB |
| A statement of 2,000 closed months | 4 seconds | |
| `--apply` on one delivery of the largest size | | 2.4 GB |
| Refusing one of that size that's all commas | | 6 GB |

## How sure it is

The command is written in Stet, whose compiler can prove that a rule holds for every input. A test only tries some inputs. `stet prove --thorough` checks the proofs, and `stet test --thorough --scripts` runs the tests.

The proofs are about the rows that a run has read. That it reads every row of a file, unaltered, is only tested. The checks before a removal use the same reader, so they wouldn't notice a row that it skipped.

Nor do the proofs cover what a crash or another program does to the files during a run, or say that a run gets its work done, since a disk may refuse any step.

**Proved of closing a month:**
- A month is worked out from all the rows that were read for it from the inbox. Each is of that meter, and starts in that month in Japan.
- A month is due to close exactly when no rows disagree at a half hour's highest revision, and it's complete, is past its waiting period or has rows in its ledger. No other month is saved. The period goes by `--wait-days`, and by `--today` or else the clock's date in Japan.
- A month's count of half hours is the number that have a reading. It's complete exactly when it's over and all of them have one.
- A month's new ledger has each row from the inbox and from its old ledger exactly once, and no others. A ledger that's there but can't be read is never taken for an empty one.
- No half hour is kept twice, and the kept row has its highest revision. A repeated row equals a kept reading, and a superseded row has a lower revision than the kept one.
- The monthly file gets just the kept readings, so its watt-hours are exactly theirs. Kept, repeated and superseded together add up to all the rows' watt-hours.

**Proved of your files:**
- A preview or a statement writes and removes nothing.
- An original is deleted only once it has a name that ends in `.clearing`. It's given such a name only if no file had it a moment before.
- An original is deleted only after the system has said that it isn't open for writing. Where the system can't say, its modification time has to be at least 30 minutes from the clock.
- No run makes the folder ARCHIVE.
- A delivery is read with a limit of 250,000,000 bytes. That a larger one is reported, and the run goes on, is only tested.
- No run exits with 0 if a listing of the inbox showed a link that isn't hidden. That the listings cover the whole inbox, and that the error names the link, are only tested.
- No delivery is read until a search of INBOX has found no ledger. The search itself is only tested.

**Proved of corrections and statements:**
- When a closed month closes again, it has a correction exactly when a half hour gets its first reading, or different kept watt-hours. The correction has just those half hours, with their old and new values. Its totals are the kept watt-hours before and after, and differ by exactly the sum of its changes.
- Unless its files are found to be damaged, a meter is ready to bill exactly when its ledger has rows, no rows conflict, and no row from the inbox would change a half hour's watt-hours. Its amount is the sum of its monthly file.
- A statement's total is exactly the sum of the meters that are ready, and all the others count as not ready.
- A month's gaps are in order, and are exactly its longest runs of half hours with no reading, in the days before the statement's date.

**Proved of `--meter`:**
- No other meter's month is saved.
- A chosen meter gets all of its rows from the deliveries that were read, as it does without the option.
- A statement has exactly the chosen meters.

**Checked on every run,** with a proof that the check can't be skipped:
- A month isn't saved or billed if its monthly file has a reading that its ledger lacks.
- No meter is ready to bill unless its monthly file has exactly its ledger's kept readings, in order of time.
- A new ledger's text has to give back the month's rows and fates before it's saved. Neither file is replaced until a draft of the new one has been read back.
- Once saved, both files are read back and compared with what they should hold, before their rows count as accounted for.
- An original is read again before it's removed, and stays unless each of its rows was read back from a ledger in this run. New code in archive.stet could get around this check without failing a proof.

**Only tested:**
- A run finds the deliveries in the inbox, and reads and writes the rows of a delivery, a monthly file or a ledger correctly. Just one step of that is proved, which turns a row's four cells into its meter, half hour, revision and watt-hours.
- A run whose ARCHIVE is missing is refused, and changes nothing.
- The archive is read and written in the folder given as ARCHIVE. Its files have the right names, their rows are in order, and a ledger whose fates were edited is noticed.
- A month which isn't saved, as in a preview, is checked for damage and worked out with its ledger's rows.
- A month which is due to close does get saved, and its originals are removed.
- An original which may still be uploading keeps its name, and a later run removes it.
- The report prints the right lines and numbers, with its changes in order, and a preview says just what `--apply` then does.
- A chosen meter's files and state are the same in every detail as without `--meter`. Such a run counts the right originals, and refuses an impossible ID.
- A statement lists the right meters without `--meter`, and calls none damaged without cause. It's given the operator's folders, month and date, and has the right lines and exit code.
- The command recovers from kills, power cuts and disk errors, and copes with runs at the same time and with deliveries that arrive or are moved during a run. The scripts that play a disk like NFS, and a system that can't say whether a file is open, need `strace`, and are skipped without it.
- A preview's time doesn't grow with the square of its input, and a statement for 2,000 roofs takes seconds.

The tests also generate histories of deliveries and runs, and compare them with a simple model, down to each line of the report and each byte of the archive. They have previews, statements, corrections, complete months, bad deliveries, files that were taken out or left by a crash, a name that's near the disk's limit, files of several ages, a user who can't be told whether they're open, swapped folders, each choice of meters, and three waiting periods. Each `--apply` in them with the folders in order follows a preview. It has to remove exactly the originals that the preview named, and change no other files but the named monthly ones and their ledgers.
