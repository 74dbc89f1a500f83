# Reviews

## 2027-01-07, at 9816dfa

**No bug found.** On the built program, I tried:
- **Input:** file names with line breaks, quotes, Shift JIS, 246 and 247 bytes and 300 levels; BOMs, CR LF, blank lines, joined and cut-off files; odd times and offsets; 2^63 - 1 Wh; and odd options and meter IDs.
- **Rules:** the last day of a month and of its waiting period, 1,439 and 1,440 readings, conflicts and their corrections, and `--meter` on a shared delivery.
- **Folders:** linked, nested and swapped ones, a monthly file or the report put in the inbox, and 20 kinds of damage to the archive.
- **Races and faults:** about 105,000 rows uploaded in six ways during runs, six `--apply`s at once, signals, and a kill or a disk error at each of about 340 system calls. No row was lost or recorded twice.
- **Size:** 500,000 revisions of one half hour, 300,000 conflicting rows, and 2,880,000 files (2,000 roofs for a month). That took 77 s to preview, and 8 minutes and 1.5 GB to apply, and the statement's total was exact.

I didn't try a real network disk, a disk that ignores case, a power cut or a user other than root.

### For the owner to decide
Each of these follows from README.md or NOTES.md, but could hurt. I saw each one happen. The worst come first.

1. **A mistyped ARCHIVE takes a correction away from the real one.** November was closed at 150 Wh, and a correction to 51 Wh was waiting. `--apply` with `arr` for `ar` made a new archive, put the correction there, removed the original and exited with 0. The real archive's statement then said `ready to bill, 150 Wh`, and exited with 0. Should making a new archive have to be asked for?
2. **A correction behind a link is billed over without a word.** With the roof's folder in the inbox as a link, and that correction in it, the statement said `ready to bill, 150 Wh` and exited with 0. A preview or `--apply` at least counts 1 ignored file. Should a statement mention links?
3. **A paused upload loses its later rows.** With the system unable to say whether files are open, one that was open but idle for 32 minutes was removed, with exit code 0. The row written next is nowhere. Do all the roofs upload under a hidden name?
4. **An archive that isn't recognized loses its monthly files.** With `ar/2026-11` as INBOX, `--apply` removed them and exited with 0, and `ar`'s statement then said `damaged`. A copy of an archive in `INBOX/old` lost its monthly files too, with exit code 1. No reading was lost. Should these be refused as well?
5. **A month can come back smaller, and be ready to bill.** With both of a 150 Wh month's files moved away, a late 7 Wh row gave `ready to bill, 7 Wh`. With the monthly file gone and the ledger cut short at a line's end, the statement said `damaged`, but the same late row made that `ready to bill, 107 Wh`, with no error. Should a run mend a missing monthly file unasked?
6. **A bad delivery holds nothing back.** With a correction in a file that also had another meter's bad row, the statement gave the old amount as ready to bill, with exit code 1. A month also closed on one of two conflicting readings while the other was in a bad file.
7. **A wrong `--today` closes a month for good.** `--apply --today 2072-01-07` closed January 2027. A statement on 2027-01-07 then called it ready to bill, with 1 of 1,488 half hours. Should `--apply` refuse a date after the clock's?
8. **A correction can be merged and never reported.** With the output on a full disk, `--apply` merged one and exited with 1. The next run showed nothing, so nobody is told to bill again.
9. **`--meter` can name a month that has already closed.** For a delivery shared by `r` and `s`, `--apply --meter r` and then `--apply --meter s` printed `leaves s.csv, until r 2026-11 closes`. This is NOTES.md's open question.
10. **One roof still waits for the whole inbox.** Among the 2,880,000 files, a statement for one roof took 38 s, and its `--apply` 27 s.

## 2027-01-07, second review, at 46019be

**One bug found.** It needs something to be moved within the inbox just as a run starts.

### Bug: a delivery that's moved within the inbox during a run can be passed over without a word
**Input.** November is closed for `r`, with `r,2026-11-30T12:00:00+09:00,1,100`. The correction `r,2026-11-30T12:00:00+09:00,2,7` is waiting in `in/incoming/fix.csv`. The folders `in/roof-000` to `in/roof-199` each have 1,440 January deliveries, so that a run takes about 3 s. Then:

    meter-compact in ar --statement 2026-11 --brief &
    sleep 0.3; mv in/incoming/fix.csv in/roof-199/; wait $!

**The right answer** is `correction waiting`, from 100 Wh to 7 Wh, as it is without the `mv`, or at least an error. The correction is in the inbox before, during and after the run, and NOTES.md's rule 11 says that a meter is ready only if no inbox row would change it.

**The program** printed `r 2026-11: ready to bill, 100 Wh`, gave no error and exited with 0. Renaming the folder, by `mv in/incoming in/incoming2`, did the same. It happened in all 10 tries with a sleep of 0.1 to 0.5 s, and in none of the 4 at 0.8 or 1.2 s. The names matter: with `upload` for `incoming`, it reported a missing file and exited with 1.

**`--apply` does it too, against rule 5.** `in/c1.csv` had 100 Wh and `in/incoming/c2.csv` had 150 Wh, for the same half hour and revision of `c`, and a preview said `held open by 1 conflict`. With the folder renamed 0.2 s into `--apply`, it closed the month on 100 Wh, removed `c1.csv` and exited with 0. The next run showed the conflict again, but by then only a higher revision could replace the 100 Wh. No row was lost.

### What else I tried
- **Histories:** 1,282 random ones, or about 63,000 runs, against a model of my own. They mixed `--meter`, statements, leap years, months before 1970, arbitrary bytes in file names and 3,750 kills. The statements' states and totals, the monthly files, the ledgers' rows and the originals that were left all matched.
- **Shapes:** 2,880,000 rows in one file, and in 1,440 files shared by 2,000 roofs; a correction to every one of those rows; 300,000 copies of one reading; 100,000 meters; 20,000 `--meter`s; and 365,000 folders. No run took over 16 s, on a disk in memory.
- **Files:** hard links, a pipe, a 6,000-byte path, files that another program has a lease on, extreme modification times, and ARCHIVE given with `/./`, `..` or a dangling link.
- **The system:** closed standard streams, low limits on open files and file size, and, through `strace`, a refused change of owner and unsupported system calls.

I too didn't try a real network disk, a disk that ignores case, a power cut or a user other than root.

### For the owner to decide
These are in addition to the ten above, and the worst come first. I saw each one happen, but the first only in a simulation.

11. **Some network disks may not get the 30 minutes' wait.** The run asks whether a file is open by taking a lease on it, and looks at the kind of disk only if that's refused. With `strace` granting the lease, it removed a new upload that was still open, and exited with 0. I believe that FUSE disks such as sshfs grant one while another machine is writing, but couldn't check. A simulated NFS disk did get the wait. Is the inbox on a FUSE disk?
12. **A wild revision can never be corrected.** A row with revision 2^63 - 1 and 999,999,999 Wh closed with no warning. With a later 120 Wh at revision 2, the statement still said `ready to bill, 999,999,999 Wh`. Should there be limits on either number, or a way to withdraw a row?
13. **A correction under a hidden folder isn't even counted as ignored.** With one in `in/.late/`, a preview showed nothing and the statement billed the old amount, both with exit code 0. Nor does a statement mention `fix.csv.txt`.
14. **A dead roof drops off the statement.** One that last delivered in September wasn't in November's, as `silent` or at all.
15. **One roof's folder as INBOX can record a row twice.** `--apply` on `in/r` and then on `in` put one row of a file that spans two months in the ledger as `kept` from `a.csv`, and as `repeated` from `r/a.csv`. The bill is right, but it strains rule 2, and limit 10 makes that shortcut tempting.
16. **One huge file stops every roof.** With a sparse `.csv` of 1 TB, a preview and `--apply` printed `stopped: Memory` and exited with 102. A line of 100 MB of commas took 2.4 GB. Should a delivery have a largest size?
17. **A roof that appends to one file breaks it.** Its file was removed between two rows, so the next row began a file with no header. That's reported as a bad delivery, and none of its rows count.
18. **A roof's wrong clock isn't flagged.** A row dated 1970 closed a month of its own, and one dated 2099 keeps its file in the inbox until then. The exit code was 0.
19. **A linked `ledgers` defeats the check for swapped folders.** With it moved elsewhere and linked back, a swapped `--apply` removed the archive's monthly file and exited with 0. The readings went to the inbox.
