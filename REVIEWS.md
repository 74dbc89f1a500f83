# Reviews

## 2027-01-07, at 9816dfa

**No bug found.** On the built program, I tried:
- **Input:** file names with line breaks, quotes, Shift JIS, 246 and 247 bytes and 300 levels; BOMs, CR LF, blank lines, joined and cut-off files; odd times and offsets; 2^63 - 1 Wh; and odd options and meter IDs.
- **Rules:** the last day of a month and of its waiting period, 1,439 and 1,440 readings, conflicts and their corrections, and `--meter` on a shared delivery.
- **Folders:** linked, nested and swapped ones, a monthly file or the report put in the inbox, and 20 kinds of damage to the archive.
- **Races and faults:** about 105,000 rows uploaded in six ways during runs, six `--apply`s at once, signals, and a kill or a disk error at each of about 340 system calls. No row was lost or recorded twice.
- **Size:** 500,000 revisions of one half hour, 300,000 conflicting rows, and 2,880,000 files (2,000 roofs for a month). That took 77 s to preview, and 8 minutes and 1.5 GB to apply, and the statement's total was exact.

I didn't try a real network disk, a disk that ignores case, a power cut or a user other than root.

### For the owner to decide
Each of these follows from README.md or NOTES.md, but could hurt. I saw each one happen. The worst come first.

1. **A mistyped ARCHIVE takes a correction away from the real one.** November was closed at 150 Wh, and a correction to 51 Wh was waiting. `--apply` with `arr` for `ar` made a new archive, put the correction there, removed the original and exited with 0. The real archive's statement then said `ready to bill, 150 Wh`, and exited with 0. Should making a new archive have to be asked for?
2. **A correction behind a link is billed over without a word.** With the roof's folder in the inbox as a link, and that correction in it, the statement said `ready to bill, 150 Wh` and exited with 0. A preview or `--apply` at least counts 1 ignored file. Should a statement mention links?
3. **A paused upload loses its later rows.** With the system unable to say whether files are open, one that was open but idle for 32 minutes was removed, with exit code 0. The row written next is nowhere. Do all the roofs upload under a hidden name?
4. **An archive that isn't recognized loses its monthly files.** With `ar/2026-11` as INBOX, `--apply` removed them and exited with 0, and `ar`'s statement then said `damaged`. A copy of an archive in `INBOX/old` lost its monthly files too, with exit code 1. No reading was lost. Should these be refused as well?
5. **A month can come back smaller, and be ready to bill.** With both of a 150 Wh month's files moved away, a late 7 Wh row gave `ready to bill, 7 Wh`. With the monthly file gone and the ledger cut short at a line's end, the statement said `damaged`, but the same late row made that `ready to bill, 107 Wh`, with no error. Should a run mend a missing monthly file unasked?
6. **A bad delivery holds nothing back.** With a correction in a file that also had another meter's bad row, the statement gave the old amount as ready to bill, with exit code 1. A month also closed on one of two conflicting readings while the other was in a bad file.
7. **A wrong `--today` closes a month for good.** `--apply --today 2072-01-07` closed January 2027. A statement on 2027-01-07 then called it ready to bill, with 1 of 1,488 half hours. Should `--apply` refuse a date after the clock's?
8. **A correction can be merged and never reported.** With the output on a full disk, `--apply` merged one and exited with 1. The next run showed nothing, so nobody is told to bill again.
9. **`--meter` can name a month that has already closed.** For a delivery shared by `r` and `s`, `--apply --meter r` and then `--apply --meter s` printed `leaves s.csv, until r 2026-11 closes`. This is NOTES.md's open question.
10. **One roof still waits for the whole inbox.** Among the 2,880,000 files, a statement for one roof took 38 s, and its `--apply` 27 s.
