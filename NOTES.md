# Notes

## Rules that must always hold
1. No reading is lost. An original is removed only when every row in it has been read back from the archive, whatever crashes or arrives meanwhile.
2. Where the system can't say whether a file is open, one that changed in the last 30 minutes is never removed.
3. Every input row is recorded once, as kept, repeated or superseded, however often the command runs.
4. No half hour is counted twice, and the reading that counts is the one with the highest revision.
5. A month's files have only that meter's rows for that month, and its monthly file's watt-hours are exactly those of the kept rows.
6. The command never chooses between readings that conflict. Their month stays open.
7. A month closes for the first time only when it's complete or past its waiting period, by the calendar in Japan, and never waits again.
8. Nothing is changed by a preview, by a statement, by a run whose ARCHIVE is missing, or by a run with the folders swapped once the archive has a ledger.
9. A preview names the monthly files and originals that `--apply` would write and remove.
10. A meter is ready to bill only if its monthly file agrees with its ledger, and no inbox row would change a half hour's watt-hours. A statement's total is exactly those meters' sum.
11. A correction's two totals differ by exactly the sum of its changes.
12. With `--meter`, a chosen meter's monthly files, ledgers and state are just what they would be without it, and no other meter's monthly file or ledger is made or changed.
13. With `--meter`, a delivery that also has a row of a meter that wasn't chosen is never removed, even if an earlier run archived that row.
14. A run never exits with 0 having passed over a visible link, or a delivery that was in the inbox throughout and moved at most once. The one exception is a bad file that's both written and moved during a run, which may go unreported until the next.

## Other rules

### Deliveries
- A row is identified by its file's name, its line and its reading. The same file delivered again under the same name adds nothing to the ledger, and under another name its rows are repeats.
- A bad delivery isn't among the originals that the report's last line counts.
- A delivery that's moved after it was read counts under its old name, so a later run records its rows as repeats if it stays. A copy, as when it's moved to another disk, is a new delivery.
- A delivery that arrives during a run and is read by it can conflict, or be reported as still open, like any other. If it replaces one that was read, the rows of both count.
- In a file name that isn't UTF-8, such as one in Shift JIS, each bad byte is shown as U+FFFD, and is recorded in the ledger as U+10FE00 plus the byte.

### Months and the archive
- A preview or `--apply` looks only at months that have a row in the inbox. A closed month is listed again while one of its originals stays, but a file that wouldn't change isn't rewritten.
- A conflict with a month that has already closed leaves that month's files as they were, and its new deliveries in the inbox. The month shows no changes until that's settled.
- A half hour's first reading in a closed month is a change even if it's 0 Wh.
- A month is left alone and reported if its monthly file has a reading that its ledger lacks, or if the ledger contradicts itself. A monthly file that's missing or behind is made again when the month next has a row in the inbox.
- The archive's files are for programs, so cells aren't escaped for spreadsheets.

### Removing originals
- An original is renamed to `NAME.clearing` just before it's removed, with another `.clearing` for as long as that name is taken. One that a crash or a disk error leaves so is still a delivery. Such names are the command's own, and nothing else may deliver under one.
- An original whose name has no room for that, as at 247 bytes or more, stays and is reported, in a preview too. Its rows count. That's so even if it may still be uploading.
- An original that has gained or changed rows during the run stays, and is reported, unless the run had already found that it may still be uploading.
- The inbox's folders are never removed.
- With `--meter`, an original that stays for another meter's rows counts as left, and isn't an error.

### Refused folders
- The inbox and the archive can't be inside one another.
- A run that finds either folder in use by an `--apply` exits with 2 at once, and so does an `--apply` that finds a preview running.
- An ARCHIVE that's a link to nothing counts as missing.
- What might be a ledger in INBOX, but can't be read, stops the run with exit code 2. So does an unreadable `ledgers` or `ledgers/YYYY-MM` there, or one of these that's moved just as it's searched.
- A link in INBOX is never taken for a ledger or its folder.

### Statements
- A statement shows a ledger with a header but no rows as `damaged`, though a run takes it for a month that hasn't closed.
- A statement compares a monthly file's readings, with their revisions, and not its bytes. They have to be in order of time, whatever the order of the ledger's rows.
- A statement goes by the names in a month's folders, so a link or a folder that's named `METER.csv` lists that meter. In the statement's own month it's damage, as is a file that can't be read.
- A file or a link in place of either month's folder, or of `ledgers`, counts as a folder that can't be listed.
- Damage or a conflict in another month makes no difference to a statement.
