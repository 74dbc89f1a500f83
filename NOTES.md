# Notes

## Open questions
1. **Should a file that might be a ledger, but can't be read, stop the run?** Here it does, with exit code 2, and so does an unreadable `ledgers` or `ledgers/YYYY-MM` in INBOX. Otherwise one disk error could let a run with the folders swapped empty the archive. The alternative is to report it and go on, as for any other file.

## Rules that must always hold
1. No reading is lost. An original is removed only when every row in it has been read back from the archive, whatever crashes or arrives meanwhile.
2. Every input row is recorded once, as kept, repeated or superseded, however often the command runs.
3. No half hour is counted twice, and the reading that counts is the one with the highest revision.
4. A monthly file's watt-hours are exactly those of the kept rows.
5. The command never chooses between readings that conflict. Their month stays open.
6. A month closes for the first time only when it's complete or past its waiting period, by the calendar in Japan, and never waits again.
7. A preview changes nothing, and names the monthly files and originals that `--apply` would write and remove.
8. A month's files have only that meter's rows for that month.
9. Where the system can't say whether a file is open, one that changed in the last 30 minutes is never removed.
10. A run with the folders swapped changes nothing once the archive has a ledger.

## Other rules
- A higher revision settles a conflict. Two readings that disagree at revision 1 are both superseded by revision 2, and the month can close.
- A conflict holds only that meter's month open.
- A bad or unreadable delivery holds no month open. So a month can close on one reading while a conflicting one is in a bad file, and once that's mended only a higher revision settles it.
- A delivery is a CSV file with the columns `meter,start,revision,wh`, where `wh` is the energy of one half hour and not a running total.
- The waiting period is 7 days after the month's last day, unless the operator says otherwise.
- Names that end in `.clearing` are the command's own, and nothing else may deliver under one.
- A row is identified by its file's name, its line and its reading. The same file delivered again under the same name adds nothing to the ledger, and under another name its rows are repeats.
- A delivery with any bad row, no rows or no final line ending is reported and left whole, and none of its rows count. Nor is it among the originals that the report's last line counts.
- A conflict with a month that has already closed leaves that month's files as they were, and its new deliveries in the inbox.
- A month is left alone and reported if its monthly file has a reading that its ledger lacks, or if the ledger contradicts itself. A monthly file that's missing or behind is made again when the month next has a row in the inbox.
- Only months that have a row in the inbox are looked at. A closed month is listed again while one of its originals stays, but a file that wouldn't change isn't rewritten.
- Hidden files and folders, links and files that aren't `.csv` are ignored. The inbox's folders are never removed.
- An original is renamed to `NAME.clearing` just before it's removed, with another `.clearing` for as long as that name is taken. One that a crash or a disk error leaves so is still a delivery.
- An original whose name has no room for that, as at 247 bytes or more, stays and is reported, in a preview too. Its rows count. That's so even if it may still be uploading.
- An original that has gained or changed rows during the run stays, and is reported, unless the run had already found that it may still be uploading. One that the system says is open for writing stays, and is reported.
- The inbox and the archive can't be inside one another. A run that finds either in use by an `--apply` exits with 2 at once, and so does an `--apply` that finds a preview running.
- A link in INBOX is never taken for a ledger or its folder, so it doesn't make INBOX look like an archive.
- In a file name that isn't UTF-8, such as one in Shift JIS, each bad byte is shown as U+FFFD, and is recorded in the ledger as U+10FE00 plus the byte.
- The archive's files are for programs, so cells aren't escaped for spreadsheets.
