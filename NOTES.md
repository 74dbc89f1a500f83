# Notes

## Open questions
1. **Does a higher revision settle a conflict?** Here it does. Two readings that disagree at revision 1 are both superseded by revision 2, and the month can close. Otherwise the only way out would be to delete a delivery by hand.
2. **Whose month does a conflict hold open?** Here, only that meter's. Each meter has its own monthly file, so one roof doesn't hold up the others.
3. **What does a delivery look like?** The spec gives no format. Here it's a CSV file with the columns `meter,start,revision,wh`, where `wh` is the energy of one half hour and not a running total.
4. **How long is the waiting period?** Here it's 7 days after the month's last day, unless the operator says otherwise.

## Rules that must always hold
1. No reading is lost. An original is removed only when every row in it has been read back from the archive, whatever crashes or arrives meanwhile.
2. Every input row is recorded once, as kept, repeated or superseded, however often the command runs.
3. No half hour is counted twice, and the reading that counts is the one with the highest revision.
4. A monthly file's watt-hours are exactly those of the kept rows.
5. The command never chooses between readings that conflict. Their month stays open.
6. A month closes only when it's complete or past its waiting period, by the calendar in Japan.
7. A preview changes nothing.
