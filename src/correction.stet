// Works out what the inbox changes in a month that has already closed.
import ./calendar { HalfHour }
import ./readings { Count }
import ./resolution { Entry }

// A half hour's kept watt-hours. `from` is none if it had no reading.
pub data Change { start: HalfHour, from: Count?, to: Count }

// The month's kept watt-hours before and after its changes.
pub data Correction { from: i128, to: i128, changes: List<Change> }

// `ledger` is what the archive has for a month, and `merged` is that with the inbox's rows. The
// changes are in `merged`'s order. Returns none if there are none, or the month hasn't closed.
pub fn between(ledger: [Entry], merged: [Entry]) -> Correction? {
  if ledger.is_empty() { return none }

  var old_wh = Map<HalfHour, Count>()
  for entry in ledger {
    if entry.fate is :kept { old_wh[entry.row.reading.start] = entry.row.reading.wh }
  }

  var changes = List<Change>()
  for entry in merged {
    if entry.fate is not :kept { continue }
    (start, to) = (entry.row.reading.start, entry.row.reading.wh)
    from = old_wh.get(start)
    if from != to { changes.push(Change { start, from, to }) }
  }

  if changes.is_empty() { return none }

  Correction {
    from: resolution.totals(ledger).kept.wh,
    to: resolution.totals(merged).kept.wh,
    changes,
  }
}
