// Works out what the inbox changes in a month that has already closed.
import ./calendar { HalfHour }
import ./readings { Count }
import ./resolution { Entry, counts_nothing_twice }

// A half hour's kept watt-hours. `from` is none if it had no reading.
pub data Change { start: HalfHour, from: Count?, to: Count }

// The month's kept watt-hours before and after its changes.
pub type Correction {
  pub readonly from: i128,
  pub readonly to: i128,
  pub readonly changes: List<Change>,
}
  claim @to - @from == @changes.sum(change => difference(change))

spec fn difference(change: Change) -> Int { change.to - (change.from else 0) }

spec fn is_kept_at(entry: Entry, start: HalfHour) -> Bool {
  entry.fate is :kept and entry.row.reading.start == start
}

// Whether these are the half hour's kept watt-hours, or with none, whether it has no reading.
pub spec fn keeps(entries: [Entry], start: HalfHour, wh: Count?) -> Bool {
  match wh {
    some(kept) => any entry in entries { is_kept_at(entry, start) and entry.row.reading.wh == kept }
    none => every entry in entries { not is_kept_at(entry, start) }
  }
}

// No half hour of the ledger is left without a reading.
pub spec fn covers(merged: [Entry], ledger: [Entry]) -> Bool {
  every earlier in ledger {
    any entry in merged { is_kept_at(entry, earlier.row.reading.start) }
  }
}

// Whether `found` has just the changes from a closed month's ledger to `merged`, and their totals.
pub spec fn describes(found: Correction?, ledger: [Entry], merged: [Entry]) -> Bool {
  match found {
    none => ledger.is_empty() or every entry in merged { is_unchanged(entry, ledger) }
    some(correction) => not ledger.is_empty()
      and not correction.changes.is_empty()
      and correction.from == ledger.sum(entry => kept_wh(entry))
      and correction.to == merged.sum(entry => kept_wh(entry))
      and are_changes(correction.changes, ledger, merged)
  }
}

spec fn is_unchanged(entry: Entry, ledger: [Entry]) -> Bool {
  entry.fate is not :kept or keeps(ledger, entry.row.reading.start, entry.row.reading.wh)
}

spec fn are_changes(changes: [Change], ledger: [Entry], merged: [Entry]) -> Bool {
  (every change in changes {
    change.from != change.to
      and keeps(ledger, change.start, change.from)
      and keeps(merged, change.start, change.to)
  })
    and every entry in merged {
      is_unchanged(entry, ledger) or any change in changes { is_kept_at(entry, change.start) }
    }
}

spec fn kept_wh(entry: Entry) -> Int {
  if entry.fate is :kept { entry.row.reading.wh } else { 0 }
}

// What the ledger keeps for the half hour of a kept entry.
spec fn replaced_wh(entry: Entry, ledger: [Entry]) -> Int {
  if entry.fate is :kept { wh_at(ledger, entry.row.reading.start) } else { 0 }
}

spec fn wh_at(entries: [Entry], start: HalfHour) -> Int {
  entries.sum(entry => if is_kept_at(entry, start) { entry.row.reading.wh } else { 0 })
}

fn kept_by_start(entries: [Entry]) -> Map<HalfHour, Count> {
  proved require counts_nothing_twice(entries)
  claim every start: HalfHour { keeps(entries, start, result.get(start)) }
  claim every start: HalfHour { (result.get(start) else 0) == wh_at(entries, start) }

  var kept = Map<HalfHour, Count>()
  for entry in entries {
    if entry.fate is :kept { kept[entry.row.reading.start] = entry.row.reading.wh }
  }

  kept
}

// `ledger` is what the archive has for a month, and `merged` is that with the inbox's rows. The
// changes are in `merged`'s order. Returns none if there are none, or the month hasn't closed.
pub fn between(ledger: [Entry], merged: [Entry]) -> Correction? {
  proved require counts_nothing_twice(ledger) and counts_nothing_twice(merged)
  proved require covers(merged, ledger)
  claim describes(result, ledger, merged)

  if ledger.is_empty() { return none }

  old_wh = kept_by_start(ledger)
  var changes = List<Change>()
  for at, entry in merged {
    invariant are_changes(changes, ledger, merged[..at])
    invariant changes.sum(change => difference(change))
      == merged[..at].sum(done => kept_wh(done))
        - merged[..at].sum(done => replaced_wh(done, ledger))

    if entry.fate is not :kept { continue }
    (start, to) = (entry.row.reading.start, entry.row.reading.wh)
    from = old_wh.get(start)
    if from != to { changes.push(Change { start, from, to }) }
  }

  if changes.is_empty() { return none }

  proof replaces_each_once(ledger, merged)
  Correction {
    from: resolution.totals(ledger).kept.wh,
    to: resolution.totals(merged).kept.wh,
    changes,
  }
}

// Each of the ledger's kept readings is replaced by exactly one of `merged`'s, maybe an equal one.
proof fn replaces_each_once(ledger: [Entry], merged: [Entry]) {
  require counts_nothing_twice(merged), covers(merged, ledger)
  claim merged.sum(entry => replaced_wh(entry, ledger)) == ledger.sum(entry => kept_wh(entry))

  if ledger.last() is some(last) {
    earlier = ledger[..ledger.size - 1]
    replaces_each_once(earlier, merged)
    if merged.find_where(entry => is_kept_at(entry, last.row.reading.start)) is some(at) {
      sum_differs_at(
        merged,
        at,
        entry => replaced_wh(entry, ledger),
        entry => replaced_wh(entry, earlier),
      )
    }
  }
}
