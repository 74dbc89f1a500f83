// Decides whether a meter's month closes, and with which rows.
import ./calendar { Readiness, Schedule }
import ./correction { Correction }
import ./coverage { has_reading }
import ./readings { MeterMonth, Row, all_belong_to }
import ./resolution { Conflict, Entry }

pub type Decision = close(List<Entry>, Correction?) | wait | hold(List<Conflict>)

// `half_hours` is how many of the month's half hours have a reading.
pub data Plan { half_hours: Size, readiness: Readiness, decision: Decision }

// An original can outlast a run, as one that crosses into an open month does, so a row that's
// recorded may be delivered again. It's still one row. The recorded rows come first within a
// revision, so a later copy never takes the place of the row that was kept.
pub fn merge(recorded: [Row], delivered: [Row]) -> List<Row> {
  claim every row in recorded { result.has(row) }
  claim every row in delivered { result.has(row) }
  claim every row in result { recorded.has(row) or delivered.has(row) }
  claim every i, a in result {
    every j, b in result { i == j or a != b }
  }

  var rows = Set.of(recorded)
  rows.extend(delivered)
  rows.keys().sorted_by(row => (row.reading.start, row.reading.revision))
}

pub spec fn has_entry(entries: [Entry], row: Row) -> Bool {
  any entry in entries { entry.row == row }
}

// `ledger` is what the archive has for this meter and month, and `delivered` what the inbox has.
pub fn plan_month(key: MeterMonth, ledger: [Entry], delivered: [Row], schedule: Schedule) -> Plan {
  proved require all_belong_to(resolution.rows_in(ledger), key) and all_belong_to(delivered, key)
  proved require resolution.counts_nothing_twice(ledger)
  spec recorded = resolution.rows_in(ledger)
  spec merged = merge(recorded, delivered)
  spec positions = coverage.positions(key.month)
  claim result.half_hours
    == positions.count(at => has_reading(recorded, at) or has_reading(delivered, at))

  // A month with a gap gets its whole waiting period, and one without doesn't have to wait.
  spec is_over = schedule.today.day_number() > key.month.last_day().day_number()
  spec has_gap = any at in positions {
    not has_reading(recorded, at) and not has_reading(delivered, at)
  }

  claim (result.readiness is :complete) == (is_over and not has_gap)

  claim result.readiness
    == schedule.readiness(key.month, result.half_hours, not recorded.is_empty())
  claim (result.decision is :hold(_)) == resolution.has_conflict(merged)

  // The bills come from the archive, so only a conflict keeps a row out of a month that's there.
  spec may_close = result.readiness is :complete | :waited_out or not recorded.is_empty()
  claim (result.decision is :close(_, _)) == (may_close and not resolution.has_conflict(merged))

  // Closing a month again forgets nothing that was recorded, and invents nothing.
  claim if result.decision is :close(entries, _) {
    (every row in recorded { has_entry(entries, row) })
      and (every row in delivered { has_entry(entries, row) })
      and (every entry in entries { recorded.has(entry.row) or delivered.has(entry.row) })
  }

  claim if result.decision is :close(entries, _) {
    resolution.counts_nothing_twice(entries) and every i, a in entries {
      every j, b in entries { i == j or a.row != b.row }
    }
  }

  // So what's proved of `resolve` holds for the month that's saved.
  claim if result.decision is :close(entries, _) {
    resolution.resolve(merged) returns resolved and resolved == entries
  }

  claim if result.decision is :close(entries, found) {
    correction.describes(found, ledger, entries)
  }

  rows = merge(resolution.rows_in(ledger), delivered)
  half_hours = coverage.count(key, rows)
  prove every at in positions {
    has_reading(rows, at) == (has_reading(recorded, at) or has_reading(delivered, at))
  }

  readiness = schedule.readiness(key.month, half_hours, has_closed: not ledger.is_empty())
  entries = resolution.resolve(rows) catch unresolved {
    return Plan { half_hours, readiness, decision: :hold(unresolved.conflicts) }
  }

  decision: Decision = match readiness {
    :complete | :waited_out | :archived => :close(entries, correction.between(ledger, entries))
    :not_over | :waiting(_) => :wait
  }

  Plan { half_hours, readiness, decision }
}
