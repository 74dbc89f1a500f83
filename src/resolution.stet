// Decides which of one meter's rows count, and adds them up.
import ./calendar { HalfHour }
import ./readings { Reading, Row }

pub type Fate = kept | repeated | superseded
pub data Entry { row: Row, fate: Fate }

// Two rows that give different watt-hours for a half hour, at its highest revision.
pub data Conflict { first: Row, second: Row }
pub data Unresolved { conflicts: List<Conflict> }

pub data Tally { rows: Int, wh: i128 }
pub data Totals { kept: Tally, repeated: Tally, superseded: Tally }

// Rows are matched by their times alone, so two meters' rows would correct each other.
pub spec fn are_of_one_meter(rows: [Row]) -> Bool {
  every row in rows { row.reading.meter == rows[0].reading.meter }
}

// No row corrects this reading.
pub spec fn is_latest(reading: Reading, rows: [Row]) -> Bool {
  every other in rows {
    if other.reading.start == reading.start { other.reading.revision <= reading.revision }
  }
}

spec fn disagree(a: Reading, b: Reading) -> Bool {
  a.start == b.start and a.revision == b.revision and a.wh != b.wh
}

pub spec fn has_conflict(rows: [Row]) -> Bool {
  any a in rows {
    is_latest(a.reading, rows) and any b in rows { disagree(a.reading, b.reading) }
  }
}

// Whether `kept` is a kept entry that gives the reason for this entry's fate.
spec fn explains(kept: Entry, entry: Entry) -> Bool {
  (ours, theirs) = (entry.row.reading, kept.row.reading)
  kept.fate is :kept and match entry.fate {
    :kept | :repeated => theirs == ours
    :superseded =>
      theirs.meter == ours.meter and theirs.start == ours.start and theirs.revision > ours.revision
  }
}

pub spec fn counts_nothing_twice(entries: [Entry]) -> Bool {
  every i, a in entries {
    every j, b in entries {
      if a.fate is :kept and b.fate is :kept and i != j {
        a.row.reading.start != b.row.reading.start
      }
    }
  }
}

spec fn are_winners(winners: Map<HalfHour, Size>, rows: [Row]) -> Bool {
  (every start, at in winners { at < rows.size and rows[at].reading.start == start })
    and every row in rows {
      winners.get(row.reading.start) is some(at)
        and at < rows.size
        and row.reading.revision <= rows[at].reading.revision
    }
}

// Returns, for each half hour, the position of the first row that has its highest revision.
fn find_winners(rows: [Row]) -> Map<HalfHour, Size> {
  claim are_winners(result, rows)

  var winners = Map<HalfHour, Size>()
  for at, row in rows {
    invariant are_winners(winners, rows[..at])

    edit winner = winners.get_or_insert(row.reading.start, at)
    if row.reading.revision > rows[winner].reading.revision { winner = at }
  }

  winners
}

// Returns none if the row conflicts with its half hour's winner.
fn fate_of(rows: [Row], at: Size, winner_at: Size) -> Fate? {
  (reading, winner) = (rows[at].reading, rows[winner_at].reading)
  if at == winner_at { return :kept }
  if reading.revision < winner.revision { return :superseded }
  if reading.wh == winner.wh { :repeated } else { none }
}

// Gives every row a fate. Of equal readings the first is kept.
pub fn resolve(rows: [Row]) -> List<Entry> {
  proved require are_of_one_meter(rows)
  claim fails == has_conflict(rows)
  claim if succeeds {
    result.size == rows.size and every at, entry in result { entry.row == rows[at] }
  }

  claim if succeeds {
    every entry in result {
      any kept in result { explains(kept, entry) }
    }
  }

  claim if succeeds { counts_nothing_twice(result) }
  claim if succeeds {
    every entry in result {
      if entry.fate is :kept { is_latest(entry.row.reading, rows) }
    }
  }

  winners = find_winners(rows)
  var entries = List<Entry>(), conflicts = List<Conflict>()
  for at, row in rows {
    invariant if conflicts.is_empty() {
      entries.size == at and every i, entry in entries {
        entry.row == rows[i] and fate_of(rows, i, winners[rows[i].reading.start]) == entry.fate
      }
    } else {
      has_conflict(rows)
    }

    winner_at = winners[row.reading.start]
    if fate_of(rows, at, winner_at) is some(fate) {
      entries.push(Entry { row, fate })
    } else {
      conflicts.push(Conflict { first: rows[winner_at], second: row })
    }
  }

  if not conflicts.is_empty() { fail Unresolved { conflicts } }
  prove every entry in entries { explains(entries[winners[entry.row.reading.start]], entry) }
  entries
}

pub fn rows_in(entries: [Entry]) -> List<Row> { entries.map(entry => entry.row) }

// What the monthly file holds.
pub fn kept_readings(entries: [Entry]) -> List<Reading> {
  claim every entry in entries {
    if entry.fate is :kept { result.has(entry.row.reading) }
  }

  claim every reading in result {
    any entry in entries { entry.fate is :kept and entry.row.reading == reading }
  }

  claim result.sum(reading => reading.wh)
    == entries.sum(entry => if entry.fate is :kept { entry.row.reading.wh } else { 0 })
  claim result.size == totals(entries).kept.rows
  claim result.sum(reading => reading.wh) == totals(entries).kept.wh

  entries.filter(entry => entry.fate is :kept).map(entry => entry.row.reading)
}

pub fn totals(entries: [Entry]) -> Totals {
  claim result.kept.rows + result.repeated.rows + result.superseded.rows == entries.size
  claim result.kept.wh + result.repeated.wh + result.superseded.wh
    == entries.sum(entry => entry.row.reading.wh)

  Totals {
    kept: tally(entries, :kept),
    repeated: tally(entries, :repeated),
    superseded: tally(entries, :superseded),
  }
}

fn tally(entries: [Entry], fate: Fate) -> Tally {
  Tally {
    rows: entries.count(entry => entry.fate == fate),
    wh: entries.sum(entry => i128(if entry.fate == fate { entry.row.reading.wh } else { 0 })),
  }
}
