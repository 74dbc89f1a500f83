import time { Date }
import ./readings { Count }

type Few = Int where 0 <= it <= 2

// Makes a row of each (half hour, revision, watt-hours).
fn rows_of(values: [(Few, Count, Count)]) -> List<Row> {
  var rows = List<Row>()
  for line, (index, revision, wh) in values {
    start = HalfHour { day: Date { year: 2026, month: 11, day: 1 }, index }
    rows.push(Row { reading: Reading { meter: "a", start, revision, wh }, source: "a.csv", line })
  }

  rows
}

fn fates(values: [(Few, Count, Count)]) -> List<Fate> {
  resolve(rows_of(values)).map(entry => entry.fate)
}

test "the highest revision is kept, wherever it comes, even if it's the smaller reading" {
  expect fates([(0, 1, 50), (0, 3, 10), (1, 1, 7), (0, 2, 90)])
    == [:superseded, :kept, :kept, :superseded]
  expect fates([]).is_empty()
}

test "a copy of the kept reading is repeated, and a copy of an older one is superseded" {
  expect fates([(0, 1, 5), (0, 1, 5), (0, 2, 5), (0, 2, 5)])
    == [:superseded, :superseded, :kept, :repeated]
}

test "each conflict names its two rows" {
  rows = rows_of([(0, 1, 5), (1, 4, 1), (0, 1, 6), (1, 4, 2), (2, 1, 1)])
  _ = resolve(rows) catch e {
    expect e.conflicts.map(conflict => (conflict.first.line, conflict.second.line))
      == [(0, 2), (1, 3)]
    return
  }

  expect false
}

test "a higher revision settles a conflict" {
  expect fates([(0, 1, 5), (0, 1, 6), (0, 2, 7)]) == [:superseded, :superseded, :kept]
}

test "totals are exact even beyond 64 bits" {
  most = Int.max_value()
  entries = resolve(rows_of([(0, 2, most), (1, 1, most), (0, 1, 3), (1, 1, most)]))
  expect totals(entries) == Totals {
    kept: Tally { rows: 2, wh: i128(most) * 2 },
    repeated: Tally { rows: 1, wh: most },
    superseded: Tally { rows: 1, wh: 3 },
  }
}

test "the order of the rows doesn't change what's kept" (values: List<(Few, Few, Few)>) {
  rows = rows_of(values.map(((index, revision, wh)) => (index, Count(revision), Count(wh))))
  forward = resolve(rows) catch _ {
    expect resolve(rows.reversed()) fails Unresolved { .. }
    return
  }

  expect Set.of(kept_readings(forward)) == Set.of(kept_readings(resolve(rows.reversed())))
}
