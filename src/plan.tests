import time { Date, YearMonth }
import ./calendar { HalfHour }
import ./readings { Count, Reading }

const november = YearMonth { year: 2026, month: 11 }

// `position` counts the half hours from the start of November.
fn row_at(source: Str, position: Int, revision: Count, wh: Count) -> Row {
  day = november.first_day().with_day(position / 48 + 1)
  reading = Reading { meter: "a", start: HalfHour { day, index: position % 48 }, revision, wh }
  Row { reading, source, line: 2 }
}

fn plan_on(december_day: Int, recorded: [Row], delivered: [Row]) -> Plan {
  today = Date { year: 2026, month: 12, day: 1 }.with_day(december_day)
  ledger = resolution.resolve(recorded) catch _ { panic("a ledger has no conflicts") }
  plan_month(MeterMonth { month: november, meter: "a" }, ledger, delivered, Schedule {
    today,
    wait_days: 7,
  })
}

fn fates(plan: Plan) -> List<Text> {
  :close(entries, _) = plan.decision else panic("the month should close")
  entries.map(entry => "{entry.row.source} {entry.fate.name}")
}

test "a month is complete only with every half hour, and repeats don't fill a gap" {
  var rows = List.filled_by(1439, at => row_at("a", at, 1, 10))
  rows.push(row_at("b", 0, 1, 10))
  expect plan_on(1, [], rows) == Plan { half_hours: 1439, readiness: :waiting(7), decision: :wait }
  expect plan_on(8, [], rows).decision is :close(_, _)

  rows.push(row_at("c", 1439, 1, 10))
  expect plan_on(1, [], rows)
    is Plan { half_hours: 1440, readiness: :complete, decision: :close(_, _) }
}

test "a conflict holds a month open long past its waiting period" {
  expect plan_on(31, [row_at("a", 0, 1, 10)], [row_at("b", 0, 1, 11)]).decision is :hold(_)
}

test "a row that's delivered again isn't recorded again" {
  row = row_at("a", 0, 1, 10)
  expect fates(plan_on(8, [row], [row])) == ["a kept"]
}

test "late rows join the recorded ones, in order of time" {
  recorded = [row_at("x", 1, 1, 10), row_at("y", 2, 1, 10)]
  delivered = [row_at("a", 2, 2, 12), row_at("b", 1, 1, 10), row_at("c", 0, 1, 9)]
  expect fates(plan_on(8, recorded, delivered))
    == ["c kept", "x kept", "b repeated", "y superseded", "a kept"]
}

test "a half hour's rows are in order of revision, whichever was recorded first" {
  expect fates(plan_on(8, [row_at("x", 0, 2, 10)], [row_at("a", 0, 1, 9)]))
    == ["a superseded", "x kept"]
}

fn correction_of(recorded: [Row], delivered: [Row]) -> Correction? {
  :close(_, found) = plan_on(8, recorded, delivered).decision else panic("the month should close")
  found
}

test "a repeat, a stale row and a higher revision with the same watt-hours change nothing" {
  delivered = each(row_at("a", 0, 2, 10), row_at("a", 0, 1, 9), row_at("a", 0, 3, 10))
  expect correction_of([row_at("x", 0, 2, 10)], [delivered]) is none
}

test "a correction that's taken back before it's merged changes nothing" {
  delivered = [row_at("a", 0, 2, 99), row_at("b", 0, 3, 10)]
  expect correction_of([row_at("x", 0, 1, 10)], delivered) is none
}

test "changes are from the kept readings, and in order of time whatever the rows' order" {
  recorded = [row_at("x", 2, 2, 20), row_at("y", 2, 1, 7), row_at("z", 1, 1, 10)]
  delivered = [row_at("a", 2, 3, 7), row_at("b", 0, 1, 0)]
  found = correction_of(recorded, delivered) else panic("there are changes")
  expect found.from == 30 and found.to == 17
  expect found.changes.map(change => (change.start.index, change.from else -1, change.to))
    == [(0, -1, 0), (2, 20, 7)]
}
