import ./readings { Reading }

type Day = Int where 1 <= it <= 29
type Index = Int where 0 <= it < 48

const key = MeterMonth { month: YearMonth { year: 2028, month: 2 }, meter: "a" }

fn rows_at(starts: [(Day, Index)]) -> List<Row> {
  starts.map(((day, index)) => {
    start = HalfHour { day: Date { year: 2028, month: 2, day }, index }
    Row { reading: Reading { meter: "a", start, revision: 1, wh: 0 }, source: "a.csv", line: 2 }
  })
}

test "a half hour counts once, however many rows it has" (starts: List<(Day, Index)>) {
  expect count(key, rows_at(starts + starts.reversed())) == Set.of(starts).size
}

fn gaps_on(today: Str, starts: [(Day, Index)]) -> List<Text> {
  gaps(key, rows_at(starts), Date.parse(today) else panic("it's a date")).map(gap => {
    "{gap.first.text()[8..16]} to {gap.last.text()[8..16]}: {gap.half_hours}"
  })
}

test "a gap runs across midnight and to the month's ends, whatever the rows' order" {
  expect gaps_on("9999-12-31", []) == ["01T00:00 to 29T23:30: 1392"]
  expect gaps_on("2028-03-01", [(2, 3), (2, 1), (2, 3), (29, 46)]) == [
    "01T00:00 to 02T00:00: 49",
    "02T01:00 to 02T01:00: 1",
    "02T02:00 to 29T22:30: 1338",
    "29T23:30 to 29T23:30: 1",
  ]
}

test "a month that has every half hour has no gaps" {
  expect gaps_on("2028-03-01", List.filled_by(1392, at => (at / 48 + 1, at % 48))).is_empty()
}

test "only the days before today have gaps" {
  expect gaps_on(each("0000-01-01", "2028-01-31", "2028-02-01"), []).is_empty()
  expect gaps_on("2028-02-02", [(1, 0), (2, 5)]) == ["01T00:30 to 01T23:30: 47"]
  expect gaps_on("2028-02-29", []) == ["01T00:00 to 28T23:30: 1344"]
}
