import time { Date }
import ./readings { Reading }

type Day = Int where 1 <= it <= 29
type Index = Int where 0 <= it < 48

test "a half hour counts once, however many rows it has" (starts: List<(Day, Index)>) {
  rows = (starts + starts.reversed()).map(((day, index)) => {
    start = HalfHour { day: Date { year: 2028, month: 2, day }, index }
    Row { reading: Reading { meter: "a", start, revision: 1, wh: 0 }, source: "a.csv", line: 2 }
  })

  key = MeterMonth { month: YearMonth { year: 2028, month: 2 }, meter: "a" }
  expect count(key, rows) == Set.of(starts).size
}
