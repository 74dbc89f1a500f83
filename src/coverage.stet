// Finds which of a month's half hours have a reading.
import time { Date, YearMonth }
import ./calendar { HalfHour }
import ./readings { MeterMonth, Row, all_belong_to }

// A month's half hours are numbered from 0, in order of time.
spec fn position(start: HalfHour) -> Int { (start.day.day - 1) * 48 + start.index }

pub spec fn positions(month: YearMonth) -> [Int] {
  range_list(0, time.days_in_month(month.year, month.month) * 48)
}

pub spec fn has_reading(rows: [Row], at: Int) -> Bool {
  any row in rows { position(row.reading.start) == at }
}

pub fn count(key: MeterMonth, rows: [Row]) -> Size {
  proved require all_belong_to(rows, key)
  claim result == positions(key.month).count(at => has_reading(rows, at))

  starts = Set.of(rows.map(row => row.reading.start))
  spec distinct = starts.keys()
  prove every start in distinct {
    any row in rows { row.reading.start == start }
  }

  prove every row in rows { distinct.has(row.reading.start) }
  proof count_positions(distinct, positions(key.month).size)
  proof count_same(
    positions(key.month),
    at => has_reading(rows, at),
    at => any start in distinct { position(start) == at },
  )
  starts.size
}

// Half hours that all differ fill as many positions as there are of them.
proof fn count_positions(starts: [HalfHour], end: Int) {
  require end >= 0, starts.all_distinct(start => position(start))
  require every start in starts { 0 <= position(start) < end }
  claim starts.size == range_list(0, end).count(at => any start in starts { position(start) == at })

  if starts.last() is some(last) {
    earlier = starts[..starts.size - 1]
    count_positions(earlier, end)
    count_differs_at(
      range_list(0, end),
      position(last),
      at => any start in starts { position(start) == at },
      at => any start in earlier { position(start) == at },
    )
  }
}

// A longest run of half hours that have no reading.
pub data Gap { first: HalfHour, last: HalfHour, half_hours: Size }

spec fn spans(gap: Gap, at: Int) -> Bool { position(gap.first) <= at <= position(gap.last) }

// The gaps are in order and counted right, and no two of them touch.
spec fn are_separate_runs(found: [Gap], month: YearMonth) -> Bool {
  (every gap in found {
    gap.first.month() == month
      and gap.last.month() == month
      and 1 <= gap.half_hours == position(gap.last) - position(gap.first) + 1
  }) and every i in 1..found.size { position(found[i - 1].last) + 1 < position(found[i].first) }
}

spec fn is_missing(month: YearMonth, rows: [Row], today: Date, at: Int) -> Bool {
  month.first_day().day_number() + at / 48 < today.day_number() and not has_reading(rows, at)
}

// Returns a month's gaps in order of time. Only the days before `today` count.
pub fn gaps(key: MeterMonth, rows: [Row], today: Date) -> List<Gap> {
  proved require all_belong_to(rows, key)
  claim are_separate_runs(result, key.month)
  claim every at in positions(key.month) {
    is_missing(key.month, rows, today, at) == any gap in result { spans(gap, at) }
  }

  starts = Set.of(rows.map(row => row.reading.start))
  var found = List<Gap>(), is_in_gap = false
  for at in 0..calendar.half_hours_in(key.month) {
    invariant are_separate_runs(found, key.month)
    invariant every gap in found { position(gap.last) < at }
    invariant is_in_gap == (found.last() is some(latest) and position(latest.last) == at - 1)
    invariant every done in 0..at {
      is_missing(key.month, rows, today, done) == any gap in found { spans(gap, done) }
    }

    start = calendar.half_hour_at(key.month, at)
    prove position(start) == at and start.month() == key.month
    prove (start.day < today) == (key.month.first_day().day_number() + at / 48 < today.day_number())
    prove starts.has(start) == has_reading(rows, at)
    if start.day >= today { break }
    if starts.has(start) {
      is_in_gap = false
    } else if is_in_gap {
      edit gap = found[found.size - 1]
      gap.last = start
      gap.half_hours += 1
    } else {
      found.push(Gap { first: start, last: start, half_hours: 1 })
      is_in_gap = true
    }
  }

  found
}
