fn in_japan(text: Str) -> Text? { HalfHour.parse(text).map(start => start.text()) }

fn readiness(month: Str, half_hours: Int, today: Str, wait_days: Size = 7) -> Readiness? {
  schedule = Schedule { today: try Date.parse(today), wait_days }
  schedule.readiness(try YearMonth.parse(month), half_hours, has_closed: false)
}

test "a time with any offset is placed on the calendar in Japan" {
  expect in_japan("2026-11-30T23:30:00+09:00") == "2026-11-30T23:30:00+09:00"
  expect in_japan("2026-11-30T14:30:00Z") == "2026-11-30T23:30:00+09:00"
  expect in_japan("2026-11-30T15:00:00Z") == "2026-12-01T00:00:00+09:00"
  expect in_japan("2026-12-31T20:45:00+05:45") == "2027-01-01T00:00:00+09:00"
  expect in_japan("1969-12-31T14:30:00Z") == "1969-12-31T23:30:00+09:00"
}

test "a time at which no half hour starts is refused" {
  text = each(
    "2026-11-30T23:15:00+09:00",
    "2026-11-30T23:30:01+09:00",
    "2026-11-30T23:30:00.000000001+09:00",
    "2026-11-30T23:30:00",
    "2026-11-31T00:00:00+09:00",
    "9999-12-31T15:00:00Z",
    "",
  )

  expect HalfHour.parse(text) is none
}

test "a half hour reads back from its text" (start: HalfHour) {
  // Before 09:00 on the calendar's first day it's the year -1 in UTC, which no delivery can name.
  is_before_calendar = start.day == Date { year: 0, month: 1, day: 1 } and start.index < 18
  expect HalfHour.parse(start.text()) == if is_before_calendar { none } else { start }
}

test "the day changes at midnight in Japan" {
  expect today(try time.parse("2026-11-30T14:59:59Z")) == Date.parse("2026-11-30")
  expect today(try time.parse("2026-11-30T15:00:00Z")) == Date.parse("2026-12-01")
}

test "a complete month is ready as soon as it's over" {
  expect readiness("2026-11", 1440, "2026-11-30") == :not_over
  expect readiness("2026-11", 1440, "2026-12-01") == :complete
  expect readiness("2028-02", 1392, "2028-03-01") == :complete
  expect readiness("2028-02", 1344, "2028-03-01") == :waiting(7)
  expect readiness("9999-12", 1488, "2026-12-01") == :not_over
}

test "an incomplete month waits for whole days" {
  expect readiness("2026-11", 1439, "2026-12-01") == :waiting(7)
  expect readiness("2026-11", 1439, "2026-12-07") == :waiting(1)
  expect readiness("2026-11", 1439, "2026-12-08") == :waited_out
  expect readiness("2026-11", 1439, "2026-11-30", wait_days: 0) == :not_over
  expect readiness("2026-11", 1439, "2026-12-01", wait_days: 0) == :waited_out
}
