// Days, months and half hours as they fall in Japan, which is always nine hours ahead of UTC.
import time { Date, YearMonth }

const japan_offset_seconds = 9 * 3600
const seconds_per_day = 24 * 3600
const seconds_per_half_hour = 1800
const half_hours_per_day = 48

type HalfHourIndex = Int where 0 <= it < half_hours_per_day

// The period that one reading covers. It belongs to the day and the month in which it starts.
pub data HalfHour { day: Date, index: HalfHourIndex }
pub HalfHour is Ordered

// The Unix time at which a day begins in Japan.
spec fn midnight(day: Date) -> Int { (day.day_number() * 24 - 9) * 3600 }

// Returns none if that's outside the years 0 to 9999.
fn day_in_japan(unix_seconds: Int) -> Date? {
  day_number = (unix_seconds + japan_offset_seconds).floor_div(seconds_per_day)
  Date.from_day_number(try time.DayNumber.of(day_number))
}

pub fn today(now: Moment) -> Date? {
  claim if result is some(day) { midnight(day) <= now.seconds() < midnight(day) + 24 * 3600 }

  day_in_japan(now.seconds())
}

// Reads an RFC 3339 time with any offset. Returns none unless a half hour starts at that time.
pub fn HalfHour.parse(text: Str) -> HalfHour? {
  claim if result is some(start) {
    time.Timestamp.parse(text) returns timestamp
      and timestamp.to_parts() is (seconds, 0)
      and seconds == midnight(start.day) + start.index * 1800
  }

  timestamp = time.Timestamp.parse(text) catch _ { return none }
  (seconds, nanoseconds) = timestamp.to_parts()
  if nanoseconds != 0 or seconds % seconds_per_half_hour != 0 { return none }

  seconds_since_midnight = (seconds + japan_offset_seconds).floor_mod(seconds_per_day)
  HalfHour { day: try day_in_japan(seconds), index: seconds_since_midnight / seconds_per_half_hour }
}

pub fn HalfHour.text(self) -> Text {
  "{@day}T{(@index / 2).zero_pad(2)}:{(@index % 2 * 30).zero_pad(2)}:00+09:00"
}

pub fn HalfHour.month(self) -> YearMonth { @day.year_month() }

pub fn half_hours_in(month: YearMonth) -> Int { month.last_day().day * half_hours_per_day }

// `at` counts a month's half hours from 0.
pub fn half_hour_at(month: YearMonth, at: Size) -> HalfHour {
  require at < half_hours_in(month)

  day = month.first_day().with_day(at / half_hours_per_day + 1)
  HalfHour { day, index: at % half_hours_per_day }
}

// Whether a month may close, conflicts aside. `archived` is one that may only because it has
// before.
pub type Readiness = complete | waited_out | archived | not_over | waiting(days_left: Int)

// `wait_days` is how many whole days after its last one an incomplete month stays open.
pub data Schedule { today: Date, wait_days: Size }

// `half_hours` is how many of the month's half hours have a reading.
pub fn Schedule.readiness(self, month: YearMonth, half_hours: Int, has_closed: Bool) -> Readiness {
  spec days_past = @today.day_number() - month.last_day().day_number()
  spec is_full = half_hours == 48 * time.days_in_month(month.year, month.month)

  // Whatever was delivered, a month doesn't first close while it can still produce energy.
  claim (result is :complete) == (days_past > 0 and is_full)
  claim (result is :waited_out) == (days_past > @wait_days and not is_full)
  claim (result is :archived) == (has_closed and result is not :complete | :waited_out)

  days_since_end = time.days_between(month.last_day(), @today)
  if days_since_end > 0 and half_hours == half_hours_in(month) { return :complete }
  if days_since_end > @wait_days { return :waited_out }
  if has_closed { return :archived }
  if days_since_end <= 0 { return :not_over }
  :waiting(@wait_days + 1 - days_since_end)
}
