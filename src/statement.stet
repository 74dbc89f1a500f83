// Says what each meter's month can be billed for.
import io
import time { Date, YearMonth }
import ./archive { Recorded }
import ./correction { Correction }
import ./coverage { Gap }
import ./inbox
import ./plan
import ./readings { Choice, Meter, MeterMonth, Row, all_belong_to }
import ./resolution { Conflict, Entry }

// A month is in the first of these states that applies.
pub type State =
  | conflicted(List<Conflict>)
  | silent
  | not_closed(wh: i128)
  | correction_waiting(Correction)
  | ready(wh: i128)

// `half_hours` is how many of the month's half hours have a reading, in the ledger or the inbox.
pub data Review { state: State, half_hours: Size, gaps: List<Gap> }

// A meter whose files are damaged has no review, and has a message among the problems.
pub data Statement { month: YearMonth, meters: Map<Meter, Review?>, problems: List<Text> }

pub data Summary { ready: Int, wh: i128, not_ready: Int }

fn billable_wh(review: Review?) -> i128? {
  if review?.state is some(:ready(wh)) { wh } else { none }
}

pub fn Statement.summary(self) -> Summary {
  spec reviews = @meters.values()
  claim result.ready == reviews.count(review => review?.state is some(:ready(_)))
  claim result.not_ready == reviews.count(review => review?.state is not some(:ready(_)))
  claim result.wh == reviews.sum(review => if review?.state is some(:ready(wh)) { wh } else { 0 })

  bills = @meters.values().filter_map(review => billable_wh(review))
  Summary { ready: bills.size, wh: bills.sum(), not_ready: @meters.size - bills.size }
}

pub fn Statement.needs_attention(self) -> Bool {
  not @problems.is_empty() or @meters.any((_, review) => review?.state is some(:conflicted(_)))
}

// Some row that counts has watt-hours which the ledger doesn't keep for its half hour.
spec fn has_change(ledger: [Entry], rows: [Row]) -> Bool {
  any row in rows {
    resolution.is_latest(row.reading, rows)
      and not correction.keeps(ledger, row.reading.start, row.reading.wh)
  }
}

// `rows` are the recorded rows together with the inbox's.
fn state_of(recorded: Recorded, rows: [Row]) -> State {
  proved require resolution.are_of_one_meter(rows)
  proved require resolution.counts_nothing_twice(recorded.entries)
  proved require every entry in recorded.entries { rows.has(entry.row) }
  claim (result is :conflicted(_)) == resolution.has_conflict(rows)
  claim (result is :silent) == rows.is_empty()
  claim (result is :ready(_))
    == (not recorded.entries.is_empty()
      and not resolution.has_conflict(rows)
      and not has_change(recorded.entries, rows))
  claim if result is :ready(wh) { wh == recorded.monthly.sum(row => row.reading.wh) }
  claim if result is :not_closed(wh) {
    recorded.entries.is_empty()
      and resolution.resolve(rows) returns entries
      and wh == resolution.totals(entries).kept.wh
  }

  claim if result is :correction_waiting(found) {
    resolution.resolve(rows) returns entries
      and correction.describes(found, recorded.entries, entries)
  }

  entries = resolution.resolve(rows) catch unresolved { return :conflicted(unresolved.conflicts) }
  if entries.is_empty() { return :silent }
  if recorded.entries.is_empty() { return :not_closed(resolution.totals(entries).kept.wh) }
  if correction.between(recorded.entries, entries) is some(found) {
    return :correction_waiting(found)
  }

  :ready(recorded.monthly.sum(row => i128(row.reading.wh)))
}

fn review_month(key: MeterMonth, recorded: Recorded, delivered: [Row], today: Date) -> Review {
  proved require all_belong_to(resolution.rows_in(recorded.entries), key)
  proved require all_belong_to(delivered, key)
  proved require resolution.counts_nothing_twice(recorded.entries)
  proved require archive.agrees_with_ledger(recorded)

  spec merged = plan.merge(resolution.rows_in(recorded.entries), delivered)
  claim result.state == state_of(recorded, merged)
  claim result.half_hours == coverage.count(key, merged)
  claim result.gaps == coverage.gaps(key, merged, today)

  // Nobody is billed for a total that the inbox is about to change. Each of its rows either has the
  // kept watt-hours, or is outranked by another.
  claim if result.state is :ready(wh) {
    wh == recorded.monthly.sum(row => row.reading.wh) and every row in delivered {
      correction.keeps(recorded.entries, row.reading.start, row.reading.wh)
        or not resolution.is_latest(row.reading, resolution.rows_in(recorded.entries))
        or not resolution.is_latest(row.reading, delivered)
    }
  }

  rows = plan.merge(resolution.rows_in(recorded.entries), delivered)
  Review {
    state: state_of(recorded, rows),
    half_hours: coverage.count(key, rows),
    gaps: coverage.gaps(key, rows, today),
  }
}

fn review_meter(
  contents: inbox.Contents,
  monthly_files: io.Folder,
  key: MeterMonth,
  today: Date,
) -> Review {
  proved require inbox.is_sorted_into_months(contents.rows)

  // A review is of that month's own files, and of all that the inbox has for it.
  claim before review_month(reviewed, recorded, delivered, day) {
    reviewed == key
      and day == today
      and delivered == (contents.rows.get(key) else [])
      and last archive.read_month_for_billing(source, month) returned found
      and source.name == monthly_files.name
      and month == key
      and found == recorded
  }

  claim if succeeds { last review_month returned review and review == result }

  recorded = archive.read_month_for_billing(monthly_files, key)
  review_month(key, recorded, contents.rows.get(key) else [], today)
}

// The month before counts too, so that a roof which has fallen silent is noticed. The archive's
// folders are listed whichever meters are chosen, since one that can't be stops the statement.
fn list_meters(
  contents: inbox.Contents,
  monthly_files: io.Folder,
  chosen: Choice,
  month: YearMonth,
) -> List<Meter> {
  claim if succeeds and chosen is :only(given) {
    every meter: Meter { result.has(meter) == given.has(meter) }
  }

  months = (month.plus_months(-1) else month).through(month)
  var meters =
    Set.of(contents.rows.keys().filter(key => months.has(key.month)).map(key => key.meter))
  for listed in months { meters.add_all(archive.meters_in(monthly_files, listed)) }

  match chosen {
    :all => meters.keys().sorted()
    :only(given) => given.keys().sorted()
  }
}

pub fn prepare(
  deliveries: io.Folder,
  monthly_files: io.Folder,
  chosen: Choice,
  month: YearMonth,
  today: Date,
) -> Statement {
  claim never uses files except [files.read]
  claim before review_meter(contents, _, _, day) {
    day == today and last inbox.scan returned scanned and identical(scanned.rows, contents.rows)
  }

  // A meter whose rows were passed over could be billed with its correction still in the inbox.
  claim before review_meter(_, _, key, _) {
    last inbox.scan(_, scanned) returned _ and scanned.has(key.meter)
  }

  claim if succeeds {
    result.month == month and every meter, found in result.meters {
      if found is some(review) {
        any review_meter(_, _, key, _) returned made {
          key.meter == meter and key.month == month and made == review
        }
      }
    }
  }

  // A mistyped ID shows up, and no other meter's bill is in the total.
  claim if succeeds and chosen is :only(given) {
    every meter: Meter { result.meters.has(meter) == given.has(meter) }
  }

  contents = inbox.scan(deliveries, chosen)
  var statement = Statement { month, meters: Map(), problems: contents.problems.keys() }
  meters = list_meters(contents, monthly_files, chosen, month)
  for at, meter in meters {
    invariant every listed: Meter { statement.meters.has(listed) == meters[..at].has(listed) }

    key = MeterMonth { month, meter }
    statement.meters[meter] = review_meter(contents, monthly_files, key, today) catch failure {
      reason = archive.failure_text(() => fail failure)
      statement.problems.push("{meter} {month} can't be billed: {reason}")
      none
    }
  }

  statement
}
