// A slow model of the command, written from the spec's words. It calls none of the program's code.
// Its world is small, so that generated rows often repeat, correct or contradict each other.

pub table Roof | id: Str {
  east         | "east"
  west         | "west"
}

// `last_day` counts from the last day of November.
pub table Month | text: Str | half_hours: Int | last_day: Int {
  november      | "2026-11" | 1440            | 0
  december      | "2026-12" | 1488            | 31
}

// The half hours around the end of November. One is delivered in UTC.
pub table Start | delivered_as: Str           | in_japan: Str {
  noon          | "2026-11-30T12:00:00+09:00" | "2026-11-30T12:00:00+09:00"
  last          | "2026-11-30T23:30:00+09:00" | "2026-11-30T23:30:00+09:00"
  midnight      | "2026-11-30T15:00:00Z"      | "2026-12-01T00:00:00+09:00"
}

// The days on which a month or a waiting period ends, and the days after them.
pub table Day | date: Str    | number: Int {
  november_30 | "2026-11-30" | 0
  december_1  | "2026-12-01" | 1
  december_7  | "2026-12-07" | 7
  december_8  | "2026-12-08" | 8
  december_31 | "2026-12-31" | 31
  january_1   | "2027-01-01" | 32
  january_7   | "2027-01-07" | 38
  january_8   | "2027-01-08" | 39
}

pub table Wait | option: Str       | days: Int {
  usual        | ""                | 7
  zero         | " --wait-days 0"  | 0
  long         | " --wait-days 31" | 31
}

pub table Choice | option: Str {
  no_option      | ""
  east           | " --meter east"
  west           | " --meter west"
  both           | " --meter west --meter east --meter west"
}

const max_name_bytes = 255

// The long name has room for one `.clearing`, and no more.
pub table File | stem: Str | copies: Size {
  a            | "a"       | 1
  b            | "b"       | 1
  c            | "c"       | 1
  long         | "n"       | 242
}

pub fn File.path(self) -> Text { "{@stem.repeat(@copies)}.csv" }

// How long ago a file changed. A roof's clock may be ahead of ours.
pub table Age | minutes: Int {
  old         | 31
  recent      | 29
  ahead       | -29
  far_ahead   | -31
}

pub type Few = Int where 0 <= it <= 2
pub data Value { roof: Roof, start: Start, revision: Few, wh: Few }
pub data Reading { roof: Roof, start: Text, revision: Int, wh: Int }
data Line { reading: Reading, source: Text, number: Int }

pub fn Value.reading(self) -> Reading {
  Reading { roof: @roof, start: @start.in_japan, revision: @revision, wh: @wh }
}

pub fn Reading.cells(self) -> Text { "{@roof.id},{@start},{@revision},{@wh}" }

fn Reading.is_in(self, roof: Roof, month: Month) -> Bool {
  @roof == roof and @start.starts_with(month.text)
}

pub type Delivery = good(List<Reading>) | bad

// `recorded` has the rows of each month that has closed, in the ledger's order. `ages` has the
// minutes since each file changed, and `can_say` is whether the system knows which files are open.
pub type Model {
  inbox: Map<Text, Delivery> = Map(),
  ages: Map<Text, Int> = Map(),
  pub can_say: Bool = true,
  pub choice: Choice = :no_option,
  recorded: Map<(Month, Roof), List<Line>> = Map(),
}

pub fn Model.new() -> Model { Model {} }

pub fn Model.deliver(edit self, name: Str, take delivery: Delivery) {
  @inbox[name] = delivery
  @ages[name] = 0
}

pub fn Model.touch(edit self, name: Str, age: Age) { @ages[name] = age.minutes }

pub fn Model.wait(edit self, minutes: Int) {
  for name in @inbox_names() { @ages[name] += minutes }
}

fn Model.may_be_uploading(self, name: Str) -> Bool { not @can_say and -30 < @ages[name] < 30 }

pub fn Model.take_out(edit self, name: Str) { _ = @inbox.swap_remove(name) }

pub fn Model.has(self, name: Str) -> Bool { @inbox.has(name) }

// Returns none if the disk has no room in the name for that.
pub fn Model.set_aside_name(self, name: Str) -> Text? {
  if name.ends_with(".clearing") { return name }
  var new_name = Text(name)
  while @has(new_name) { new_name.add(".clearing") }
  if new_name.size <= max_name_bytes { new_name } else { none }
}

pub fn Model.rename(edit self, name: Str, new_name: Str) {
  @inbox[new_name] = @inbox.swap_remove(name) else panic("the file is in the inbox")
  @ages[new_name] = @ages[name]
}

pub fn Model.inbox_names(self) -> List<Text> { @inbox.keys().sorted() }

pub fn Model.bad_names(self) -> List<Text> { @inbox_names().filter(name => @inbox[name] is :bad) }

fn Model.lines_of(self, name: Str, roof: Roof, month: Month) -> List<Line> {
  :good(readings) = @inbox[name] else return []
  source = name.replace(".clearing", "")
  var lines = List<Line>()
  for at, reading in readings {
    if reading.is_in(roof, month) { lines.push(Line { reading, source, number: at + 2 }) }
  }

  lines
}

// A month as a run finds it. `lines` are in order of time, and then of revision. `recorded` are
// those of them that its ledger has.
data Review {
  month: Month,
  roof: Roof,
  recorded: List<Line>,
  lines: List<Line>,
  originals: List<Text>,
}

fn Review.has_closed(self) -> Bool { not @recorded.is_empty() }

fn Model.review(self, month: Month, roof: Roof) -> Review {
  originals = @inbox_names().filter(name => not @lines_of(name, roof, month).is_empty())
  recorded = @recorded.get((month, roof)) else []
  delivered = originals.flat_map(name => @lines_of(name, roof, month))
  once_each = Set.of(recorded + delivered).keys()
  lines = once_each.sorted_by(line => (line.reading.start[..], line.reading.revision))
  Review { month, roof, recorded, lines, originals }
}

fn Model.chosen(self) -> List<Roof> {
  match @choice {
    :no_option | :both => [:east, :west]
    :east => [:east]
    :west => [:west]
  }
}

// Returns these roofs' months that have a row in the inbox.
fn Model.reviews_of(self, roofs: [Roof]) -> List<Review> {
  Month.all
    .flat_map(month => roofs.map(roof => @review(month, roof)))
    .filter(review => not review.originals.is_empty())
}

fn Model.reviews(self) -> List<Review> { @reviews_of(@chosen()) }

// A run doesn't account for these months' rows, so their originals have to stay.
fn Model.passed_over(self) -> List<Review> {
  @reviews_of(Roof.all.filter(roof => not @chosen().has(roof)))
}

// Pairs each line with the one that counts for its half hour.
fn with_winners(lines: [Line]) -> List<(Line, Line)> {
  var pairs = List<(Line, Line)>()
  for rivals in lines.chunks_by(line => line.reading.start[..]) {
    highest = rivals[rivals.size - 1].reading.revision
    winner = rivals.filter(line => line.reading.revision == highest)[0]
    for line in rivals { pairs.push((line, winner)) }
  }

  pairs
}

fn fate(line: Line, winner: Line) -> Str {
  if line == winner { return "kept" }
  if line.reading == winner.reading { return "repeated" }
  if line.reading.revision < winner.reading.revision { "superseded" } else { "conflict" }
}

fn Review.with_fate(self, wanted: Str) -> List<(Line, Line)> {
  with_winners(@lines).filter(((line, winner)) => fate(line, winner) == wanted)
}

fn Review.half_hours(self) -> Int { @with_fate("kept").size }

fn Review.is_held(self) -> Bool { not @with_fate("conflict").is_empty() }

fn Review.is_complete(self) -> Bool { @half_hours() == @month.half_hours }

fn Review.is_due(self, day: Day, wait: Wait) -> Bool {
  days_to_wait = if @is_complete() { 0 } else { wait.days }
  day.number > @month.last_day + days_to_wait
}

fn Review.closes(self, day: Day, wait: Wait) -> Bool {
  not @is_held() and (@has_closed() or @is_due(day, wait))
}

// Returns the originals whose months all close, but whose names are too long to set aside.
pub fn Model.stuck_names(self, day: Day, wait: Wait) -> List<Text> {
  @inbox_names().filter(name => {
    @set_aside_name(name) is none
      and @inbox[name] is :good(_)
      and @reviews().all(review => review.closes(day, wait) or not review.originals.has(name))
      and @passed_over().all(review => not review.originals.has(name))
  })
}

pub fn Model.exit_code(self, day: Day, wait: Wait) -> Int {
  reported = @bad_names() + @stuck_names(day, wait)
  if @reviews().any(review => review.is_held()) or not reported.is_empty() { 1 } else { 0 }
}

pub fn Model.apply(edit self, day: Day, wait: Wait) {
  var staying = @bad_names() + @stuck_names(day, wait)
  staying.extend(@inbox_names().filter(name => @may_be_uploading(name)))
  staying.extend(@passed_over().flat_map(review => review.originals))
  for review in @reviews() {
    if review.closes(day, wait) {
      @recorded[(review.month, review.roof)] = review.lines
    } else {
      staying.extend(review.originals)
    }
  }

  @inbox.retain((name, _) => staying.has(name))
}

// Returns the contents of each file that the archive should have, by its name.
pub fn Model.archive(self) -> Map<Text, Text> {
  var files = Map<Text, Text>()
  for (month, roof), lines in @recorded {
    var monthly = "meter,start,revision,wh\n", ledger = "meter,start,revision,wh,fate,source,line\n"
    for (line, winner) in with_winners(lines) {
      ledger.add("{line.reading.cells()},{fate(line, winner)},{line.source},{line.number}\n")
      if line == winner { monthly.add("{line.reading.cells()}\n") }
    }

    files["{month.text}/{roof.id}.csv"] = monthly
    files["ledgers/{month.text}/{roof.id}.csv"] = ledger
  }

  files
}

fn Review.standing(self, day: Day, wait: Wait) -> Text {
  conflicts = @with_fate("conflict").size
  if conflicts > 0 { return "held open by {conflicts.with_noun("conflict")}" }
  if @is_due(day, wait) {
    return if @is_complete() {
      "would close, complete"
    } else {
      "would close, past its waiting period"
    }
  }

  if @has_closed() { return "would close, already in the archive" }
  if day.number <= @month.last_day { return "open, the month isn't over" }
  closing_day = @month.last_day + wait.days + 1
  "open, waiting {(closing_day - day.number).with_noun("more day")}"
}

fn kept(lines: [Line]) -> List<Reading> {
  with_winners(lines).filter(((line, winner)) => line == winner).map(((line, _)) => line.reading)
}

fn total(lines: [Line]) -> Text { "{kept(lines).sum(reading => reading.wh).with_commas()} Wh" }

// The lines about a closed month's changes, if it has any.
fn Review.correction(self) -> List<Text> {
  if not @has_closed() { return [] }
  earlier = kept(@recorded)
  var changes = List<Text>()
  for reading in kept(@lines) {
    from = earlier.first_where(other => other.start == reading.start).map(other => "{other.wh} Wh")
      else "no reading"
    to = "{reading.wh} Wh"
    if from != to {
      changes.push("  changes       {reading.start} from {from} to {to}")
    }
  }

  if not changes.is_empty() {
    changes.insert(0, "  correction    from {total(@recorded)} to {total(@lines)}")
  }

  changes
}

fn Review.heading(self, state: Str) -> Text {
  coverage = "{@half_hours().with_commas()} of {@month.half_hours.with_commas()} half hours"
  "{@roof.id} {@month.text}: {state} ({coverage})"
}

fn Review.conflicts(self) -> List<Text> {
  @with_fate("conflict").map(((line, winner)) => {
    "  {line.reading.start} revision {line.reading.revision}: "
      + "{winner.reading.wh} Wh in {winner.source} line {winner.number}, "
      + "but {line.reading.wh} Wh in {line.source} line {line.number}"
  })
}

// The lines that a month has in a preview, apart from its originals.
fn Review.description(self, day: Day, wait: Wait) -> List<Text> {
  var lines = @conflicts()
  lines.insert(0, @heading(@standing(day, wait)))
  if not @closes(day, wait) { return lines }
  lines.push("  monthly file  {@month.text}/{@roof.id}.csv")
  for name in ["kept", "repeated", "superseded"] {
    rows = @with_fate(name)
    wh = rows.sum(((line, _)) => line.reading.wh)
    lines.push("  {name.pad_end(14)}{rows.size.with_noun("row")}, {wh.with_commas()} Wh")
  }

  lines + @correction()
}

// Returns the lines that a preview should print.
pub fn Model.preview(self, day: Day, wait: Wait) -> List<Text> {
  closing = @reviews().filter(review => review.closes(day, wait))
  open = @reviews().filter(review => not review.closes(day, wait))
  var lines = List<Text>(), replaced = Set<Text>()
  for review in @reviews() {
    lines.extend(review.description(day, wait))
    if not review.closes(day, wait) { continue }
    for name in review.originals {
      if @passed_over().any(other => other.originals.has(name)) {
        lines.push("  leaves        {name}, which also has another meter's rows")
      } else if open.first_where(other => other.originals.has(name)) is some(other) {
        lines.push("  leaves        {name}, until {other.roof.id} {other.month.text} closes")
      } else if @set_aside_name(name) is none {
        lines.push("  leaves        {name}, which couldn't be removed")
      } else if @may_be_uploading(name) {
        lines.push("  leaves        {name}, which may still be uploading")
      } else {
        lines.push("  replaces      {name}")
        replaced.add(name)
      }
    }
  }

  staying = Set.of(@reviews().flat_map(review => review.originals)).size - replaced.size
  (months, originals) = (closing.size.with_noun("month"), replaced.size.with_noun("original"))
  lines.push("Would close {months}, remove {originals} and leave {staying}.")
  lines.push("Nothing was changed. To go ahead, add --apply.")
  lines
}

fn Month.start_text(self, at: Int) -> Text {
  (day, hour, minute) = (at / 48 + 1, at % 48 / 2, at % 2 * 30)
  "{@text}-{day.zero_pad(2)}T{hour.zero_pad(2)}:{minute.zero_pad(2)}:00+09:00"
}

fn Review.gaps(self, day: Day) -> List<Text> {
  starts = Set.of(@lines.map(line => line.reading.start))
  past = List
    .filled_by(@month.half_hours, at => @month.start_text(at))
    .filter(start => start[..10] < day.date)
  var lines = List<Text>()
  for run in past.chunks_by(start => starts.has(start)) {
    if starts.has(run[0]) { continue }
    lines.push(
      "  missing       {run[0]} to {run[run.size - 1]} ({run.size.with_noun("half hour")})"
    )
  }

  lines
}

// Returns the lines that a statement should print, and its exit code. No history damages a file.
pub fn Model.statement(self, month: Month, day: Day) -> (List<Text>, Int) {
  var lines = List<Text>(), bills = List<Int>(), listed = 0
  var needs_attention = not @bad_names().is_empty()
  for roof in @chosen() {
    review = @review(month, roof)

    // November is the month before December, and no roof has a row in October.
    is_unknown = review.lines.is_empty() and @review(:november, roof).lines.is_empty()
    if is_unknown and @choice is :no_option { continue }
    listed += 1
    var details = List<Text>()
    state = if review.is_held() {
      needs_attention = true
      details = review.conflicts()
      "held open by {details.size.with_noun("conflict")}"
    } else if review.lines.is_empty() {
      "silent"
    } else if not review.has_closed() {
      "not closed, {total(review.lines)} so far"
    } else if not review.correction().is_empty() {
      details = review.correction()
      "correction waiting"
    } else {
      bills.push(kept(review.recorded).sum(reading => reading.wh))
      "ready to bill, {total(review.recorded)}"
    }

    lines.push(review.heading(state))
    lines.extend(details + review.gaps(day))
  }

  lines.push(
    "Ready to bill: {bills.size.with_noun("meter")}, {bills.sum().with_commas()} Wh. "
      + "Not ready: {(listed - bills.size).with_noun("meter")}."
  )

  (lines, if needs_attention { 1 } else { 0 })
}
