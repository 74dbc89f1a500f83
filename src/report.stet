// Puts a run's outcome, or a statement, into words.
import io
import printf
import ./archive
import ./calendar { Readiness }
import ./compaction { Disposal, MonthOutcome, Outcome }
import ./correction { Change, Correction }
import ./coverage { Gap }
import ./readings { MeterMonth, Row }
import ./resolution { Conflict, Tally }
import ./statement { Review, Statement }

// With `is_brief`, the originals are only counted, a correction has only its totals, and a
// statement has no gaps.
pub data Style { is_preview: Bool, is_brief: Bool }

// File names come from the roofs, so they mustn't be able to start a line or steer a terminal.
fn line(text: Str) -> Text { "{printf.replace_control_chars(text)}\n" }

fn readiness_text(readiness: Readiness) -> Text {
  match readiness {
    :complete => "complete"
    :waited_out => "past its waiting period"
    :archived => "already in the archive"
    :not_over => "the month isn't over"
    :waiting(days_left) => "waiting {days_left.with_noun("more day")}"
  }
}

fn held_text(conflicts: [Conflict]) -> Text {
  "held open by {conflicts.size.with_noun("conflict")}"
}

// A month's first line, in a report or a statement.
fn heading(key: MeterMonth, verdict: Str, half_hours: Int) -> Text {
  coverage = "{half_hours.with_commas()} of {calendar.half_hours_in(key.month).with_commas()}"
  "{key.meter} {key.month}: {verdict} ({coverage} half hours)"
}

fn month_verdict(month: MonthOutcome, style: Style) -> Text {
  closed = if style.is_preview { "would close" } else { "closed" }
  match month.state {
    :closed(_, _) => "{closed}, {readiness_text(month.readiness)}"
    :open => "open, {readiness_text(month.readiness)}"
    :conflicted(conflicts) => held_text(conflicts)
  }
}

fn wh_text(wh: i128) -> Text { "{wh.text().with_commas()} Wh" }

fn tally_text(tally: Tally) -> Text { "{tally.rows.with_noun("row")}, {wh_text(tally.wh)}" }

fn row_text(row: Row) -> Text {
  "{row.reading.wh.with_commas()} Wh in {row.source} line {row.line}"
}

fn conflict_text(conflict: Conflict) -> Text {
  reading = conflict.first.reading
  "{reading.start.text()} revision {reading.revision}: "
    + "{row_text(conflict.first)}, but {row_text(conflict.second)}"
}

fn change_text(change: Change) -> Text {
  from = change.from.map(wh => wh_text(wh)) else "no reading"
  "changes       {change.start.text()} from {from} to {wh_text(change.to)}"
}

fn correction_texts(correction: Correction, style: Style) -> List<Text> {
  var texts: List<Text> = [
    "correction    from {wh_text(correction.from)} to {wh_text(correction.to)}",
  ]
  if not style.is_brief {
    texts.append(correction.changes.map(change => change_text(change)))
  }

  texts
}

fn original_text(name: Str, disposal: Disposal) -> Text {
  match disposal {
    :shared_with_other_meter => "leaves        {name}, which also has another meter's rows"
    :waiting_for(key) => "leaves        {name}, until {key.meter} {key.month} closes"
    :unremovable(_) => "leaves        {name}, which couldn't be removed"
    :may_be_uploading => "leaves        {name}, which may still be uploading"
    :replaced => "replaces      {name}"
  }
}

fn details(key: MeterMonth, month: MonthOutcome, style: Style) -> List<Text> {
  match month.state {
    :closed(totals, correction) => [
      "monthly file  {archive.monthly_name(key)}",
      "kept          {tally_text(totals.kept)}",
      "repeated      {tally_text(totals.repeated)}",
      "superseded    {tally_text(totals.superseded)}",
    ] + (correction.map(found => correction_texts(found, style)) else [])
    :open => []
    :conflicted(conflicts) => conflicts.map(conflict => conflict_text(conflict))
  }
}

// Returns each month's lines about its originals.
fn original_texts(outcome: Outcome) -> Map<MeterMonth, List<Text>> {
  var texts = Map<MeterMonth, List<Text>>()
  for (original, disposal) in outcome.originals {
    text = original_text(original.name, disposal)
    for key in original.months { texts.get_or_insert(key, []).push(text) }
  }

  texts
}

fn summary(outcome: Outcome, style: Style) -> List<Text> {
  closed = outcome.months.count((_, month) => month.state is :closed(_, _))
  replaced = outcome.originals.count(((_, disposal)) => disposal is :replaced)
  staying = (outcome.originals.size - replaced).with_commas()
  var lines = List<Text>()
  if outcome.other_files > 0 {
    lines.push("Ignored {outcome.other_files.with_noun("other file")} in the inbox.")
  }

  (months, originals) = (closed.with_noun("month"), replaced.with_noun("original"))
  if style.is_preview {
    lines.push("Would close {months}, remove {originals} and leave {staying}.")
    lines.push("Nothing was changed. To go ahead, add --apply.")
  } else {
    lines.push("Closed {months}, removed {originals} and left {staying}.")
  }

  lines
}

pub fn write(outcome: Outcome, style: Style, add: fn([u8]) fails io.Error) {
  originals = original_texts(outcome)
  for key, month in outcome.months {
    add(line(heading(key, month_verdict(month, style), month.half_hours)))
    for text in details(key, month, style) { add(line("  {text}")) }
    if style.is_brief or month.state is not :closed(_, _) { continue }
    for text in originals.get(key) else [] { add(line("  {text}")) }
  }

  for text in summary(outcome, style) { add(line(text)) }
}

fn review_verdict(review: Review) -> Text {
  match review.state {
    :conflicted(conflicts) => held_text(conflicts)
    :silent => "silent"
    :not_closed(wh) => "not closed, {wh_text(wh)} so far"
    :correction_waiting(_) => "correction waiting"
    :ready(wh) => "ready to bill, {wh_text(wh)}"
  }
}

fn gap_text(gap: Gap) -> Text {
  "missing       {gap.first.text()} to {gap.last.text()} ({gap.half_hours.with_noun("half hour")})"
}

fn review_details(review: Review, style: Style) -> List<Text> {
  texts: List<Text> = match review.state {
    :conflicted(conflicts) => conflicts.map(conflict => conflict_text(conflict))
    :correction_waiting(correction) => correction_texts(correction, style)
    :silent | :not_closed(_) | :ready(_) => []
  }

  if style.is_brief { texts } else { texts + review.gaps.map(gap => gap_text(gap)) }
}

pub fn write_statement(statement: Statement, style: Style, add: fn([u8]) fails io.Error) {
  for meter, found in statement.meters {
    review = found else {
      add(line("{meter} {statement.month}: damaged"))
      continue
    }

    key = MeterMonth { month: statement.month, meter }
    add(line(heading(key, review_verdict(review), review.half_hours)))
    for text in review_details(review, style) { add(line("  {text}")) }
  }

  totals = statement.summary()
  (ready, not_ready) = (totals.ready.with_noun("meter"), totals.not_ready.with_noun("meter"))
  add(line("Ready to bill: {ready}, {wh_text(totals.wh)}. Not ready: {not_ready}."))
}
