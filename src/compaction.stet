// Takes each of the chosen meters' months that has rows in the inbox through a run.
import io
import ./archive
import ./calendar { Readiness, Schedule }
import ./clearing
import ./correction { Correction }
import ./inbox { Original }
import ./plan { Plan, plan_month }
import ./readings { Choice, MeterMonth, Row }
import ./resolution { Conflict, Totals }

pub type State = closed(Totals, Correction?) | open | conflicted(List<Conflict>)
pub data MonthOutcome { half_hours: Size, readiness: Readiness, state: State }

// What becomes of an original, which is the first of these that applies. Only the last removes it.
pub type Disposal =
  | shared_with_other_meter
  | waiting_for(MeterMonth)  // the first of its months that didn't close
  | unremovable(reason: Text)
  | may_be_uploading
  | replaced

// What a run did, or in a preview would do. A month that failed is among the problems instead.
pub data Outcome {
  months: Map<MeterMonth, MonthOutcome> = Map(),
  originals: List<(Original, Disposal)> = [],
  problems: List<Text>,
  other_files: Int,
}

pub fn Outcome.needs_attention(self) -> Bool {
  not @problems.is_empty() or @months.any((_, month) => month.state is :conflicted(_))
}

fn summarize(plan: Plan) -> MonthOutcome {
  state: State = match plan.decision {
    :close(entries, correction) => :closed(resolution.totals(entries), correction)
    :wait => :open
    :hold(conflicts) => :conflicted(conflicts)
  }

  MonthOutcome { half_hours: plan.half_hours, readiness: plan.readiness, state }
}

// Returns the outcome so far, and the originals that are still to be cleared. A month that fails
// doesn't stop the others.
fn settle_months(
  deliveries: io.Folder,
  chosen: Choice,
  settle: fn(MeterMonth, [Row]) -> MonthOutcome fails io.Error | archive.Damaged,
) -> (Outcome, List<Original>) {
  inbox.Contents { originals, rows, problems, other_files } = inbox.scan(deliveries, chosen)
  var outcome = Outcome { problems: problems.keys(), other_files }
  for key in rows.keys().sorted() {
    outcome.months[key] = settle(key, rows[key]) catch failure {
      reason = archive.failure_text(() => fail failure)
      outcome.problems.push("{key.meter} {key.month} can't be closed: {reason}")
      continue
    }
  }

  (outcome, originals)
}

// Calls `clear` only if all of the original's months have closed.
fn Outcome.dispose_of(
  self,
  original: Original,
  clear: fn(Original) -> clearing.Clearance fails io.Error | clearing.NameTooLong,
) -> Disposal {
  // Another meter's months don't close in this run, so removing their rows could lose them.
  if original.has_other_meter { return :shared_with_other_meter }
  open_month =
    original.months.first_where(key => @months.get(key)?.state is not some(:closed(_, _)))
  if open_month is some(key) { return :waiting_for(key) }

  clearance = clear(original) catch failure {
    return :unremovable(match failure {
      clearing.NameTooLong(e) => e.text()
      io.Error(e) => e.unquoted()
    })
  }

  match clearance {
    :removed => :replaced
    :may_be_uploading => :may_be_uploading
    :open_for_writing | :changed =>
      :unremovable("it has changed since it was read, or is still being written")
  }
}

// An original that has to stay doesn't stop the others.
fn Outcome.clear_originals(
  edit self,
  deliveries: io.Folder,
  take originals: List<Original>,
  clear: fn(Original) -> clearing.Clearance fails io.Error | clearing.NameTooLong,
) {
  @originals.reserve(originals.size)
  for original in take originals {
    disposal = @dispose_of(original, clear)
    if disposal is :unremovable(reason) {
      @problems.push("{deliveries.name_of(original.name)} can't be removed: {reason}")
    }

    @originals.push((original, disposal))
  }
}

pub fn preview(
  deliveries: io.Folder,
  monthly_files: io.Folder,
  chosen: Choice,
  schedule: Schedule,
) -> Outcome {
  var (outcome, originals) = settle_months(deliveries, chosen, (key, delivered) => {
    recorded = archive.read_month(monthly_files, key).entries
    summarize(plan_month(key, recorded, delivered, schedule))
  })

  outcome.clear_originals(deliveries, originals, original => clearing.foresee(deliveries, original))
  outcome
}

pub fn apply(
  deliveries: io.Folder,
  monthly_files: io.Folder,
  chosen: Choice,
  schedule: Schedule,
) -> Outcome {
  var accounted = archive.Accounted.new()
  var (outcome, originals) = settle_months(deliveries, chosen, (key, delivered) => {
    plan = plan_month(key, archive.read_month(monthly_files, key).entries, delivered, schedule)
    if plan.decision is :close(entries, _) {
      accounted.store(monthly_files, key, entries, delivered)
    }

    summarize(plan)
  })

  outcome.clear_originals(
    deliveries,
    originals,
    original => clearing.clear(deliveries, original, accounted),
  )
  names = outcome.originals.map(((original, _)) => original.name[..])
  clearing.sync_folders_of(deliveries, names) catch e {
    outcome.problems.push("removed originals may come back after a power cut: {e.unquoted()}")
  }

  outcome
}
