// Takes each of the chosen meters' months that has rows in the inbox through a run.
import io
import ./archive
import ./calendar { Readiness, Schedule }
import ./clearing
import ./correction { Correction }
import ./inbox { Original }
import ./plan { Plan, plan_month }
import ./readings { Choice, MeterMonth, Row }
import ./resolution { Conflict, Totals }

pub type State = closed(Totals, Correction?) | open | conflicted(List<Conflict>)
pub data Month { half_hours: Size, readiness: Readiness, state: State }

// What a run did, or in a preview would do. A month that failed is among the problems instead.
pub data Outcome {
  months: Map<MeterMonth, Month>,
  originals: List<Original>,
  uncleared: Set<Text> = Set(),  // originals whose months closed, but which couldn't be removed
  uploading: Set<Text> = Set(),  // and those that were left since they may still be uploading
  problems: List<Text>,
  other_files: Int,
}

// Returns the first of an original's months that didn't close, and so keeps it in the inbox.
pub fn Outcome.open_month_of(self, original: Original) -> MeterMonth? {
  original.months.first_where(key => @months.get(key)?.state is not some(:closed(_, _)))
}

// Another meter's months don't close in this run, so removing their rows could lose them.
fn Outcome.closed_all_of(self, original: Original) -> Bool {
  not original.has_other_meter and @open_month_of(original) is none
}

pub fn Outcome.replaces(self, original: Original) -> Bool {
  @closed_all_of(original)
    and not @uncleared.has(original.name)
    and not @uploading.has(original.name)
}

pub fn Outcome.needs_attention(self) -> Bool {
  not @problems.is_empty() or @months.any((_, month) => month.state is :conflicted(_))
}

fn summarize(plan: Plan) -> Month {
  state: State = match plan.decision {
    :close(entries, correction) => :closed(resolution.totals(entries), correction)
    :wait => :open
    :hold(conflicts) => :conflicted(conflicts)
  }

  Month { half_hours: plan.half_hours, readiness: plan.readiness, state }
}

// A month that fails doesn't stop the others.
fn settle_months(
  deliveries: io.Folder,
  chosen: Choice,
  settle: fn(MeterMonth, [Row]) -> Month fails io.Error | archive.Damaged,
) -> Outcome {
  inbox.Contents { originals, rows, problems, other_files } = inbox.scan(deliveries, chosen)
  var outcome = Outcome { months: Map(), originals, problems: problems.keys(), other_files }
  for key in rows.keys().sorted() {
    outcome.months[key] = settle(key, rows[key]) catch failure {
      reason = match failure {
        archive.Damaged(e) => e.text()
        io.Error(e) => e.unquoted()
      }

      outcome.problems.push("{key.meter} {key.month} can't be closed: {reason}")
      continue
    }
  }

  outcome
}

// Calls `clear` for each original whose months have all closed. One that has to stay doesn't stop
// the others.
fn Outcome.clear_originals(
  edit self,
  deliveries: io.Folder,
  clear: fn(Original) -> clearing.Clearance fails io.Error | clearing.NameTooLong,
) {
  for original in @originals {
    if not @closed_all_of(original) { continue }
    reason = {
      match clear(original) {
        :removed => continue
        :may_be_uploading => {
          @uploading.add(original.name)
          continue
        }
        :changed => Text("it has changed since it was read, or is still being written")
      }
    } catch failure {
      match failure {
        clearing.NameTooLong(e) => e.text()
        io.Error(e) => e.unquoted()
      }
    }

    @uncleared.add(original.name)
    @problems.push("{deliveries.name_of(original.name)} can't be removed: {reason}")
  }
}

pub fn preview(
  deliveries: io.Folder,
  monthly_files: io.Folder,
  chosen: Choice,
  schedule: Schedule,
) -> Outcome {
  var outcome = settle_months(deliveries, chosen, (key, delivered) => {
    recorded = archive.read_month(monthly_files, key).entries
    summarize(plan_month(key, recorded, delivered, schedule))
  })

  outcome.clear_originals(deliveries, original => clearing.foresee(deliveries, original))
  outcome
}

pub fn apply(
  deliveries: io.Folder,
  monthly_files: io.Folder,
  chosen: Choice,
  schedule: Schedule,
) -> Outcome {
  var accounted = archive.Accounted.new()
  var outcome = settle_months(deliveries, chosen, (key, delivered) => {
    plan = plan_month(key, archive.read_month(monthly_files, key).entries, delivered, schedule)
    if plan.decision is :close(entries, _) {
      accounted.store(monthly_files, key, entries, delivered)
    }

    summarize(plan)
  })

  outcome.clear_originals(deliveries, original => clearing.clear(deliveries, original, accounted))
  clearing.sync_folders_of(deliveries, outcome.originals) catch e {
    outcome.problems.push("removed originals may come back after a power cut: {e.unquoted()}")
  }

  outcome
}
