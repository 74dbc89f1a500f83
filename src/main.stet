// meter-compact INBOX ARCHIVE
//
// Exits with 1 if something needs a person's attention, and with 2 if it couldn't start.
import cli
import io
import printf
import time
import ./calendar { Schedule }
import ./compaction { Outcome }
import ./report

const program_name = "meter-compact"

// Previews the monthly files in ARCHIVE that would replace the half-hourly meter files in INBOX.
data Options {
  inbox: cli.File,
  archive: cli.File,
  wait_days: Size = 7,  // how long an incomplete month stays open after its last day
  today: time.Date?,    // act as on this date in Japan
  brief: Bool,          // count the originals, and don't list them
}

Options is cli.Cli {
  inbox as "INBOX",
  archive as "ARCHIVE",
  wait_days as "--wait-days DAYS",
  today as "--today YYYY-MM-DD"
}

type Refusal = overlapping_folders | impossible_clock

fn preview(inbox: Path, archive: Path, schedule: Schedule) -> Outcome {
  deliveries = io.Folder.open_to_read(inbox)
  monthly_files = if io.exists(archive) { some(io.Folder.open_to_read(archive)) } else { none }
  compaction.preview(deliveries, monthly_files, schedule)
}

fn run(options: Options) -> Outcome {
  (inbox, archive) = (options.inbox.path(), options.archive.path())

  // A monthly file in the inbox would pass for a delivery.
  if io.is_within(archive, inbox) or io.is_within(inbox, archive) {
    fail Refusal.overlapping_folders
  }

  today = options.today else calendar.today(Clock.now()) else fail Refusal.impossible_clock
  preview(inbox, archive, Schedule { today, wait_days: options.wait_days })
}

fn complain(message: Str) {
  io.print_error("{program_name}: {printf.replace_control_chars(message)}")
}

fn main() -> u8 {
  options = cli.read<Options>(program_name) catch e { return cli.report(e) }
  outcome = run(options) catch failure {
    complain(match failure {
      Refusal(:overlapping_folders) =>
        "INBOX and ARCHIVE can't be the same, or one inside the other"
      Refusal(:impossible_clock) => "the clock is outside the years 0 to 9999"
      io.Error(e) => e.unquoted()
    })

    return 2
  }

  for problem in outcome.problems { complain(problem) }
  io.with_stdout(add => report.write(outcome, options.brief, add)) catch e {
    complain("the report is incomplete: {e.unquoted()}")
    return 1
  }

  if outcome.needs_attention() { 1 } else { 0 }
}
