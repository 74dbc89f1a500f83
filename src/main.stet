// meter-compact INBOX ARCHIVE [--apply | --statement YYYY-MM] [--meter ID]...
//
// Exits with 1 if something needs a person's attention, and with 2 if it couldn't start.
import cli
import io
import printf
import time
import ./archive
import ./calendar { Schedule }
import ./clearing
import ./compaction { Outcome }
import ./inbox
import ./plan
import ./readings { Choice, Meter }
import ./report
import ./statement { Statement }

// Files change only where a month is saved or an original is cleared, each under its own claims.
// Those work inside a folder that's already open, so nothing can make ARCHIVE.
claim never uses files except [
  files.read,
  io.Folder.open_to_edit,
  io.Folder.lock,
  io.Folder.sync_all,
  io.sync_parent,
  archive.save,
  clearing.move_aside,
  clearing.put_back,
  clearing.remove_if_accounted,
]

claim never uses archive.save except [archive.save_and_reread]

// A roof may put a new file at a delivery's name at any moment, so no such name is ever unlinked.
// On some disks, such as NFS, `rename_new` makes a link and then unlinks the old name.
claim before io.Folder.rename_new(_, from, _, _, _) { from.ends_with(".clearing") }

claim before io.Folder.remove(_, name, _) {
  name.ends_with(".clearing") or name.ends_with(".draft")
}

// An original is removed only once its upload is seen to be over. Either the system says that it
// isn't open, or it can't say, and the file's last change is at least 30 minutes from the clock.
claim before io.Folder.remove(folder, name, _) inside clearing.remove_if_accounted, archive.save {
  name.ends_with(".draft")
    or (last io.Folder.is_open_for_writing(source, asked) returned is_open
      and source.name == folder.name
      and asked == name
      and (is_open == false or (is_open is none and was_seen_idle(folder, name))))
}

spec fn was_seen_idle(folder: io.Folder, name: Str) -> Bool {
  last io.Folder.stat(source, asked) returned found
    and source.name == folder.name
    and asked == name
    and if found is some(stat) {
      last Clock.now returned now
        and (stat.modified.moment().micros() - now.micros()).abs() >= 30 * 60 * 1_000_000
    }
}

// No folder is taken for the inbox until a search has found no ledger.
claim before inbox.scan(folder, _) {
  last archive.find_ledger(searched) returned none and searched.name == folder.name
}

// Anyone can put a huge file in the inbox, so only the archive's files are read without a limit.
claim never uses io.Folder.read except [archive.read_if_present, archive.save]
claim before io.File.read_all(_, max_bytes) { max_bytes == 250_000_000 }
claim before io.File.reader(_, _, max_bytes) { max_bytes <= 250_000_000 }

// A month is planned from all that the inbox has for it, so no conflict is overlooked.
claim before plan.plan_month(key, _, delivered, _) {
  last inbox.scan returned contents and contents.rows.get(key) is some(rows) and rows == delivered
}

// A month is saved only as it was just planned, from the rows that the archive had for it.
claim before archive.save_and_reread(_, key, entries) {
  last archive.read_month(_, recorded_key) returned recorded
    and recorded_key == key
    and last plan.plan_month(planned_key, earlier, _, _) returned planned
    and planned_key == key
    and earlier == recorded.entries
    and planned.decision is :close(closing, _)
    and closing == entries
}

// A run for some meters leaves everyone else's bills alone.
claim before archive.save_and_reread(_, key, _) {
  last inbox.scan(_, chosen) returned _ and chosen.has(key.meter)
}

// A ledger may be the only copy of its rows, so the one that replaces it has them all.
claim before archive.save_and_reread(folder, key, entries) {
  last archive.read_ledger(source, month) returned recorded
    and source.name == folder.name
    and month == key
    and every entry in recorded { plan.has_entry(entries, entry.row) }
}

const program_name = "meter-compact"

// Replaces the half-hourly meter files in INBOX with monthly files in ARCHIVE.
data Options {
  inbox: cli.File,
  archive: cli.File,
  apply: Bool,                 // make the changes, which are otherwise only previewed
  statement: time.YearMonth?,  // only say what this month can be billed for
  meters: List<Meter>,         // deal only with this meter
  wait_days: Size = 7,         // how long an incomplete month stays open after its last day
  today: time.Date?,           // act as on this date in Japan
  brief: Bool,                 // don't list the originals, the changes or the gaps
} where not apply or statement is none, "--statement can't be used with --apply"

Options is cli.Cli {
  inbox as "INBOX",
  archive as "ARCHIVE",
  statement as "--statement YYYY-MM",
  meters as "--meter ID",
  wait_days as "--wait-days DAYS",
  today as "--today YYYY-MM-DD"
}

type Refusal =
  | overlapping_folders
  | inbox_is_archive(ledger: Text)
  | missing_archive
  | impossible_clock
  | busy

type Findings = outcome(Outcome) | statement(Statement)

// Previews and statements can share a folder with each other, but not with a run that changes it.
fn lock(folder: io.Folder, shared: Bool) -> io.Lock {
  folder.lock(0s, shared) catch io.Error { reason: :busy, .. } { fail Refusal.busy }
}

// Opens and locks the inbox and the archive, and calls `work` with them. The caller says how to
// open a folder, so that a preview or a statement can't even reach the code that opens one to edit.
//
// The order of the refusals matters, since only the first is reported. The inbox is locked before
// it's searched, so that a folder which another run is changing is reported as busy. Swapped
// folders come before a missing ARCHIVE, whose message would have the operator make a new one.
fn with_folders<T: Owned>(
  inbox_path: Path,
  archive_path: Path,
  open: fn(Path) -> io.Folder fails io.Error,
  shared: Bool,
  work: fn(io.Folder, io.Folder) -> T fails io.Error,
) -> T {
  deliveries = open(inbox_path)
  _inbox_lock = lock(deliveries, shared)

  // An archive's monthly files would pass for deliveries, and be removed.
  if archive.find_ledger(deliveries) is some(name) {
    fail Refusal.inbox_is_archive(deliveries.name_of(name))
  }

  // A mistyped path mustn't pass for a new archive, which would take corrections from the real one.
  if io.stat(archive_path) is none { fail Refusal.missing_archive }

  monthly_files = open(archive_path)
  _archive_lock = lock(monthly_files, shared)
  work(deliveries, monthly_files)
}

fn apply(inbox_path: Path, archive_path: Path, chosen: Choice, schedule: Schedule) -> Outcome {
  with_folders(
    inbox_path,
    archive_path,
    open: path => io.Folder.open_to_edit(path),
    shared: false,
    work: (deliveries, monthly_files) => {
      // A power cut could take away a folder that has only just been made, with all that's in it.
      io.sync_parent(archive_path)
      compaction.apply(deliveries, monthly_files, chosen, schedule)
    },
  )
}

fn run(options: Options) -> Findings {
  claim if not options.apply or options.statement is not none { apply never called }

  // Every month is judged by the operator's waiting period and date, or else by the clock.
  claim before plan.plan_month(_, _, _, schedule) {
    schedule.wait_days == options.wait_days and match options.today {
      some(today) => schedule.today == today
      none => any Clock.now returned now { calendar.today(now) == schedule.today }
    }
  }

  // The inbox is read for just the meters that the operator gave, or else for all.
  claim before inbox.scan(_, scanned) {
    every meter: Meter {
      scanned.has(meter) == (options.meters.is_empty() or options.meters.has(meter))
    }
  }

  claim never uses files except [files.read, io.Folder.lock, apply]

  (inbox_path, archive_path) = (options.inbox.path(), options.archive.path())

  // A monthly file in the inbox would pass for a delivery.
  if io.is_within(archive_path, inbox_path) or io.is_within(inbox_path, archive_path) {
    fail Refusal.overlapping_folders
  }

  today = options.today else calendar.today(Clock.now()) else fail Refusal.impossible_clock
  schedule = Schedule { today, wait_days: options.wait_days }
  chosen: Choice = if options.meters.is_empty() { :all } else { :only(Set.of(options.meters)) }
  if options.apply {
    return :outcome(apply(inbox_path, archive_path, chosen, schedule))
  }

  with_folders(
    inbox_path,
    archive_path,
    open: path => io.Folder.open_to_read(path),
    shared: true,
    work: (deliveries, monthly_files) => match options.statement {
      some(month) => :statement(statement.prepare(deliveries, monthly_files, chosen, month, today))
      none => :outcome(compaction.preview(deliveries, monthly_files, chosen, schedule))
    },
  )
}

fn complain(message: Str) {
  io.print_error("{program_name}: {printf.replace_control_chars(message)}")
}

// Prints the problems and then the report, and returns the exit code.
fn finish(
  problems: [Text],
  needs_attention: Bool,
  write: fn(fn([u8]) fails io.Error) fails io.Error,
) -> u8 {
  claim if needs_attention { result == 1 }

  for problem in problems { complain(problem) }
  io.with_stdout(write) catch e {
    complain("the report is incomplete: {e.unquoted()}")
    return 1
  }

  if needs_attention { 1 } else { 0 }
}

fn main() -> u8 {
  // No kind of run says that all is well if something in the inbox couldn't be read.
  claim if result == 0 {
    every inbox.scan returned contents { contents.problems.is_empty() }
  }

  options = cli.read<Options>(program_name) catch e { return cli.report(e) }
  findings = run(options) catch failure {
    complain(match failure {
      Refusal(:overlapping_folders) =>
        "INBOX and ARCHIVE can't be the same, or one inside the other"
      Refusal(:inbox_is_archive(ledger)) =>
        "INBOX looks like an archive, since it has the ledger {ledger}"
      Refusal(:missing_archive) =>
        "ARCHIVE {options.archive} doesn't exist. If this is a new archive, make the folder first"
      Refusal(:impossible_clock) => "the clock is outside the years 0 to 9999"
      Refusal(:busy) => "another run is using INBOX or ARCHIVE"
      io.Error(e) => e.unquoted()
    })

    return 2
  }

  style = report.Style { is_preview: not options.apply, is_brief: options.brief }
  match findings {
    :outcome(outcome) =>
      finish(outcome.problems, outcome.needs_attention(), add => report.write(outcome, style, add))
    :statement(found) => finish(
      found.problems,
      found.needs_attention(),
      add => report.write_statement(found, style, add),
    )
  }
}
