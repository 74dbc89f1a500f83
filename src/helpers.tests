// Helpers for the tests that run main on a simulated machine.
import io
import sim
import server/scenarios { CommandResult, main_host, run_command, write_file }
import ./main

pub const header = "meter,start,revision,wh\n"
pub const ledger_header = "meter,start,revision,wh,fate,source,line\n"

// The half hour that most readings here are for.
pub const noon = "2026-11-30T12:00:00+09:00"

// On both days November is past the usual waiting period. December isn't over on the first, and is
// on its last day of waiting on the second.
pub const on_december_10 = "in out --today 2026-12-10"
pub const on_january_7 = "in out --today 2027-01-07"

pub const november_statement = "{on_december_10} --statement 2026-11"

// The kinds of run.
pub table Mode | option: Str {
  preview      | ""
  apply        | " --apply"
  statement    | " --statement 2026-11"
}

// Calls `scene` on a machine that has the command, and an empty archive, since it never makes one.
pub fn with_tool(scene: fn()) {
  scenarios.run(main.main, autostart: false, () => {
    main_host().run_function(() => io.make_folders("out"))
    scene()
  })
}

pub fn deliver(name: Str, rows: [Str]) { write_file("in/{name}", "{header}{rows.join("\n")}\n") }

// A reading with its repeat and its correction, and a delivery that crosses into December.
pub fn deliver_sample() {
  deliver("a/1.csv", ["a,2026-11-30T12:00:00+09:00,1,1000"])
  deliver("a/2.csv", ["a,2026-11-30T12:00:00+09:00,2,1200"])
  deliver("a/3.csv", ["a,2026-11-30T03:00:00Z,2,1200"])
  deliver("a/4.csv", ["a,2026-11-30T23:30:00+09:00,1,3", "a,2026-12-01T00:00:00+09:00,1,4"])
}

// The deliveries are root's, so the system can't tell any other user whether they're open.
pub fn as_another_user<T: Owned>(f: fn() -> T) -> T {
  main_host().edit_disk(disk => { disk.user = 1000 })
  result = f()
  main_host().edit_disk(disk => { disk.user = 0 })
  result
}

pub fn all_files() -> Map<Text, List<u8>> { main_host().edit_disk(disk => copy disk.files) }

pub fn all_folders() -> List<Text> { main_host().edit_disk(disk => disk.folders.keys().sorted()) }

pub fn names_in(folder: Str) -> List<Text> {
  all_files()
    .keys()
    .filter_map(path => path.strip_prefix("{folder}/").map(name => Text(name)))
    .sorted()
}

pub fn run_unchanging(command: Str) -> CommandResult {
  before = (all_files(), all_folders())
  result = run_command(command)
  expect (all_files(), all_folders()) == before
  result
}

// Runs the test once for each of the command's file operations, and calls `interfere` just before
// that one. Returns none if the command was over by then.
pub fn run_while(command: Str, interfere: concurrent fn()) -> CommandResult? {
  most_file_operations = if command.contains("--apply") { 150 } else { 90 }
  operation = each(1..=most_file_operations)
  (result, interfered) =
    sim.pause_at_file_operation(operation, 1m, () => run_command(command), _ => interfere())
  if operation == most_file_operations { expect interfered is none }  // So none was left out.
  interfered.map(_ => copy result)
}

pub fn write_ledger(name: Str, rows: [Str]) {
  write_file("out/ledgers/{name}.csv", "{ledger_header}{rows.join("\n")}\n")
}

pub fn write_monthly(name: Str, rows: [Str]) {
  write_file("out/{name}.csv", "{header}{rows.join("\n")}\n")
}

// Gives a month both of its files, as if it had closed on a delivery named old.csv. The rows have
// to be in order, and all to be kept.
pub fn write_month(name: Str, rows: [Str]) {
  ledger_rows = List.filled_by(rows.size, at => "{rows[at]},kept,old.csv,{at + 2}")
  write_ledger(name, ledger_rows.map(row => row[..]))
  write_monthly(name, rows)
}

fn listed(report: Str, label: Str) -> List<Text> {
  report.lines().filter_map(line => line.strip_prefix("  {label} ").map(rest => Text(rest.trim())))
}

fn in_past_tense(preview: Str) -> Text {
  preview
    .replace(": would close, ", ": closed, ")
    .replace("Would close ", "Closed ")
    .replace(", remove ", ", removed ")
    .replace(" and leave ", " and left ")
    .replace("Nothing was changed. To go ahead, add --apply.\n", "")
}

// Previews a command and then applies it, and checks on the disk that it did just what the preview
// said. Returns the preview.
pub fn preview_and_apply(command: Str) -> CommandResult {
  before = all_files()
  preview = run_command(command)
  expect all_files() == before

  expect run_command("{command} --apply")
    == CommandResult { ..preview, stdout: in_past_tense(preview.stdout) }

  // A file that's named may already have been right, so it needn't have changed.
  after = all_files()
  var expected = copy before
  for name in listed(preview.stdout, "monthly file") {
    for path in ["out/{name}", "out/ledgers/{name}"] {
      expect after.has(path)
      expected[path] = after[path]
    }
  }

  for name in Set.of(listed(preview.stdout, "replaces")) {
    expect expected.swap_remove("in/{name}") is not none
  }

  expect after == expected
  preview
}

// Closes roof-17's November at 1,200 Wh, before the usual waiting period is over.
pub fn close_november_early() {
  deliver("noon.csv", ["roof-17,2026-11-30T12:00:00+09:00,1,1200"])
  stdout = """
    roof-17 2026-11: closed, past its waiting period (1 of 1,440 half hours)
      monthly file  2026-11/roof-17.csv
      kept          1 row, 1,200 Wh
      repeated      0 rows, 0 Wh
      superseded    0 rows, 0 Wh
      replaces      noon.csv
    Closed 1 month, removed 1 original and left 0.

    """

  expect run_command("in out --today 2026-12-01 --wait-days 0 --apply") == CommandResult { stdout }
}

// November is closed, so the ledger has the only copy of a row when the next run replaces it.
pub fn close_november_and_deliver_more() {
  deliver("early.csv", ["a,2026-11-01T12:00:00+09:00,1,7"])
  expect run_command("{on_january_7} --apply").exit_code == 0
  deliver("late.csv", ["a,2026-11-02T12:00:00+09:00,1,8"])
  deliver("next.csv", ["a,2026-11-02T12:00:00+09:00,2,9", "a,2026-12-01T12:00:00+09:00,1,1"])
}
