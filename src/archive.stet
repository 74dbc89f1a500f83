// The folder of monthly files. Beside each is a ledger, from which it can be made again.
import io
import ./ledger
import ./readings { Malformed, MeterMonth, Row }
import ./resolution

// A file that isn't as this program writes it.
pub data Damaged { path: Text, problem: Text }

pub Damaged is Shown {
  fn text(self) -> Text { "{@path}: {@problem}" }
}

pub fn monthly_name(key: MeterMonth) -> Text { "{key.month}/{key.meter}.csv" }

// Ledgers have their own folder, so that adding up a month's folder counts each reading once.
fn ledger_name(key: MeterMonth) -> Text { "ledgers/{monthly_name(key)}" }

fn read_if_present(folder: io.Folder, name: Str) -> List<u8>? {
  folder.read(name) catch io.Error { reason: :missing, .. } { return none }
}

fn damaged(folder: io.Folder, name: Str, problem: Str) -> Damaged {
  Damaged { path: folder.name_of(name), problem }
}

fn read_ledger(folder: io.Folder, key: MeterMonth) -> List<resolution.Entry> {
  name = ledger_name(key)
  contents = read_if_present(folder, name) else return []
  ledger.parse(contents) catch e { fail damaged(folder, name, e.text()) }
}

fn read_monthly(folder: io.Folder, key: MeterMonth) -> List<Row> {
  name = monthly_name(key)
  contents = read_if_present(folder, name) else return []
  readings.parse_rows(name, contents) catch e { fail damaged(folder, name, e.text()) }
}

// Returns the rows that earlier runs recorded. Their originals may be gone, so this fails if the
// files show any sign that replacing them would lose something.
pub fn recorded_rows(folder: io.Folder, key: MeterMonth) -> List<Row> {
  entries = read_ledger(folder, key)
  rows = entries.map(entry => entry.row)

  // On a disk that ignores case, this is what keeps the meters A1 and a1 from sharing a file.
  if rows.any(row => row.reading.meter_month() != key) {
    fail damaged(folder, ledger_name(key), "it has rows of another meter or month")
  }

  has_right_fates = (resolution.resolve(rows) == entries) catch _ { false }
  if not has_right_fates {
    fail damaged(folder, ledger_name(key), "its fates don't follow from its rows")
  }

  // The monthly file may be behind its ledger, after a crash, but never ahead of it.
  recorded = Set.of(rows.map(row => row.reading))
  if read_monthly(folder, key).first_where(row => not recorded.has(row.reading)) is some(row) {
    fail damaged(folder, monthly_name(key), "line {row.line}: the ledger doesn't have this reading")
  }

  rows
}
