// The folder of monthly files. Each has a ledger, from which it can be made again.
import io
import time { YearMonth }
import ./ledger
import ./readings { Malformed, Meter, MeterMonth, Row, belongs_to }
import ./resolution { Entry }

// A file that isn't as this program writes it.
pub data Damaged { path: Text, problem: Text }

pub Damaged is Shown {
  fn text(self) -> Text { "{@path}: {@problem}" }
}

// Words the failure to read or save a month, which is passed as `() => fail failure`.
pub fn failure_text(raise: fn() -> Text fails Damaged | io.Error) -> Text {
  raise() catch failure {
    match failure {
      Damaged(e) => e.text()
      io.Error(e) => e.unquoted()
    }
  }
}

const misread = "it didn't read back as it was written"
const unfaithful_replacement = "its replacement wouldn't read back"

pub fn monthly_name(key: MeterMonth) -> Text { "{key.month}/{key.meter}.csv" }

// Ledgers have their own folder, so that adding up a month's folder counts each reading once.
const ledgers_folder = "ledgers"

fn ledger_name(key: MeterMonth) -> Text { "{ledgers_folder}/{monthly_name(key)}" }

// The reverse of `monthly_name`.
fn parse_monthly_name(name: Str) -> MeterMonth? {
  (month, file_name) = name.cut('/')
  meter = try Meter.of(try (try file_name).strip_suffix(".csv"))
  MeterMonth { month: try YearMonth.parse(month), meter }
}

// This is ample for a ledger's header, however it's quoted.
const max_header_bytes = 4096

fn starts_like_ledger(folder: io.Folder, name: Str) -> Bool {
  file = folder.open(name)
  var reader = file.reader(max_bytes: max_header_bytes)
  reader.read_line() is some(line) and ledger.is_header(line)
}

// Returns the name of a ledger that shows this folder to be an archive. What can't be read might be
// one, so if there's no other, this fails.
pub fn find_ledger(folder: io.Folder) -> Text? {
  if folder.stat(ledgers_folder)?.kind is not some(:folder) { return none }

  var failures = List<io.Error>()
  entries = folder.walk(
    ledgers_folder,
    enter: name => YearMonth.parse(name) is not none,
    on_failure: (_, e) => failures.push(e),
  )

  for entry in entries {
    if entry.stat.kind is not :file { continue }
    name = ledger_name(parse_monthly_name(entry.name) else continue)
    is_ledger = starts_like_ledger(folder, name) catch e {
      failures.push(e)
      continue
    }

    if is_ledger { return name }
  }

  if failures.first() is some(e) { fail e }
  none
}

// Returns the meters that have a monthly file or a ledger for this month, going by the names alone.
pub fn meters_in(folder: io.Folder, month: YearMonth) -> Set<Meter> {
  var meters = Set<Meter>()
  for parent in ["{month}", "{ledgers_folder}/{month}"] {
    names = folder.list_names(parent) catch io.Error { reason: :missing, .. } { continue }
    meters.extend(names.filter_map(name => parse_monthly_name("{month}/{name}")?.meter))
  }

  meters
}

fn read_if_present(folder: io.Folder, name: Str) -> List<u8>? {
  claim before io.Folder.read(source, path, _) { source.name == folder.name and path == name }
  claim if succeeds {
    match result {
      some(contents) => io.Folder.read returned contents
      none => io.Folder.read failed io.Error { reason: :missing, .. }
    }
  }

  folder.read(name) catch io.Error { reason: :missing, .. } { return none }
}

fn damaged(folder: io.Folder, name: Str, problem: Str) -> Damaged {
  Damaged { path: folder.name_of(name), problem }
}

fn read_ledger(folder: io.Folder, key: MeterMonth) -> List<Entry> {
  claim if succeeds {
    any read_if_present(source, path) returned found {
      source.name == folder.name and path == ledger_name(key) and match found {
        some(contents) => ledger.parse(contents) returns entries and entries == result
        none => result.is_empty()
      }
    }
  }

  name = ledger_name(key)
  contents = read_if_present(folder, name) else return []
  ledger.parse(contents) catch e { fail damaged(folder, name, e.text()) }
}

fn read_monthly(folder: io.Folder, key: MeterMonth) -> List<Row> {
  claim if succeeds {
    any read_if_present(source, path) returned found {
      source.name == folder.name and path == monthly_name(key) and match found {
        some(contents) => readings.parse_rows(path, contents) returns rows and rows == result
        none => result.is_empty()
      }
    }
  }

  name = monthly_name(key)
  contents = read_if_present(folder, name) else return []
  readings.parse_rows(name, contents) catch e { fail damaged(folder, name, e.text()) }
}

// A month's ledger and monthly file. One that's missing is empty.
pub data Recorded { entries: List<Entry>, monthly: List<Row> }

// Returns what earlier runs recorded. The originals may be gone, so this fails if the files show
// any sign that replacing them would lose something.
pub fn read_month(folder: io.Folder, key: MeterMonth) -> Recorded {
  claim if succeeds {
    readings.all_belong_to(resolution.rows_in(result.entries), key)
      and resolution.counts_nothing_twice(result.entries)
  }

  claim if succeeds {
    last read_ledger(source, month) returned entries
      and source.name == folder.name
      and month == key
      and result.entries == entries
  }

  // A monthly file can be replaced without losing a reading, since its ledger has them all.
  claim if succeeds {
    last read_monthly(source, month) returned monthly
      and source.name == folder.name
      and month == key
      and result.monthly == monthly
      and every ours in monthly {
        any entry in result.entries { entry.row.reading == ours.reading }
      }
  }

  entries = read_ledger(folder, key)
  rows = resolution.rows_in(entries)

  // On a disk that ignores case, this is what keeps the meters A1 and a1 from sharing a file.
  if rows.any(row => row.reading.meter_month() != key) {
    fail damaged(folder, ledger_name(key), "it has rows of another meter or month")
  }

  has_right_fates = (resolution.resolve(rows) == entries) catch _ { false }
  if not has_right_fates {
    fail damaged(folder, ledger_name(key), "its fates don't follow from its rows")
  }

  // The monthly file may be behind its ledger, after a crash, but never ahead of it.
  recorded = Set.of(rows.map(row => row.reading))
  monthly = read_monthly(folder, key)
  if monthly.first_where(row => not recorded.has(row.reading)) is some(row) {
    fail damaged(folder, monthly_name(key), "line {row.line}: the ledger doesn't have this reading")
  }

  Recorded { entries, monthly }
}

// The monthly file has each kept reading once, in order of time, and nothing else.
pub spec fn agrees_with_ledger(recorded: Recorded) -> Bool {
  monthly = recorded.monthly.map(row => row.reading)
  is_permutation(
    monthly,
    recorded.entries.filter(entry => entry.fate is :kept).map(entry => entry.row.reading),
  ) and every at in 1..monthly.size { monthly[at - 1].start <= monthly[at].start }
}

// The bills come from the monthly file, so this also fails if a ledger is there and that file is
// missing or behind it, which a run would mend.
pub fn read_month_for_billing(folder: io.Folder, key: MeterMonth) -> Recorded {
  claim if succeeds {
    last read_month(source, month) returned recorded
      and source.name == folder.name
      and month == key
      and recorded == result
  }

  claim if succeeds { agrees_with_ledger(result) }

  recorded = read_month(folder, key)
  if recorded.monthly.is_empty() and folder.exists(ledger_name(key)) {
    fail damaged(folder, monthly_name(key), "it's missing, though the month has a ledger")
  }

  kept = resolution.kept_readings(recorded.entries).sorted_by(reading => reading.start)
  if recorded.monthly.map(row => row.reading) != kept {
    fail damaged(folder, monthly_name(key), "it doesn't have just the kept readings, in order")
  }

  recorded
}

// Replaces a file durably. The old one stays until a draft of the new one has been read back.
fn save(folder: io.Folder, name: Str, contents: [u8]) {
  claim before io.Folder.rename(within, draft, replaced, durable, _) {
    within.name == folder.name
      and replaced == name
      and durable
      and last io.Folder.read(_, checked, _) returned reread
      and checked == draft
      and reread == contents
  }

  claim before io.Folder.remove(_, removed, _) { removed.ends_with(".draft") }
  claim before io.Folder.stage(_, _, _, draft, _, _, _) { draft.ends_with(".draft") }
  claim never uses files except [
    files.read,
    io.Folder.make_folders,
    io.Folder.sync,
    io.Folder.remove,
    io.Folder.stage,
    io.Folder.rename,
  ]

  (parent, some(file_name)) = name.cut_last('/') else panic("every file is in a month's folder")
  folder.make_folders(parent)
  if read_if_present(folder, name) is some(saved) and saved == contents {
    // The run that wrote it may have been killed before its name was durable.
    folder.sync(parent)
    return
  }

  draft = "{parent}/.{file_name}.draft"
  folder.remove(draft, durable: false)
  folder.stage(name, contents, at: draft)
  if folder.read(draft) != contents { fail damaged(folder, draft, misread) }
  folder.rename(draft, name)
}

// Writes a month's two files, and returns the rows that the ledger has when it's read again.
fn save_and_reread(folder: io.Folder, key: MeterMonth, entries: [Entry]) -> Set<Row> {
  proved require every entry in entries { belongs_to(entry.row.reading, key) }

  // Only this month's two files are replaced, and each by what the entries call for.
  claim before save(within, name, contents) {
    within.name == folder.name
      and if save never called {
        name == ledger_name(key) and ledger.parse(contents) returns parsed and parsed == entries
      } else {
        save returned _
          and name == monthly_name(key)
          and contents == readings.encode(resolution.kept_readings(entries)).bytes
      }
  }

  claim before read_ledger(_, _) { save.calls.size == 2 and save never failed }
  claim before read_monthly(_, _) { save.calls.size == 2 }
  claim if succeeds {
    any read_ledger(source, month) returned reread {
      source.name == folder.name and month == key and reread == entries
    }
  }

  claim if succeeds {
    any read_monthly(source, month) returned reread {
      source.name == folder.name
        and month == key
        and reread.map(row => row.reading) == resolution.kept_readings(entries)
    }
  }

  claim if succeeds {
    every row: Row { result.has(row) == entries.any(entry => entry.row == row) }
  }

  // Reading the new ledger back comes too late to save the rows that only the old one has.
  ledger_text = ledger.encode(entries)
  is_faithful = (ledger.parse(ledger_text) == entries) catch _ { false }
  if not is_faithful {
    fail damaged(folder, ledger_name(key), unfaithful_replacement)
  }

  // The ledger goes first, since `read_month` refuses a monthly file that's ahead of it.
  kept = resolution.kept_readings(entries)
  save(folder, ledger_name(key), ledger_text)
  save(folder, monthly_name(key), readings.encode(kept))

  reread = read_ledger(folder, key)
  if reread != entries { fail damaged(folder, ledger_name(key), misread) }
  if read_monthly(folder, key).map(row => row.reading) != kept {
    fail damaged(folder, monthly_name(key), misread)
  }

  Set.of(reread.map(entry => entry.row))
}

// The inbox's rows that this run has read back from the archive. Only `store` can add one.
pub type Accounted { pub readonly rows: Set<Row> }
  claim every method {
    every row in @rows {
      (old @rows).has(row) or any save_and_reread(_, _, _) returned reread { reread.has(row) }
    }
  }

pub fn Accounted.new() -> Accounted {
  claim result.rows.is_empty()

  Accounted { rows: Set() }
}

// Saves a month, and accounts for the rows of `delivered` that were then read back.
pub fn Accounted.store(
  edit self,
  folder: io.Folder,
  key: MeterMonth,
  entries: [Entry],
  delivered: [Row],
) {
  proved require every entry in entries { belongs_to(entry.row.reading, key) }

  reread = save_and_reread(folder, key, entries)
  @rows.extend(delivered.filter(row => reread.has(row)))
}
