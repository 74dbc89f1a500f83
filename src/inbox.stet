// Reads the folder that the roofs deliver to.
import io
import ./readings { Choice, MeterMonth, Row }

// An original has this after its name while it's being cleared, more than once if that name is
// taken. If a crash leaves it so, it's still a delivery, and its rows still go by the old name.
pub const set_aside_suffix = ".clearing"

const max_delivery_bytes = 250_000_000

// A delivery as it was found, and the chosen meters' months that its rows belong to.
pub data Original { name: Text, modified: Moment, months: List<MeterMonth>, has_other_meter: Bool }

// `problems` is a set, since both of a scan's looks may meet the same one.
pub data Contents {
  originals: List<Original> = [],
  rows: Map<MeterMonth, List<Row>> = Map(),
  problems: Set<Text> = Set(),  // a message for each link, and what couldn't be read
  other_files: Int = 0,
}

// Uploaders such as rsync keep their unfinished files under hidden names.
fn is_hidden(name: Str) -> Bool { name.starts_with(".") or name.contains("/.") }

fn source_name(name: Str) -> Str {
  var source = name
  while source.strip_suffix(set_aside_suffix) is some(rest) { source = rest }
  source
}

fn is_delivery(entry: io.Entry) -> Bool {
  entry.stat.kind is :file
    and not is_hidden(entry.name)
    and source_name(entry.name).lower_ascii().ends_with(".csv")
}

// `name` is the file's name in the inbox.
pub fn read_rows(file: io.File, name: Str) -> List<Row> {
  claim if succeeds {
    any io.File.read_all(source, _) returned contents {
      source.name == file.name
        and readings.parse_rows(source_name(name), contents) returns rows
        and rows == result
    }
  }

  readings.parse_rows(source_name(name), file.read_all(max_delivery_bytes))
}

pub spec fn is_sorted_into_months(rows: Map<MeterMonth, List<Row>>) -> Bool {
  every key, month in rows { readings.all_belong_to(month, key) }
}

spec fn has_row(rows: Map<MeterMonth, List<Row>>, row: Row) -> Bool {
  rows.get(row.reading.meter_month()) is some(month) and month.has(row)
}

// Splits the chosen meters' rows among their months. A delivery that has none is passed over.
fn Contents.add(edit self, file: io.Entry, take rows: List<Row>, chosen: Choice) {
  claim if is_sorted_into_months(old @rows) { is_sorted_into_months(@rows) }
  claim every key, _ in @rows { (old @rows).has(key) or chosen.has(key.meter) }
  claim every row: Row {
    has_row(@rows, row)
      == (has_row(old @rows, row) or (chosen.has(row.reading.meter) and (old rows).has(row)))
  }

  var months = Set<MeterMonth>(), has_other_meter = false
  for row in take rows {
    key = row.reading.meter_month()
    if chosen.has(key.meter) {
      months.add(key)
      @rows.get_or_insert(key, []).push(row)
    } else {
      has_other_meter = true
    }
  }

  if months.is_empty() { return }

  @originals.push(Original {
    name: file.name,
    modified: file.stat.modified.moment(),
    months: months.keys().sorted(),
    has_other_meter,
  })
}

spec fn met_no_visible_link() -> Bool {
  every io.Folder.walk returned entries {
    every entry in entries {
      if entry.stat.kind is :link { entry.name.starts_with(".") or entry.name.contains("/.") }
    }
  }
}

// Returns the deliveries in the folder and below it, and notes what else is there now.
fn Contents.list_deliveries(edit self, folder: io.Folder) -> List<io.Entry> {
  claim identical(@rows, old @rows)
  claim if succeeds and @problems.is_empty() {
    (old @problems).is_empty() and met_no_visible_link()
  }

  var entries = folder.walk(enter: name => not is_hidden(name), on_failure: (_, e) => {
    invariant @problems.size >= (old @problems).size

    @problems.add(e.unquoted())
  })

  // Each listing counts the other files afresh, or they'd count twice. The problems are kept, since
  // a later look doesn't read a bad delivery again, and may miss a link that's being moved.
  @other_files = 0
  for entry in entries {
    if entry.stat.kind is :link and not is_hidden(entry.name) {
      @problems.add("{folder.name_of(entry.name)}: it's a link, which isn't followed")
    } else if entry.stat.kind is not :folder and not is_delivery(entry) {
      @other_files += 1
    }
  }

  entries.retain(entry => is_delivery(entry))
  entries
}

// A file keeps this when it's moved or renamed.
data FileId { device: Int, inode: Int }

fn id_of(stat: io.Stat) -> FileId { FileId { device: stat.device, inode: stat.inode } }

// An original whose name one of these files has taken can't be cleared, though its rows count.
fn Contents.forget_replaced_originals(edit self, unopened: [io.Entry]) {
  names = Set.of(unopened.map(entry => entry.name[..]))
  @originals.retain(original => not names.has(original.name))
}

// Reads a listed delivery, and adds its file to `opened`. Returns no rows if a file that was opened
// earlier has been moved over it since the listing, or that file's rows would count twice.
fn read_delivery(folder: io.Folder, entry: io.Entry, edit opened: Set<FileId>) -> List<Row> {
  file = folder.open(entry.name)
  id = id_of(file.stat())

  // `opened.has(id)` alone is also true of a hard link, and each of a file's names is a delivery.
  was_replaced = id != id_of(entry.stat)
  if was_replaced and opened.has(id) { return [] }
  opened.add(id)
  read_rows(file, entry.name)
}

// Words the failure of a delivery's read, which is passed as `() => fail failure`.
fn failure_text(path: Str, raise: fn() -> Text fails readings.Malformed | io.Error) -> Text {
  raise() catch failure {
    match failure {
      readings.Malformed(e) => "{path}: {e}"
      io.Error(e) if e.reason is :too_large =>
        "{path}: a delivery can't have more than {max_delivery_bytes.with_commas()} bytes"
      io.Error(e) => e.unquoted()
    }
  }
}

fn was_written_since(file: io.Entry, start: Moment) -> Bool {
  start < file.stat.modified.moment() <= Clock.now()
}

// Reads every delivery in the folder and below it. One that can't be read gives no rows at all.
//
// A walk can miss a file that's being moved. So the inbox is looked through twice, the second time
// for the files that the first didn't open. One that moves only once stays put for one whole look.
pub fn scan(folder: io.Folder, chosen: Choice) -> Contents {
  claim if succeeds { is_sorted_into_months(result.rows) }
  claim if succeeds {
    every key, _ in result.rows { chosen.has(key.meter) }
  }

  // The months have the chosen meters' rows from the deliveries that were read whole, and no
  // others.
  claim if succeeds {
    every row: Row {
      has_row(result.rows, row)
        == (chosen.has(row.reading.meter) and any read_rows(_, _) returned rows { rows.has(row) })
    }
  }

  // There may be a correction behind any link, so only one with a hidden name goes unreported.
  claim if succeeds and result.problems.is_empty() { met_no_visible_link() }

  started = Clock.now()
  var contents = Contents {}, opened = Set<FileId>()
  for entry in contents.list_deliveries(folder) {
    contents.add(entry, read_delivery(folder, entry, edit opened), chosen) catch failure {
      contents.problems.add(failure_text(folder.name_of(entry.name), () => fail failure))
    }
  }

  var unopened = contents.list_deliveries(folder)
  unopened.retain(entry => not opened.has(id_of(entry.stat)))
  contents.forget_replaced_originals(unopened)
  for entry in unopened {
    contents.add(entry, read_delivery(folder, entry, edit opened), chosen) catch failure {
      // An upload that began during the run may not be whole yet, and is left for the next.
      if failure is readings.Malformed(_) and was_written_since(entry, started) { continue }
      contents.problems.add(failure_text(folder.name_of(entry.name), () => fail failure))
    }
  }

  contents
}
