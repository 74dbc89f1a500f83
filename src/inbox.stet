// The folder that the roofs deliver to.
import io
import ./archive { Accounted }
import ./readings { MeterMonth, Row }

// An original has this after its name while it's being cleared, more than once if that name is
// taken. If a crash leaves it so, it's still a delivery, and its rows still go by the old name.
const set_aside_suffix = ".clearing"

// A delivery, and the months that its rows belong to.
pub data Original { name: Text, months: List<MeterMonth> }

pub data Contents {
  originals: List<Original> = [],
  rows: Map<MeterMonth, List<Row>> = Map(),
  problems: List<Text> = [],  // a message for each file or folder that couldn't be read
  other_files: Int = 0,
}

// Uploaders such as rsync keep their unfinished files under hidden names.
fn is_hidden(name: Str) -> Bool { name.starts_with(".") or name.contains("/.") }

fn source_name(name: Str) -> Str {
  var source = name
  while source.strip_suffix(set_aside_suffix) is some(rest) { source = rest }
  source
}

fn is_delivery(entry: io.Entry) -> Bool {
  entry.stat.kind is :file
    and not is_hidden(entry.name)
    and source_name(entry.name).lower_ascii().ends_with(".csv")
}

fn read_rows(folder: io.Folder, name: Str) -> List<Row> {
  claim if succeeds {
    any io.Folder.read(source, path, _) returned contents {
      source.name == folder.name
        and path == name
        and readings.parse_rows(source_name(name), contents) returns rows
        and rows == result
    }
  }

  readings.parse_rows(source_name(name), folder.read(name))
}

spec fn is_sorted_into_months(rows: Map<MeterMonth, List<Row>>) -> Bool {
  every key, month in rows { readings.all_belong_to(month, key) }
}

spec fn has_row(rows: Map<MeterMonth, List<Row>>, row: Row) -> Bool {
  rows.get(row.reading.meter_month()) is some(month) and month.has(row)
}

// Splits a delivery's rows among their months.
fn Contents.add(edit self, name: Str, take rows: List<Row>) {
  claim if is_sorted_into_months(old @rows) { is_sorted_into_months(@rows) }
  claim every row: Row {
    has_row(@rows, row) == (has_row(old @rows, row) or (old rows).has(row))
  }

  var months = Set<MeterMonth>()
  for row in take rows {
    key = row.reading.meter_month()
    months.add(key)
    @rows.get_or_insert(key, []).push(row)
  }

  @originals.push(Original { name, months: months.keys().sorted() })
}

// Reads every delivery in the folder and below it. One that can't be read gives no rows at all.
pub fn scan(folder: io.Folder) -> Contents {
  claim if succeeds { is_sorted_into_months(result.rows) }

  // The months have the rows of the deliveries that were read whole, and no others.
  claim if succeeds {
    every row: Row {
      has_row(result.rows, row) == any read_rows(_, _) returned rows { rows.has(row) }
    }
  }

  var contents = Contents {}
  entries = folder.walk(
    enter: name => not is_hidden(name),
    on_failure: (_, e) => contents.problems.push(e.unquoted()),
  )

  for entry in entries {
    if not is_delivery(entry) {
      if entry.stat.kind is not :folder { contents.other_files += 1 }
      continue
    }

    rows = read_rows(folder, entry.name) catch failure {
      contents.problems.push(match failure {
        readings.Malformed(e) => "{folder.name_of(entry.name)}: {e}"
        io.Error(e) => e.unquoted()
      })

      continue
    }

    contents.add(entry.name, rows)
  }

  contents
}

// Returns whether the file was removed. This goes by what the file holds now, and not by the scan.
fn remove_if_accounted(folder: io.Folder, name: Str, accounted: Accounted) -> Bool {
  claim before io.Folder.remove(within, removed, _) {
    last read_rows(source, checked) returned rows
      and source.name == within.name
      and checked == removed
      and every row in rows { accounted.rows.has(row) }
  }

  claim before io.Folder.remove(_, removed, _) { removed == name }
  claim never uses files except [files.read, io.Folder.remove]

  if folder.is_open_for_writing(name) == true { return false }
  rows = read_rows(folder, name) catch readings.Malformed(_) { return false }
  if not rows.all(row => accounted.rows.has(row)) { return false }
  folder.remove(name, durable: false)
  true
}

// A name that's too near the disk's limit for its file to be set aside.
pub data NameTooLong {}

pub NameTooLong is Shown {
  fn text(self) -> Text { "its name is too long to add {set_aside_suffix} to" }
}

// Returns the name that an original has while it's being cleared. One that an earlier run set aside
// may still be waiting for its month, and mustn't hold this one up.
pub fn set_aside_name(folder: io.Folder, name: Str) -> Text {
  if name.ends_with(set_aside_suffix) { return name }
  var set_aside = Text(name)
  loop {
    set_aside.add(set_aside_suffix)
    is_taken = folder.exists(set_aside) catch io.Error { reason: :invalid, .. } {
      fail NameTooLong {}
    }

    if not is_taken { return set_aside }
  }
}

// Returns the file's new name. Only the run that has the inbox's lock makes such names, so one
// that's free stays free.
fn move_aside(folder: io.Folder, name: Str) -> Text {
  claim before io.Folder.rename(within, _, to, _, into) {
    last io.Folder.exists(source, checked) returned false
      and source.name == within.name
      and checked == to
      and into is none
  }

  claim never uses files except [files.read, io.Folder.rename]

  set_aside = set_aside_name(folder, name)
  if set_aside != name { folder.rename(name, set_aside, durable: false) }
  set_aside
}

fn put_back(folder: io.Folder, set_aside: Str, name: Str) {
  claim never uses files except [io.Folder.rename_new]

  if set_aside == name { return }

  // If a new delivery has taken the name, the next run finds this one where it is.
  folder.rename_new(set_aside, name, durable: false) catch io.Error { reason: :exists, .. } {}
}

// Removes an original if every row in it is accounted for, and returns whether it did. The file is
// renamed before it's checked, so that a roof which delivers under the same name between the check
// and the removal can't lose the new file.
pub fn clear(folder: io.Folder, name: Str, accounted: Accounted) -> Bool {
  set_aside = move_aside(folder, name)
  was_removed = remove_if_accounted(folder, set_aside, accounted)
  if not was_removed { put_back(folder, set_aside, name) }
  was_removed
}

// Makes the removals durable, which is far quicker for all of them at once.
pub fn sync_folders_of(folder: io.Folder, originals: [Original]) {
  var parents = Set<Text>()
  for original in originals {
    parents.add(if original.name.cut_last('/') is (parent, some(_)) { parent } else { "" })
  }

  folder.sync_all(parents.keys())
}
