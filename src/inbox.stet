// The folder that the roofs deliver to.
import io
import ./archive { Accounted }
import ./readings { Choice, MeterMonth, Row }

// An original has this after its name while it's being cleared, more than once if that name is
// taken. If a crash leaves it so, it's still a delivery, and its rows still go by the old name.
const set_aside_suffix = ".clearing"

const max_delivery_bytes = 250_000_000

// Where the system can't say whether a file is open, an upload is over once it's this long idle.
const upload_pause = 30m

// A delivery as it was found, and the chosen meters' months that its rows belong to.
pub data Original { name: Text, modified: Moment, months: List<MeterMonth>, has_other_meter: Bool }

pub data Contents {
  originals: List<Original> = [],
  rows: Map<MeterMonth, List<Row>> = Map(),
  problems: List<Text> = [],  // a message for each link, and what couldn't be read
  other_files: Int = 0,
}

// Uploaders such as rsync keep their unfinished files under hidden names.
fn is_hidden(name: Str) -> Bool { name.starts_with(".") or name.contains("/.") }

fn source_name(name: Str) -> Str {
  var source = name
  while source.strip_suffix(set_aside_suffix) is some(rest) { source = rest }
  source
}

fn is_delivery(entry: io.Entry) -> Bool {
  entry.stat.kind is :file
    and not is_hidden(entry.name)
    and source_name(entry.name).lower_ascii().ends_with(".csv")
}

// `name` is the file's name in the inbox.
fn read_rows(file: io.File, name: Str) -> List<Row> {
  claim if succeeds {
    any io.File.read_all(source, _) returned contents {
      source.name == file.name
        and readings.parse_rows(source_name(name), contents) returns rows
        and rows == result
    }
  }

  readings.parse_rows(source_name(name), file.read_all(max_delivery_bytes))
}

pub spec fn is_sorted_into_months(rows: Map<MeterMonth, List<Row>>) -> Bool {
  every key, month in rows { readings.all_belong_to(month, key) }
}

spec fn has_row(rows: Map<MeterMonth, List<Row>>, row: Row) -> Bool {
  rows.get(row.reading.meter_month()) is some(month) and month.has(row)
}

// Splits the chosen meters' rows among their months. A delivery that has none is passed over.
fn Contents.add(edit self, file: io.Entry, take rows: List<Row>, chosen: Choice) {
  claim if is_sorted_into_months(old @rows) { is_sorted_into_months(@rows) }
  claim every key, _ in @rows { (old @rows).has(key) or chosen.has(key.meter) }
  claim every row: Row {
    has_row(@rows, row)
      == (has_row(old @rows, row) or (chosen.has(row.reading.meter) and (old rows).has(row)))
  }

  var months = Set<MeterMonth>(), has_other_meter = false
  for row in take rows {
    key = row.reading.meter_month()
    if chosen.has(key.meter) {
      months.add(key)
      @rows.get_or_insert(key, []).push(row)
    } else {
      has_other_meter = true
    }
  }

  if months.is_empty() { return }

  @originals.push(Original {
    name: file.name,
    modified: file.stat.modified.moment(),
    months: months.keys().sorted(),
    has_other_meter,
  })
}

spec fn met_no_visible_link() -> Bool {
  every io.Folder.walk returned entries {
    every entry in entries {
      if entry.stat.kind is :link { entry.name.starts_with(".") or entry.name.contains("/.") }
    }
  }
}

// Returns the deliveries in the folder and below it, and notes what else is there now.
fn Contents.list_deliveries(edit self, folder: io.Folder) -> List<io.Entry> {
  claim identical(@rows, old @rows)
  claim if succeeds and @problems.is_empty() {
    (old @problems).is_empty() and met_no_visible_link()
  }

  var entries = folder.walk(
    enter: name => not is_hidden(name),
    on_failure: (_, e) => @problems.push(e.unquoted()),
  )

  @other_files = 0
  for entry in entries {
    if entry.stat.kind is :link and not is_hidden(entry.name) {
      @problems.push("{folder.name_of(entry.name)}: it's a link, which isn't followed")
    } else if entry.stat.kind is not :folder and not is_delivery(entry) {
      @other_files += 1
    }
  }

  entries.retain(entry => is_delivery(entry))
  entries
}

// A file keeps this when it's moved or renamed.
data FileId { device: Int, inode: Int }

fn id_of(stat: io.Stat) -> FileId { FileId { device: stat.device, inode: stat.inode } }

fn was_written_since(file: io.Entry, start: Moment) -> Bool {
  start < file.stat.modified.moment() <= Clock.now()
}

// Reads every delivery in the folder and below it. One that can't be read gives no rows at all.
//
// A walk can miss a file that's being moved. So the inbox is looked through twice, the second time
// for the files that the first didn't open. One that moves only once stays put for one whole look.
pub fn scan(folder: io.Folder, chosen: Choice) -> Contents {
  claim if succeeds { is_sorted_into_months(result.rows) }
  claim if succeeds {
    every key, _ in result.rows { chosen.has(key.meter) }
  }

  // The months have the chosen meters' rows from the deliveries that were read whole, and no
  // others.
  claim if succeeds {
    every row: Row {
      has_row(result.rows, row)
        == (chosen.has(row.reading.meter) and any read_rows(_, _) returned rows { rows.has(row) })
    }
  }

  // There may be a correction behind any link, so only one with a hidden name goes unreported.
  claim if succeeds and result.problems.is_empty() { met_no_visible_link() }

  started = Clock.now()
  var contents = Contents {}, opened = Set<FileId>()
  for is_second_look in [false, true] {
    invariant if contents.problems.is_empty() { met_no_visible_link() }

    var entries = contents.list_deliveries(folder)
    if is_second_look {
      entries.retain(entry => not opened.has(id_of(entry.stat)))

      // An original whose name another file has taken can't be cleared, though its rows count.
      names = Set.of(entries.map(entry => entry.name[..]))
      contents.originals.retain(original => not names.has(original.name))
    }

    for entry in entries {
      invariant if contents.problems.is_empty() { met_no_visible_link() }

      rows = {
        file = folder.open(entry.name)
        id = id_of(file.stat())

        // A file that has been read may have been moved over the one that was listed.
        if id != id_of(entry.stat) and opened.has(id) { continue }
        opened.add(id)
        read_rows(file, entry.name)
      } catch failure {
        contents.problems.push(match failure {
          // An upload that began during the run may not be whole yet, and is left for the next.
          readings.Malformed(_) if is_second_look and was_written_since(entry, started) => continue
          readings.Malformed(e) => "{folder.name_of(entry.name)}: {e}"
          io.Error(e) if e.reason is :too_large => "{folder.name_of(entry.name)}: "
            + "a delivery can't have more than {max_delivery_bytes.with_commas()} bytes"
          io.Error(e) => e.unquoted()
        })

        continue
      }

      contents.add(entry, rows, chosen)
    }
  }

  contents.problems = Set.of(contents.problems).keys()  // Both looks may have met the same one.
  contents
}

// What becomes of an original whose months have closed. `changed` includes one that's seen to be
// open for writing.
pub type Clearance = removed | may_be_uploading | changed

// A network disk's clock may be ahead of ours.
fn is_recent(modified: Moment) -> Bool { (Clock.now() - modified).abs() < upload_pause }

// This goes by what the file holds now, and not by the scan.
fn remove_if_accounted(folder: io.Folder, name: Str, accounted: Accounted) -> Clearance {
  claim before io.Folder.remove(within, removed, _) {
    last read_rows(source, checked) returned rows
      and source.name == within.name_of(removed)
      and checked == removed
      and every row in rows { accounted.rows.has(row) }
  }

  claim before io.Folder.remove(_, removed, _) { removed == name }
  claim never uses files except [files.read, io.Folder.remove]

  is_open = folder.is_open_for_writing(name)
  if is_open == true { return :changed }
  rows = read_rows(folder.open(name), name) catch failure {
    match failure {
      readings.Malformed(_) => return :changed
      io.Error(e) => if e.reason is :too_large { return :changed } else { fail e }
    }
  }

  if not rows.all(row => accounted.rows.has(row)) { return :changed }

  // This comes after the read, so that it notices a row that was written during it.
  if is_open is none and folder.stat(name) is some(stat) and is_recent(stat.modified.moment()) {
    return :may_be_uploading
  }

  folder.remove(name, durable: false)
  :removed
}

// A name that's too near the disk's limit for its file to be set aside.
pub data NameTooLong {}

pub NameTooLong is Shown {
  fn text(self) -> Text { "its name is too long to add {set_aside_suffix} to" }
}

// Returns the name that an original has while it's being cleared. One that an earlier run set aside
// may still be waiting for its month, and mustn't hold this one up.
fn set_aside_name(folder: io.Folder, name: Str) -> Text {
  if name.ends_with(set_aside_suffix) { return name }
  var set_aside = Text(name)
  loop {
    set_aside.add(set_aside_suffix)
    is_taken = folder.exists(set_aside) catch io.Error { reason: :invalid, .. } {
      fail NameTooLong {}
    }

    if not is_taken { return set_aside }
  }
}

// Returns the file's new name. Only the run that has the inbox's lock makes such names, so one
// that's free stays free.
fn move_aside(folder: io.Folder, name: Str) -> Text {
  claim if succeeds { result.ends_with(set_aside_suffix) }
  claim before io.Folder.rename(within, _, to, _, into) {
    last io.Folder.exists(source, checked) returned false
      and source.name == within.name
      and checked == to
      and into is none
  }

  claim never uses files except [files.read, io.Folder.rename]

  set_aside = set_aside_name(folder, name)
  if set_aside != name { folder.rename(name, set_aside, durable: false) }
  set_aside
}

fn put_back(folder: io.Folder, set_aside: Str, name: Str) {
  claim never uses files except [io.Folder.rename_new]

  if set_aside == name { return }

  // If a new delivery has taken the name, the next run finds this one where it is.
  folder.rename_new(set_aside, name, durable: false) catch io.Error { reason: :exists, .. } {}
}

// Returns what `clear` is expected to do. An upload that's seen to be open now may be closed by
// then, so it's still expected to go.
pub fn foresee(folder: io.Folder, original: Original) -> Clearance {
  _ = set_aside_name(folder, original.name)
  if is_recent(original.modified) and folder.is_open_for_writing(original.name) is none {
    :may_be_uploading
  } else {
    :removed
  }
}

// Removes an original if its upload is over and every row in it is accounted for. The file is
// renamed before it's checked, so that a roof which delivers under the same name between the check
// and the removal can't lose the new file.
pub fn clear(folder: io.Folder, original: Original, accounted: Accounted) -> Clearance {
  // An upload isn't renamed if that can be helped, since its roof may open it by name again.
  if foresee(folder, original) is :may_be_uploading { return :may_be_uploading }

  set_aside = move_aside(folder, original.name)
  clearance = remove_if_accounted(folder, set_aside, accounted)
  if clearance is not :removed { put_back(folder, set_aside, original.name) }
  clearance
}

// Makes the removals durable, which is far quicker for all of them at once.
pub fn sync_folders_of(folder: io.Folder, originals: [Original]) {
  var parents = Set<Text>()
  for original in originals {
    parents.add(if original.name.cut_last('/') is (parent, some(_)) { parent } else { "" })
  }

  folder.sync_all(parents.keys())
}
