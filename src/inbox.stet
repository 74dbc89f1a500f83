// The folder that the roofs deliver to.
import io
import ./readings { MeterMonth, Row }

// A delivery, and the months that its rows belong to.
pub data Original { name: Text, months: List<MeterMonth> }

pub data Contents {
  originals: List<Original> = [],
  rows: Map<MeterMonth, List<Row>> = Map(),
  problems: List<Text> = [],  // a message for each file or folder that couldn't be read
  other_files: Int = 0,
}

// Uploaders such as rsync keep their unfinished files under hidden names.
fn is_hidden(name: Str) -> Bool { name.starts_with(".") or name.contains("/.") }

fn is_delivery(entry: io.Entry) -> Bool {
  entry.stat.kind is :file
    and not is_hidden(entry.name)
    and entry.name.lower_ascii().ends_with(".csv")
}

fn read_rows(folder: io.Folder, name: Str) -> List<Row> {
  readings.parse_rows(name, folder.read(name))
}

// Splits a delivery's rows among their months.
fn Contents.add(edit self, name: Str, take rows: List<Row>) {
  var months = Set<MeterMonth>()
  for row in take rows {
    key = row.reading.meter_month()
    months.add(key)
    @rows.get_or_insert(key, []).push(row)
  }

  @originals.push(Original { name, months: months.keys().sorted() })
}

// Reads every delivery in the folder and below it. One that can't be read gives no rows at all.
pub fn scan(folder: io.Folder) -> Contents {
  var contents = Contents {}
  entries = folder.walk(
    enter: name => not is_hidden(name),
    on_failure: (_, e) => contents.problems.push(e.unquoted()),
  )

  for entry in entries {
    if not is_delivery(entry) {
      if entry.stat.kind is not :folder { contents.other_files += 1 }
      continue
    }

    rows = read_rows(folder, entry.name) catch failure {
      contents.problems.push(match failure {
        readings.Malformed(e) => "{folder.name_of(entry.name)}: {e}"
        io.Error(e) => e.unquoted()
      })

      continue
    }

    contents.add(entry.name, rows)
  }

  contents
}
