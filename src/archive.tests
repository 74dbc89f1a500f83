import file_details
import system { FakeDisk }
import time { Date, YearMonth }
import ./calendar { HalfHour }
import ./helpers { header, ledger_header }

with Fs, Disk, FileInfo, FileControl = FakeDisk.new()

const key = MeterMonth { month: YearMonth { year: 2026, month: 11 }, meter: "a" }
const ledger_path = "archive/ledgers/2026-11/a.csv"
const monthly_path = "archive/2026-11/a.csv"

const ledger_text = ledger_header + """
  a,2026-11-01T00:00:00+09:00,1,5,superseded,1.csv,2
  a,2026-11-01T00:00:00+09:00,2,6,kept,2.csv,2

  """

const monthly_text = "{header}a,2026-11-01T00:00:00+09:00,2,6\n"

fn archive_with(ledger_contents: Str?, monthly_contents: Str?) -> io.Folder {
  if ledger_contents is some(text) { Fs.write_file(ledger_path, text) }
  if monthly_contents is some(text) { Fs.write_file(monthly_path, text) }
  io.Folder.open_or_create("archive")
}

fn complaint(folder: io.Folder) -> Text {
  _ = read_month(folder, key) catch e { return "{e}" }
  "accepted"
}

test "a month that was never closed has no rows" {
  expect read_month(archive_with(none, none), key) == Recorded { entries: [], monthly: [] }
}

test "the ledger counts, even if the monthly file is behind it or missing" {
  folder = archive_with(ledger_text, each(monthly_text, monthly_text.replace("2,6", "1,5"), none))
  expect read_month(folder, key).entries.map(entry => entry.row.source) == ["1.csv", "2.csv"]
}

test "a monthly file that was edited, or has lost its ledger, is damage" {
  folder = if each(true, false) {
    archive_with(ledger_text, monthly_text.replace("2,6", "2,60"))
  } else {
    archive_with(none, monthly_text)
  }

  expect complaint(folder) == "{monthly_path}: line 2: the ledger doesn't have this reading"
}

test "a ledger that was edited is damage" {
  (before, after, problem) = each(
    ("superseded", "kept", "its fates don't follow from its rows"),
    (",1,5,", ",2,5,", "its fates don't follow from its rows"),
    ("\na,", "\nA,", "it has rows of another meter or month"),
    ("2.csv,2\n", "2.csv,2", "line 3: the line has no ending, so the file may be cut off"),
  )

  folder = archive_with(ledger_text.replace(before, after), monthly_text)
  expect complaint(folder) == "{ledger_path}: {problem}"
}

test "a monthly file that's cut off is damage" {
  expect complaint(archive_with(ledger_text, monthly_text.trim_end()))
    == "{monthly_path}: line 2: the line has no ending, so the file may be cut off"
}

test "a ledger that can't be read isn't taken for an empty one" {
  folder = archive_with(ledger_text, none)
  Fs.denied = [ledger_path]
  expect read_month(folder, key) fails io.Error { reason: :denied, .. }
}

test "only rows that were read back are accounted for" {
  entries = ledger.parse(ledger_text)
  stranger = Row { ..entries[0].row, source: "3.csv" }
  var accounted = Accounted.new()
  accounted.store(archive_with(none, none), key, entries, [entries[1].row, stranger])
  expect accounted.rows.keys() == [entries[1].row]
  expect io.read_text(ledger_path) == ledger_text and io.read_text(monthly_path) == monthly_text
}

test "any meter that a delivery may name can have its month saved, and its ledger found" {
  meter = each("a", "Z", "0", "-", "_").repeat(each(1..=300))
  rows = readings.parse_rows("1.csv", monthly_text.replace("\na,", "\n{meter},")) catch _ { return }
  month = rows[0].reading.meter_month()
  var accounted = Accounted.new()
  accounted.store(archive_with(none, none), month, resolution.resolve(rows), rows)
  expect accounted.rows.keys() == rows
  expect find_ledger(archive_with(none, none)) == ledger_name(month)
}

test "a full disk leaves the old ledger, and accounts for nothing" {
  entries = ledger.parse(ledger_text)
  old_ledger = ledger.encode(resolution.resolve([entries[0].row]))
  folder = archive_with(old_ledger, none)
  Fs.free_bytes = 0
  var accounted = Accounted.new()
  expect accounted.store(folder, key, entries, [entries[1].row]) fails io.Error {
    reason: :full,
    ..,
  }

  expect accounted.rows.is_empty() and io.read_text(ledger_path) == old_ledger
}

test "a ledger isn't replaced by one that can't be read" {
  // No delivery can name this half hour, which is in the year -1 in UTC.
  var entries = ledger.parse(ledger_text)
  entries[0].row.reading.start = HalfHour { day: Date { year: 0, month: 1, day: 1 }, index: 0 }
  month = entries[0].row.reading.meter_month()
  path = "archive/{ledger_name(month)}"
  Fs.write_file(path, ledger_text)
  expect save_and_reread(archive_with(none, none), month, entries[..1]) fails Damaged { .. }
  expect Fs.files[path] == ledger_text.bytes
}

test "a draft that doesn't read back doesn't replace the old file" {
  folder = archive_with(ledger_text, none)
  Fs.read.answer_next(:ok(copy ledger_text.bytes))
  Fs.read.answer_next(:ok(copy "garbage".bytes))
  expect save(folder, ledger_name(key), "new") fails Damaged { .. }
  expect io.read_text(ledger_path) == ledger_text
}

test "a ledger is known by its first line, whatever became of the rest" {
  contents = each(
    concat([ledger_text]),
    concat([ledger_header.trim_end()]),
    concat([ledger_header, [0xff, '"']]),
    concat(["\u{feff}", ledger_text.replace("\n", "\r\n")]),
    concat([ledger_text.replace("meter", "\"meter\"")]),
  )

  Fs.write_file("archive/ledgers/2026-10/a.csv", monthly_text)
  Fs.write_file(ledger_path, contents)
  expect find_ledger(archive_with(none, none)) == "ledgers/2026-11/a.csv"
}

test "a file whose first line isn't a ledger's header isn't a ledger" {
  text = each(
    "",
    monthly_text,
    "{ledger_header.trim_end()},note\n",
    "note\n{ledger_text}",
    "\"{ledger_text}",
  )
  expect find_ledger(archive_with(text, none)) is none
}

test "a file that isn't named ledgers/YYYY-MM/METER.csv isn't a ledger" {
  name = each(
    "ledgers",
    "ledgers/a.csv",
    "ledgers/2026-11",
    "ledgers/2026-13/a.csv",
    "ledgers/2026-11/a.txt",
    "ledgers/2026-11/a b.csv",
    "ledgers/2026-11/.csv",
    "ledgers/2026-11/a.csv/a.csv",
    "old/ledgers/2026-11/a.csv",
    "2026-11/a.csv",
  )

  Fs.write_file("archive/{name}", ledger_text)
  expect find_ledger(archive_with(none, none)) is none
}

test "a link isn't taken for a ledger or its folder" {
  Fs.write_file("other/2026-11/a.csv", ledger_text)
  folder = archive_with(none, none)
  if each(true, false) {
    file_details.make_symlink("/here/other", "archive/ledgers")
  } else {
    folder.make_folders("ledgers/2026-11")
    file_details.make_symlink("/here/other/2026-11/a.csv", ledger_path)
  }

  expect io.read_text(ledger_path) == ledger_text and find_ledger(folder) is none
}

test "what can't be read might be a ledger, and doesn't hide another" {
  folder = archive_with(ledger_text, none)
  file_details.chmod(each("archive/ledgers/2026-11", "archive/ledgers/2026-11/a.csv"), 0)
  expect find_ledger(folder) fails io.Error { reason: :denied, .. }

  Fs.write_file("archive/ledgers/2026-12/a.csv", ledger_text)
  expect find_ledger(folder) == "ledgers/2026-12/a.csv"
}

test "a month's meters are those with either file, and other names are ignored" {
  expect meters_in(archive_with(none, none), key.month).is_empty()

  for name in ["a.csv", "b.csv", "notes.txt", ".c.csv.draft", "d.CSV", "e f.csv", "old/g.csv"] {
    Fs.write_file("archive/2026-11/{name}", "")
  }

  for name in ["2026-11/a.csv", "2026-11/h.csv", "2026-11/notes.txt", "2026-12/i.csv"] {
    Fs.write_file("archive/ledgers/{name}", "")
  }

  expect meters_in(archive_with(none, none), key.month).keys() == ["a", "b", "h"]
}

test "a folder that can't be listed isn't taken for an empty one" {
  folder = archive_with(ledger_text, monthly_text)
  path: Path = each("archive/2026-11", "archive/ledgers", "archive/ledgers/2026-11")
  match each("denied", "file", "link") {
    "denied" => file_details.chmod(path, 0)
    "file" => {
      io.remove_tree(path)
      io.save(path, "")
    }
    else => {
      io.rename(path, "elsewhere")
      file_details.make_symlink("/here/elsewhere", path)
    }
  }

  expect meters_in(folder, key.month) fails io.Error { .. }
}

const later_row = "a,2026-11-01T00:30:00+09:00,1,7"
const longer_ledger = "{ledger_text}{later_row},kept,3.csv,2\n"

fn billing_complaint(folder: io.Folder) -> Text {
  _ = read_month_for_billing(folder, key) catch e { return "{e}" }
  "accepted"
}

test "a monthly file can be billed from if it has the kept readings, however they're written" {
  text = "{monthly_text}{later_row}\n"
  monthly =
    each(text, text.replace("\n", "\r\n"), text.replace("11-01T00:30:00+09:00", "10-31T15:30:00Z"))
  unsorted = ledger_text.replace("line\n", "line\n{later_row},kept,3.csv,2\n")
  expect billing_complaint(archive_with(each(longer_ledger, unsorted), monthly)) == "accepted"
}

test "a monthly file that's behind its ledger, repeats a reading or is out of order isn't billed" {
  monthly = each(
    monthly_text,
    "{monthly_text.replace("2,6", "1,5")}{later_row}\n",
    "{monthly_text}{later_row}\n{later_row}\n",
    monthly_text.replace("wh\n", "wh\n{later_row}\n"),
  )

  expect billing_complaint(archive_with(longer_ledger, monthly))
    == "{monthly_path}: it doesn't have just the kept readings, in order"
}

test "a missing monthly file can't be billed from, even when its ledger has no rows" {
  expect billing_complaint(archive_with(none, none)) == "accepted"
  expect billing_complaint(archive_with(each(ledger_text, ledger_header), none))
    == "{monthly_path}: it's missing, though the month has a ledger"
}
