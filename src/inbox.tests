import file_details
import sim
import system { FakeDisk, FileTime }
import ./helpers { header }
import ./resolution

with Fs, Disk, FileInfo, FileControl = FakeDisk.new()

const one_row = "{header}a,2026-11-30T23:30:00+09:00,1,5\n"

fn inbox_with(files: [(Str, Str)]) -> io.Folder {
  for (name, text) in files { Fs.write_file("inbox/{name}", text) }
  io.Folder.open_to_edit("inbox")
}

test "a delivery is split by meter, and at midnight in Japan" {
  text = "{one_row}a,2026-11-30T15:00:00Z,1,6\nb,2026-11-30T14:30:00Z,1,7\n"
  contents = scan(inbox_with([("x/y/1.csv", text), ("2.CSV", one_row)]), :all)
  expect contents.originals.map(original => (original.name, original.months.size))
    == [("2.CSV", 1), ("x/y/1.csv", 3)]
  expect contents.rows.map(
    (key, rows) => "{key.month} {key.meter} {rows.map(row => row.reading.wh)}"
  ) == ["2026-11 a [5, 5]", "2026-12 a [6]", "2026-11 b [7]"]
}

test "hidden files, links and other kinds of file aren't deliveries" {
  folder = inbox_with([
    (".1.csv", one_row),
    ("a/.2.csv", one_row),
    (".partial/3.csv", one_row),
    ("4.csv.part", one_row),
  ])

  file_details.make_symlink("4.csv.part", "inbox/5.csv")
  expect scan(folder, :all)
    == Contents { problems: ["inbox/5.csv: it's a link, which isn't followed"], other_files: 3 }
}

test "each name of a file with hard links is a delivery" {
  folder = inbox_with([("1.csv", one_row)])
  file_details.make_hard_link("inbox/1.csv", "inbox/2.csv")
  expect scan(folder, :all).originals.map(original => original.name) == ["1.csv", "2.csv"]
}

test "what can't be read is reported, and the rest is still read" {
  folder = inbox_with([
    ("bad.csv", "{one_row}oops\n"),
    ("denied.csv", one_row),
    ("good.csv", one_row),
    ("locked/1.csv", one_row),
  ])

  file_details.chmod("inbox/denied.csv", 0)
  file_details.chmod("inbox/locked", 0)
  contents = scan(folder, :all)
  expect contents.originals.map(original => original.name) == ["good.csv"]
  expect contents.rows.values().map(rows => rows.size) == [1]
  expect contents.problems.map(problem => Text(problem.cut(':').0))
    == ["inbox/locked", "inbox/bad.csv", "inbox/denied.csv"]
}

test "an original is cleared only if it still has just the rows that were accounted for" {
  folder = inbox_with([("1.csv", one_row)])
  rows = read_rows(folder.open("1.csv"), "1.csv")
  original = scan(folder, :all).originals[0]
  var accounted = Accounted.new()
  expect clear(folder, original, accounted) == :changed

  key = rows[0].reading.meter_month()
  accounted.store(io.Folder.open_or_create("archive"), key, resolution.resolve(rows), rows)
  for changed in ["{one_row}a,2026-11-30T23:00:00+09:00,1,5\n", one_row.replace(",5", ",6"), ""] {
    io.save("inbox/1.csv", changed)
    expect clear(folder, original, accounted) == :changed
    expect io.read_text("inbox/1.csv") == changed
  }

  io.save("inbox/1.csv", one_row)
  expect clear(folder, original, accounted) == :removed
  expect folder.list_names().is_empty()
}

test "an original that has grown too large to read isn't cleared" {
  folder = inbox_with([("1.csv", one_row)])
  original = scan(folder, :all).originals[0]
  folder.open_to_write("1.csv").resize(250_000_001)
  expect clear(folder, original, Accounted.new()) == :changed
  expect folder.list_names() == ["1.csv"]
}

test "where the system can't say, a file that changed within 30 minutes of now isn't touched" {
  sim.set_max_delay(0ms)  // The clock stands still, so that the ages are exact.
  (age, is_recent) = each(
    (0s, true),
    (30m - 1us, true),
    (1us - 30m, true),
    (30m, false),
    (-30m, false),
    (forever, false),
    (-forever, false),
  )

  folder = inbox_with([("1.csv", one_row)])
  rows = read_rows(folder.open("1.csv"), "1.csv")
  key = rows[0].reading.meter_month()
  var accounted = Accounted.new()
  accounted.store(io.Folder.open_or_create("archive"), key, resolution.resolve(rows), rows)

  modified = FileTime.of(Clock.now() - age)
  file_details.set_times("inbox/1.csv", modified, modified)
  Fs.user = 1000
  original = scan(folder, :all).originals[0]
  changes = Fs.changes_tried
  expected: Clearance = if is_recent { :may_be_uploading } else { :removed }
  expect foresee(folder, original) == expected and clear(folder, original, accounted) == expected
  expect folder.list_names() == if is_recent { ["1.csv"] } else { [] }
  expect (Fs.changes_tried == changes) == is_recent
}
