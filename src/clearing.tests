import file_details
import sim
import system { FakeDisk, FileTime }
import ./helpers { header }
import ./resolution

with Fs, Disk, FileInfo, FileControl = FakeDisk.new()

const one_row = "{header}a,2026-11-30T23:30:00+09:00,1,5\n"

fn inbox_with_one_row() -> io.Folder {
  Fs.write_file("inbox/1.csv", one_row)
  io.Folder.open_to_edit("inbox")
}

test "an original is cleared only if it still has just the rows that were accounted for" {
  folder = inbox_with_one_row()
  rows = inbox.read_rows(folder.open("1.csv"), "1.csv")
  original = inbox.scan(folder, :all).originals[0]
  var accounted = Accounted.new()
  expect clear(folder, original, accounted) == :changed

  key = rows[0].reading.meter_month()
  accounted.store(io.Folder.open_or_create("archive"), key, resolution.resolve(rows), rows)
  for changed in ["{one_row}a,2026-11-30T23:00:00+09:00,1,5\n", one_row.replace(",5", ",6"), ""] {
    io.save("inbox/1.csv", changed)
    expect clear(folder, original, accounted) == :changed
    expect io.read_text("inbox/1.csv") == changed
  }

  io.save("inbox/1.csv", one_row)
  expect clear(folder, original, accounted) == :removed
  expect folder.list_names().is_empty()
}

test "an original that has grown too large to read isn't cleared" {
  folder = inbox_with_one_row()
  original = inbox.scan(folder, :all).originals[0]
  folder.open_to_write("1.csv").resize(250_000_001)
  expect clear(folder, original, Accounted.new()) == :changed
  expect folder.list_names() == ["1.csv"]
}

test "where the system can't say, a file that changed within 30 minutes of now isn't touched" {
  sim.set_max_delay(0ms)  // The clock stands still, so that the ages are exact.
  (age, is_recent) = each(
    (0s, true),
    (30m - 1us, true),
    (1us - 30m, true),
    (30m, false),
    (-30m, false),
    (forever, false),
    (-forever, false),
  )

  folder = inbox_with_one_row()
  rows = inbox.read_rows(folder.open("1.csv"), "1.csv")
  key = rows[0].reading.meter_month()
  var accounted = Accounted.new()
  accounted.store(io.Folder.open_or_create("archive"), key, resolution.resolve(rows), rows)

  modified = FileTime.of(Clock.now() - age)
  file_details.set_times("inbox/1.csv", modified, modified)
  Fs.user = 1000
  original = inbox.scan(folder, :all).originals[0]
  changes = Fs.changes_tried
  expected: Clearance = if is_recent { :may_be_uploading } else { :removed }
  expect foresee(folder, original) == expected and clear(folder, original, accounted) == expected
  expect folder.list_names() == if is_recent { ["1.csv"] } else { [] }
  expect (Fs.changes_tried == changes) == is_recent
}
