import file_details
import system { FakeDisk }
import ./helpers { header }

with Fs, Disk, FileInfo, FileControl = FakeDisk.new()

const one_row = "{header}a,2026-11-30T23:30:00+09:00,1,5\n"

fn inbox_with(files: [(Str, Str)]) -> io.Folder {
  for (name, text) in files { Fs.write_file("inbox/{name}", text) }
  io.Folder.open_to_edit("inbox")
}

test "a delivery is split by meter, and at midnight in Japan" {
  text = "{one_row}a,2026-11-30T15:00:00Z,1,6\nb,2026-11-30T14:30:00Z,1,7\n"
  contents = scan(inbox_with([("x/y/1.csv", text), ("2.CSV", one_row)]), :all)
  expect contents.originals.map(original => (original.name, original.months.size))
    == [("2.CSV", 1), ("x/y/1.csv", 3)]
  expect contents.rows.map(
    (key, rows) => "{key.month} {key.meter} {rows.map(row => row.reading.wh)}"
  ) == ["2026-11 a [5, 5]", "2026-12 a [6]", "2026-11 b [7]"]
}

test "hidden files, links and other kinds of file aren't deliveries" {
  folder = inbox_with([
    (".1.csv", one_row),
    ("a/.2.csv", one_row),
    (".partial/3.csv", one_row),
    ("4.csv.part", one_row),
  ])

  file_details.make_symlink("4.csv.part", "inbox/5.csv")
  expect scan(folder, :all) == Contents {
    problems: Set.of([Text("inbox/5.csv: it's a link, which isn't followed")]),
    other_files: 3,
  }
}

test "each name of a file with hard links is a delivery" {
  folder = inbox_with([("1.csv", one_row)])
  file_details.make_hard_link("inbox/1.csv", "inbox/2.csv")
  expect scan(folder, :all).originals.map(original => original.name) == ["1.csv", "2.csv"]
}

test "what can't be read is reported, and the rest is still read" {
  folder = inbox_with([
    ("bad.csv", "{one_row}oops\n"),
    ("denied.csv", one_row),
    ("good.csv", one_row),
    ("locked/1.csv", one_row),
  ])

  file_details.chmod("inbox/denied.csv", 0)
  file_details.chmod("inbox/locked", 0)
  contents = scan(folder, :all)
  expect contents.originals.map(original => original.name) == ["good.csv"]
  expect contents.rows.values().map(rows => rows.size) == [1]
  expect contents.problems.map(problem => Text(problem.cut(':').0))
    == ["inbox/locked", "inbox/bad.csv", "inbox/denied.csv"]
}
