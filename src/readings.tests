import ./helpers { header }

const delivery = "{header}roof-1,2026-11-30T23:30:00+09:00,1,120\nroof-1,2026-11-30T15:00:00Z,2,0\n"

fn complaint(contents: [u8]) -> Text {
  _ = parse_rows("a.csv", contents) catch e { return e.text() }
  "accepted"
}

test "a delivery's rows know their lines and their months" {
  rows = parse_rows("a.csv", delivery)
  expect rows.map(row => (row.line, row.reading.revision, row.reading.wh))
    == [(2, 1, 120), (3, 2, 0)]
  expect rows.map(row => "{row.reading.meter_month().month}") == ["2026-11", "2026-12"]
}

test "every row is read and written with its own numbers" (numbers: List<(Count, Count)>) {
  written = numbers + [(0, Int.max_value()), (Int.max_value(), 0)]
  lines = written.map(((revision, wh)) => "Roof_1,2026-11-30T23:30:00+09:00,{revision},{wh}\n")
  text = header + lines.join("")
  parsed = parse_rows("a.csv", text).map(row => row.reading)
  expect parsed.map(reading => (reading.revision, reading.wh)) == written
  expect encode(parsed) == text
}

test "readings are written in Japan's time" {
  expect encode(parse_rows("a.csv", delivery).map(row => row.reading))
    == "{header}roof-1,2026-11-30T23:30:00+09:00,1,120\nroof-1,2026-12-01T00:00:00+09:00,2,0\n"
}

test "a byte-order mark, CR LF, quotes and blank lines are accepted" {
  rows = parse_rows(
    "a.csv",
    "\u{feff}meter,start,revision,wh\r\n\r\n\"a\",2026-11-01T00:00:00+09:00,0,\"7\"\r\n",
  )

  expect rows.map(row => (row.line, row.reading.wh)) == [(3, 7)]
}

test "one bad row refuses the whole delivery, and is named" {
  (row, problem) = each(
    ("../a,2026-11-01T00:00:00+09:00,1,5", "meter has to be 1 to 244 of A-Z, a-z, 0-9, - and _"),
    (",2026-11-01T00:00:00+09:00,1,5", "meter has to be"),
    ("a,2026-11-01T00:10:00+09:00,1,5", "start has to be"),
    ("a,2026-11-01T00:00:00+09:00,,5", "revision has to be"),
    ("a,2026-11-01T00:00:00+09:00,1,-5", "wh has to be"),
    ("a,2026-11-01T00:00:00+09:00,1,5.5", "wh has to be"),
    ("a,2026-11-01T00:00:00+09:00,1,9223372036854775808", "wh has to be"),
    ("a,2026-11-01T00:00:00+09:00,1", ""),
    ("a,2026-11-01T00:00:00+09:00,1,5,extra", ""),
    ("\"a,2026-11-01T00:00:00+09:00,1,5", "a quote isn't closed"),
  )

  expect complaint("{delivery}{row}\n").starts_with("line 4: {problem}")
}

test "a file that isn't a delivery is refused" {
  expect complaint(header) == "line 2: there are no readings"
  expect complaint(concat([header, [0x91, 0xbe], "\n"])) == "line 2: the text isn't UTF-8"
  expect complaint(each("\n", "meter,start,wh,revision\n", "meter,start,revision,wh,note\n"))
    == "line 1: the header has to be meter,start,revision,wh"
}

test "a delivery that's cut off never gives a different reading" {
  whole = parse_rows("a.csv", delivery)
  rows = parse_rows("a.csv", delivery.bytes[..each(0..delivery.size)]) catch _ { return }
  expect rows == whole[..1]
}

test "a damaged delivery is read or refused, and never loses a row" (position: u16, byte: u8) {
  var contents = copy delivery.bytes
  contents[Int(position) % contents.size] = byte
  rows = parse_rows("a.csv", contents) catch _ { return }
  expect rows.size == 2
}
