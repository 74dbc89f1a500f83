// Meter readings, and the CSV format that deliveries and monthly files share.
import csv
import json
import time { YearMonth }
import ./calendar { HalfHour }

const meter_characters = ascii_set_where(c => c is 'a'..='z' | 'A'..='Z' | '0'..='9' | '-' | '_')

// A meter's id becomes a file's name, so it has only characters that are safe there. A name can
// have 255 bytes, and the longest that's made from an id is .ID.csv.draft.
pub type Meter = Text
  where 1 <= it.size <= 244 and it.bytes.all(byte => meter_characters.has(byte)),
    "has to be 1 to 244 of A-Z, a-z, 0-9, - and _"

// Meter's message, for a delivery's error. A `where` can't take its message from a constant, and
// only a reader can get at it, so one is given an empty id as the program is built.
const meter_rule: Text = json.decode<Meter>(`""`) catch e { "{e.reason}" }

pub type Count = Int where it >= 0

pub data Reading { meter: Meter, start: HalfHour, revision: Count, wh: Count }

// A reading, and the file and the line that delivered it.
pub data Row { reading: Reading, source: Text, line: Size }

// One meter's month, which closes on its own and has one monthly file.
pub data MeterMonth { month: YearMonth, meter: Meter }
pub MeterMonth is Ordered

// The meters that a run deals with.
pub type Choice = all | only(Set<Meter>)

pub fn Choice.has(self, meter: Meter) -> Bool {
  match self {
    :all => true
    :only(meters) => meters.has(meter)
  }
}

pub data Malformed { line: Size, problem: Text }

pub Malformed is Shown {
  fn text(self) -> Text { "line {@line}: {@problem}" }
}

pub const columns: List<Text> = ["meter", "start", "revision", "wh"]

// Claims say which month a reading belongs to by this, and not by the code that sorts the rows.
pub spec fn belongs_to(reading: Reading, key: MeterMonth) -> Bool {
  day = reading.start.day
  reading.meter == key.meter and day.year == key.month.year and day.month == key.month.month
}

pub spec fn all_belong_to(rows: [Row], key: MeterMonth) -> Bool {
  every row in rows { belongs_to(row.reading, key) }
}

pub fn Reading.meter_month(self) -> MeterMonth {
  claim every key: MeterMonth { (key == result) == belongs_to(self, key) }

  MeterMonth { month: @start.month(), meter: @meter }
}

pub fn Reading.cells(self) -> List<Text> { [@meter, @start.text(), "{@revision}", "{@wh}"] }

pub fn parse_count(cell: Str, column: Str, line: Size) -> Count {
  cell.parse_digits(10)
    else fail Malformed { line, problem: "{column} has to be a whole number from 0 to 2^63 - 1" }
}

// Reads the cells of `columns`, which come first in a row.
pub fn Reading.parse(cells: [Text], line: Size) -> Reading {
  require cells.size >= 4

  // A file is reread by this too, so nothing later would notice a number that was misread.
  claim if succeeds {
    result.meter == cells[0]
      and HalfHour.parse(cells[1]) == result.start
      and cells[2].parse_digits(10) == result.revision
      and cells[3].parse_digits(10) == result.wh
  }

  meter = Meter.of(cells[0]) else fail Malformed { line, problem: "meter {meter_rule}" }

  start = HalfHour.parse(cells[1]) else fail Malformed {
    line,
    problem: "start has to be a time on the half hour, such as 2026-11-30T23:30:00+09:00",
  }

  revision = parse_count(cells[2], "revision", line)
  Reading { meter, start, revision, wh: parse_count(cells[3], "wh", line) }
}

// Reads a CSV file that has exactly this header. `parse_row` gets each row's cells and its line.
pub fn parse_table<T: Owned>(
  contents: [u8],
  header: [Text],
  parse_row: fn([Text], Size) -> T fails Malformed,
) -> List<T> {
  text = contents.utf8() else {
    line = (contents.split('\n').list().find_where(line => line.utf8() is none)
        else panic("invalid UTF-8 is on some line"))
      + 1
    fail Malformed { line, problem: "the text isn't UTF-8" }
  }

  // A file that was cut off in its last number would otherwise pass for a smaller reading.
  if not text.ends_with("\n") {
    line = text.count("\n") + 1
    fail Malformed { line, problem: "the line has no ending, so the file may be cut off" }
  }

  var parsed = List<T>()
  {
    var reader = csv.named_reader(text, ',')
    if reader.names != header {
      fail Malformed { line: 1, problem: "the header has to be {header.join(",")}" }
    }

    while reader.next() { parsed.push(parse_row(reader.row, reader.line)) }
  } catch csv.ParseError { line, kind } {
    fail Malformed { line, problem: "{kind.message()}" }
  }

  parsed
}

// Returns every row of a delivery or a monthly file, or fails if any part of it is malformed.
pub fn parse_rows(source: Str, contents: [u8]) -> List<Row> {
  rows = parse_table(contents, columns, (cells, line) => {
    Row { reading: Reading.parse(cells, line), source, line }
  })

  // This may be an upload that has only begun, and no monthly file would replace it.
  if rows.is_empty() { fail Malformed { line: 2, problem: "there are no readings" } }
  rows
}

pub fn encode(readings: [Reading]) -> Text {
  var text = ""
  csv.add_exact_row(edit text, columns, ',', :lf)
  for reading in readings { csv.add_exact_row(edit text, reading.cells(), ',', :lf) }
  text
}
