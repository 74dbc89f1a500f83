// The CSV format of a ledger, which has every row that a meter's month was made from.
import csv
import ./readings { Malformed, Reading, Row }
import ./resolution { Entry, Fate }

const columns: List<Text> = readings.columns + ["fate", "source", "line"]

pub fn encode(entries: [Entry]) -> Text {
  var text = ""
  csv.add_exact_row(edit text, columns, ',', :lf)
  for entry in entries {
    row = entry.row
    cells = row.reading.cells() + [entry.fate.name, row.source, "{row.line}"]
    csv.add_exact_row(edit text, cells, ',', :lf)
  }

  text
}

pub fn parse(contents: [u8]) -> List<Entry> {
  readings.parse_table(contents, columns, (cells, line) => {
    reading = Reading.parse(cells, line)
    fate = Fate.from_name(cells[4])
      else fail Malformed { line, problem: "fate has to be kept, repeated or superseded" }
    source_line = Size.of(readings.parse_count(cells[6], "line", line))
      else fail Malformed { line, problem: "no file has that many lines" }
    Entry { row: Row { reading, source: cells[5], line: source_line }, fate }
  })
}

// This accepts whatever `parse` does, such as the quotes that a spreadsheet may add.
pub fn is_header(line: [u8]) -> Bool {
  _ = parse(concat([line, "\n"])) catch _ { return false }
  true
}
