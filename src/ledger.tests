import ./helpers { ledger_header }

test "any file name survives in a ledger" (source: Text, line: Size, fate: Fate) {
  reading = Reading.parse(["a", "2026-11-01T00:00:00+09:00", "1", "5"], 2)
  name = each(source, "屋根/1,\"2\"\r\n.csv")
  entries: List<Entry> = [Entry { row: Row { reading, source: name, line }, fate }]
  expect parse(encode(entries)) == entries
}

test "a ledger has a line for each row" {
  text = "{ledger_header}a,2026-11-01T00:00:00+09:00,1,5,kept,a/1.csv,2\n"
  expect encode(parse(text)) == text
}

test "an unknown fate or an impossible line is refused" {
  ending = each("lost,a.csv,2", "kept,a.csv,-1", "kept,a.csv,9223372036854775807", "kept,a.csv")
  expect parse("{ledger_header}a,2026-11-01T00:00:00+09:00,1,5,{ending}\n") fails Malformed {
    line: 2,
    ..,
  }
}
