// A slow model of the command, written from the spec's words. It calls none of the program's code.
// Its world is small, so that generated rows often repeat, correct or contradict each other.

pub table Roof | id: Str {
  east         | "east"
  west         | "west"
}

// The half hours around the end of November. One is delivered in UTC.
pub table Start | delivered_as: Str           | in_japan: Str               | month: Str {
  noon          | "2026-11-30T12:00:00+09:00" | "2026-11-30T12:00:00+09:00" | "2026-11"
  last          | "2026-11-30T23:30:00+09:00" | "2026-11-30T23:30:00+09:00" | "2026-11"
  midnight      | "2026-11-30T15:00:00Z"      | "2026-12-01T00:00:00+09:00" | "2026-12"
}

// `waited_out` lists the months that are past their waiting period on that day.
pub table Day | date: Str    | waited_out: Str {
  early       | "2026-12-07" | ""
  middle      | "2026-12-08" | "2026-11"
  late        | "2027-01-08" | "2026-11 2026-12"
}

pub type Few = Int where 0 <= it <= 2
pub data Value { roof: Roof, start: Start, revision: Few, wh: Few }
data Line { value: Value, file: Few, number: Int }

pub type Model { inbox: Map<Few, List<Value>> = Map(), recorded: List<Line> = [] }

pub fn Model.new() -> Model { Model {} }

pub fn Model.deliver(edit self, file: Few, values: [Value]) { @inbox[file] = copy values }

fn is_in(value: Value, roof: Roof, month: Str) -> Bool {
  value.roof == roof and value.start.month == month
}

fn is_superseded(value: Value, lines: [Line]) -> Bool {
  lines.any(other => other.value.start == value.start and other.value.revision > value.revision)
}

fn has_conflict(lines: [Line]) -> Bool {
  lines.any(
    a => not is_superseded(a.value, lines) and lines.any(b => {
      a.value.start == b.value.start
        and a.value.revision == b.value.revision
        and a.value.wh != b.value.wh
    })
  )
}

// Runs with --apply, and returns the exit code.
pub fn Model.apply(edit self, day: Day) -> Int {
  var exit_code = 0, staying = Set<Few>()
  for roof in Roof.all {
    for month in ["2026-11", "2026-12"] {
      var delivered = List<Line>()
      for file in @inbox.keys().sorted() {
        for at, value in @inbox[file] {
          if is_in(value, roof, month) { delivered.push(Line { value, file, number: at + 2 }) }
        }
      }

      earlier = @recorded.filter(line => is_in(line.value, roof, month))
      is_held = has_conflict(earlier + delivered)
      if is_held { exit_code = 1 }
      for line in delivered {
        if is_held or not day.waited_out.contains(month) {
          staying.add(line.file)
        } else if not @recorded.has(line) {
          @recorded.push(line)
        }
      }
    }
  }

  @inbox.retain((file, _) => staying.has(file))
  exit_code
}

pub fn Model.inbox_names(self) -> List<Text> { @inbox.keys().sorted().map(file => "{file}.csv") }

// Returns the contents of each file that the archive should have, by its name.
pub fn Model.archive(self) -> Map<Text, Text> {
  var files = Map<Text, Text>(), kept = List<Value>()
  for line in @recorded.sorted_by(line => (Int(line.value.start), line.value.revision)) {
    value = line.value
    name = "{value.start.month}/{value.roof.id}.csv"
    cells = "{value.roof.id},{value.start.in_japan},{value.revision},{value.wh}"
    fate = if is_superseded(value, @recorded.filter(other => other.value.roof == value.roof)) {
      "superseded"
    } else if kept.has(value) {
      "repeated"
    } else {
      "kept"
    }

    files.get_or_insert("ledgers/{name}", "meter,start,revision,wh,fate,source,line\n")
      .add("{cells},{fate},{line.file}.csv,{line.number}\n")
    if fate == "kept" {
      kept.push(value)
      files.get_or_insert(name, "meter,start,revision,wh\n").add("{cells}\n")
    }
  }

  files
}
