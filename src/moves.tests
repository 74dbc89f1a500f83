// These tests change the inbox just before each of a run's file operations, on a simulated machine.
import file_details
import io
import system { FileTime }
import server/scenarios { CommandResult, main_host, read_file, run_command, write_file }
import ./helpers {
  Mode, deliver, header, ledger_header, names_in, noon, november_statement, on_december_10,
  run_while, with_tool, write_month,
}

// --apply may have removed it already.
fn move(from: Str, to: Str) {
  main_host().run_function(() => {
    io.Folder.open_to_edit("in").rename(from, to) catch io.Error { reason: :missing, .. } {}
  })
}

fn gives_error(result: CommandResult) -> Bool {
  result.exit_code == 1 and not result.stderr.is_empty()
}

// November is closed for r, at 100 Wh. Two other roofs are delivering December.
fn set_up() {
  write_month("2026-11/r", ["r,{noon},1,100"])
  for roof in ["east", "west"] {
    deliver("{roof}/1.csv", ["{roof},2026-12-01T12:00:00+09:00,1,5"])
  }
}

test "a correction that's moved during a statement isn't billed over" with scenarios {
  (from, to) = each(
    ("incoming/fix.csv", "east/fix.csv"),
    ("incoming/fix.csv", "west/fix.csv"),
    ("incoming/fix.csv", "fix.csv"),
    ("incoming", "incoming2"),
  )

  with_tool(() => {
    set_up()
    deliver("incoming/fix.csv", ["r,{noon},2,7"])
    result = run_while("{november_statement} --brief", () => move(from, to)) else return
    expect gives_error(result) or result.stdout == """
      r 2026-11: correction waiting (1 of 1,440 half hours)
        correction    from 100 Wh to 7 Wh
      Ready to bill: 0 meters, 0 Wh. Not ready: 1 meter.

      """
  })
}

test "a conflict holds its month open, though one side's folder is renamed" with scenarios {
  with_tool(() => {
    deliver("c1.csv", ["c,{noon},1,100"])
    deliver("incoming/c2.csv", ["c,{noon},1,150"])
    result = run_while("{on_december_10} --apply", () => move("incoming", "incoming2")) else return
    expect result.exit_code == 1 and names_in("out").is_empty()
  })
}

// Each place for a delivery, and each place that it or a folder above it can then go. Those come
// before and after it in a walk, are higher and deeper, and include another delivery's name.
fn each_move() -> (Text, Text, Text) {
  (name, from) = each(
    ("fix.csv", "fix.csv"),
    ("new/r/fix.csv", "new/r/fix.csv"),
    ("new/r/fix.csv", "new/r"),
    ("new/r/fix.csv", "new"),
  )

  to = if from == name {
    each("a.csv", "z.csv", "east/a.csv", "west/z.csv", "east/1.csv", "west/1.csv")
  } else {
    each("a", "z", "east/a", "west/z")
  }

  (name, from, to)
}

test "wherever and whenever a delivery moves, its rows count once or there's an error"
    with scenarios {
  set_time_limit(120s)
  (name, from, to) = each_move()
  (mode, is_name_reused) = (each(Mode.all), each(false, true))
  with_tool(() => {
    set_up()
    deliver(name, ["r,{noon},2,7"])
    result = run_while("{on_december_10} --meter r{mode.option}", () => {
      move(from, to)
      if is_name_reused { deliver(name, ["north,{noon},1,5"]) }
    }) else return

    if gives_error(result) { return }
    expect result.exit_code == 0 and result.stdout.contains("  correction    from 100 Wh to 7 Wh\n")
    expect mode is :statement or result.stdout.contains("  repeated      0 rows, 0 Wh\n")
  })
}

test "a bad delivery that's moved is reported, even if its roof's clock is ahead" with scenarios {
  (name, from, to) = each_move()
  lead = each(0s, 1m)
  with_tool(() => {
    set_up()
    deliver(name, ["r,{noon},2,seven"])
    main_host().run_function(() => {
      inbox: Path = "in"
      modified = FileTime.of(Clock.now() + lead)
      file_details.set_times(inbox.inside(name) else panic("it's a plain path"), modified, modified)
    })

    expect gives_error(run_while(on_december_10, () => move(from, to)) else return)
  })
}

test "a link that's moved during a run is reported" with scenarios {
  to = each("a", "z", "east/a", "west/z")
  with_tool(() => {
    set_up()
    main_host().run_function(() => {
      io.make_folders("in/new")
      file_details.make_symlink("/here/out", "in/new/link")
    })

    expect gives_error(run_while(on_december_10, () => move("new/link", to)) else return)
  })
}

test "a new arrival is no error, and counts in that run or the next" with scenarios {
  (name, mode) = (each("a.csv", "west/2.csv", "new/1.csv", "east/1.csv"), each(Mode.all))
  with_tool(() => {
    set_up()
    result = run_while("{on_december_10}{mode.option}", () => {
      deliver(".upload", ["r,{noon},2,7"])
      if name == "new/1.csv" { main_host().run_function(() => io.make_folders("in/new")) }
      move(".upload", name)
    }) else return

    expect result.exit_code == 0 and result.stderr.is_empty()
    expect run_command("{on_december_10} --apply").exit_code == 0
    expect read_file("out/ledgers/2026-11/r.csv")
      == "{ledger_header}r,{noon},1,100,superseded,old.csv,2\nr,{noon},2,7,kept,{name},2\n"
  })
}

test "an unfinished upload that arrives once the inbox has been read is no error" with scenarios {
  text = each(Text(""), header, "{header}r,{noon},2,7")
  with_tool(() => {
    set_up()
    result = run_while("{on_december_10} --apply", () => {
      move("west/1.csv", "west/.gone")  // It's read last, so the report shows when this happened.
      write_file("in/upload.csv", text)
    }) else return

    if result.stdout.contains("west 2026-12") { expect result.exit_code == 0 }
    expect read_file("in/upload.csv") == text
  })
}

test "an original that's replaced during a run is removed once, or else reported" with scenarios {
  with_tool(() => {
    deliver("1.csv", ["r,{noon},1,100"])
    result = run_while("{on_december_10} --apply", () => {
      deliver(".upload", ["s,{noon},1,7"])
      move(".upload", "1.csv")
    }) else return

    expect result.exit_code == 0 or result.stderr.contains("has changed since it was read")
    expect run_command("{on_december_10} --apply").exit_code == 0
    expect names_in("in").is_empty() and read_file("out/2026-11/s.csv") == "{header}s,{noon},1,7\n"
  })
}
