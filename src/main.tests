// These tests run the real main on a simulated machine.
import io
import server/scenarios { CommandResult, check_concurrent, read_file, run_command, write_file }
import ./helpers {
  Mode, all_files, as_another_user, close_november_and_deliver_more, deliver, deliver_sample,
  header, ledger_header, names_in, on_december_10, on_january_7, preview_and_apply, run_while,
  with_tool,
}

test "without --today, the clock decides" with scenarios {
  with_tool(() => {
    deliver("1.csv", ["a,1999-01-01T00:00:00Z,1,1", "a,9000-01-01T00:00:00Z,1,1"])
    stdout = run_command("in out").stdout
    expect stdout.contains("a 1999-01: would close")
    expect stdout.contains("a 9000-01: open, the month isn't over")
  })
}

test "a command line without ARCHIVE, or with an impossible option, is refused" with scenarios {
  with_tool(() => {
    deliver_sample()
    for arguments in ["in", "in out --wait-days -1", "in out --today 2027-02-30"] {
      expect run_command(arguments).exit_code == 2
    }
  })
}

test "--apply writes the kept readings and a ledger, and clears the originals" with scenarios {
  with_tool(() => {
    deliver_sample()
    result = run_command("{on_january_7} --apply")
    expect result.exit_code == 0
    expect result.stdout.ends_with("Closed 1 month, removed 3 originals and left 1.\n")
    expect names_in("in") == ["a/4.csv"]
    expect names_in("out") == ["2026-11/a.csv", "ledgers/2026-11/a.csv"]
    expect read_file("out/2026-11/a.csv")
      == "{header}a,2026-11-30T12:00:00+09:00,2,1200\na,2026-11-30T23:30:00+09:00,1,3\n"
    expect read_file("out/ledgers/2026-11/a.csv") == ledger_header + """
      a,2026-11-30T12:00:00+09:00,1,1000,superseded,a/1.csv,2
      a,2026-11-30T12:00:00+09:00,2,1200,kept,a/2.csv,2
      a,2026-11-30T12:00:00+09:00,2,1200,repeated,a/3.csv,2
      a,2026-11-30T23:30:00+09:00,1,3,kept,a/4.csv,2

      """

    once = all_files()
    expect run_command("{on_january_7} --apply").exit_code == 0
    expect all_files() == once
  })
}

test "a file that someone else put in the archive isn't overwritten" with scenarios {
  with_tool(() => {
    deliver_sample()
    write_file("out/2026-11/a.csv", "{header}a,2026-11-01T12:00:00+09:00,1,10\n")
    before = all_files()
    result = run_command("{on_january_7} --apply")
    expect result.exit_code == 1 and all_files() == before
    expect result.stderr
      == "meter-compact: a 2026-11 can't be closed: out/2026-11/a.csv: "
        + "line 2: the ledger doesn't have this reading\n"
  })
}

test "a delivery that crosses a month boundary goes when its last month closes" with scenarios {
  with_tool(() => {
    deliver_sample()
    expect run_command("{on_january_7} --apply").exit_code == 0
    november = read_file("out/ledgers/2026-11/a.csv")

    expect run_command("in out --today 2027-01-08 --apply").exit_code == 0
    expect names_in("in").is_empty() and read_file("out/ledgers/2026-11/a.csv") == november
    expect read_file("out/2026-12/a.csv") == "{header}a,2026-12-01T00:00:00+09:00,1,4\n"
  })
}

test "a delivery with a bad row stays, and none of its rows count" with scenarios {
  with_tool(() => {
    deliver("bad.csv", ["a,2026-11-01T12:00:00+09:00,2,99", "a,2026-11-01T12:30:00+09:00,1,"])
    deliver("good.csv", ["a,2026-11-01T12:00:00+09:00,1,10"])
    write_file("in/readme.txt", "hello")
    expect run_command("{on_january_7} --apply").exit_code == 1
    expect names_in("in") == ["bad.csv", "readme.txt"]
    expect read_file("out/2026-11/a.csv") == "{header}a,2026-11-01T12:00:00+09:00,1,10\n"
  })
}

test "an original that a crash left set aside is cleared under its old name" with scenarios {
  with_tool(() => {
    deliver("1.csv.clearing", ["a,2026-11-01T12:00:00+09:00,1,10"])
    deliver("1.csv", ["a,2026-11-01T12:00:00+09:00,2,11"])
    expect run_command("{on_january_7} --apply").exit_code == 0
    expect names_in("in").is_empty()
    ledger = read_file("out/ledgers/2026-11/a.csv") else panic("the month has closed")
    expect ledger.contains(",1,10,superseded,1.csv,2\n") and ledger.contains(",2,11,kept,1.csv,2\n")
  })
}

test "one that has to stay set aside doesn't keep a newer one of its name" with scenarios {
  is_interrupted = each(false, true)
  with_tool(() => {
    deliver("1.csv.clearing", ["a,2026-12-01T12:00:00+09:00,1,10"])
    deliver("1.csv", ["a,2026-11-01T12:00:00+09:00,1,11"])
    before = read_file("in/1.csv.clearing")
    if is_interrupted {
      simulate(() => { _ = run_command("{on_january_7} --apply") })
      expect run_command("{on_january_7} --apply").exit_code == 0
    } else {
      expect preview_and_apply(on_january_7).exit_code == 0
    }

    expect names_in("in") == ["1.csv.clearing"] and read_file("in/1.csv.clearing") == before
    expect read_file("out/ledgers/2026-11/a.csv")
      == "{ledger_header}a,2026-11-01T12:00:00+09:00,1,11,kept,1.csv,2\n"
  })
}

test "a preview foresees that an original's name is too long to set aside" with scenarios {
  (size, is_cleared) = each((246, true), (247, false), (255, false))
  with_tool(() => {
    name = "{"n".repeat(size - 4)}.csv"
    deliver(name, ["a,2026-11-01T12:00:00+09:00,1,10"])
    expect preview_and_apply(on_january_7).exit_code == if is_cleared { 0 } else { 1 }
    expect names_in("in").is_empty() == is_cleared
    expect read_file("out/2026-11/a.csv") == "{header}a,2026-11-01T12:00:00+09:00,1,10\n"
  })
}

test "a preview foresees that a meter's id is too long to name its files" with scenarios {
  (size, fits) = each((244, true), (245, false), (252, false))
  with_tool(() => {
    deliver("1.csv", ["{"m".repeat(size)},2026-11-01T12:00:00+09:00,1,10"])
    expect preview_and_apply(on_january_7).exit_code == if fits { 0 } else { 1 }
    expect names_in("in").is_empty() == fits
  })
}

test "where the system can't say whether an upload is open, it stays for a while" with scenarios {
  with_tool(() => {
    (first, second) = ("a,2026-11-30T12:00:00+09:00,1,900", "a,2026-11-30T12:30:00+09:00,1,800")
    deliver("late.csv", [first])
    stdout = """
      a 2026-11: would close, past its waiting period (1 of 1,440 half hours)
        monthly file  2026-11/a.csv
        kept          1 row, 900 Wh
        repeated      0 rows, 0 Wh
        superseded    0 rows, 0 Wh
        leaves        late.csv, which may still be uploading
      Would close 1 month, remove 0 originals and leave 1.
      Nothing was changed. To go ahead, add --apply.

      """

    expect as_another_user(() => preview_and_apply(on_december_10)) == CommandResult { stdout }
    expect read_file("out/2026-11/a.csv") == "{header}{first}\n"

    deliver("late.csv", [first, second])
    scenarios.wait(30m)
    expect as_another_user(() => preview_and_apply(on_december_10)).exit_code == 0
    expect names_in("in").is_empty()
    expect read_file("out/ledgers/2026-11/a.csv")
      == "{ledger_header}{first},kept,late.csv,2\n{second},kept,late.csv,3\n"
  })
}

fn expect_november_compacted() {
  expect all_files().keys().sorted()
    == ["in/next.csv", "out/2026-11/a.csv", "out/ledgers/2026-11/a.csv"]
  expect read_file("out/2026-11/a.csv")
    == "{header}a,2026-11-01T12:00:00+09:00,1,7\na,2026-11-02T12:00:00+09:00,2,9\n"
  expect read_file("out/ledgers/2026-11/a.csv") == ledger_header + """
    a,2026-11-01T12:00:00+09:00,1,7,kept,early.csv,2
    a,2026-11-02T12:00:00+09:00,1,8,superseded,late.csv,2
    a,2026-11-02T12:00:00+09:00,2,9,kept,next.csv,2

    """
}

test "after a kill, a power cut or a disk failure, the next run finishes the work" with scenarios {
  with_tool(() => {
    close_november_and_deliver_more()
    simulate(() => { _ = run_command("{on_january_7} --apply") })
    expect run_command("{on_january_7} --apply").exit_code == 0
    scenarios.power_loss()
    expect_november_compacted()
  })
}

// As after `mkdir`, the folder isn't durable yet.
fn make_new_archive() {
  scenarios.main_host().run_function(() => {
    io.make_folders("new")
    io.make_folders("new/out", durable: false)
  })
}

test "so it does if the archive's folder has only just been made" with scenarios {
  with_tool(() => {
    row = "a,2026-11-01T12:00:00+09:00,1,7"
    deliver("1.csv", [row])
    command = "in new/out --today 2027-01-07 --apply"
    make_new_archive()
    simulate(() => { _ = run_command(command) })
    make_new_archive()  // A power cut may have come before the run could sync it.
    expect run_command(command).exit_code == 0
    scenarios.power_loss()
    expect names_in("new/out") == ["2026-11/a.csv", "ledgers/2026-11/a.csv"]
    expect read_file("new/out/2026-11/a.csv") == "{header}{row}\n"

    // The power cut may undo a removal that the first run didn't get to sync.
    expect run_command(command).exit_code == 0 and names_in("in").is_empty()
    expect read_file("new/out/ledgers/2026-11/a.csv") == "{ledger_header}{row},kept,1.csv,2\n"
  })
}

test "a power cut after a run brings back no original in a subfolder" with scenarios {
  with_tool(() => {
    deliver_sample()
    expect run_command("{on_january_7} --apply").exit_code == 0
    scenarios.power_loss()
    expect names_in("in") == ["a/4.csv"]
  })
}

test "two runs at once act as if one ran after the other" with scenarios {
  commands =
    Mode.all.map(mode => "{on_january_7}{mode.option}") + ["other out --today 2027-01-07 --apply"]
  (first, second) = (each(commands), each(commands))
  with_tool(() => {
    deliver("1.csv", ["a,2026-11-01T12:00:00+09:00,1,7"])
    write_file("other/2.csv", "{header}a,2026-11-02T12:00:00+09:00,1,8\n")
    check_concurrent(first, second, busy: ["another run is using"])
  })
}

test "a correction that arrives under the same name during a run isn't lost" with scenarios {
  with_tool(() => {
    deliver("1.csv", ["a,2026-11-01T12:00:00+09:00,1,7"])
    correction = "a,2026-11-01T12:00:00+09:00,2,8"
    if run_while("{on_january_7} --apply", () => deliver("1.csv", [correction])) is none { return }

    expect run_command("{on_january_7} --apply").exit_code == 0
    expect read_file("out/2026-11/a.csv") == "{header}{correction}\n" and names_in("in").is_empty()
  })
}

test "nor is another meter's row that's added to a chosen meter's original" with scenarios {
  with_tool(() => {
    (ours, theirs) = ("a,2026-11-01T12:00:00+09:00,1,7", "b,2026-11-01T12:00:00+09:00,1,8")
    deliver("1.csv", [ours])
    result = run_while("{on_january_7} --apply --meter a", () => deliver("1.csv", [ours, theirs]))
    if result is none { return }

    expect names_in("out") == ["2026-11/a.csv", "ledgers/2026-11/a.csv"]
    expect run_command("{on_january_7} --apply").exit_code == 0
    expect read_file("out/2026-11/b.csv") == "{header}{theirs}\n" and names_in("in").is_empty()
  })
}

test "nor is an upload that starts over during a run, where the system can't say" with scenarios {
  with_tool(() => {
    row = "a,2026-11-01T12:00:00+09:00,1,7"
    deliver("1.csv", [row])
    scenarios.wait(1h)

    // So far it has only a row that's accounted for, so nothing but its time shows that it's new.
    result =
      as_another_user(() => run_while("{on_january_7} --apply", () => deliver("1.csv", [row])))
    if result is none { return }
    expect names_in("in") == ["1.csv"]
  })
}

test "if a file is spoiled as it's written, its originals stay" with scenarios {
  spoiled = each("out/2026-11/.a.csv.draft", "out/ledgers/2026-11/.a.csv.draft")
  with_tool(() => {
    deliver("1.csv", ["a,2026-11-01T12:00:00+09:00,1,7"])
    _ = run_while("{on_january_7} --apply", () => {
      if read_file(spoiled) is some(text) { write_file(spoiled, text.replace(",1,7", ",1,9")) }
    })

    is_spoiled =
      all_files().any((path, contents) => path.starts_with("out/") and contents.contains(",1,9"))
    expect names_in("in") == if is_spoiled { ["1.csv"] } else { [] }
  })
}
