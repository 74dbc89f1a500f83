// These tests give the real main its command line and have it close a month, on a simulated
// machine.
import server/scenarios { CommandResult, read_file, run_command, write_file }
import ./helpers {
  all_files, deliver, deliver_sample, header, ledger_header, names_in, noon, on_december_10,
  on_january_7, preview_and_apply, run_unchanging, with_tool, write_ledger, write_monthly,
}

test "without --today, the clock decides" with scenarios {
  with_tool(() => {
    deliver("1.csv", ["a,1999-01-01T00:00:00Z,1,1", "a,9000-01-01T00:00:00Z,1,1"])
    stdout = run_command("in out").stdout
    expect stdout.contains("a 1999-01: would close")
    expect stdout.contains("a 9000-01: open, the month isn't over")
  })
}

test "a command line without ARCHIVE, or with an impossible option, is refused" with scenarios {
  with_tool(() => {
    deliver_sample()
    for arguments in ["in", "in out --wait-days -1", "in out --today 2027-02-30"] {
      expect run_command(arguments).exit_code == 2
    }
  })
}

test "--apply writes the kept readings and a ledger, and clears the originals" with scenarios {
  with_tool(() => {
    deliver_sample()
    result = run_command("{on_january_7} --apply")
    expect result.exit_code == 0
    expect result.stdout.ends_with("Closed 1 month, removed 3 originals and left 1.\n")
    expect names_in("in") == ["a/4.csv"]
    expect names_in("out") == ["2026-11/a.csv", "ledgers/2026-11/a.csv"]
    expect read_file("out/2026-11/a.csv")
      == "{header}a,2026-11-30T12:00:00+09:00,2,1200\na,2026-11-30T23:30:00+09:00,1,3\n"
    expect read_file("out/ledgers/2026-11/a.csv") == ledger_header + """
      a,2026-11-30T12:00:00+09:00,1,1000,superseded,a/1.csv,2
      a,2026-11-30T12:00:00+09:00,2,1200,kept,a/2.csv,2
      a,2026-11-30T12:00:00+09:00,2,1200,repeated,a/3.csv,2
      a,2026-11-30T23:30:00+09:00,1,3,kept,a/4.csv,2

      """

    once = all_files()
    expect run_command("{on_january_7} --apply").exit_code == 0
    expect all_files() == once
  })
}

test "a file that someone else put in the archive isn't overwritten" with scenarios {
  with_tool(() => {
    deliver_sample()
    write_file("out/2026-11/a.csv", "{header}a,2026-11-01T12:00:00+09:00,1,10\n")
    before = all_files()
    result = run_command("{on_january_7} --apply")
    expect result.exit_code == 1 and all_files() == before
    expect result.stderr
      == "meter-compact: a 2026-11 can't be closed: out/2026-11/a.csv: "
        + "line 2: the ledger doesn't have this reading\n"
  })
}

test "a preview foresees that a meter's id is too long to name its files" with scenarios {
  (size, fits) = each((244, true), (245, false), (252, false))
  with_tool(() => {
    deliver("1.csv", ["{"m".repeat(size)},2026-11-01T12:00:00+09:00,1,10"])
    expect preview_and_apply(on_january_7).exit_code == if fits { 0 } else { 1 }
    expect names_in("in").is_empty() == fits
  })
}

// Meter a's February, apart from its last half hour.
fn nearly_all_of_february() -> List<Text> {
  List.filled_by(1343, at => {
    (day, hour, minute) = (at / 48 + 1, at % 48 / 2, at % 2 * 30)
    "a,2027-02-{day.zero_pad(2)}T{hour.zero_pad(2)}:{minute.zero_pad(2)}:00+09:00,1,5"
  })
}

test "a month waits for its last half hour, despite a repeat, and then closes at once"
    with scenarios {
  with_tool(() => {
    rows = nearly_all_of_february()
    deliver("february.csv", rows.map(row => row[..]))
    deliver("repeat.csv", ["a,2027-01-31T15:00:00Z,1,5"])
    waiting = """
      a 2027-02: open, waiting 1 more day (1,343 of 1,344 half hours)
      Would close 0 months, remove 0 originals and leave 2.
      Nothing was changed. To go ahead, add --apply.

      """

    expect run_unchanging("in out --today 2027-03-07") == CommandResult { stdout: waiting }

    deliver("last.csv", ["a,2027-02-28T14:30:00Z,1,9"])
    stdout = """
      a 2027-02: closed, complete (1,344 of 1,344 half hours)
        monthly file  2027-02/a.csv
        kept          1,344 rows, 6,724 Wh
        repeated      1 row, 5 Wh
        superseded    0 rows, 0 Wh
        replaces      february.csv
        replaces      last.csv
        replaces      repeat.csv
      Closed 1 month, removed 3 originals and left 0.

      """

    expect run_command("in out --today 2027-03-01 --apply") == CommandResult { stdout }
    expect names_in("in").is_empty()

    last = "a,2027-02-28T23:30:00+09:00,1,9"
    var entries = List.filled_by(rows.size, at => "{rows[at]},kept,february.csv,{at + 2}\n")
    entries.insert(1, "{rows[0]},repeated,repeat.csv,2\n")
    expect read_file("out/2027-02/a.csv") == "{header}{rows.join("\n")}\n{last}\n"
    expect read_file("out/ledgers/2027-02/a.csv")
      == "{ledger_header}{entries.join("")}{last},kept,last.csv,2\n"
  })
}

test "an edited monthly file is left alone, while another meter's missing one is made again"
    with scenarios {
  with_tool(() => {
    write_ledger("2026-11/a", ["a,{noon},1,100,kept,old.csv,2"])
    write_monthly("2026-11/a", ["a,{noon},1,999"])
    write_ledger("2026-11/b", ["b,{noon},1,200,kept,old.csv,3"])
    deliver("a.csv", ["a,{noon},2,110"])
    deliver("b.csv", ["b,{noon},1,200"])
    var expected = all_files()
    stdout = """
      b 2026-11: closed, past its waiting period (1 of 1,440 half hours)
        monthly file  2026-11/b.csv
        kept          1 row, 200 Wh
        repeated      1 row, 200 Wh
        superseded    0 rows, 0 Wh
        replaces      b.csv
      Closed 1 month, removed 1 original and left 1.

      """

    stderr = "meter-compact: a 2026-11 can't be closed: out/2026-11/a.csv: "
      + "line 2: the ledger doesn't have this reading\n"
    expect run_command("{on_december_10} --apply") == CommandResult { exit_code: 1, stdout, stderr }

    _ = expected.swap_remove("in/b.csv")
    expected["out/2026-11/b.csv"] = concat([header, "b,{noon},1,200\n"])
    expected["out/ledgers/2026-11/b.csv"].extend("b,{noon},1,200,repeated,b.csv,2\n")
    expect all_files() == expected
  })
}
