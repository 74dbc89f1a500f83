// These tests check what the real main prints, on a simulated machine.
import server/scenarios { CommandResult, run_command, write_file }
import ./helpers {
  all_files, deliver, deliver_sample, header, noon, on_december_10, on_january_7, run_unchanging,
  with_tool,
}

test "a preview shows the monthly files and their originals, and changes nothing" with scenarios {
  with_tool(() => {
    deliver_sample()
    write_file("in/readme.txt", "hello")
    before = all_files()
    stdout = """
      a 2026-11: would close, past its waiting period (2 of 1,440 half hours)
        monthly file  2026-11/a.csv
        kept          2 rows, 1,203 Wh
        repeated      1 row, 1,200 Wh
        superseded    1 row, 1,000 Wh
        replaces      a/1.csv
        replaces      a/2.csv
        replaces      a/3.csv
        leaves        a/4.csv, until a 2026-12 closes
      a 2026-12: open, waiting 1 more day (1 of 1,488 half hours)
      Ignored 1 other file in the inbox.
      Would close 1 month, remove 3 originals and leave 1.
      Nothing was changed. To go ahead, add --apply.

      """

    expect run_command(on_january_7) == CommandResult { stdout }
    expect all_files() == before
    expect run_command("{on_january_7} --brief").stdout.lines()
      == stdout.lines().filter(line => not line.contains(" a/"))
    expect run_command("{on_january_7} --wait-days 6").stdout
      .contains("Would close 2 months, remove 4 ")
  })
}

test "a conflict names both rows, and holds only its own meter's month" with scenarios {
  with_tool(() => {
    deliver("1.csv", ["a,2026-11-01T12:00:00+09:00,1,10", "b,2026-11-01T12:00:00+09:00,1,7"])
    deliver("2.csv", ["a,2026-11-01T12:00:00+09:00,1,11"])
    stdout = """
      a 2026-11: held open by 1 conflict (1 of 1,440 half hours)
        2026-11-01T12:00:00+09:00 revision 1: 10 Wh in 1.csv line 2, but 11 Wh in 2.csv line 2
      b 2026-11: would close, past its waiting period (1 of 1,440 half hours)
        monthly file  2026-11/b.csv
        kept          1 row, 7 Wh
        repeated      0 rows, 0 Wh
        superseded    0 rows, 0 Wh
        leaves        1.csv, until a 2026-11 closes
      Would close 1 month, remove 0 originals and leave 2.
      Nothing was changed. To go ahead, add --apply.

      """

    expect run_command(on_january_7) == CommandResult { exit_code: 1, stdout }
  })
}

test "a file's name can't forge a line of the report or of an error" with scenarios {
  with_tool(() => {
    deliver("1\n.csv", ["a,2026-11-01T12:00:00+09:00,1,10"])
    deliver("2\n.csv", ["a,2026-11-01T12:00:00+09:00,1,ten"])
    result = run_command(on_january_7)
    expect result.exit_code == 1 and result.stdout.contains("replaces      1\u{fffd}.csv\n")
    expect result.stderr
      == "meter-compact: in/2\u{fffd}.csv: line 2: wh has to be a whole number from 0 to 2^63 - 1\n"
  })
}

test "each row that disagrees is a conflict, unless a higher revision settles it" with scenarios {
  with_tool(() => {
    deliver("x.csv", ["a,{noon},1,100", "b,{noon},1,10"])
    deliver("y.csv", ["a,{noon},1,150", "b,{noon},1,20", "b,{noon},1,30"])
    deliver("z.csv", ["a,{noon},2,120"])
    stdout = """
      a 2026-11: would close, past its waiting period (1 of 1,440 half hours)
        monthly file  2026-11/a.csv
        kept          1 row, 120 Wh
        repeated      0 rows, 0 Wh
        superseded    2 rows, 250 Wh
        leaves        x.csv, until b 2026-11 closes
        leaves        y.csv, until b 2026-11 closes
        replaces      z.csv
      b 2026-11: held open by 2 conflicts (1 of 1,440 half hours)
        2026-11-30T12:00:00+09:00 revision 1: 10 Wh in x.csv line 3, but 20 Wh in y.csv line 3
        2026-11-30T12:00:00+09:00 revision 1: 10 Wh in x.csv line 3, but 30 Wh in y.csv line 4
      Would close 1 month, remove 1 original and leave 2.
      Nothing was changed. To go ahead, add --apply.

      """

    expect run_unchanging(on_december_10) == CommandResult { exit_code: 1, stdout }
  })
}

test "a spreadsheet's file counts, a cut-off one is reported, and other names are ignored"
    with scenarios {
  with_tool(() => {
    write_file("in/SHEET.CSV", "\u{feff}meter,start,revision,wh\r\n\r\n\"a\",{noon},1,\"70\"\r\n")
    write_file("in/cut.csv", "{header}a,{noon},2,8")
    deliver(".upload.csv", ["a,{noon},3,1"])
    deliver(".late/fix.csv", ["a,{noon},4,2"])
    deliver("fix.csv.part", ["a,{noon},5,3"])
    stdout = """
      a 2026-11: would close, past its waiting period (1 of 1,440 half hours)
        monthly file  2026-11/a.csv
        kept          1 row, 70 Wh
        repeated      0 rows, 0 Wh
        superseded    0 rows, 0 Wh
        replaces      SHEET.CSV
      Ignored 2 other files in the inbox.
      Would close 1 month, remove 1 original and leave 0.
      Nothing was changed. To go ahead, add --apply.

      """

    stderr =
      "meter-compact: in/cut.csv: line 2: the line has no ending, so the file may be cut off\n"
    expect run_unchanging(on_december_10) == CommandResult { exit_code: 1, stdout, stderr }
  })
}
