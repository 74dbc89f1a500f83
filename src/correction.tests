// These tests deliver rows to months that have closed, on a simulated machine.
import server/scenarios { CommandResult, read_file, run_command, write_file }
import ./helpers {
  all_files, close_november_early, deliver, header, ledger_header, on_december_10, on_january_7,
  preview_and_apply, with_tool,
}

test "a closed month absorbs a correction, but not a conflict" with scenarios {
  with_tool(() => {
    deliver("1.csv", ["a,2026-11-01T12:00:00+09:00,1,10"])
    expect run_command("{on_january_7} --apply").exit_code == 0

    deliver("2.csv", ["a,2026-11-01T12:00:00+09:00,1,11"])
    before = all_files()
    expect run_command("{on_january_7} --apply").exit_code == 1
    expect all_files() == before

    deliver("3.csv", ["a,2026-11-01T12:00:00+09:00,2,12"])
    expect run_command(on_january_7).stdout.contains("superseded    2 rows, 21 Wh")
    expect run_command("{on_january_7} --apply").exit_code == 0
    expect read_file("out/2026-11/a.csv") == "{header}a,2026-11-01T12:00:00+09:00,2,12\n"
  })
}

test "a month that closed early takes a correction at once, while others wait" with scenarios {
  with_tool(() => {
    close_november_early()
    correction = "roof-17,2026-11-30T12:00:00+09:00,2,100"
    deliver("fix.csv", [correction])
    deliver("other.csv", ["roof-18,2026-11-30T12:00:00+09:00,1,700"])
    stdout = """
      roof-17 2026-11: would close, already in the archive (1 of 1,440 half hours)
        monthly file  2026-11/roof-17.csv
        kept          1 row, 100 Wh
        repeated      0 rows, 0 Wh
        superseded    1 row, 1,200 Wh
        correction    from 1,200 Wh to 100 Wh
        changes       2026-11-30T12:00:00+09:00 from 1,200 Wh to 100 Wh
        replaces      fix.csv
      roof-18 2026-11: open, waiting 6 more days (1 of 1,440 half hours)
      Would close 1 month, remove 1 original and leave 1.
      Nothing was changed. To go ahead, add --apply.

      """

    expect preview_and_apply("in out --today 2026-12-02") == CommandResult { stdout }
    expect read_file("out/2026-11/roof-17.csv") == "{header}{correction}\n"
    expect read_file("out/ledgers/2026-11/roof-17.csv") == ledger_header + """
      roof-17,2026-11-30T12:00:00+09:00,1,1200,superseded,noon.csv,2
      roof-17,2026-11-30T12:00:00+09:00,2,100,kept,fix.csv,2

      """

    deliver("rival.csv", ["roof-17,2026-11-30T12:00:00+09:00,2,150"])
    held = """
      roof-17 2026-11: held open by 1 conflict (1 of 1,440 half hours)
        2026-11-30T12:00:00+09:00 revision 2: 100 Wh in fix.csv line 2, but 150 Wh in rival.csv line 2
      roof-18 2026-11: open, waiting 6 more days (1 of 1,440 half hours)
      Closed 0 months, removed 0 originals and left 2.

      """

    before = all_files()
    expect run_command("in out --today 2026-12-02 --apply")
      == CommandResult { exit_code: 1, stdout: held }
    expect all_files() == before
  })
}

test "a month that has closed takes a late row even if it isn't over" with scenarios {
  with_tool(() => {
    close_november_early()
    deliver("night.csv", [
      "roof-17,2026-11-30T23:30:00+09:00,1,5",
      "roof-17,2026-12-01T00:00:00+09:00,1,0",
    ])

    stdout = """
      roof-17 2026-11: closed, already in the archive (2 of 1,440 half hours)
        monthly file  2026-11/roof-17.csv
        kept          2 rows, 1,205 Wh
        repeated      0 rows, 0 Wh
        superseded    0 rows, 0 Wh
        correction    from 1,200 Wh to 1,205 Wh
        changes       2026-11-30T23:30:00+09:00 from no reading to 5 Wh
        leaves        night.csv, until roof-17 2026-12 closes
      roof-17 2026-12: open, the month isn't over (1 of 1,488 half hours)
      Closed 1 month, removed 0 originals and left 1.

      """

    expect run_command("in out --today 2026-11-30 --apply") == CommandResult { stdout }
  })
}

test "a correction is shown even if its totals are equal, but a stale row is none" with scenarios {
  with_tool(() => {
    deliver("a.csv", [
      "roof-17,2026-11-30T12:00:00+09:00,1,100",
      "roof-17,2026-11-30T12:30:00+09:00,1,200",
    ])

    deliver("b.csv", ["roof-18,2026-11-30T12:00:00+09:00,2,700"])
    expect run_command("{on_january_7} --apply").exit_code == 0
    deliver("swap.csv", [
      "roof-17,2026-11-30T12:00:00+09:00,2,200",
      "roof-17,2026-11-30T12:30:00+09:00,2,100",
    ])

    deliver("stale.csv", ["roof-18,2026-11-30T12:00:00+09:00,1,650"])
    stdout = """
      roof-17 2026-11: would close, past its waiting period (2 of 1,440 half hours)
        monthly file  2026-11/roof-17.csv
        kept          2 rows, 300 Wh
        repeated      0 rows, 0 Wh
        superseded    2 rows, 300 Wh
        correction    from 300 Wh to 300 Wh
      roof-18 2026-11: would close, past its waiting period (1 of 1,440 half hours)
        monthly file  2026-11/roof-18.csv
        kept          1 row, 700 Wh
        repeated      0 rows, 0 Wh
        superseded    1 row, 650 Wh
      Would close 2 months, remove 2 originals and leave 0.
      Nothing was changed. To go ahead, add --apply.

      """

    expect run_command("{on_december_10} --brief") == CommandResult { stdout }
  })
}

test "a ledger with no rows doesn't make its month a closed one" with scenarios {
  with_tool(() => {
    write_file("out/ledgers/2026-11/a.csv", ledger_header)
    deliver("1.csv", ["a,2026-11-01T12:00:00+09:00,1,10"])
    expect preview_and_apply("in out --today 2026-12-02").stdout
      .starts_with("a 2026-11: open, waiting 6 more days")
  })
}
