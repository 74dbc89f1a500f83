// These tests run the real main on a simulated machine.
import server/scenarios { CommandResult, main_host, run_command, write_file }
import ./helpers {
  deliver, noon, november_statement, on_december_10, run_unchanging, with_tool, write_ledger,
  write_month, write_monthly,
}

fn set_up_five_roofs() {
  write_month("2026-09/roof-16", ["roof-16,2026-09-15T12:00:00+09:00,1,800"])
  (midday, night) = ("roof-17,{noon},1,1200", "roof-17,2026-11-30T23:30:00+09:00,1,5")
  write_monthly("2026-11/roof-17", [midday, night])
  write_ledger("2026-11/roof-17", ["{midday},kept,noon.csv,2", "{night},kept,night.csv,2"])
  write_month("2026-10/roof-19", ["roof-19,2026-10-15T12:00:00+09:00,1,900"])
  write_monthly("2026-11/roof-20", ["roof-20,2026-11-01T00:00:00+09:00,2,300"])
  write_ledger("2026-11/roof-20", [
    "roof-20,2026-11-01T00:00:00+09:00,1,250,superseded,a.csv,2",
    "roof-20,2026-11-01T00:00:00+09:00,2,300,kept,b.csv,2",
  ])
  deliver("night.csv", [night, "roof-17,2026-12-01T00:00:00+09:00,1,0"])
  deliver("again.csv", ["roof-20,2026-11-01T00:00:00+09:00,3,300"])
  deliver("other.csv", [
    "roof-18,2026-11-30T12:00:00+09:00,1,650", "roof-18,2026-11-30T12:00:00+09:00,2,700",
    "roof-18,2026-11-30T13:00:00+09:00,1,0",
  ])
}

test "a statement gives each meter's state and gaps, whatever the waiting period" with scenarios {
  with_tool(() => {
    set_up_five_roofs()
    stdout = """
      roof-17 2026-11: ready to bill, 1,205 Wh (2 of 1,440 half hours)
        missing       2026-11-01T00:00:00+09:00 to 2026-11-30T11:30:00+09:00 (1,416 half hours)
        missing       2026-11-30T12:30:00+09:00 to 2026-11-30T23:00:00+09:00 (22 half hours)
      roof-18 2026-11: not closed, 700 Wh so far (2 of 1,440 half hours)
        missing       2026-11-01T00:00:00+09:00 to 2026-11-30T11:30:00+09:00 (1,416 half hours)
        missing       2026-11-30T12:30:00+09:00 to 2026-11-30T12:30:00+09:00 (1 half hour)
        missing       2026-11-30T13:30:00+09:00 to 2026-11-30T23:30:00+09:00 (21 half hours)
      roof-19 2026-11: silent (0 of 1,440 half hours)
        missing       2026-11-01T00:00:00+09:00 to 2026-11-30T23:30:00+09:00 (1,440 half hours)
      roof-20 2026-11: ready to bill, 300 Wh (1 of 1,440 half hours)
        missing       2026-11-01T00:30:00+09:00 to 2026-11-30T23:30:00+09:00 (1,439 half hours)
      Ready to bill: 2 meters, 1,505 Wh. Not ready: 2 meters.

      """

    for option in ["", " --wait-days 0", " --wait-days 99"] {
      expect run_unchanging("{november_statement}{option}") == CommandResult { stdout }
    }
  })
}

test "a correction holds its meter back until it's merged" with scenarios {
  with_tool(() => {
    set_up_five_roofs()
    deliver("fix.csv", [
      "roof-17,2026-11-30T12:30:00+09:00,1,40", "roof-17,2026-11-30T12:00:00+09:00,2,100",
    ])
    waiting = """
      roof-17 2026-11: correction waiting (3 of 1,440 half hours)
        correction    from 1,205 Wh to 145 Wh
        changes       2026-11-30T12:00:00+09:00 from 1,200 Wh to 100 Wh
        changes       2026-11-30T12:30:00+09:00 from no reading to 40 Wh
        missing       2026-11-01T00:00:00+09:00 to 2026-11-30T11:30:00+09:00 (1,416 half hours)
        missing       2026-11-30T13:00:00+09:00 to 2026-11-30T23:00:00+09:00 (21 half hours)
      roof-18 2026-11: not closed, 700 Wh so far (2 of 1,440 half hours)
        missing       2026-11-01T00:00:00+09:00 to 2026-11-30T11:30:00+09:00 (1,416 half hours)
        missing       2026-11-30T12:30:00+09:00 to 2026-11-30T12:30:00+09:00 (1 half hour)
        missing       2026-11-30T13:30:00+09:00 to 2026-11-30T23:30:00+09:00 (21 half hours)
      roof-19 2026-11: silent (0 of 1,440 half hours)
        missing       2026-11-01T00:00:00+09:00 to 2026-11-30T23:30:00+09:00 (1,440 half hours)
      roof-20 2026-11: ready to bill, 300 Wh (1 of 1,440 half hours)
        missing       2026-11-01T00:30:00+09:00 to 2026-11-30T23:30:00+09:00 (1,439 half hours)
      Ready to bill: 1 meter, 300 Wh. Not ready: 3 meters.

      """

    expect run_unchanging(november_statement) == CommandResult { stdout: waiting }
    expect run_unchanging("{november_statement} --brief").stdout.lines() == waiting.lines()
      .filter(line => not line.contains("changes") and not line.contains("missing"))

    merged = """
      roof-17 2026-11: closed, past its waiting period (3 of 1,440 half hours)
        monthly file  2026-11/roof-17.csv
        kept          3 rows, 145 Wh
        repeated      0 rows, 0 Wh
        superseded    1 row, 1,200 Wh
        correction    from 1,205 Wh to 145 Wh
        changes       2026-11-30T12:00:00+09:00 from 1,200 Wh to 100 Wh
        changes       2026-11-30T12:30:00+09:00 from no reading to 40 Wh
        replaces      fix.csv
        leaves        night.csv, until roof-17 2026-12 closes
      roof-18 2026-11: closed, past its waiting period (2 of 1,440 half hours)
        monthly file  2026-11/roof-18.csv
        kept          2 rows, 700 Wh
        repeated      0 rows, 0 Wh
        superseded    1 row, 650 Wh
        replaces      other.csv
      roof-20 2026-11: closed, past its waiting period (1 of 1,440 half hours)
        monthly file  2026-11/roof-20.csv
        kept          1 row, 300 Wh
        repeated      0 rows, 0 Wh
        superseded    2 rows, 550 Wh
        replaces      again.csv
      roof-17 2026-12: open, the month isn't over (1 of 1,488 half hours)
      Closed 3 months, removed 3 originals and left 1.

      """

    expect run_command("{on_december_10} --apply") == CommandResult { stdout: merged }

    ready = """
      roof-17 2026-11: ready to bill, 145 Wh (3 of 1,440 half hours)
      roof-18 2026-11: ready to bill, 700 Wh (2 of 1,440 half hours)
      roof-19 2026-11: silent (0 of 1,440 half hours)
      roof-20 2026-11: ready to bill, 300 Wh (1 of 1,440 half hours)
      Ready to bill: 3 meters, 1,145 Wh. Not ready: 1 meter.

      """

    expect run_unchanging("{november_statement} --brief") == CommandResult { stdout: ready }
  })
}

test "damage and conflicts aren't billed, and the rest add up exactly" with scenarios {
  with_tool(() => {
    write_ledger("2026-11/roof-1", [
      "roof-1,{noon},1,1200,superseded,a.csv,2",
      "roof-1,{noon},2,100,kept,b.csv,2",
    ])
    write_monthly("2026-11/roof-1", ["roof-1,{noon},1,1200"])
    write_ledger("2026-11/roof-2", ["roof-2,{noon},1,200,kept,c.csv,2"])
    write_monthly("2026-11/roof-3", ["roof-3,{noon},1,300"])
    write_month("2026-11/roof-4", ["roof-4,{noon},1,400"])
    write_month("2026-11/roof-5", ["roof-5,{noon},1,9223372036854775807"])
    write_month("2026-11/roof-6", ["roof-6,{noon},1,9223372036854775807"])
    write_file("out/2026-11/notes.txt", "Billed on the 15th.\n")
    deliver("rival.csv", ["roof-4,{noon},1,450"])
    stdout = """
      roof-1 2026-11: damaged
      roof-2 2026-11: damaged
      roof-3 2026-11: damaged
      roof-4 2026-11: held open by 1 conflict (1 of 1,440 half hours)
        2026-11-30T12:00:00+09:00 revision 1: 400 Wh in old.csv line 2, but 450 Wh in rival.csv line 2
      roof-5 2026-11: ready to bill, 9,223,372,036,854,775,807 Wh (1 of 1,440 half hours)
      roof-6 2026-11: ready to bill, 9,223,372,036,854,775,807 Wh (1 of 1,440 half hours)
      Ready to bill: 2 meters, 18,446,744,073,709,551,614 Wh. Not ready: 4 meters.

      """

    stderr = """
      meter-compact: roof-1 2026-11 can't be billed: out/2026-11/roof-1.csv: it doesn't have just the kept readings, in order
      meter-compact: roof-2 2026-11 can't be billed: out/2026-11/roof-2.csv: it's missing, though the month has a ledger
      meter-compact: roof-3 2026-11 can't be billed: out/2026-11/roof-3.csv: line 2: the ledger doesn't have this reading

      """

    expect run_unchanging("{november_statement} --brief")
      == CommandResult { exit_code: 1, stdout, stderr }
  })
}

test "a month that isn't over has gaps only before today, in an empty archive" with scenarios {
  with_tool(() => {
    deliver("a.csv", [
      "roof-17,2026-12-31T15:00:00Z,1,0", "roof-17,2027-01-02T12:00:00+09:00,1,800",
      "roof-17,2027-01-03T09:00:00+09:00,1,300",
    ])
    deliver("b.csv", ["roof-18,2026-12-31T14:30:00Z,1,0"])
    write_file("in/readme.txt", "Deliveries go here.\n")
    stdout = """
      roof-17 2027-01: not closed, 1,100 Wh so far (3 of 1,488 half hours)
        missing       2027-01-01T00:30:00+09:00 to 2027-01-02T11:30:00+09:00 (71 half hours)
        missing       2027-01-02T12:30:00+09:00 to 2027-01-02T23:30:00+09:00 (23 half hours)
      roof-18 2027-01: silent (0 of 1,488 half hours)
        missing       2027-01-01T00:00:00+09:00 to 2027-01-02T23:30:00+09:00 (96 half hours)
      Ready to bill: 0 meters, 0 Wh. Not ready: 2 meters.

      """

    expect run_unchanging("in out --statement 2027-01 --today 2027-01-03")
      == CommandResult { stdout }
  })
}

test "a malformed month, or --apply, gets no statement" with scenarios {
  with_tool(() => {
    set_up_five_roofs()
    for month in ["2026-13", "2026-00", "2026-1", "2026-11-01", "202611", "November", ""] {
      result = run_unchanging("in out --statement={month}")
      expect result.exit_code == 2 and result.stdout.is_empty()
    }

    result = run_unchanging("{november_statement} --apply")
    expect result.exit_code == 2 and result.stdout.is_empty() and result.stderr.contains("--apply")
  })
}

const noon_row = "a,2026-11-30T12:00:00+09:00,1,7"

const one_bill = """
  a 2026-11: ready to bill, 7 Wh (1 of 1,440 half hours)
  Ready to bill: 1 meter, 7 Wh. Not ready: 0 meters.

  """

test "a month with no meters still has its last line, at either end of the calendar"
    with scenarios {
  with_tool(() => {
    write_month("2026-11/a", [noon_row])
    deliver("1.csv", [noon_row])
    for month in ["0000-01", "2026-10", "2027-01", "9999-12"] {
      expect run_unchanging("in out --statement {month}")
        == CommandResult { stdout: "Ready to bill: 0 meters, 0 Wh. Not ready: 0 meters.\n" }
    }
  })
}

test "a bad delivery is reported, and holds no meter back" with scenarios {
  with_tool(() => {
    write_month("2026-11/a", [noon_row])
    deliver("bad.csv", ["a,2026-11-30T12:00:00+09:00,2,8", "b,2026-11-30T12:00:00+09:00,1,"])
    stderr = "meter-compact: in/bad.csv: line 3: wh has to be a whole number from 0 to 2^63 - 1\n"
    expect run_unchanging("{november_statement} --brief")
      == CommandResult { exit_code: 1, stdout: one_bill, stderr }
  })
}

test "a statement ignores what's wrong with another month, or with an original's name"
    with scenarios {
  with_tool(() => {
    write_month("2026-11/a", [noon_row])
    write_file("out/ledgers/2026-10/a.csv", "garbage")
    write_file("out/2026-09", "")
    deliver("1.csv", ["a,2026-10-01T12:00:00+09:00,1,1", "a,2026-10-01T12:00:00+09:00,1,2"])
    deliver("{"n".repeat(250)}.csv", [noon_row])
    expect run_unchanging("{november_statement} --brief") == CommandResult { stdout: one_bill }
  })
}

test "damage comes before a conflict, and has no further lines" with scenarios {
  with_tool(() => {
    deliver("1.csv", [noon_row, "a,2026-11-30T12:00:00+09:00,1,8"])
    name = each("2026-11/a.csv", "ledgers/2026-11/a.csv")
    write_file("out/{name}{each("", "/inside")}", "garbage\n")
    result = run_unchanging(november_statement)
    expect result.exit_code == 1 and result.stderr.contains("out/{name}: ")
    expect result.stdout
      == "a 2026-11: damaged\nReady to bill: 0 meters, 0 Wh. Not ready: 1 meter.\n"
  })
}

test "an interrupted correction is never billed at its old total" with scenarios {
  with_tool(() => {
    write_month("2026-11/a", ["a,2026-11-30T12:00:00+09:00,0,900"])
    deliver("fix.csv", [noon_row])
    simulate(() => { _ = run_command("{on_december_10} --apply") })

    // The simulation may cut the power after any later command, which changes the files.
    stdout = run_command("{november_statement} --brief").stdout
    expect stdout == one_bill
      or stdout.ends_with("Ready to bill: 0 meters, 0 Wh. Not ready: 1 meter.\n")

    expect run_command("{on_december_10} --apply").exit_code == 0
    expect run_command("{november_statement} --brief") == CommandResult { stdout: one_bill }
  })
}

test "whichever call to the disk fails, a statement is right or says that it has a problem"
    with scenarios {
  with_tool(() => {
    write_month("2026-10/b", ["b,2026-10-30T12:00:00+09:00,1,5"])
    write_month("2026-11/a", [noon_row])
    deliver("fix.csv", ["a,2026-11-30T12:00:00+09:00,2,8"])
    right = run_command(november_statement)
    most_calls = 200
    calls = each(0..=most_calls)
    main_host().edit_disk(disk => { disk.failing_calls = [calls] })
    result = run_unchanging(november_statement)
    expect result == right
      or (calls < most_calls and result.exit_code != 0 and not result.stderr.is_empty())
  })
}
