// These tests run the real main with --meter, on a simulated machine.
import server/scenarios { CommandResult, check_concurrent, read_file, run_command, write_file }
import ./helpers {
  Mode, all_files, deliver, header, ledger_header, names_in, noon, november_statement,
  on_december_10, preview_and_apply, run_unchanging, with_tool, write_month, write_monthly,
}

// roof-1 has a correction, roof-17 has a reading, and roof-18 has a conflict.
fn deliver_three_roofs() {
  deliver("noon.csv", ["roof-1,{noon},1,1000"])
  deliver("fixed.csv", ["roof-1,{noon},2,1200"])
  deliver("night.csv", [
    "roof-1,2026-11-30T23:30:00+09:00,1,5", "roof-1,2026-12-01T00:00:00+09:00,1,0",
  ])
  deliver("other.csv", ["roof-17,{noon},1,700"])
  deliver("x.csv", ["roof-18,{noon},1,300"])
  deliver("y.csv", ["roof-18,{noon},1,310"])
  write_file("in/readme.txt", "Deliveries go here.\n")
}

test "a run lists, closes and counts only the chosen meter's months" with scenarios {
  with_tool(() => {
    deliver_three_roofs()
    preview = """
      roof-1 2026-11: would close, past its waiting period (2 of 1,440 half hours)
        monthly file  2026-11/roof-1.csv
        kept          2 rows, 1,205 Wh
        repeated      0 rows, 0 Wh
        superseded    1 row, 1,000 Wh
        replaces      fixed.csv
        leaves        night.csv, until roof-1 2026-12 closes
        replaces      noon.csv
      roof-1 2026-12: open, the month isn't over (1 of 1,488 half hours)
      Ignored 1 other file in the inbox.
      Would close 1 month, remove 2 originals and leave 1.
      Nothing was changed. To go ahead, add --apply.

      """

    expect run_unchanging("{on_december_10} --meter roof-1") == CommandResult { stdout: preview }

    applied = """
      roof-1 2026-11: closed, past its waiting period (2 of 1,440 half hours)
        monthly file  2026-11/roof-1.csv
        kept          2 rows, 1,205 Wh
        repeated      0 rows, 0 Wh
        superseded    1 row, 1,000 Wh
      roof-1 2026-12: open, the month isn't over (1 of 1,488 half hours)
      Ignored 1 other file in the inbox.
      Closed 1 month, removed 2 originals and left 1.

      """

    expect run_command("{on_december_10} --meter roof-1 --apply --brief")
      == CommandResult { stdout: applied }
    expect names_in("in") == ["night.csv", "other.csv", "readme.txt", "x.csv", "y.csv"]
    expect names_in("out") == ["2026-11/roof-1.csv", "ledgers/2026-11/roof-1.csv"]
  })
}

// Each has a late row or a correction. roof-20's monthly file doesn't agree with its ledger.
fn set_up_four_closed_roofs() {
  for (roof, wh) in [("roof-17", 1200), ("roof-18", 700), ("roof-19", 400), ("roof-20", 50)] {
    write_month("2026-11/{roof}", ["{roof},{noon},1,{wh}"])
  }

  write_monthly("2026-11/roof-20", ["roof-20,{noon},1,55"])
  deliver("fix-17.csv", ["roof-17,{noon},2,100"])
  deliver("fix-18.csv", ["roof-18,{noon},2,70"])
  deliver("late-19.csv", ["roof-19,2026-11-30T12:30:00+09:00,1,40"])
  deliver("fix-20.csv", ["roof-20,{noon},2,60"])
}

test "two meters' corrections are merged, and the others' bills stay as they are" with scenarios {
  with_tool(() => {
    set_up_four_closed_roofs()
    before = all_files()
    stdout = """
      roof-17 2026-11: closed, past its waiting period (1 of 1,440 half hours)
        monthly file  2026-11/roof-17.csv
        kept          1 row, 100 Wh
        repeated      0 rows, 0 Wh
        superseded    1 row, 1,200 Wh
        correction    from 1,200 Wh to 100 Wh
        changes       2026-11-30T12:00:00+09:00 from 1,200 Wh to 100 Wh
        replaces      fix-17.csv
      roof-19 2026-11: closed, past its waiting period (2 of 1,440 half hours)
        monthly file  2026-11/roof-19.csv
        kept          2 rows, 440 Wh
        repeated      0 rows, 0 Wh
        superseded    0 rows, 0 Wh
        correction    from 400 Wh to 440 Wh
        changes       2026-11-30T12:30:00+09:00 from no reading to 40 Wh
        replaces      late-19.csv
      Closed 2 months, removed 2 originals and left 0.

      """

    expect run_command("{on_december_10} --meter roof-19 --meter roof-17 --apply")
      == CommandResult { stdout }
    after = all_files()
    for path, contents in before {
      if path.ends_with("18.csv") or path.ends_with("20.csv") { expect after.get(path) == contents }
    }
  })
}

test "a statement lists just the meters given, even one that was never heard from" with scenarios {
  with_tool(() => {
    deliver_three_roofs()
    expect run_command("{on_december_10} --meter roof-1 --apply").exit_code == 0
    everyone = """
      roof-1 2026-11: ready to bill, 1,205 Wh (2 of 1,440 half hours)
      roof-17 2026-11: not closed, 700 Wh so far (1 of 1,440 half hours)
      roof-18 2026-11: held open by 1 conflict (1 of 1,440 half hours)
        2026-11-30T12:00:00+09:00 revision 1: 300 Wh in x.csv line 2, but 310 Wh in y.csv line 2
      Ready to bill: 1 meter, 1,205 Wh. Not ready: 2 meters.

      """

    expect run_unchanging("{november_statement} --brief")
      == CommandResult { exit_code: 1, stdout: everyone }

    stdout = """
      Roof-1 2026-11: silent (0 of 1,440 half hours)
        missing       2026-11-01T00:00:00+09:00 to 2026-11-30T23:30:00+09:00 (1,440 half hours)
      roof-1 2026-11: ready to bill, 1,205 Wh (2 of 1,440 half hours)
        missing       2026-11-01T00:00:00+09:00 to 2026-11-30T11:30:00+09:00 (1,416 half hours)
        missing       2026-11-30T12:30:00+09:00 to 2026-11-30T23:00:00+09:00 (22 half hours)
      Ready to bill: 1 meter, 1,205 Wh. Not ready: 1 meter.

      """

    expect run_unchanging("{november_statement} --meter roof-1 --meter Roof-1 --meter roof-1")
      == CommandResult { stdout }
  })
}

test "a statement reports a chosen meter's damage, and no other's" with scenarios {
  with_tool(() => {
    set_up_four_closed_roofs()
    expect run_command("{on_december_10} --meter roof-19 --meter roof-17 --apply").exit_code == 0
    stdout = """
      roof-17 2026-11: ready to bill, 100 Wh (1 of 1,440 half hours)
      roof-18 2026-11: correction waiting (1 of 1,440 half hours)
        correction    from 700 Wh to 70 Wh
      Ready to bill: 1 meter, 100 Wh. Not ready: 1 meter.

      """

    expect run_unchanging("{november_statement} --brief --meter roof-18 --meter roof-17")
      == CommandResult { stdout }

    // A ledger that has a header but no rows is damage too.
    write_file("out/ledgers/2026-11/roof-21.csv", ledger_header)
    for id in ["roof-20", "roof-21"] {
      result = run_unchanging("{november_statement} --meter {id}")
      expect result.exit_code == 1 and result.stderr.lines().size == 1
      expect result.stderr.contains("out/2026-11/{id}.csv: ")
      expect result.stdout
        == "{id} 2026-11: damaged\nReady to bill: 0 meters, 0 Wh. Not ready: 1 meter.\n"
    }
  })
}

const nothing_to_do = """
  Would close 0 months, remove 0 originals and leave 0.
  Nothing was changed. To go ahead, add --apply.

  """

test "a meter with no rows isn't listed, but anyone's bad delivery is reported" with scenarios {
  id = each("roof-99", "roof-1", "Roof-17", "roof-170")
  with_tool(() => {
    set_up_four_closed_roofs()
    expect preview_and_apply("{on_december_10} --meter {id}")
      == CommandResult { stdout: nothing_to_do }

    deliver("broken.csv", ["roof-18,{noon},3,lots"])
    stderr =
      "meter-compact: in/broken.csv: line 2: wh has to be a whole number from 0 to 2^63 - 1\n"
    expect preview_and_apply("{on_december_10} --meter {id}")
      == CommandResult { exit_code: 1, stdout: nothing_to_do, stderr }
  })
}

test "an original that has another meter's rows stays, until one run closes both" with scenarios {
  with_tool(() => {
    deliver("site.csv", ["a,{noon},1,7", "b,{noon},1,8"])
    stdout = """
      b 2026-11: would close, past its waiting period (1 of 1,440 half hours)
        monthly file  2026-11/b.csv
        kept          1 row, 8 Wh
        repeated      0 rows, 0 Wh
        superseded    0 rows, 0 Wh
        leaves        site.csv, which also has another meter's rows
      Would close 1 month, remove 0 originals and leave 1.
      Nothing was changed. To go ahead, add --apply.

      """

    expect preview_and_apply("{on_december_10} --meter b") == CommandResult { stdout }
    expect preview_and_apply("{on_december_10} --meter a").exit_code == 0
    expect names_in("in") == ["site.csv"]

    expect preview_and_apply("{on_december_10} --meter a --meter b").exit_code == 0
    expect names_in("in").is_empty()
    expect read_file("out/ledgers/2026-11/b.csv") == "{ledger_header}b,{noon},1,8,kept,site.csv,3\n"
  })
}

test "a shared original is said to stay for another meter, even if a month keeps it too"
    with scenarios {
  with_tool(() => {
    deliver("both.csv", ["a,{noon},1,100", "a,2026-12-01T12:00:00+09:00,1,90", "b,{noon},1,200"])
    deliver("night.csv", ["a,2026-11-30T23:30:00+09:00,1,5", "a,2026-12-01T00:00:00+09:00,1,0"])
    stdout = """
      a 2026-11: would close, past its waiting period (2 of 1,440 half hours)
        monthly file  2026-11/a.csv
        kept          2 rows, 105 Wh
        repeated      0 rows, 0 Wh
        superseded    0 rows, 0 Wh
        leaves        both.csv, which also has another meter's rows
        leaves        night.csv, until a 2026-12 closes
      a 2026-12: open, the month isn't over (2 of 1,488 half hours)
      Would close 1 month, remove 0 originals and leave 2.
      Nothing was changed. To go ahead, add --apply.

      """

    expect preview_and_apply("{on_december_10} --meter a") == CommandResult { stdout }
  })
}

test "an ID that no delivery could have is refused, and nothing is changed" with scenarios {
  mode = each(Mode.all)
  with_tool(() => {
    deliver_three_roofs()
    for id in [
      "roof 17",
      "",
      "roof-1,roof-17",
      "../roof-1",
      "roof-1.csv",
      "屋根",
      "m".repeat(245),
    ] {
      result = run_unchanging("{on_december_10} --meter roof-18 --meter '{id}'{mode.option}")
      expect result.exit_code == 2 and result.stdout.is_empty()
      expect result.stderr.contains("--meter")
    }
  })
}

test "any ID that a delivery could have can be chosen" with scenarios {
  id = each(Text("-north"), "_", "7", "m".repeat(244))
  with_tool(() => {
    deliver("1.csv", ["{id},{noon},1,7"])
    expect preview_and_apply("{on_december_10} --meter={id}").exit_code == 0
    expect read_file("out/2026-11/{id}.csv") == "{header}{id},{noon},1,7\n"
  })
}

// Each meter has a delivery of its own, and a row in one that they share.
fn deliver_site() {
  deliver("a.csv", ["a,{noon},1,1"])
  deliver("b.csv", ["b,{noon},1,2"])
  deliver("site.csv", ["a,{noon},2,7", "b,{noon},2,8"])
}

test "whatever interrupts a run, the other meter's files are left as they were" with scenarios {
  with_tool(() => {
    write_month("2026-11/b", ["b,{noon},0,5"])
    deliver_site()
    before = all_files()
    simulate(() => { _ = run_command("{on_december_10} --meter a --apply") })
    expect run_command("{on_december_10} --meter a --apply").exit_code == 0
    scenarios.power_loss()

    var expected = copy before
    _ = expected.swap_remove("in/a.csv")
    expected["out/2026-11/a.csv"] = concat([header, "a,{noon},2,7\n"])
    expected["out/ledgers/2026-11/a.csv"] =
      concat([ledger_header, "a,{noon},1,1,superseded,a.csv,2\na,{noon},2,7,kept,site.csv,2\n"])
    expect all_files() == expected
  })
}

test "a run for one meter and another at the same time act as if they took turns" with scenarios {
  other = each("--apply --meter b", "--apply", "--statement 2026-11 --meter a")
  with_tool(() => {
    deliver_site()
    check_concurrent("{on_december_10} --apply --meter a", "{on_december_10} {other}", busy: [
      "another run is using",
    ])
  })
}

test "a shared delivery isn't said to wait for a month that has closed" with scenarios {
  with_tool(() => {
    deliver("shared.csv", ["a,{noon},1,100", "b,{noon},1,200"])
    for (meter, wh) in [("a", 100), ("b", 200)] {
      stdout = """
        {meter} 2026-11: closed, past its waiting period (1 of 1,440 half hours)
          monthly file  2026-11/{meter}.csv
          kept          1 row, {wh} Wh
          repeated      0 rows, 0 Wh
          superseded    0 rows, 0 Wh
          leaves        shared.csv, which also has another meter's rows
        Closed 1 month, removed 0 originals and left 1.

        """

      expect run_command("{on_december_10} --meter {meter} --apply") == CommandResult { stdout }
    }

    stdout = """
      a 2026-11: closed, past its waiting period (1 of 1,440 half hours)
        monthly file  2026-11/a.csv
        kept          1 row, 100 Wh
        repeated      0 rows, 0 Wh
        superseded    0 rows, 0 Wh
        replaces      shared.csv
      b 2026-11: closed, past its waiting period (1 of 1,440 half hours)
        monthly file  2026-11/b.csv
        kept          1 row, 200 Wh
        repeated      0 rows, 0 Wh
        superseded    0 rows, 0 Wh
        replaces      shared.csv
      Closed 2 months, removed 1 original and left 0.

      """

    expect run_command("{on_december_10} --meter b --meter a --apply") == CommandResult { stdout }
  })
}
