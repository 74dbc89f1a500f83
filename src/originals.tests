// These tests check which originals the real main removes, on a simulated machine.
import server/scenarios { CommandResult, read_file, run_command, write_file }
import ./helpers {
  as_another_user, deliver, deliver_sample, header, ledger_header, names_in, noon, on_december_10,
  on_january_7, preview_and_apply, with_tool, write_ledger, write_monthly,
}

test "a delivery that crosses a month boundary goes when its last month closes" with scenarios {
  with_tool(() => {
    deliver_sample()
    expect run_command("{on_january_7} --apply").exit_code == 0
    november = read_file("out/ledgers/2026-11/a.csv")

    expect run_command("in out --today 2027-01-08 --apply").exit_code == 0
    expect names_in("in").is_empty() and read_file("out/ledgers/2026-11/a.csv") == november
    expect read_file("out/2026-12/a.csv") == "{header}a,2026-12-01T00:00:00+09:00,1,4\n"
  })
}

test "a delivery with a bad row stays, and none of its rows count" with scenarios {
  with_tool(() => {
    deliver("bad.csv", ["a,2026-11-01T12:00:00+09:00,2,99", "a,2026-11-01T12:30:00+09:00,1,"])
    deliver("good.csv", ["a,2026-11-01T12:00:00+09:00,1,10"])
    write_file("in/readme.txt", "hello")
    expect run_command("{on_january_7} --apply").exit_code == 1
    expect names_in("in") == ["bad.csv", "readme.txt"]
    expect read_file("out/2026-11/a.csv") == "{header}a,2026-11-01T12:00:00+09:00,1,10\n"
  })
}

test "an original that a crash left set aside is cleared under its old name" with scenarios {
  with_tool(() => {
    deliver("1.csv.clearing", ["a,2026-11-01T12:00:00+09:00,1,10"])
    deliver("1.csv", ["a,2026-11-01T12:00:00+09:00,2,11"])
    expect run_command("{on_january_7} --apply").exit_code == 0
    expect names_in("in").is_empty()
    ledger = read_file("out/ledgers/2026-11/a.csv") else panic("the month has closed")
    expect ledger.contains(",1,10,superseded,1.csv,2\n") and ledger.contains(",2,11,kept,1.csv,2\n")
  })
}

test "an original that has to stay set aside doesn't keep a newer one of its name" with scenarios {
  is_interrupted = each(false, true)
  with_tool(() => {
    deliver("1.csv.clearing", ["a,2026-12-01T12:00:00+09:00,1,10"])
    deliver("1.csv", ["a,2026-11-01T12:00:00+09:00,1,11"])
    before = read_file("in/1.csv.clearing")
    if is_interrupted {
      simulate(() => { _ = run_command("{on_january_7} --apply") })
      expect run_command("{on_january_7} --apply").exit_code == 0
    } else {
      expect preview_and_apply(on_january_7).exit_code == 0
    }

    expect names_in("in") == ["1.csv.clearing"] and read_file("in/1.csv.clearing") == before
    expect read_file("out/ledgers/2026-11/a.csv")
      == "{ledger_header}a,2026-11-01T12:00:00+09:00,1,11,kept,1.csv,2\n"
  })
}

test "a preview foresees that an original's name is too long to set aside" with scenarios {
  (size, is_cleared) = each((246, true), (247, false), (255, false))
  with_tool(() => {
    name = "{"n".repeat(size - 4)}.csv"
    deliver(name, ["a,2026-11-01T12:00:00+09:00,1,10"])
    expect preview_and_apply(on_january_7).exit_code == if is_cleared { 0 } else { 1 }
    expect names_in("in").is_empty() == is_cleared
    expect read_file("out/2026-11/a.csv") == "{header}a,2026-11-01T12:00:00+09:00,1,10\n"
  })
}

test "where the system can't say whether an upload is open, it stays for a while" with scenarios {
  with_tool(() => {
    (first, second) = ("a,2026-11-30T12:00:00+09:00,1,900", "a,2026-11-30T12:30:00+09:00,1,800")
    deliver("late.csv", [first])
    stdout = """
      a 2026-11: would close, past its waiting period (1 of 1,440 half hours)
        monthly file  2026-11/a.csv
        kept          1 row, 900 Wh
        repeated      0 rows, 0 Wh
        superseded    0 rows, 0 Wh
        leaves        late.csv, which may still be uploading
      Would close 1 month, remove 0 originals and leave 1.
      Nothing was changed. To go ahead, add --apply.

      """

    expect as_another_user(() => preview_and_apply(on_december_10)) == CommandResult { stdout }
    expect read_file("out/2026-11/a.csv") == "{header}{first}\n"

    deliver("late.csv", [first, second])
    scenarios.wait(30m)
    expect as_another_user(() => preview_and_apply(on_december_10)).exit_code == 0
    expect names_in("in").is_empty()
    expect read_file("out/ledgers/2026-11/a.csv")
      == "{ledger_header}{first},kept,late.csv,2\n{second},kept,late.csv,3\n"
  })
}

test "a set-aside original that's already in the ledger goes, with the correction of its name"
    with scenarios {
  with_tool(() => {
    write_monthly("2026-11/a", ["a,{noon},1,100"])
    write_ledger("2026-11/a", ["a,{noon},1,100,kept,1.csv,2"])
    deliver("1.csv.clearing", ["a,{noon},1,100"])
    deliver("1.csv", ["a,{noon},2,110"])
    stdout = """
      a 2026-11: closed, past its waiting period (1 of 1,440 half hours)
        monthly file  2026-11/a.csv
        kept          1 row, 110 Wh
        repeated      0 rows, 0 Wh
        superseded    1 row, 100 Wh
        correction    from 100 Wh to 110 Wh
        changes       2026-11-30T12:00:00+09:00 from 100 Wh to 110 Wh
        replaces      1.csv
        replaces      1.csv.clearing
      Closed 1 month, removed 2 originals and left 0.

      """

    expect run_command("{on_december_10} --apply") == CommandResult { stdout }
    expect names_in("in").is_empty()
    expect read_file("out/2026-11/a.csv") == "{header}a,{noon},2,110\n"
    expect read_file("out/ledgers/2026-11/a.csv")
      == "{ledger_header}a,{noon},1,100,superseded,1.csv,2\na,{noon},2,110,kept,1.csv,2\n"
  })
}

test "an original whose name is too long to set aside is reported, and the next still goes"
    with scenarios {
  with_tool(() => {
    name = "{"n".repeat(243)}.csv"
    (first, second) = ("a,{noon},1,100", "a,2026-11-30T12:30:00+09:00,1,50")
    deliver(name, [first])
    deliver("short.csv", [second])
    stdout = """
      a 2026-11: closed, past its waiting period (2 of 1,440 half hours)
        monthly file  2026-11/a.csv
        kept          2 rows, 150 Wh
        repeated      0 rows, 0 Wh
        superseded    0 rows, 0 Wh
        leaves        {name}, which couldn't be removed
        replaces      short.csv
      Closed 1 month, removed 1 original and left 1.

      """

    stderr = "meter-compact: in/{name} can't be removed: its name is too long to add .clearing to\n"
    expect run_command("{on_december_10} --apply") == CommandResult { exit_code: 1, stdout, stderr }
    expect names_in("in") == [name]
    expect read_file("out/2026-11/a.csv") == "{header}{first}\n{second}\n"
    expect read_file("out/ledgers/2026-11/a.csv")
      == "{ledger_header}{first},kept,{name},2\n{second},kept,short.csv,2\n"
  })
}
