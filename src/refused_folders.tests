// These tests run the real main with folders that it has to refuse, on a simulated machine.
import file_details
import server/scenarios { CommandResult, main_host, run_command }
import ./helpers {
  Mode, all_files, all_folders, close_november_and_deliver_more, close_november_early, deliver,
  deliver_sample, november_statement, on_december_10, run_unchanging, with_tool, write_month,
}

// November is closed at 150 Wh, and a correction to 51 Wh is waiting.
fn set_up_correction() {
  write_month("2026-11/r", [
    "r,2026-11-30T12:00:00+09:00,1,100", "r,2026-11-30T12:30:00+09:00,1,50",
  ])
  deliver("fix.csv", ["r,2026-11-30T12:00:00+09:00,2,1"])
}

fn missing_archive(path: Str) -> CommandResult {
  CommandResult {
    exit_code: 2,
    stderr: "meter-compact: ARCHIVE {path} doesn't exist. "
      + "If this is a new archive, make the folder first\n",
  }
}

test "a mistyped ARCHIVE is refused, and the correction still waits for the real one"
    with scenarios {
  with_tool(() => {
    set_up_correction()
    for mode in Mode.all {
      expect run_unchanging("in otu --today 2026-12-10{mode.option}") == missing_archive("otu")
    }

    stdout = """
      r 2026-11: correction waiting (2 of 1,440 half hours)
        correction    from 150 Wh to 51 Wh
      Ready to bill: 0 meters, 0 Wh. Not ready: 1 meter.

      """

    expect run_unchanging("{november_statement} --brief") == CommandResult { stdout }
  })
}

test "however ARCHIVE is missing, no kind of run reports or changes anything" with scenarios {
  path = each("new", "new/", "new/out", "new/./out", "out/new", "/tmp/new", "dangling")
  mode = each(Mode.all)
  meters = each("", " --meter r", " --meter nobody")
  with_tool(() => {
    set_up_correction()
    main_host().run_function(() => file_details.make_symlink("nowhere", "dangling"))
    expect run_unchanging("in {path} --today 2026-12-10{mode.option}{meters}")
      == missing_archive(path)
  })
}

test "folders that overlap are refused, as is an INBOX that isn't there" with scenarios {
  option = each(Mode.all).option
  with_tool(() => {
    deliver_sample()
    overlap = "meter-compact: INBOX and ARCHIVE can't be the same, or one inside the other\n"
    for folders in ["in in", "in in/out", "in/a in"] {
      expect run_unchanging("{folders}{option}") == CommandResult { exit_code: 2, stderr: overlap }
    }

    expect run_unchanging("nowhere out{option}")
      == CommandResult { exit_code: 2, stderr: "meter-compact: nowhere: no such file or folder\n" }
  })
}

test "a run with the folders swapped is refused, and changes nothing" with scenarios {
  (archive, mode) = (each("in", "elsewhere"), each(Mode.all))
  with_tool(() => {
    close_november_early()
    deliver("other.csv", ["roof-18,2026-11-30T12:00:00+09:00,1,700"])
    before = (all_files(), all_folders())
    stderr = "meter-compact: INBOX looks like an archive, "
      + "since it has the ledger out/ledgers/2026-11/roof-17.csv\n"
    expect run_command("out {archive} --today 2026-12-10{mode.option}")
      == CommandResult { exit_code: 2, stderr }
    expect (all_files(), all_folders()) == before
  })
}

test "whichever call to the disk fails, a run with the folders swapped is refused" with scenarios {
  with_tool(() => {
    close_november_and_deliver_more()
    before = all_files()
    calls = each(0..=200)
    scenarios.main_host().edit_disk(disk => { disk.failing_calls = [calls] })
    expect run_command("out in --today 2027-01-07 --apply").exit_code == 2
    expect all_files() == before
  })
}

test "a delivery that only has a ledger's name is still a delivery" with scenarios {
  with_tool(() => {
    deliver("ledgers/2026-11/roof-17.csv", ["roof-17,2026-11-30T12:00:00+09:00,1,1200"])
    stdout = """
      roof-17 2026-11: closed, past its waiting period (1 of 1,440 half hours)
        monthly file  2026-11/roof-17.csv
        kept          1 row, 1,200 Wh
        repeated      0 rows, 0 Wh
        superseded    0 rows, 0 Wh
        replaces      ledgers/2026-11/roof-17.csv
      Closed 1 month, removed 1 original and left 0.

      """

    expect run_command("{on_december_10} --apply") == CommandResult { stdout }
  })
}

test "every kind of run refuses the folders that a preview does, whichever meter is chosen"
    with scenarios {
  (mode, meters) = (each(Mode.all), each("", " --meter r", " --meter nobody"))
  with_tool(() => {
    set_up_correction()
    for folders in ["out in", "in in/out", "nowhere out", "in out/2026-11/r.csv"] {
      refusal = run_unchanging(folders)
      expect refusal.exit_code == 2
      expect run_unchanging("{folders}{mode.option}{meters}") == refusal
    }
  })
}

test "a folder of either month that can't be listed stops the statement" with scenarios {
  folder = each("2026-10", "2026-11", "ledgers/2026-10", "ledgers/2026-11")
  with_tool(() => {
    set_up_correction()
    write_month("2026-10/s", ["s,2026-10-15T12:00:00+09:00,1,900"])
    main_host().run_function(() => {
      archive: Path = "out"
      file_details.chmod(archive.inside(folder) else panic("it's a plain path"), 0)
    })

    stderr = "meter-compact: out/{folder}: access is denied\n"
    for option in ["", " --meter r", " --meter nobody"] {
      expect run_unchanging("{november_statement}{option}")
        == CommandResult { exit_code: 2, stderr }
    }
  })
}
