// These tests run the real main with an ARCHIVE that isn't there, on a simulated machine.
import file_details
import server/scenarios { CommandResult, main_host }
import ./helpers { Mode, deliver, november_statement, run_unchanging, with_tool, write_month }

// November is closed at 150 Wh, and a correction to 51 Wh is waiting.
fn set_up_correction() {
  write_month("2026-11/r", [
    "r,2026-11-30T12:00:00+09:00,1,100", "r,2026-11-30T12:30:00+09:00,1,50",
  ])
  deliver("fix.csv", ["r,2026-11-30T12:00:00+09:00,2,1"])
}

fn refusal(path: Str) -> CommandResult {
  CommandResult {
    exit_code: 2,
    stderr: "meter-compact: ARCHIVE {path} doesn't exist. "
      + "If this is a new archive, make the folder first\n",
  }
}

test "a mistyped ARCHIVE is refused, and the correction still waits for the real one"
    with scenarios {
  with_tool(() => {
    set_up_correction()
    for mode in Mode.all {
      expect run_unchanging("in otu --today 2026-12-10{mode.option}") == refusal("otu")
    }

    stdout = """
      r 2026-11: correction waiting (2 of 1,440 half hours)
        correction    from 150 Wh to 51 Wh
      Ready to bill: 0 meters, 0 Wh. Not ready: 1 meter.

      """

    expect run_unchanging("{november_statement} --brief") == CommandResult { stdout }
  })
}

test "however ARCHIVE is missing, no kind of run reports or changes anything" with scenarios {
  path = each("new", "new/", "new/out", "new/./out", "out/new", "/tmp/new", "dangling")
  mode = each(Mode.all)
  meters = each("", " --meter r", " --meter nobody")
  with_tool(() => {
    set_up_correction()
    main_host().run_function(() => file_details.make_symlink("nowhere", "dangling"))
    expect run_unchanging("in {path} --today 2026-12-10{mode.option}{meters}") == refusal(path)
  })
}
