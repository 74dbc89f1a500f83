// These tests give the real main its command line and have it close a month, on a simulated
// machine.
import server/scenarios { read_file, run_command, write_file }
import ./helpers {
  all_files, deliver, deliver_sample, header, ledger_header, names_in, on_january_7,
  preview_and_apply, with_tool,
}

test "without --today, the clock decides" with scenarios {
  with_tool(() => {
    deliver("1.csv", ["a,1999-01-01T00:00:00Z,1,1", "a,9000-01-01T00:00:00Z,1,1"])
    stdout = run_command("in out").stdout
    expect stdout.contains("a 1999-01: would close")
    expect stdout.contains("a 9000-01: open, the month isn't over")
  })
}

test "a command line without ARCHIVE, or with an impossible option, is refused" with scenarios {
  with_tool(() => {
    deliver_sample()
    for arguments in ["in", "in out --wait-days -1", "in out --today 2027-02-30"] {
      expect run_command(arguments).exit_code == 2
    }
  })
}

test "--apply writes the kept readings and a ledger, and clears the originals" with scenarios {
  with_tool(() => {
    deliver_sample()
    result = run_command("{on_january_7} --apply")
    expect result.exit_code == 0
    expect result.stdout.ends_with("Closed 1 month, removed 3 originals and left 1.\n")
    expect names_in("in") == ["a/4.csv"]
    expect names_in("out") == ["2026-11/a.csv", "ledgers/2026-11/a.csv"]
    expect read_file("out/2026-11/a.csv")
      == "{header}a,2026-11-30T12:00:00+09:00,2,1200\na,2026-11-30T23:30:00+09:00,1,3\n"
    expect read_file("out/ledgers/2026-11/a.csv") == ledger_header + """
      a,2026-11-30T12:00:00+09:00,1,1000,superseded,a/1.csv,2
      a,2026-11-30T12:00:00+09:00,2,1200,kept,a/2.csv,2
      a,2026-11-30T12:00:00+09:00,2,1200,repeated,a/3.csv,2
      a,2026-11-30T23:30:00+09:00,1,3,kept,a/4.csv,2

      """

    once = all_files()
    expect run_command("{on_january_7} --apply").exit_code == 0
    expect all_files() == once
  })
}

test "a file that someone else put in the archive isn't overwritten" with scenarios {
  with_tool(() => {
    deliver_sample()
    write_file("out/2026-11/a.csv", "{header}a,2026-11-01T12:00:00+09:00,1,10\n")
    before = all_files()
    result = run_command("{on_january_7} --apply")
    expect result.exit_code == 1 and all_files() == before
    expect result.stderr
      == "meter-compact: a 2026-11 can't be closed: out/2026-11/a.csv: "
        + "line 2: the ledger doesn't have this reading\n"
  })
}

test "a preview foresees that a meter's id is too long to name its files" with scenarios {
  (size, fits) = each((244, true), (245, false), (252, false))
  with_tool(() => {
    deliver("1.csv", ["{"m".repeat(size)},2026-11-01T12:00:00+09:00,1,10"])
    expect preview_and_apply(on_january_7).exit_code == if fits { 0 } else { 1 }
    expect names_in("in").is_empty() == fits
  })
}
