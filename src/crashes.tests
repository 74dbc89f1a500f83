// These tests kill the real main, cut its power and fail its disk, on a simulated machine.
import io
import server/scenarios { read_file, run_command }
import ./helpers {
  all_files, close_november_and_deliver_more, deliver, deliver_sample, header, ledger_header,
  names_in, on_january_7, with_tool,
}

fn expect_november_compacted() {
  expect all_files().keys().sorted()
    == ["in/next.csv", "out/2026-11/a.csv", "out/ledgers/2026-11/a.csv"]
  expect read_file("out/2026-11/a.csv")
    == "{header}a,2026-11-01T12:00:00+09:00,1,7\na,2026-11-02T12:00:00+09:00,2,9\n"
  expect read_file("out/ledgers/2026-11/a.csv") == ledger_header + """
    a,2026-11-01T12:00:00+09:00,1,7,kept,early.csv,2
    a,2026-11-02T12:00:00+09:00,1,8,superseded,late.csv,2
    a,2026-11-02T12:00:00+09:00,2,9,kept,next.csv,2

    """
}

test "after a kill, a power cut or a disk failure, the next run finishes the work" with scenarios {
  with_tool(() => {
    close_november_and_deliver_more()
    simulate(() => { _ = run_command("{on_january_7} --apply") })
    expect run_command("{on_january_7} --apply").exit_code == 0
    scenarios.power_loss()
    expect_november_compacted()
  })
}

// As after `mkdir`, the folder isn't durable yet.
fn make_new_archive() {
  scenarios.main_host().run_function(() => {
    io.make_folders("new")
    io.make_folders("new/out", durable: false)
  })
}

test "after a crash, the next run finishes the work in an archive that was only just made"
    with scenarios {
  with_tool(() => {
    row = "a,2026-11-01T12:00:00+09:00,1,7"
    deliver("1.csv", [row])
    command = "in new/out --today 2027-01-07 --apply"
    make_new_archive()
    simulate(() => { _ = run_command(command) })
    make_new_archive()  // A power cut may have come before the run could sync it.
    expect run_command(command).exit_code == 0
    scenarios.power_loss()
    expect names_in("new/out") == ["2026-11/a.csv", "ledgers/2026-11/a.csv"]
    expect read_file("new/out/2026-11/a.csv") == "{header}{row}\n"

    // The power cut may undo a removal that the first run didn't get to sync.
    expect run_command(command).exit_code == 0 and names_in("in").is_empty()
    expect read_file("new/out/ledgers/2026-11/a.csv") == "{ledger_header}{row},kept,1.csv,2\n"
  })
}

test "a power cut after a run brings back no original in a subfolder" with scenarios {
  with_tool(() => {
    deliver_sample()
    expect run_command("{on_january_7} --apply").exit_code == 0
    scenarios.power_loss()
    expect names_in("in") == ["a/4.csv"]
  })
}
