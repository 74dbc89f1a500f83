// These tests run the real main on a simulated machine.
import server/scenarios { CommandResult, run_command, write_file }
import ./helpers { all_files, all_folders, deliver, header }
import ./main

const november = "in out --statement 2026-11 --today 2026-12-10"
const ledger_header = "meter,start,revision,wh,fate,source,line\n"

fn with_tool(scene: fn()) { scenarios.run(main.main, autostart: false, scene) }

fn run_unchanging(command: Str) -> CommandResult {
  before = (all_files(), all_folders())
  result = run_command(command)
  expect (all_files(), all_folders()) == before
  result
}

fn write_ledger(name: Str, rows: [Str]) {
  write_file("out/ledgers/{name}.csv", "{ledger_header}{rows.join("\n")}\n")
}

fn write_monthly(name: Str, rows: [Str]) {
  write_file("out/{name}.csv", "{header}{rows.join("\n")}\n")
}

// Gives a month both of its files. The rows have to be in order, and all to be kept.
fn write_month(name: Str, rows: [Str]) {
  ledger_rows = rows.map(row => "{row},kept,old.csv,2")
  write_ledger(name, ledger_rows.map(row => row[..]))
  write_monthly(name, rows)
}

fn set_up_five_roofs() {
  write_month("2026-09/roof-16", ["roof-16,2026-09-15T12:00:00+09:00,1,800"])
  (noon, night) =
    ("roof-17,2026-11-30T12:00:00+09:00,1,1200", "roof-17,2026-11-30T23:30:00+09:00,1,5")
  write_monthly("2026-11/roof-17", [noon, night])
  write_ledger("2026-11/roof-17", ["{noon},kept,noon.csv,2", "{night},kept,night.csv,2"])
  write_month("2026-10/roof-19", ["roof-19,2026-10-15T12:00:00+09:00,1,900"])
  write_monthly("2026-11/roof-20", ["roof-20,2026-11-01T00:00:00+09:00,2,300"])
  write_ledger("2026-11/roof-20", [
    "roof-20,2026-11-01T00:00:00+09:00,1,250,superseded,a.csv,2",
    "roof-20,2026-11-01T00:00:00+09:00,2,300,kept,b.csv,2",
  ])
  deliver("night.csv", [night, "roof-17,2026-12-01T00:00:00+09:00,1,0"])
  deliver("again.csv", ["roof-20,2026-11-01T00:00:00+09:00,3,300"])
  deliver("other.csv", [
    "roof-18,2026-11-30T12:00:00+09:00,1,650", "roof-18,2026-11-30T12:00:00+09:00,2,700",
    "roof-18,2026-11-30T13:00:00+09:00,1,0",
  ])
}

test "a statement gives each meter's state and gaps, whatever the waiting period" with scenarios {
  with_tool(() => {
    set_up_five_roofs()
    stdout = """
      roof-17 2026-11: ready to bill, 1,205 Wh (2 of 1,440 half hours)
        missing       2026-11-01T00:00:00+09:00 to 2026-11-30T11:30:00+09:00 (1,416 half hours)
        missing       2026-11-30T12:30:00+09:00 to 2026-11-30T23:00:00+09:00 (22 half hours)
      roof-18 2026-11: not closed, 700 Wh so far (2 of 1,440 half hours)
        missing       2026-11-01T00:00:00+09:00 to 2026-11-30T11:30:00+09:00 (1,416 half hours)
        missing       2026-11-30T12:30:00+09:00 to 2026-11-30T12:30:00+09:00 (1 half hour)
        missing       2026-11-30T13:30:00+09:00 to 2026-11-30T23:30:00+09:00 (21 half hours)
      roof-19 2026-11: silent (0 of 1,440 half hours)
        missing       2026-11-01T00:00:00+09:00 to 2026-11-30T23:30:00+09:00 (1,440 half hours)
      roof-20 2026-11: ready to bill, 300 Wh (1 of 1,440 half hours)
        missing       2026-11-01T00:30:00+09:00 to 2026-11-30T23:30:00+09:00 (1,439 half hours)
      Ready to bill: 2 meters, 1,505 Wh. Not ready: 2 meters.

      """

    for option in ["", " --wait-days 0", " --wait-days 99"] {
      expect run_unchanging("{november}{option}") == CommandResult { stdout }
    }
  })
}

test "a correction holds its meter back until it's merged" with scenarios {
  with_tool(() => {
    set_up_five_roofs()
    deliver("fix.csv", [
      "roof-17,2026-11-30T12:30:00+09:00,1,40", "roof-17,2026-11-30T12:00:00+09:00,2,100",
    ])
    waiting = """
      roof-17 2026-11: correction waiting (3 of 1,440 half hours)
        correction    from 1,205 Wh to 145 Wh
        changes       2026-11-30T12:00:00+09:00 from 1,200 Wh to 100 Wh
        changes       2026-11-30T12:30:00+09:00 from no reading to 40 Wh
        missing       2026-11-01T00:00:00+09:00 to 2026-11-30T11:30:00+09:00 (1,416 half hours)
        missing       2026-11-30T13:00:00+09:00 to 2026-11-30T23:00:00+09:00 (21 half hours)
      roof-18 2026-11: not closed, 700 Wh so far (2 of 1,440 half hours)
        missing       2026-11-01T00:00:00+09:00 to 2026-11-30T11:30:00+09:00 (1,416 half hours)
        missing       2026-11-30T12:30:00+09:00 to 2026-11-30T12:30:00+09:00 (1 half hour)
        missing       2026-11-30T13:30:00+09:00 to 2026-11-30T23:30:00+09:00 (21 half hours)
      roof-19 2026-11: silent (0 of 1,440 half hours)
        missing       2026-11-01T00:00:00+09:00 to 2026-11-30T23:30:00+09:00 (1,440 half hours)
      roof-20 2026-11: ready to bill, 300 Wh (1 of 1,440 half hours)
        missing       2026-11-01T00:30:00+09:00 to 2026-11-30T23:30:00+09:00 (1,439 half hours)
      Ready to bill: 1 meter, 300 Wh. Not ready: 3 meters.

      """

    expect run_unchanging(november) == CommandResult { stdout: waiting }
    expect run_unchanging("{november} --brief").stdout.lines() == waiting.lines()
      .filter(line => not line.contains("changes") and not line.contains("missing"))

    merged = """
      roof-17 2026-11: closed, past its waiting period (3 of 1,440 half hours)
        monthly file  2026-11/roof-17.csv
        kept          3 rows, 145 Wh
        repeated      0 rows, 0 Wh
        superseded    1 row, 1,200 Wh
        correction    from 1,205 Wh to 145 Wh
        changes       2026-11-30T12:00:00+09:00 from 1,200 Wh to 100 Wh
        changes       2026-11-30T12:30:00+09:00 from no reading to 40 Wh
        replaces      fix.csv
        leaves        night.csv, until roof-17 2026-12 closes
      roof-18 2026-11: closed, past its waiting period (2 of 1,440 half hours)
        monthly file  2026-11/roof-18.csv
        kept          2 rows, 700 Wh
        repeated      0 rows, 0 Wh
        superseded    1 row, 650 Wh
        replaces      other.csv
      roof-20 2026-11: closed, past its waiting period (1 of 1,440 half hours)
        monthly file  2026-11/roof-20.csv
        kept          1 row, 300 Wh
        repeated      0 rows, 0 Wh
        superseded    2 rows, 550 Wh
        replaces      again.csv
      roof-17 2026-12: open, the month isn't over (1 of 1,488 half hours)
      Closed 3 months, removed 3 originals and left 1.

      """

    expect run_command("in out --today 2026-12-10 --apply") == CommandResult { stdout: merged }

    ready = """
      roof-17 2026-11: ready to bill, 145 Wh (3 of 1,440 half hours)
      roof-18 2026-11: ready to bill, 700 Wh (2 of 1,440 half hours)
      roof-19 2026-11: silent (0 of 1,440 half hours)
      roof-20 2026-11: ready to bill, 300 Wh (1 of 1,440 half hours)
      Ready to bill: 3 meters, 1,145 Wh. Not ready: 1 meter.

      """

    expect run_unchanging("{november} --brief") == CommandResult { stdout: ready }
  })
}

test "damage and conflicts aren't billed, and the rest add up exactly" with scenarios {
  with_tool(() => {
    noon = "2026-11-30T12:00:00+09:00"
    write_ledger("2026-11/roof-1", [
      "roof-1,{noon},1,1200,superseded,a.csv,2",
      "roof-1,{noon},2,100,kept,b.csv,2",
    ])
    write_monthly("2026-11/roof-1", ["roof-1,{noon},1,1200"])
    write_ledger("2026-11/roof-2", ["roof-2,{noon},1,200,kept,c.csv,2"])
    write_monthly("2026-11/roof-3", ["roof-3,{noon},1,300"])
    write_ledger("2026-11/roof-4", ["roof-4,{noon},1,400,kept,d.csv,2"])
    write_monthly("2026-11/roof-4", ["roof-4,{noon},1,400"])
    write_month("2026-11/roof-5", ["roof-5,{noon},1,9223372036854775807"])
    write_month("2026-11/roof-6", ["roof-6,{noon},1,9223372036854775807"])
    write_file("out/2026-11/notes.txt", "Billed on the 15th.\n")
    deliver("rival.csv", ["roof-4,{noon},1,450"])
    stdout = """
      roof-1 2026-11: damaged
      roof-2 2026-11: damaged
      roof-3 2026-11: damaged
      roof-4 2026-11: held open by 1 conflict (1 of 1,440 half hours)
        2026-11-30T12:00:00+09:00 revision 1: 400 Wh in d.csv line 2, but 450 Wh in rival.csv line 2
      roof-5 2026-11: ready to bill, 9,223,372,036,854,775,807 Wh (1 of 1,440 half hours)
      roof-6 2026-11: ready to bill, 9,223,372,036,854,775,807 Wh (1 of 1,440 half hours)
      Ready to bill: 2 meters, 18,446,744,073,709,551,614 Wh. Not ready: 4 meters.

      """

    stderr = """
      meter-compact: roof-1 2026-11 can't be billed: out/2026-11/roof-1.csv: it doesn't have just the kept readings, in order
      meter-compact: roof-2 2026-11 can't be billed: out/2026-11/roof-2.csv: it's missing, though the month has a ledger
      meter-compact: roof-3 2026-11 can't be billed: out/2026-11/roof-3.csv: line 2: the ledger doesn't have this reading

      """

    expect run_unchanging("{november} --brief") == CommandResult { exit_code: 1, stdout, stderr }
  })
}

test "a month that isn't over has gaps only before today, and needs no archive" with scenarios {
  with_tool(() => {
    deliver("a.csv", [
      "roof-17,2026-12-31T15:00:00Z,1,0", "roof-17,2027-01-02T12:00:00+09:00,1,800",
      "roof-17,2027-01-03T09:00:00+09:00,1,300",
    ])
    deliver("b.csv", ["roof-18,2026-12-31T14:30:00Z,1,0"])
    write_file("in/readme.txt", "Deliveries go here.\n")
    stdout = """
      roof-17 2027-01: not closed, 1,100 Wh so far (3 of 1,488 half hours)
        missing       2027-01-01T00:30:00+09:00 to 2027-01-02T11:30:00+09:00 (71 half hours)
        missing       2027-01-02T12:30:00+09:00 to 2027-01-02T23:30:00+09:00 (23 half hours)
      roof-18 2027-01: silent (0 of 1,488 half hours)
        missing       2027-01-01T00:00:00+09:00 to 2027-01-02T23:30:00+09:00 (96 half hours)
      Ready to bill: 0 meters, 0 Wh. Not ready: 2 meters.

      """

    expect run_unchanging("in out --statement 2027-01 --today 2027-01-03")
      == CommandResult { stdout }
  })
}

test "a malformed month, or --apply, gets no statement" with scenarios {
  with_tool(() => {
    set_up_five_roofs()
    for month in ["2026-13", "2026-00", "2026-1", "2026-11-01", "202611", "November", ""] {
      result = run_unchanging("in out --statement={month}")
      expect result.exit_code == 2 and result.stdout.is_empty()
    }

    result = run_unchanging("{november} --apply")
    expect result.exit_code == 2 and result.stdout.is_empty() and result.stderr.contains("--apply")
  })
}
