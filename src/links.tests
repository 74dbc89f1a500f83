// These tests run the real main with symbolic links, on a simulated machine.
import file_details
import server/scenarios { CommandResult, main_host, write_file }
import ./helpers { header, run_unchanging, write_ledger, write_monthly }
import ./main

const command = "in out --today 2026-12-10"
const noon = "2026-11-30T12:00:00+09:00"

fn with_tool(scene: fn()) { scenarios.run(main.main, autostart: false, scene) }

fn make_link(name: Str, target: Path) {
  main_host().run_function(() => {
    here: Path = "."
    file_details.make_symlink(target, here.inside(name) else panic("it's a plain path"))
  })
}

// November is closed at 100 Wh, and its correction is outside the inbox.
fn set_up() {
  write_monthly("2026-11/r", ["r,{noon},1,100"])
  write_ledger("2026-11/r", ["r,{noon},1,100,kept,day.csv,2"])
  write_file("in/readme.txt", "Deliveries go here.\n")
  write_file("roof/fix.csv", "{header}r,{noon},2,7\n")
}

fn complaint(name: Str) -> Text {
  "meter-compact: in/{name}: it's a link, which isn't followed\n"
}

test "a statement reports a roof's folder that's a link" with scenarios {
  with_tool(() => {
    set_up()
    make_link("in/r", "../roof")
    stdout = """
      r 2026-11: ready to bill, 100 Wh (1 of 1,440 half hours)
      Ready to bill: 1 meter, 100 Wh. Not ready: 0 meters.

      """

    expect run_unchanging("{command} --statement 2026-11 --brief")
      == CommandResult { exit_code: 1, stdout, stderr: complaint("r") }
  })
}
