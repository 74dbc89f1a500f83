// These tests run the real main with symbolic links, on a simulated machine.
import file_details
import io
import server/scenarios { CommandResult, main_host, read_file, run_command, write_file }
import ./helpers {
  deliver, header, noon, november_statement, on_december_10, preview_and_apply, run_unchanging,
  with_tool, write_month,
}

fn make_link(name: Str, target: Path) {
  main_host().run_function(() => {
    here: Path = "."
    file_details.make_symlink(target, here.inside(name) else panic("it's a plain path"))
  })
}

// November is closed at 100 Wh, and its correction is outside the inbox.
fn set_up() {
  write_month("2026-11/r", ["r,{noon},1,100"])
  write_file("in/readme.txt", "Deliveries go here.\n")
  write_file("roof/fix.csv", "{header}r,{noon},2,7\n")
}

fn complaint(name: Str) -> Text {
  "meter-compact: in/{name}: it's a link, which isn't followed\n"
}

test "a statement reports a roof's folder that's a link" with scenarios {
  with_tool(() => {
    set_up()
    make_link("in/r", "../roof")
    stdout = """
      r 2026-11: ready to bill, 100 Wh (1 of 1,440 half hours)
      Ready to bill: 1 meter, 100 Wh. Not ready: 0 meters.

      """

    expect run_unchanging("{november_statement} --brief")
      == CommandResult { exit_code: 1, stdout, stderr: complaint("r") }
  })
}

fn is_link(name: Str) -> Bool {
  main_host().run_function(() => io.Folder.open_to_read(".").stat(name)?.kind is some(:link))
}

test "any link is reported once by every kind of run, and makes no other difference"
    with scenarios {
  name = each("link", "fix.csv", "fix.csv.clearing", "ledgers", "s/link", "s/2.csv")
  target: Path = each("/here/roof", "/here/roof/fix.csv", "/here/out/ledgers", ".", "nowhere")
  meters = each("", " --meter s", " --meter nobody")
  with_tool(() => {
    set_up()
    deliver("s/1.csv", ["s,{noon},1,5"])
    (preview, statement) = ("{on_december_10}{meters}", "{november_statement}{meters}")
    (previewed, stated) = (run_unchanging(preview).stdout, run_unchanging(statement).stdout)

    make_link("in/{name}", target)
    stderr = complaint(name)
    expect run_unchanging(statement) == CommandResult { exit_code: 1, stdout: stated, stderr }
    expect preview_and_apply(preview) == CommandResult { exit_code: 1, stdout: previewed, stderr }
    expect is_link("in/{name}")
  })
}

test "a hidden link is only counted, and one in a hidden folder isn't seen" with scenarios {
  with_tool(() => {
    set_up()
    write_file("in/.late/readme.txt", "")
    for name in ["in/.r", "in/.late/r"] { make_link(name, "/here/roof") }
    result = preview_and_apply(on_december_10)
    expect result.exit_code == 0 and result.stdout.starts_with("Ignored 2 other files")
  })
}

test "INBOX and ARCHIVE themselves may be links" with scenarios {
  with_tool(() => {
    set_up()
    make_link("inbox", "roof")
    make_link("archive", "out")
    expect run_command("inbox archive --today 2026-12-10 --apply").exit_code == 0
    expect read_file("out/2026-11/r.csv") == "{header}r,{noon},2,7\n"
  })
}
