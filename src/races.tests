// These tests have another run, or another program, write files during a run, on a simulated
// machine. Deliveries that are moved during a run are in moves.tests.
import server/scenarios { check_concurrent, read_file, run_command, write_file }
import ./helpers {
  Mode, all_files, as_another_user, deliver, header, names_in, on_january_7, run_while, with_tool,
}

test "two runs at once act as if one ran after the other" with scenarios {
  commands =
    Mode.all.map(mode => "{on_january_7}{mode.option}") + ["other out --today 2027-01-07 --apply"]
  (first, second) = (each(commands), each(commands))
  with_tool(() => {
    deliver("1.csv", ["a,2026-11-01T12:00:00+09:00,1,7"])
    write_file("other/2.csv", "{header}a,2026-11-02T12:00:00+09:00,1,8\n")
    check_concurrent(first, second, busy: ["another run is using"])
  })
}

test "a correction that arrives under the same name during a run isn't lost" with scenarios {
  with_tool(() => {
    deliver("1.csv", ["a,2026-11-01T12:00:00+09:00,1,7"])
    correction = "a,2026-11-01T12:00:00+09:00,2,8"
    if run_while("{on_january_7} --apply", () => deliver("1.csv", [correction])) is none { return }

    expect run_command("{on_january_7} --apply").exit_code == 0
    expect read_file("out/2026-11/a.csv") == "{header}{correction}\n" and names_in("in").is_empty()
  })
}

test "another meter's row that's added to a chosen meter's original during a run isn't lost"
    with scenarios {
  with_tool(() => {
    (ours, theirs) = ("a,2026-11-01T12:00:00+09:00,1,7", "b,2026-11-01T12:00:00+09:00,1,8")
    deliver("1.csv", [ours])
    result = run_while("{on_january_7} --apply --meter a", () => deliver("1.csv", [ours, theirs]))
    if result is none { return }

    expect names_in("out") == ["2026-11/a.csv", "ledgers/2026-11/a.csv"]
    expect run_command("{on_january_7} --apply").exit_code == 0
    expect read_file("out/2026-11/b.csv") == "{header}{theirs}\n" and names_in("in").is_empty()
  })
}

test "an upload that starts over during a run stays, where the system can't say if it's open"
    with scenarios {
  with_tool(() => {
    row = "a,2026-11-01T12:00:00+09:00,1,7"
    deliver("1.csv", [row])
    scenarios.wait(1h)

    // So far it has only a row that's accounted for, so nothing but its time shows that it's new.
    result =
      as_another_user(() => run_while("{on_january_7} --apply", () => deliver("1.csv", [row])))
    if result is none { return }
    expect names_in("in") == ["1.csv"]
  })
}

test "if a file is spoiled as it's written, its originals stay" with scenarios {
  spoiled = each("out/2026-11/.a.csv.draft", "out/ledgers/2026-11/.a.csv.draft")
  with_tool(() => {
    deliver("1.csv", ["a,2026-11-01T12:00:00+09:00,1,7"])
    _ = run_while("{on_january_7} --apply", () => {
      if read_file(spoiled) is some(text) { write_file(spoiled, text.replace(",1,7", ",1,9")) }
    })

    is_spoiled =
      all_files().any((path, contents) => path.starts_with("out/") and contents.contains(",1,9"))
    expect names_in("in") == if is_spoiled { ["1.csv"] } else { [] }
  })
}
