// Runs the real main through generated histories, and compares each step with the model.
import file_details
import io
import system { FileTime }
import server/scenarios { CommandResult, main_host, read_file, run_command, write_file }
import ./helpers { as_another_user, header, names_in, preview_and_apply, with_tool }
import ./model { Age, Choice, Day, File, Model, Month, Reading, Roof, Value, Wait }

// Each follows a good row, which then mustn't count.
table Flaw   | ending: Str {
  bad_number | "east,2026-11-30T12:00:00+09:00,1,ten\n"
  bad_time   | "east,2026-11-30T12:10:00+09:00,1,1\n"
  cut_off    | "east,2026-11-30T12:00:00+09:00,1,1"
}

type Step =
  | deliver(file: File, Value)
  | deliver_two(file: File, Value, Value)
  | deliver_bad(file: File, Value, Flaw)
  | take_out(file: File)
  | set_aside(file: File)  // as a run that's killed may leave it
  | touch(file: File, Age)
  | wait_an_hour
  | switch_user     // between the files' owner and someone who can't be told whether they're open
  | choose(Choice)  // for the commands that follow
  | preview(Day, Wait)
  | apply(Day, Wait)
  | statement(Month, Day, Wait)
  | swap_folders(Day, is_applied: Bool)

fn row_text(value: Value) -> Text {
  "{value.roof.id},{value.start.delivered_as},{value.revision},{value.wh}\n"
}

fn expect_same_files(model: Model) {
  archive = model.archive()
  expect names_in("in") == model.inbox_names()
  expect names_in("out") == archive.keys().sorted()
  for name, text in archive { expect read_file("out/{name}") == text }
}

fn deliver(edit model: Model, file: File, values: [Value]) {
  model.deliver(file.path(), :good(values.map(value => value.reading())))
  write_file("in/{file.path()}", header + values.map(value => row_text(value)).join(""))
}

fn set_aside(edit model: Model, name: Str) {
  if not model.has(name) { return }
  new_name = model.set_aside_name(name) else return
  model.rename(name, new_name)
  main_host().run_function(() => io.rename("in/{name}", "in/{new_name}"))
}

fn touch(edit model: Model, name: Str, age: Age) {
  if not model.has(name) { return }
  model.touch(name, age)
  main_host().run_function(() => {
    modified = FileTime.of(Clock.now() - 1m * age.minutes)
    file_details.set_times("in/{name}", modified, modified)
  })
}

fn as_current_user(model: Model, run: fn() -> CommandResult) -> CommandResult {
  if model.can_say { run() } else { as_another_user(run) }
}

fn command(model: Model, day: Day, wait: Wait) -> Text {
  "in out --today {day.date}{wait.option}{model.choice.option}"
}

fn expect_same_preview(result: CommandResult, model: Model, day: Day, wait: Wait) {
  expect result.stdout.lines().map(line => Text(line)) == model.preview(day, wait)
  expect result.exit_code == model.exit_code(day, wait)
  expect result.stderr.lines().map(line => Text(line.cut_text(": line ").0))
    == model.bad_names().map(name => "meter-compact: in/{name}")
      + model.stuck_names(day, wait).map(name => {
        "meter-compact: in/{name} can't be removed: its name is too long to add .clearing to"
      })
}

fn take_step(edit model: Model, step: Step) {
  match step {
    :deliver(file, value) => deliver(edit model, file, [value])
    :deliver_two(file, first, second) => deliver(edit model, file, [first, second])
    :deliver_bad(file, value, flaw) => {
      model.deliver(file.path(), :bad)
      write_file("in/{file.path()}", "{header}{row_text(value)}{flaw.ending}")
    }
    :take_out(file) => {
      model.take_out(file.path())
      main_host().run_function(() => io.remove("in/{file.path()}"))
    }
    :set_aside(file) => set_aside(edit model, file.path())
    :touch(file, age) => touch(edit model, file.path(), age)
    :wait_an_hour => {
      model.wait(60)
      scenarios.wait(1h)
    }
    :switch_user => model.can_say = not model.can_say
    :choose(choice) => model.choice = choice
    :preview(day, wait) => {
      result = as_current_user(model, () => run_command(command(model, day, wait)))
      expect_same_preview(result, model, day, wait)
      expect_same_files(model)
    }
    :apply(day, wait) => {
      result = as_current_user(model, () => preview_and_apply(command(model, day, wait)))
      expect_same_preview(result, model, day, wait)
      model.apply(day, wait)
      expect_same_files(model)
    }
    :statement(month, day, wait) => {
      result = as_current_user(
        model,
        () => run_command("{command(model, day, wait)} --statement {month.text}"),
      )
      (lines, exit_code) = model.statement(month, day)
      expect result.stdout.lines().map(line => Text(line)) == lines
        and result.exit_code == exit_code
      expect result.stderr.lines().map(line => Text(line.cut_text(": line ").0))
        == model.bad_names().map(name => "meter-compact: in/{name}")
      expect_same_files(model)
    }
    :swap_folders(day, is_applied) => {
      result = run_command("out in --today {day.date}{if is_applied { " --apply" } else { "" }}")
      is_refused = result.exit_code == 2
        and result.stdout.is_empty()
        and result.stderr.contains("INBOX looks like an archive")
      expect is_refused == not model.archive().is_empty()
      expect_same_files(model)
    }
  }
}

// Starts with `first.csv` in the inbox, unless there are no such readings.
fn check_history(first: [Reading], steps: [Step]) {
  with_tool(() => {
    var model = Model.new()
    main_host().run_function(() => io.make_folders("in"))
    if not first.is_empty() {
      model.deliver("first.csv", :good(copy first))
      write_file("in/first.csv", header + first.map(reading => "{reading.cells()}\n").join(""))
    }

    for step in steps { take_step(edit model, step) }
  })
}

test "any history of deliveries and runs matches a simple model" (steps: List<Step>)
    with scenarios {
  check_history([], steps + [:choose(:no_option), :apply(:january_8, :usual)])
}

test "a history in which leftovers take all the room in a name matches the model" with scenarios {
  value = Value { roof: :east, start: :noon, revision: 1, wh: 1 }
  (file, times) = each((File.a, 28), (File.long, 2))
  var steps = List<Step>()
  for _ in 0..times { steps.extend([:deliver(file, value), :set_aside(file)]) }
  check_history([], steps + [:apply(:january_8, :usual), :apply(:january_8, :usual)])
}

test "a history with a file of each age matches the model, for either user" with scenarios {
  value = Value { roof: :east, start: :noon, revision: 1, wh: 1 }
  var steps: List<Step> = [:deliver(:long, value), :touch(:long, each(Age.all))]
  if each(false, true) { steps.extend([:set_aside(:long), :deliver(:long, value)]) }
  if each(false, true) { steps.push(:switch_user) }
  check_history([], steps + [:apply(:january_8, :usual), :wait_an_hour, :apply(:january_8, :usual)])
}

test "a history in which a closed month is corrected matches the model, on each day"
    with scenarios {
  value = Value { roof: :east, start: :noon, revision: 1, wh: 1 }
  check_history(
    [],
    [
      :deliver(:a, value),
      :apply(:december_1, :zero),
      :deliver_two(
        :b,
        Value { ..value, revision: 2, wh: each(1, 2) },
        Value { ..value, roof: :west },
      ),
      :apply(each(Day.all), each(Wait.all)),
    ],
  )
}

test "a statement of a closed month matches the model, whatever has arrived since" (
  closed: (Value, Value),
  late: (Value, Value),
  month: Month,
  day: Day,
) with scenarios {
  statement = Step.statement(month, day, :usual)
  check_history(
    [],
    [
      :deliver_two(:a, closed.0, closed.1),
      :apply(:january_8, :usual),
      :deliver_two(:b, late.0, late.1),
      statement,
      :apply(day, :usual),
      statement,
    ],
  )
}

test "a history that deals with one roof at a time, and then with all, matches the model" (
  closed: (Value, Value),
  late: (Value, Value, Value),
  file: File,
  choices: (Choice, Choice),
  month: Month,
  day: Day,
) with scenarios {
  var steps: List<Step> = [
    :deliver_two(:a, closed.0, closed.1),
    :apply(:december_8, :usual),
    :deliver(:b, late.0),
    :deliver_two(file, late.1, late.2),
  ]

  for choice in [choices.0, choices.1, :no_option] {
    steps.extend([:choose(choice), :statement(month, day, :usual), :apply(day, :usual)])
  }

  check_history([], steps)
}

// The east roof's November, apart from its last half hour.
fn nearly_a_month() -> List<Reading> {
  List.filled_by(1439, at => {
    (day, hour, minute) = (at / 48 + 1, at % 48 / 2, at % 2 * 30)
    start = "2026-11-{day.zero_pad(2)}T{hour.zero_pad(2)}:{minute.zero_pad(2)}:00+09:00"
    Reading { roof: :east, start, revision: 1, wh: at % 3 }
  })
}

const last_half_hour = Value { roof: :east, start: :last, revision: 1, wh: 1 }

// A step takes far longer with a whole month of rows.
type FewSteps = List<Step> where it.size <= 4

test "a history in which a month becomes complete matches the model" (
  earlier: FewSteps,
  day: Day,
  wait: Wait,
  later: FewSteps,
) with scenarios {
  set_time_limit(120s)
  completion: List<Step> = [:deliver(:a, last_half_hour), :apply(day, wait)]
  check_history(nearly_a_month(), earlier + completion + later)
}

test "only its own last half hour completes a month, and a conflict still holds it" with scenarios {
  set_time_limit(120s)
  check_history(nearly_a_month(), [
    :deliver_two(
      :a,
      Value { ..last_half_hour, roof: :west },
      Value { ..last_half_hour, start: :midnight },
    ),
    :deliver_bad(:b, last_half_hour, :cut_off),
    :apply(:december_1, :usual),
    :deliver(:b, last_half_hour),
    :apply(:november_30, :zero),
    :deliver(:c, Value { ..last_half_hour, wh: 2 }),
    :apply(:december_1, :usual),
    :take_out(:c),
    :apply(:december_1, :long),
    :statement(:november, :december_1, :usual),

    // Now it's the ledger that makes the month complete.
    :deliver(:c, Value { ..last_half_hour, revision: 2 }),
    :apply(:december_1, :long),

    // It has closed, though on this day it isn't over, and so isn't complete.
    :deliver(:c, last_half_hour),
    :apply(:november_30, :usual),
  ])
}
