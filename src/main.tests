import server/scenarios { CommandResult, run_command }

// Runs a scene on a simulated machine that has this program as its command.
pub fn with_command(scene: fn()) { scenarios.run(main, autostart: false, scene) }

// How the command ends when it refuses a script.
pub fn refusal(message: Str) -> CommandResult {
  CommandResult { exit_code: 2, stderr: "presses: {message}\n" }
}

// The script is the expected output's own lines, as far as the summary, without their outcomes.
pub fn check_play(presses: Int, expected: Str) {
  (transcript, _) = expected.cut_text("\n\n")
  input = transcript.lines().map(line => "{line.cut('#').0.trim()}\n").join("")
  with_command(() => {
    expect run_command("play --presses {presses}", input: input)
      == CommandResult { stdout: "{expected}\n" }
  })
}

// Stands in for a bug, by ending a shift in which no report has got through.
fn end_shift_early() -> u8 {
  var run = Simulation.new(Plan { loss: 100 })
  while run.shop.pressed.total() < 10 { _ = run.step() }
  print_ending(run)
}

test "a simulation that ends on a wrong total exits with 1" with scenarios {
  scenarios.run(end_shift_early, autostart: false, () => {
    run = run_command("")
    expect run.exit_code == 1 and run.stderr == "presses: every press should show 10\n"
    expect run.stdout.ends_with("\nNot every press shows the same total.\n")
  })
}

// With this seed the presses soon agree by chance, when each shows only its own two garments.
fn end_shift_on_a_tie() -> u8 {
  var run = Simulation.new(Plan { presses: 2, seed: 2, crashes: 0, loss: 100 })
  while summary.agreed_total(run.shop) != 2 { _ = run.step() else panic("there was no tie") }
  print_ending(run)
}

test "a simulation whose presses agree on a wrong total exits with 1" with scenarios {
  scenarios.run(end_shift_on_a_tie, autostart: false, () => {
    run = run_command("")
    expect run.exit_code == 1 and run.stderr == "presses: every press should show 4\n"
  })
}

// A lone press always shows the right total. This stops when shift 1 is final, and shift 2 isn't.
fn end_run_early(last_closed: Int) -> u8 {
  var run = Simulation.new(Plan { presses: 1, shift: 1m, shifts: 2, crashes: 0 })
  while not run.shop.is_final_everywhere(1) or run.shop.last_closed < last_closed { _ = run.step() }
  print_ending(run)
}

fn end_before_the_last_close() -> u8 { end_run_early(last_closed: 1) }
fn end_at_the_last_close() -> u8 { end_run_early(last_closed: 2) }

fn check_second_shift_is_wrong() {
  run = run_command("")
  expect run.exit_code == 1
  expect run.stderr == "presses: not every press shows the right final figure for shift 2\n"
}

test "a simulation that ends with a shift still open exits with 1" with scenarios {
  scenarios.run(end_before_the_last_close, autostart: false, () => check_second_shift_is_wrong())
}

test "a simulation that ends with a figure that isn't final exits with 1" with scenarios {
  scenarios.run(end_at_the_last_close, autostart: false, () => check_second_shift_is_wrong())
}

expect clock_time(25h + 2m + 3s + 45ms) == "25:02:03.045"

test "an option that's out of range is refused by name" with scenarios {
  (option, value) = each(
    ("--presses", "0"),
    ("--shift", "0s"),
    ("--shifts", "0"),
    ("--report-every", "0s"),
    ("--crashes", "-1"),
    ("--loss", "101"),
    ("--repeat", "-1"),
    ("--max-delay", "-1s"),
  )
  with_command(() => {
    run = run_command("simulate {option}={value}")
    expect run.exit_code == 2 and run.stdout == "" and run.stderr.contains(option)
  })
}
