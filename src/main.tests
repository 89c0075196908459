// The command's options and exit codes, and the helpers that the tests in commands/ share.
import server/scenarios { CommandResult, run_command }

// Runs a scene on a simulated machine that has this program as its command.
pub fn with_command(scene: fn()) { scenarios.run(main, autostart: false, scene) }

// How the command ends when it refuses a script.
pub fn refusal(message: Str) -> CommandResult {
  CommandResult { exit_code: 2, stderr: "presses: {message}\n" }
}

// The script is the expected output's own lines, as far as the summary, without their outcomes.
pub fn check_play(presses: Int, expected: Str) {
  (transcript, _) = expected.cut_text("\n\n")
  input = transcript.lines().map(line => "{line.cut('#').0.trim()}\n").join("")
  with_command(() => {
    expect run_command("play --presses {presses}", input: input)
      == CommandResult { stdout: "{expected}\n" }
  })
}

// Stands in for a bug, by stopping a run too soon and printing how it ends.
fn end_early(plan: Plan, should_stop: fn(Shop) -> Bool) -> u8 {
  var run = Simulation.new(plan)
  while not should_stop(run.shop) { _ = run.step() else panic("the run ended by itself") }
  print_ending(run)
}

// Expects such a run to exit with 1 and this complaint, after printing this verdict on its totals.
fn check_early_end(
  plan: Plan,
  should_stop: concurrent fn(Shop) -> Bool,
  verdict: Str,
  complaint: Str,
) {
  scenarios.run(() => end_early(plan, should_stop), autostart: false, () => {
    run = run_command("")
    expect run.exit_code == 1 and run.stderr == "presses: {complaint}\n"
    expect run.stdout.ends_with("\n{verdict}\n")
  })
}

test "a simulation that ends on a wrong total exits with 1" with scenarios {
  check_early_end(
    Plan { loss: 100 },
    shop => shop.pressed.total() >= 10,
    verdict: "Not every press shows the same total.",
    complaint: "every press should show 10",
  )
}

// With this seed the presses soon agree by chance, when each shows only its own two garments.
test "a simulation whose presses agree on a wrong total exits with 1" with scenarios {
  check_early_end(
    Plan { presses: 2, seed: 2, crashes: 0, loss: 100 },
    shop => summary.agreed_total(shop) == 2,
    verdict: "Every press shows 2.",
    complaint: "every press should show 4",
  )
}

// A lone press always shows the right total. This stops when shift 1 is final, and shift 2 isn't.
test "a simulation that ends with a shift still open, or closed but not final, exits with 1"
    with scenarios {
  (last_closed, total) = each((1, 4), (2, 7))
  check_early_end(
    Plan { presses: 1, shift_length: 1m, shifts: 2, crashes: 0 },
    shop => shop.is_final_everywhere(1) and shop.last_closed >= last_closed,
    verdict: "Every press shows {total}.",
    complaint: "not every press shows the right final figure for shift 2",
  )
}

test "an option that's out of range is refused by name" with scenarios {
  (option, value) = each(
    ("--presses", "0"),
    ("--shift", "0s"),
    ("--shifts", "0"),
    ("--report-every", "0s"),
    ("--crashes", "-1"),
    ("--loss", "101"),
    ("--repeat", "-1"),
    ("--max-delay", "-1s"),
  )
  with_command(() => {
    run = run_command("simulate {option}={value}")
    expect run.exit_code == 2 and run.stdout == "" and run.stderr.contains(option)
  })
}

expect clock_time(25h + 2m + 3s + 45ms) == "25:02:03.045"
