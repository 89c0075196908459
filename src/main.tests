import server/scenarios { CommandResult, run_command }

// Runs a scene on a simulated machine that has this program as its command.
pub fn with_command(scene: fn()) { scenarios.run(main, autostart: false, scene) }

// How the command ends when it refuses a script.
pub fn refusal(message: Str) -> CommandResult {
  CommandResult { exit_code: 2, stderr: "presses: {message}\n" }
}

// The script is the expected output's own lines, as far as the summary, without their outcomes.
pub fn check_play(presses: Int, expected: Str) {
  (transcript, _) = expected.cut_text("\n\n")
  input = transcript.lines().map(line => "{line.cut('#').0.trim()}\n").join("")
  with_command(() => {
    expect run_command("play --presses {presses}", input: input)
      == CommandResult { stdout: "{expected}\n" }
  })
}

const late_report: [u8] = embed "../examples/late-report.txt"

test "the example script" with scenarios {
  expected = """
    boot 1               # saving epoch 1
    garment 1            # not pressed, since the press isn't running
    save 1               # running, and sends report 1
    boot 2               # saving epoch 1
    save 2               # running, and sends report 2
    garment 1            # counted
    tick 1               # saving its counts
    save 1               # sends report 3
    deliver 3 to 2       # adds 1
    garment 1            # counted
    tick 1               # saving its counts
    save 1               # sends report 4
    garment 1            # counted
    crash 1              # loses 1 unsaved
    boot 1               # saving epoch 2
    crash 1 saved        # loses 0 unsaved
    boot 1               # saving epoch 3
    save 1               # running, and sends report 5
    garment 1            # counted
    deliver 4 to 2       # adds 1
    deliver 4 to 2       # adds nothing
    deliver 3 to 2       # adds nothing
    tick 1               # saving its counts
    save 1               # sends report 6
    deliver 6 to 2       # adds 1

    press  epoch  pressed  lost  shows
        1      3        4     1      3
        2      1        0     0      3

    Garments: 4 pressed, 1 lost in crashes.
    Every press shows 3.
    """
  with_command(() => {
    scenarios.write_file("script", late_report)
    expect run_command("play script --presses 2") == CommandResult { stdout: "{expected}\n" }
  })
}

test "a script may end with presses that differ or are off" with scenarios {
  expected = """
    press  epoch  pressed  lost  shows
        1      1        1     0      1
        2      0        0     0      0
        3      1        1     1    off

    Garments: 2 pressed, 1 lost in crashes.
    Not every press shows the same total.
    """
  input = "boot 1\nsave 1\ngarment 1\nboot 2\nboot 3\nsave 3\ngarment 3\ncrash 3"
  with_command(() => {
    run = run_command("play", input: input)
    expect run.exit_code == 0 and run.stdout.ends_with("\n\n{expected}\n")
  })
}

test "presses only agree if all are on, and show one total" with scenarios {
  input = each("", "boot 1", "boot 2", "boot 1\nboot 2\nsave 2\ngarment 2")
  with_command(() => {
    run = run_command("play --presses 2", input: input)
    expect run.exit_code == 0 and run.stdout.ends_with("\nNot every press shows the same total.\n")
  })
}

test "one press that differs or is off is enough to disagree, whichever it is" with scenarios {
  odd = each(1..=5)
  event = each("garment", "crash")
  all_on = List.filled_by(5, index => "boot {index + 1}\n").join("")
  with_command(() => {
    run = run_command("play --presses 5", input: "{all_on}save {odd}\n{event} {odd}")
    expect run.exit_code == 0 and run.stdout.ends_with("\nNot every press shows the same total.\n")
  })
}

test "a bad script is refused, with the number of its line" with scenarios {
  with_command(() => {
    expect run_command("play", input: "\n# Hello\nboot 4")
      == refusal("line 3: there's no such press")
    expect run_command("play", input: "iron 1") == refusal("line 1: {script.NotAnEvent {}}")
    expect run_command("play", input: "undo").stderr.contains("undo P")
    expect run_command("play missing") == refusal("\"missing\": no such file or folder")
  })
}

test "a script stops at an event that can't happen, and says why" with scenarios {
  (event, why) = each(
    ("boot 1", "that press is already on"),
    ("tick 2", "that press is off"),
    ("save 1", "that press isn't saving anything"),
    ("deliver 2 to 1", "that report isn't in the network"),
    ("read 0 at 1", "shifts are numbered from 1"),
    ("close -1 at 2", "shifts are numbered from 1"),
    ("read 1 at 4", "there's no such press"),
    ("close 1 at 0", "there's no such press"),
    ("undo 4", "there's no such press"),
  )
  stdout =
    "boot 1               # saving epoch 1\nsave 1               # running, and sends report 1\n"
  with_command(() => {
    expect run_command("play", input: "boot 1\nsave 1\n{event}\ngarment 1")
      == CommandResult { ..refusal("line 3: {why}"), stdout }
  })
}

// simulation.tests checks each of this run's figures against its events.
test "the default shift prints what README.md shows" with scenarios {
  expected = """
    Messages: 5676 sent, 1147 lost, 458 repeated.
    Crashes: 75, including 22 during startup.

    press  epoch  pressed  lost  shows
        1     23     1867    24   5538
        2     23     1840    18   5538
        3     16     1893    20   5538

    Garments: 5600 pressed, 62 lost in crashes.
    Every press shows 5538.
    The totals settled 79s after the shift.
    """
  with_command(() => {
    expect run_command("simulate") == CommandResult { stdout: "{expected}\n" }
  })
}

test "a shift with many presses and long delays" with scenarios {
  expected = """
    Messages: 125488 sent, 24837 lost, 10134 repeated.
    Crashes: 222, including 54 during startup.

    press  epoch  pressed  lost  shows
        1     22     1840    13  22355
        2     20     1876    17  22355
        3     21     1885    11  22355
        4     13     1862    12  22355
        5     23     1855    18  22355
        6     15     1885    11  22355
        7     15     1899    15  22355
        8     18     1855    16  22355
        9     14     1873    12  22355
       10     18     1916    14  22355
       11     16     1860    11  22355
       12     15     1909    10  22355

    Garments: 22515 pressed, 160 lost in crashes.
    Every press shows 22355.
    The totals settled 518s after the shift.
    """
  with_command(() => {
    expect run_command("simulate --presses 12 --max-delay 10m")
      == CommandResult { stdout: "{expected}\n" }
  })
}

test "three shifts print the table that README.md shows" with scenarios {
  expected = """
    shift  pressed  lost  final
        1     5606    62   5544
        2     5643    53   5590
        3     5565    52   5513
    """
  with_command(() => {
    run = run_command("simulate --shifts 3")
    expect run.exit_code == 0 and run.stdout.contains("\n\n{expected}\n\nGarments: 16814 pressed")
  })
}

test "the fault figures are those of the shift's trace" with scenarios {
  options = "--presses 2 --seed {each(1..=3)} --shift 10m --crashes 30 --loss 50 --repeat 25"
  with_command(() => {
    trace = run_command("trace {options}").stdout.lines()

    // With two presses, each report is one message.
    sent = trace.count(line => line.starts_with("save "))
    copies = List.filled_by(sent, n => trace.count(line => line.starts_with("deliver {n + 1} ")))
    lost = copies.count(n => n == 0)
    repeated = copies.count(n => n == 2)

    // A boot either gets running or crashes during startup.
    crashes = trace.count(line => line.starts_with("crash "))
    during_startup = trace.count(line => line.starts_with("boot "))
      - trace.count(line => line.contains("running, and sends"))

    expect run_command("simulate {options}").stdout.lines()[..2] == [
      "Messages: {sent} sent, {lost} lost, {repeated} repeated.",
      "Crashes: {crashes}, including {during_startup} during startup.",
    ]
  })
}

// Stands in for a bug, by ending a shift in which no report has got through.
fn end_shift_early() -> u8 {
  var run = Simulation.new(Plan { loss: 100 })
  while run.shop.pressed.total() < 10 { _ = run.step() }
  print_ending(run)
}

test "a simulation that ends on a wrong total exits with 1" with scenarios {
  scenarios.run(end_shift_early, autostart: false, () => {
    run = run_command("")
    expect run.exit_code == 1 and run.stderr == "presses: every press should show 10\n"
    expect run.stdout.ends_with("\nNot every press shows the same total.\n")
  })
}

// With this seed the presses soon agree by chance, when each shows only its own two garments.
fn end_shift_on_a_tie() -> u8 {
  var run = Simulation.new(Plan { presses: 2, seed: 2, crashes: 0, loss: 100 })
  while summary.agreed_total(run.shop) != 2 { _ = run.step() else panic("there was no tie") }
  print_ending(run)
}

test "a simulation whose presses agree on a wrong total exits with 1" with scenarios {
  scenarios.run(end_shift_on_a_tie, autostart: false, () => {
    run = run_command("")
    expect run.exit_code == 1 and run.stderr == "presses: every press should show 4\n"
  })
}

test "shifts that are too short for any work are still closed, and become final" with scenarios {
  expected = """
    Messages: 0 sent, 0 lost, 0 repeated.
    Crashes: 0, including 0 during startup.

    press  epoch  pressed  lost  shows
        1      1        0     0      0

    shift  pressed  lost  final
        1        0     0      0
        2        0     0      0

    Garments: 0 pressed, 0 lost in crashes.
    Every press shows 0.
    The totals settled 0s after the shift.
    """
  with_command(() => {
    expect run_command("simulate --presses 1 --shifts 2 --shift 2s --crashes 0")
      == CommandResult { stdout: "{expected}\n" }
  })
}

// A lone press always shows the right total. This stops when shift 1 is final, and shift 2 isn't.
fn end_run_early(last_closed: Int) -> u8 {
  var run = Simulation.new(Plan { presses: 1, shift: 1m, shifts: 2, crashes: 0 })
  while not run.shop.is_final_everywhere(1) or run.shop.last_closed < last_closed { _ = run.step() }
  print_ending(run)
}

fn end_before_the_last_close() -> u8 { end_run_early(last_closed: 1) }
fn end_at_the_last_close() -> u8 { end_run_early(last_closed: 2) }

fn check_second_shift_is_wrong() {
  run = run_command("")
  expect run.exit_code == 1
  expect run.stderr == "presses: not every press shows the right final figure for shift 2\n"
}

test "a simulation that ends with a shift still open exits with 1" with scenarios {
  scenarios.run(end_before_the_last_close, autostart: false, () => check_second_shift_is_wrong())
}

test "a simulation that ends with a figure that isn't final exits with 1" with scenarios {
  scenarios.run(end_at_the_last_close, autostart: false, () => check_second_shift_is_wrong())
}

test "a trace gives each event its time and its outcome" with scenarios {
  expected = """
    boot 1               # 0:00:00.000 saving epoch 1
    boot 2               # 0:00:00.000 saving epoch 1
    save 1               # 0:00:00.060 running, and sends report 1
    save 2               # 0:00:00.365 running, and sends report 2
    expire 2             # 0:00:00.365 gone from the network
    garment 1            # 0:00:08.739 counted
    deliver 1 to 2       # 0:01:26.152 adds nothing
    expire 1             # 0:01:26.152 gone from the network
    tick 1               # 0:02:00.060 saving its counts
    save 1               # 0:02:00.185 sends report 3
    tick 2               # 0:02:00.365 saving its counts
    save 2               # 0:02:00.692 sends report 4
    deliver 4 to 1       # 0:02:27.325 adds nothing
    deliver 4 to 1       # 0:02:37.610 adds nothing
    expire 4             # 0:02:37.610 gone from the network
    deliver 3 to 2       # 0:03:17.678 adds 1
    expire 3             # 0:03:17.678 gone from the network
    """
  with_command(() => {
    expect run_command("trace --presses 2 --seed 2 --shift 10s --crashes 0 --report-every 2m")
      == CommandResult { stdout: "{expected}\n" }
  })
}

expect clock_time(25h + 2m + 3s + 45ms) == "25:02:03.045"

test "playing a shift's trace ends as the shift does" with scenarios {
  options = "--seed {each(1..=3)} --shift 5m --crashes 30{each("", " --shifts 3")}"
  with_command(() => {
    simulated = run_command("simulate {options}")
    played = run_command("play", input: run_command("trace {options}").stdout)
    expect simulated.exit_code == 0 and played.exit_code == 0

    (_, some(ending)) = played.stdout.cut_text("\n\n") else panic("no summary was printed")
    expect ending.contains("Every press shows") and simulated.stdout.contains(ending)
  })
}

test "an option that's out of range is refused by name" with scenarios {
  (option, value) = each(
    ("--presses", "0"),
    ("--shift", "0s"),
    ("--shifts", "0"),
    ("--report-every", "0s"),
    ("--crashes", "-1"),
    ("--loss", "101"),
    ("--repeat", "-1"),
    ("--max-delay", "-1s"),
  )
  with_command(() => {
    run = run_command("simulate {option}={value}")
    expect run.exit_code == 2 and run.stdout == "" and run.stderr.contains(option)
  })
}
