import server/scenarios { CommandResult, run_command }

const late_report: [u8] = embed "../examples/late-report.txt"

fn with_command(scene: fn()) { scenarios.run(main, autostart: false, scene) }

fn refusal(message: Str) -> CommandResult {
  CommandResult { exit_code: 2, stderr: "presses: {message}\n" }
}

test "the example script" with scenarios {
  expected = """
    boot 1               # saving epoch 1
    garment 1            # not pressed, since the press isn't running
    save 1               # running, and sends report 1
    boot 2               # saving epoch 1
    save 2               # running, and sends report 2
    garment 1            # counted
    tick 1               # saving its counts
    save 1               # sends report 3
    deliver 3 to 2       # adds 1
    garment 1            # counted
    tick 1               # saving its counts
    save 1               # sends report 4
    garment 1            # counted
    crash 1              # loses 1 unsaved
    boot 1               # saving epoch 2
    crash 1 saved        # loses 0 unsaved
    boot 1               # saving epoch 3
    save 1               # running, and sends report 5
    garment 1            # counted
    deliver 4 to 2       # adds 1
    deliver 4 to 2       # adds nothing
    deliver 3 to 2       # adds nothing
    tick 1               # saving its counts
    save 1               # sends report 6
    deliver 6 to 2       # adds 1

    press  epoch  pressed  lost  shows
        1      3        4     1      3
        2      1        0     0      3

    Garments: 4 pressed, 1 lost in crashes.
    Every press shows 3.
    """
  with_command(() => {
    scenarios.write_file("script", late_report)
    expect run_command("play script --presses 2") == CommandResult { stdout: "{expected}\n" }
  })
}

test "a script may end with presses that differ or are off" with scenarios {
  expected = """
    press  epoch  pressed  lost  shows
        1      1        1     0      1
        2      0        0     0      0
        3      1        1     1    off

    Garments: 2 pressed, 1 lost in crashes.
    Not every press shows the same total.
    """
  input = "boot 1\nsave 1\ngarment 1\nboot 2\nboot 3\nsave 3\ngarment 3\ncrash 3"
  with_command(() => {
    run = run_command("play", input: input)
    expect run.exit_code == 0 and run.stdout.ends_with("\n\n{expected}\n")
  })
}

test "a bad script is refused, with the number of its line" with scenarios {
  with_command(() => {
    expect run_command("play", input: "\n# Hello\nboot 4")
      == refusal("line 3: there's no such press")
    expect run_command("play", input: "iron 1") == refusal("line 1: {script.NotAnEvent {}}")
    expect run_command("play missing") == refusal("\"missing\": no such file or folder")
  })
}

expect clock_time(25h + 2m + 3s + 45ms) == "25:02:03.045"

test "playing a shift's trace ends as the shift does" with scenarios {
  options = "--seed {each(1..=3)} --shift 5m --crashes 30"
  with_command(() => {
    simulated = run_command("simulate {options}")
    played = run_command("play", input: run_command("trace {options}").stdout)
    expect simulated.exit_code == 0 and played.exit_code == 0

    (_, some(ending)) = played.stdout.cut_text("\n\n") else panic("no summary was printed")
    expect ending.contains("Every press shows") and simulated.stdout.contains(ending)
  })
}

test "an option that's out of range is refused by name" with scenarios {
  (option, value) = each(
    ("--presses", "0"),
    ("--shift", "0s"),
    ("--report-every", "0s"),
    ("--crashes", "-1"),
    ("--loss", "101"),
    ("--repeat", "-1"),
    ("--max-delay", "-1s"),
  )
  with_command(() => {
    run = run_command("simulate {option}={value}")
    expect run.exit_code == 2 and run.stdout == "" and run.stderr.contains(option)
  })
}
