// What `play` prints for boots, crashes and reports, and the scripts that it refuses.
import server/scenarios { CommandResult, run_command }
import ../main { check_play, refusal, with_command }
import ../script

const crash: [u8] = embed "../../examples/crash.txt"
const late_report: [u8] = embed "../../examples/late-report.txt"

test "README.md's script prints what it shows" with scenarios {
  expected = """
    boot 1               # saving epoch 1
    save 1               # running, and sends report 1
    boot 2               # saving epoch 1
    save 2               # running, and sends report 2
    garment 1            # counted
    garment 1            # counted
    tick 1               # saving its counts
    save 1               # sends report 3
    garment 1            # counted
    crash 1              # loses 1 unsaved
    boot 1               # saving epoch 2
    save 1               # running, and sends report 4
    deliver 3 to 2       # adds 2
    deliver 3 to 2       # adds nothing

    press  epoch  pressed  lost  shows
        1      2        3     1      2
        2      1        0     0      2

    Garments: 3 pressed, 1 lost in crashes.
    Every press shows 2.
    """
  with_command(() => {
    scenarios.write_file("script", crash)
    expect run_command("play script --presses 2") == CommandResult { stdout: "{expected}\n" }
  })
}

test "the example of a late report" with scenarios {
  expected = """
    boot 1               # saving epoch 1
    garment 1            # not pressed, since the press isn't running
    save 1               # running, and sends report 1
    boot 2               # saving epoch 1
    save 2               # running, and sends report 2
    garment 1            # counted
    tick 1               # saving its counts
    save 1               # sends report 3
    deliver 3 to 2       # adds 1
    garment 1            # counted
    tick 1               # saving its counts
    save 1               # sends report 4
    garment 1            # counted
    crash 1              # loses 1 unsaved
    boot 1               # saving epoch 2
    crash 1 saved        # loses 0 unsaved
    boot 1               # saving epoch 3
    save 1               # running, and sends report 5
    garment 1            # counted
    deliver 4 to 2       # adds 1
    deliver 4 to 2       # adds nothing
    deliver 3 to 2       # adds nothing
    tick 1               # saving its counts
    save 1               # sends report 6
    deliver 6 to 2       # adds 1

    press  epoch  pressed  lost  shows
        1      3        4     1      3
        2      1        0     0      3

    Garments: 4 pressed, 1 lost in crashes.
    Every press shows 3.
    """
  with_command(() => {
    scenarios.write_file("script", late_report)
    expect run_command("play script --presses 2") == CommandResult { stdout: "{expected}\n" }
  })
}

test "an epoch is picked again until its save lands, and a starting press shows its storage"
    with scenarios {
  expected = """
    boot 1               # saving epoch 1
    garment 1            # not pressed, since the press isn't running
    crash 1              # loses 0 unsaved
    boot 1               # saving epoch 1
    crash 1 saved        # loses 0 unsaved
    boot 1               # saving epoch 2
    tick 1               # already saving
    save 1               # running, and sends report 1
    garment 1            # counted
    tick 1               # saving its counts
    save 1               # sends report 2
    crash 1              # loses 0 unsaved
    boot 1               # saving epoch 3
    read 1 at 1          # 1 (1), open
    crash 1              # loses 0 unsaved
    boot 1               # saving epoch 3
    save 1               # running, and sends report 3
    garment 1            # counted

    press  epoch  pressed  lost  shows
        1      3        2     0      2

    Garments: 2 pressed, 0 lost in crashes.
    Every press shows 2.
    """
  check_play(1, expected)
}

test "late reports from an earlier boot get credit, and bring back what a crash forgot"
    with scenarios {
  expected = """
    boot 1               # saving epoch 1
    save 1               # running, and sends report 1
    boot 2               # saving epoch 1
    save 2               # running, and sends report 2
    garment 1            # counted
    tick 1               # saving its counts
    save 1               # sends report 3
    garment 1            # counted
    garment 1            # counted
    tick 1               # saving its counts
    save 1               # sends report 4
    crash 1              # loses 0 unsaved
    boot 1               # saving epoch 2
    save 1               # running, and sends report 5
    garment 1            # counted
    deliver 3 to 2       # adds 1
    deliver 4 to 2       # adds 2
    deliver 3 to 2       # adds nothing
    deliver 5 to 2       # adds nothing
    tick 1               # saving its counts
    save 1               # sends report 6
    deliver 6 to 2       # adds 1
    crash 2              # loses 0 unsaved
    boot 2               # saving epoch 2
    save 2               # running, and sends report 7
    deliver 4 to 2       # adds 3
    deliver 6 to 2       # adds 1

    press  epoch  pressed  lost  shows
        1      2        4     0      4
        2      2        0     0      4

    Garments: 4 pressed, 0 lost in crashes.
    Every press shows 4.
    """
  check_play(2, expected)
}

test "a script with no events leaves every press off" with scenarios {
  expected = """
    press  epoch  pressed  lost  shows
        1      0        0     0    off
        2      0        0     0    off

    Garments: 0 pressed, 0 lost in crashes.
    Not every press shows the same total.
    """
  with_command(() => {
    expect run_command("play --presses 2", input: "\u{feff}# no work today\r\n\r\n")
      == CommandResult { stdout: "\n{expected}\n" }
  })
}

test "a script may end with presses that differ or are off" with scenarios {
  expected = """
    press  epoch  pressed  lost  shows
        1      1        1     0      1
        2      0        0     0      0
        3      1        1     1    off

    Garments: 2 pressed, 1 lost in crashes.
    Not every press shows the same total.
    """
  input = "boot 1\nsave 1\ngarment 1\nboot 2\nboot 3\nsave 3\ngarment 3\ncrash 3"
  with_command(() => {
    run = run_command("play", input: input)
    expect run.exit_code == 0 and run.stdout.ends_with("\n\n{expected}\n")
  })
}

test "presses only agree if all are on, and show one total" with scenarios {
  input = each("", "boot 1", "boot 2", "boot 1\nboot 2\nsave 2\ngarment 2")
  with_command(() => {
    run = run_command("play --presses 2", input: input)
    expect run.exit_code == 0 and run.stdout.ends_with("\nNot every press shows the same total.\n")
  })
}

test "one press that differs or is off is enough to disagree, whichever it is" with scenarios {
  odd = each(1..=5)
  event = each("garment", "crash")
  all_on = List.filled_by(5, index => "boot {index + 1}\n").join("")
  with_command(() => {
    run = run_command("play --presses 5", input: "{all_on}save {odd}\n{event} {odd}")
    expect run.exit_code == 0 and run.stdout.ends_with("\nNot every press shows the same total.\n")
  })
}

test "a bad script is refused, with the number of its line" with scenarios {
  with_command(() => {
    expect run_command("play", input: "\n# Hello\nboot 4")
      == refusal("line 3: there's no such press")
    expect run_command("play", input: "iron 1") == refusal("line 1: {script.NotAnEvent {}}")
    expect run_command("play", input: "undo").stderr.contains("undo P")
    expect run_command("play missing") == refusal("\"missing\": no such file or folder")
  })
}

test "a script stops at an event that can't happen, and says why" with scenarios {
  (event, why) = each(
    ("boot 1", "that press is already on"),
    ("tick 2", "that press is off"),
    ("save 1", "that press isn't saving anything"),
    ("deliver 2 to 1", "that report isn't in the network"),
    ("read 0 at 1", "shifts are numbered from 1"),
    ("close -1 at 2", "shifts are numbered from 1"),
    ("read 1 at 4", "there's no such press"),
    ("close 1 at 0", "there's no such press"),
    ("undo 4", "there's no such press"),
  )
  stdout =
    "boot 1               # saving epoch 1\nsave 1               # running, and sends report 1\n"
  with_command(() => {
    expect run_command("play", input: "boot 1\nsave 1\n{event}\ngarment 1")
      == CommandResult { ..refusal("line 3: {why}"), stdout }
  })
}

test "a report can't be delivered once it has expired" with scenarios {
  expected = """
    boot 1               # saving epoch 1
    save 1               # running, and sends report 1
    boot 2               # saving epoch 1
    save 2               # running, and sends report 2
    deliver 1 to 2       # adds nothing
    expire 1             # gone from the network
    """
  input = "boot 1\nsave 1\nboot 2\nsave 2\ndeliver 1 to 2\nexpire 1\ndeliver 1 to 2\ngarment 1\n"
  with_command(() => {
    expect run_command("play --presses 2", input: input) == CommandResult {
      ..refusal("line 7: that report isn't in the network"),
      stdout: "{expected}\n",
    }
  })
}
