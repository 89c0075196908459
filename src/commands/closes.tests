// Scripts that close shifts and read their figures.
import server/scenarios { run_command }
import ../main { check_play, with_command }

test "a closed shift is waiting until both presses have saved, and then final" with scenarios {
  expected = """
    boot 1               # saving epoch 1
    save 1               # running, and sends report 1
    boot 2               # saving epoch 1
    save 2               # running, and sends report 2
    garment 1            # counted
    garment 1            # counted
    garment 1            # counted
    garment 2            # counted
    read 1 at 1          # 3 (3 + 0), open
    read 2 at 1          # not begun
    close 1 at 1         # now in shift 2
    garment 1            # counted
    garment 2            # counted
    read 1 at 1          # 3 (3 + 0), waiting for 1, 2
    tick 1               # saving its counts
    save 1               # sends report 3
    read 1 at 1          # 3 (3 + 0), waiting for 2
    deliver 3 to 2       # adds 4, and moves to shift 2
    deliver 3 to 2       # adds nothing
    garment 2            # counted
    read 1 at 2          # 5 (3 + 2), waiting for 2
    tick 2               # saving its counts
    read 1 at 2          # 5 (3 + 2), waiting for 2
    save 2               # sends report 4
    read 1 at 2          # 5 (3 + 2), final
    deliver 4 to 1       # adds 3
    read 1 at 1          # 5 (3 + 2), final
    read 2 at 1          # 2 (1 + 1), open

    press  epoch  pressed  lost  shows
        1      1        4     0      7
        2      1        3     0      7

    shift  pressed  lost  final
        1        5     0      5

    Garments: 7 pressed, 0 lost in crashes.
    Every press shows 7.
    """
  check_play(2, expected)
}

test "a close is refused or repeated, and two presses may close one shift" with scenarios {
  expected = """
    close 1 at 1         # not closed, since the press isn't running
    read 1 at 1          # off
    boot 1               # saving epoch 1
    close 1 at 1         # not closed, since the press isn't running
    read 1 at 1          # 0 (0 + 0), open
    save 1               # running, and sends report 1
    boot 2               # saving epoch 1
    save 2               # running, and sends report 2
    garment 1            # counted
    close 2 at 1         # not closed, since the press is in shift 1
    close 1 at 1         # now in shift 2
    close 1 at 1         # already closed
    close 1 at 2         # now in shift 2
    tick 1               # saving its counts
    save 1               # sends report 3
    tick 2               # saving its counts
    save 2               # sends report 4
    deliver 3 to 2       # adds 1
    deliver 4 to 1       # adds nothing
    deliver 1 to 2       # adds nothing
    read 1 at 2          # 1 (1 + 0), final
    read 2 at 2          # 0 (0 + 0), open
    read 3 at 2          # not begun

    press  epoch  pressed  lost  shows
        1      1        1     0      1
        2      1        0     0      1

    shift  pressed  lost  final
        1        1     0      1

    Garments: 1 pressed, 0 lost in crashes.
    Every press shows 1.
    """
  check_play(2, expected)
}

test "a crash forgets an unsaved close, and keeps one whose save lands" with scenarios {
  expected = """
    boot 1               # saving epoch 1
    save 1               # running, and sends report 1
    garment 1            # counted
    tick 1               # saving its counts
    garment 1            # counted
    close 1 at 1         # now in shift 2
    garment 1            # counted
    save 1               # sends report 2
    read 1 at 1          # 2 (2), waiting for 1
    crash 1              # loses 2 unsaved
    boot 1               # saving epoch 2
    read 1 at 1          # 1 (1), open
    save 1               # running, and sends report 3
    garment 1            # counted
    close 1 at 1         # now in shift 2
    garment 1            # counted
    tick 1               # saving its counts
    garment 1            # counted
    crash 1 saved        # loses 1 unsaved
    boot 1               # saving epoch 3
    read 1 at 1          # 2 (2), final
    save 1               # running, and sends report 4
    close 1 at 1         # already closed
    close 2 at 1         # now in shift 3
    tick 1               # saving its counts
    save 1               # sends report 5
    read 2 at 1          # 1 (1), final

    press  epoch  pressed  lost  shows
        1      3        6     3      3

    shift  pressed  lost  final
        1        3     1      2
        2        3     2      1

    Garments: 6 pressed, 3 lost in crashes.
    Every press shows 3.
    """
  check_play(1, expected)
}

test "a press hears of saves second-hand, and a crash sends it back to waiting" with scenarios {
  expected = """
    boot 1               # saving epoch 1
    save 1               # running, and sends report 1
    boot 2               # saving epoch 1
    save 2               # running, and sends report 2
    boot 3               # saving epoch 1
    save 3               # running, and sends report 3
    garment 1            # counted
    garment 2            # counted
    garment 2            # counted
    garment 3            # counted
    close 1 at 1         # now in shift 2
    tick 1               # saving its counts
    save 1               # sends report 4
    deliver 4 to 2       # adds 1, and moves to shift 2
    tick 2               # saving its counts
    save 2               # sends report 5
    deliver 5 to 3       # adds 3, and moves to shift 2
    tick 3               # saving its counts
    save 3               # sends report 6
    read 1 at 3          # 4 (1 + 2 + 1), final
    deliver 6 to 1       # adds 3
    read 1 at 1          # 4 (1 + 2 + 1), final
    crash 1              # loses 0 unsaved
    boot 1               # saving epoch 2
    save 1               # running, and sends report 7
    read 1 at 1          # 1 (1 + 0 + 0), waiting for 2, 3
    deliver 5 to 1       # adds 2
    read 1 at 1          # 3 (1 + 2 + 0), waiting for 3
    deliver 6 to 1       # adds 1
    read 1 at 1          # 4 (1 + 2 + 1), final
    read 1 at 2          # 3 (1 + 2 + 0), waiting for 3

    press  epoch  pressed  lost  shows
        1      2        1     0      4
        2      1        2     0      3
        3      1        1     0      4

    shift  pressed  lost  final
        1        4     0      -

    Garments: 4 pressed, 0 lost in crashes.
    Not every press shows the same total.
    """
  check_play(3, expected)
}

test "a press skips a shift, forgets that, and counts into the old one again" with scenarios {
  expected = """
    boot 1               # saving epoch 1
    save 1               # running, and sends report 1
    boot 2               # saving epoch 1
    save 2               # running, and sends report 2
    garment 2            # counted
    tick 2               # saving its counts
    save 2               # sends report 3
    close 1 at 1         # now in shift 2
    close 2 at 1         # now in shift 3
    tick 1               # saving its counts
    save 1               # sends report 4
    deliver 4 to 2       # adds nothing, and moves to shift 3
    garment 2            # counted
    crash 2              # loses 1 unsaved
    boot 2               # saving epoch 2
    deliver 4 to 2       # not heard, since the press isn't running
    save 2               # running, and sends report 5
    garment 2            # counted
    read 1 at 2          # 2 (0 + 2), open
    deliver 3 to 1       # adds 1
    read 1 at 1          # 1 (0 + 1), waiting for 2
    read 3 at 1          # 0 (0 + 0), open
    deliver 4 to 2       # adds nothing, and moves to shift 3
    tick 2               # saving its counts
    save 2               # sends report 6
    deliver 6 to 1       # adds 1
    read 1 at 1          # 2 (0 + 2), final
    read 2 at 1          # 0 (0 + 0), final

    press  epoch  pressed  lost  shows
        1      1        0     0      2
        2      2        3     1      2

    shift  pressed  lost  final
        1        2     0      2
        2        0     0      0

    Garments: 3 pressed, 1 lost in crashes.
    Every press shows 2.
    """
  check_play(2, expected)
}

test "a forgotten close puts two shifts' work in one figure" with scenarios {
  expected = """
    boot 1               # saving epoch 1
    save 1               # running, and sends report 1
    garment 1            # counted
    tick 1               # saving its counts
    save 1               # sends report 2
    close 1 at 1         # now in shift 2
    crash 1              # loses 0 unsaved
    boot 1               # saving epoch 2
    save 1               # running, and sends report 3
    garment 1            # counted
    garment 1            # counted
    close 2 at 1         # not closed, since the press is in shift 1
    close 1 at 1         # now in shift 2
    close 2 at 1         # now in shift 3
    tick 1               # saving its counts
    save 1               # sends report 4

    press  epoch  pressed  lost  shows
        1      2        3     0      3

    shift  pressed  lost  final
        1        3     0      3
        2        0     0      0

    Garments: 3 pressed, 0 lost in crashes.
    Every press shows 3.
    """
  check_play(1, expected)
}

test "a close is safe once its own press has left the list that's waited for" with scenarios {
  expected = """
    boot 1               # saving epoch 1
    save 1               # running, and sends report 1
    garment 1            # counted
    tick 1               # saving its counts
    close 1 at 1         # now in shift 2
    save 1               # sends report 2
    read 1 at 1          # 1 (1 + 0), waiting for 1, 2
    crash 1              # loses 0 unsaved
    boot 1               # saving epoch 2
    save 1               # running, and sends report 3
    read 1 at 1          # 1 (1 + 0), open
    close 1 at 1         # now in shift 2
    tick 1               # saving its counts
    read 1 at 1          # 1 (1 + 0), waiting for 1, 2
    save 1               # sends report 4
    read 1 at 1          # 1 (1 + 0), waiting for 2
    crash 1              # loses 0 unsaved
    boot 1               # saving epoch 3
    save 1               # running, and sends report 5
    garment 1            # counted
    read 1 at 1          # 1 (1 + 0), waiting for 2
    read 2 at 1          # 1 (1 + 0), open

    press  epoch  pressed  lost  shows
        1      3        2     0      2
        2      0        0     0    off

    shift  pressed  lost  final
        1        1     0      -

    Garments: 2 pressed, 0 lost in crashes.
    Not every press shows the same total.
    """
  check_play(2, expected)
}

test "a press that's cut off counts two later shifts' work into the old one" with scenarios {
  expected = """
    boot 1               # saving epoch 1
    save 1               # running, and sends report 1
    boot 2               # saving epoch 1
    save 2               # running, and sends report 2
    garment 1            # counted
    garment 2            # counted
    close 1 at 1         # now in shift 2
    garment 1            # counted
    garment 2            # counted
    close 2 at 1         # now in shift 3
    garment 2            # counted
    tick 1               # saving its counts
    save 1               # sends report 3
    deliver 3 to 2       # adds 2, and moves to shift 3
    garment 2            # counted
    tick 2               # saving its counts
    save 2               # sends report 4
    deliver 4 to 1       # adds 4
    read 1 at 1          # 4 (1 + 3), final
    read 2 at 1          # 1 (1 + 0), final
    read 3 at 1          # 1 (0 + 1), open

    press  epoch  pressed  lost  shows
        1      1        2     0      6
        2      1        4     0      6

    shift  pressed  lost  final
        1        4     0      4
        2        1     0      1

    Garments: 6 pressed, 0 lost in crashes.
    Every press shows 6.
    """
  check_play(2, expected)
}

test "a crash forgets two closes, and the later shift reads as not begun" with scenarios {
  expected = """
    boot 1               # saving epoch 1
    save 1               # running, and sends report 1
    close 1 at 1         # now in shift 2
    close 2 at 1         # now in shift 3
    crash 1              # loses 0 unsaved
    boot 1               # saving epoch 2
    save 1               # running, and sends report 2
    read 2 at 1          # not begun
    read 1 at 1          # 0 (0), open
    close 1 at 1         # now in shift 2
    garment 1            # counted
    close 2 at 1         # now in shift 3
    tick 1               # saving its counts
    save 1               # sends report 3
    read 2 at 1          # 1 (1), final

    press  epoch  pressed  lost  shows
        1      2        1     0      1

    shift  pressed  lost  final
        1        0     0      0
        2        1     0      1

    Garments: 1 pressed, 0 lost in crashes.
    Every press shows 1.
    """
  check_play(1, expected)
}

test "only a close that moved a press gets a row, even if it's since been forgotten"
    with scenarios {
  refused = "boot 1\nclose 1 at 1\nsave 1\nclose 5 at 1\ngarment 1\n"
  table = "\nshift  pressed  lost  final\n    1        1     1      -\n\nGarments: "
  with_command(() => {
    expect not run_command("play", input: refused).stdout.contains("final")
    expect run_command("play", input: "{refused}close 1 at 1\ncrash 1").stdout.contains(table)
  })
}

test "a figure isn't final in the summary while a press is off" with scenarios {
  input = "boot 1\nsave 1\ngarment 1\nclose 1 at 1\ntick 1\nsave 1\ncrash 1\n"
  (ending, final) = each(("", "-"), ("boot 1", "1"))
  with_command(() => {
    run = run_command("play --presses 1", input: input + ending)
    expect run.stdout.contains("\n    1        1     0      {final}\n\nGarments: ")
  })
}
