// Scripts that take garments back.
import server/scenarios
import ../main { check_play }

test "undos take back one garment each, until none is left" with scenarios {
  expected = """
    boot 1               # saving epoch 1
    save 1               # running, and sends report 1
    garment 1            # counted
    garment 1            # counted
    garment 1            # counted
    undo 1               # taken back
    read 1 at 1          # 2 (2), open
    undo 1               # taken back
    undo 1               # taken back
    undo 1               # nothing to take back
    garment 1            # counted

    press  epoch  pressed  lost  shows
        1      1        1     0      1

    Garments: 1 pressed, 0 lost in crashes.
    Every press shows 1.
    """
  check_play(1, expected)
}

test "an undo needs a running press, and a crash leaves nothing to take back" with scenarios {
  expected = """
    undo 1               # not taken back, since the press isn't running
    boot 1               # saving epoch 1
    undo 1               # not taken back, since the press isn't running
    save 1               # running, and sends report 1
    undo 1               # nothing to take back
    garment 1            # counted
    garment 1            # counted
    garment 1            # counted
    undo 1               # taken back
    crash 1              # loses 2 unsaved
    undo 1               # not taken back, since the press isn't running
    boot 1               # saving epoch 2
    save 1               # running, and sends report 2
    undo 1               # nothing to take back

    press  epoch  pressed  lost  shows
        1      2        2     2      0

    Garments: 2 pressed, 2 lost in crashes.
    Every press shows 0.
    """
  check_play(1, expected)
}

test "a garment that's taken back is never reported, and another press's is never taken"
    with scenarios {
  expected = """
    boot 1               # saving epoch 1
    save 1               # running, and sends report 1
    boot 2               # saving epoch 1
    save 2               # running, and sends report 2
    garment 1            # counted
    garment 1            # counted
    garment 1            # counted
    undo 1               # taken back
    tick 1               # saving its counts
    save 1               # sends report 3
    garment 2            # counted
    deliver 3 to 2       # adds 2
    read 1 at 2          # 3 (2 + 1), open
    undo 2               # taken back
    undo 2               # nothing to take back
    read 1 at 2          # 2 (2 + 0), open

    press  epoch  pressed  lost  shows
        1      1        2     0      2
        2      1        0     0      2

    Garments: 2 pressed, 0 lost in crashes.
    Every press shows 2.
    """
  check_play(2, expected)
}

test "a garment comes off the shift that it was counted in" with scenarios {
  expected = """
    boot 1               # saving epoch 1
    save 1               # running, and sends report 1
    garment 1            # counted
    garment 1            # counted
    close 1 at 1         # now in shift 2
    garment 1            # counted
    undo 1               # taken back
    read 1 at 1          # 2 (2), waiting for 1
    read 2 at 1          # 0 (0), open
    undo 1               # taken back
    read 1 at 1          # 1 (1), waiting for 1
    garment 1            # counted
    tick 1               # saving its counts
    save 1               # sends report 2
    read 1 at 1          # 1 (1), final
    read 2 at 1          # 1 (1), open

    press  epoch  pressed  lost  shows
        1      1        2     0      2

    shift  pressed  lost  final
        1        1     0      1

    Garments: 2 pressed, 0 lost in crashes.
    Every press shows 2.
    """
  check_play(1, expected)
}

test "a garment can be taken back after a report has moved its press" with scenarios {
  expected = """
    boot 1               # saving epoch 1
    save 1               # running, and sends report 1
    boot 2               # saving epoch 1
    save 2               # running, and sends report 2
    garment 1            # counted
    close 1 at 1         # now in shift 2
    tick 1               # saving its counts
    save 1               # sends report 3
    garment 2            # counted
    garment 2            # counted
    garment 2            # counted
    deliver 3 to 2       # adds 1, and moves to shift 2
    undo 2               # taken back
    tick 2               # saving its counts
    save 2               # sends report 4
    deliver 4 to 1       # adds 2
    read 1 at 1          # 3 (1 + 2), final
    read 1 at 2          # 3 (1 + 2), final

    press  epoch  pressed  lost  shows
        1      1        1     0      3
        2      1        2     0      3

    shift  pressed  lost  final
        1        3     0      3

    Garments: 3 pressed, 0 lost in crashes.
    Every press shows 3.
    """
  check_play(2, expected)
}

test "a garment that's in a save stays counted, and so does a final figure" with scenarios {
  expected = """
    boot 1               # saving epoch 1
    save 1               # running, and sends report 1
    garment 1            # counted
    close 1 at 1         # now in shift 2
    tick 1               # saving its counts
    undo 1               # nothing to take back
    garment 1            # counted
    tick 1               # already saving
    save 1               # sends report 2
    read 1 at 1          # 1 (1), final
    undo 1               # taken back
    undo 1               # nothing to take back
    deliver 2 to 1       # adds nothing
    read 1 at 1          # 1 (1), final
    read 2 at 1          # 0 (0), open

    press  epoch  pressed  lost  shows
        1      1        1     0      1

    shift  pressed  lost  final
        1        1     0      1

    Garments: 1 pressed, 0 lost in crashes.
    Every press shows 1.
    """
  check_play(1, expected)
}

test "a garment that couldn't be taken back may still be lost with its save" with scenarios {
  expected = """
    boot 1               # saving epoch 1
    save 1               # running, and sends report 1
    garment 1            # counted
    tick 1               # saving its counts
    undo 1               # nothing to take back
    crash 1              # loses 1 unsaved
    boot 1               # saving epoch 2
    save 1               # running, and sends report 2
    close 1 at 1         # now in shift 2
    tick 1               # saving its counts
    save 1               # sends report 3
    read 1 at 1          # 0 (0), final

    press  epoch  pressed  lost  shows
        1      2        1     1      0

    shift  pressed  lost  final
        1        1     1      0

    Garments: 1 pressed, 1 lost in crashes.
    Every press shows 0.
    """
  check_play(1, expected)
}

test "a garment that's counted during a save can be taken back after another tick" with scenarios {
  expected = """
    boot 1               # saving epoch 1
    save 1               # running, and sends report 1
    garment 1            # counted
    tick 1               # saving its counts
    undo 1               # nothing to take back
    garment 1            # counted
    garment 1            # counted
    tick 1               # already saving
    undo 1               # taken back
    crash 1 saved        # loses 1 unsaved
    boot 1               # saving epoch 2
    save 1               # running, and sends report 2
    undo 1               # nothing to take back
    close 1 at 1         # now in shift 2
    tick 1               # saving its counts
    save 1               # sends report 3
    read 1 at 1          # 1 (1), final

    press  epoch  pressed  lost  shows
        1      2        2     1      1

    shift  pressed  lost  final
        1        2     1      1

    Garments: 2 pressed, 1 lost in crashes.
    Every press shows 1.
    """
  check_play(1, expected)
}
