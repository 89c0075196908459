// What `simulate` and `trace` print.
import server/scenarios { CommandResult, run_command }
import ../main { with_command }

// simulation.tests checks each of this run's figures against its events.
test "the default run prints what README.md shows" with scenarios {
  expected = """
    Messages: 5676 sent, 1147 lost, 458 repeated.
    Crashes: 75, including 22 during startup.

    press  epoch  pressed  lost  shows
        1     23     1867    24   5538
        2     23     1840    18   5538
        3     16     1893    20   5538

    Garments: 5600 pressed, 62 lost in crashes.
    Every press shows 5538.
    The totals settled 79s after the shift.
    """
  with_command(() => {
    expect run_command("simulate") == CommandResult { stdout: "{expected}\n" }
  })
}

test "a run with many presses and long delays" with scenarios {
  expected = """
    Messages: 125488 sent, 24837 lost, 10134 repeated.
    Crashes: 222, including 54 during startup.

    press  epoch  pressed  lost  shows
        1     22     1840    13  22355
        2     20     1876    17  22355
        3     21     1885    11  22355
        4     13     1862    12  22355
        5     23     1855    18  22355
        6     15     1885    11  22355
        7     15     1899    15  22355
        8     18     1855    16  22355
        9     14     1873    12  22355
       10     18     1916    14  22355
       11     16     1860    11  22355
       12     15     1909    10  22355

    Garments: 22515 pressed, 160 lost in crashes.
    Every press shows 22355.
    The totals settled 518s after the shift.
    """
  with_command(() => {
    expect run_command("simulate --presses 12 --max-delay 10m")
      == CommandResult { stdout: "{expected}\n" }
  })
}

test "three shifts print the table that README.md shows" with scenarios {
  expected = """
    shift  pressed  lost  final
        1     5606    62   5544
        2     5643    53   5590
        3     5565    52   5513
    """
  with_command(() => {
    run = run_command("simulate --shifts 3")
    expect run.exit_code == 0 and run.stdout.contains("\n\n{expected}\n\nGarments: 16814 pressed")
  })
}

test "shifts that are too short for any work are still closed, and become final" with scenarios {
  expected = """
    Messages: 0 sent, 0 lost, 0 repeated.
    Crashes: 0, including 0 during startup.

    press  epoch  pressed  lost  shows
        1      1        0     0      0

    shift  pressed  lost  final
        1        0     0      0
        2        0     0      0

    Garments: 0 pressed, 0 lost in crashes.
    Every press shows 0.
    The totals settled 0s after the shift.
    """
  with_command(() => {
    expect run_command("simulate --presses 1 --shifts 2 --shift 2s --crashes 0")
      == CommandResult { stdout: "{expected}\n" }
  })
}

test "the fault figures are those of the run's trace" with scenarios {
  options = "--presses 2 --seed {each(1..=3)} --shift 10m --crashes 30 --loss 50 --repeat 25"
  with_command(() => {
    trace = run_command("trace {options}").stdout.lines()

    // With two presses, each report is one message.
    sent = trace.count(line => line.starts_with("save "))
    copies = List.filled_by(sent, n => trace.count(line => line.starts_with("deliver {n + 1} ")))
    lost = copies.count(n => n == 0)
    repeated = copies.count(n => n == 2)

    // A boot either gets running or crashes during startup.
    crashes = trace.count(line => line.starts_with("crash "))
    during_startup = trace.count(line => line.starts_with("boot "))
      - trace.count(line => line.contains("running, and sends"))

    expect run_command("simulate {options}").stdout.lines()[..2] == [
      "Messages: {sent} sent, {lost} lost, {repeated} repeated.",
      "Crashes: {crashes}, including {during_startup} during startup.",
    ]
  })
}

test "a trace gives each event its time and its outcome" with scenarios {
  expected = """
    boot 1               # 0:00:00.000 saving epoch 1
    boot 2               # 0:00:00.000 saving epoch 1
    save 1               # 0:00:00.060 running, and sends report 1
    save 2               # 0:00:00.365 running, and sends report 2
    expire 2             # 0:00:00.365 gone from the network
    garment 1            # 0:00:08.739 counted
    deliver 1 to 2       # 0:01:26.152 adds nothing
    expire 1             # 0:01:26.152 gone from the network
    tick 1               # 0:02:00.060 saving its counts
    save 1               # 0:02:00.185 sends report 3
    tick 2               # 0:02:00.365 saving its counts
    save 2               # 0:02:00.692 sends report 4
    deliver 4 to 1       # 0:02:27.325 adds nothing
    deliver 4 to 1       # 0:02:37.610 adds nothing
    expire 4             # 0:02:37.610 gone from the network
    deliver 3 to 2       # 0:03:17.678 adds 1
    expire 3             # 0:03:17.678 gone from the network
    """
  with_command(() => {
    expect run_command("trace --presses 2 --seed 2 --shift 10s --crashes 0 --report-every 2m")
      == CommandResult { stdout: "{expected}\n" }
  })
}

test "a trace goes on after the last close, until every press has heard of every save"
    with scenarios {
  expected = """
    boot 1               # 0:00:00.000 saving epoch 1
    boot 2               # 0:00:00.000 saving epoch 1
    save 2               # 0:00:00.323 running, and sends report 1
    expire 1             # 0:00:00.323 gone from the network
    save 1               # 0:00:00.348 running, and sends report 2
    expire 2             # 0:00:00.348 gone from the network
    garment 2            # 0:00:09.689 counted
    garment 1            # 0:00:16.027 counted
    close 1 at 2         # 0:00:20.000 now in shift 2
    tick 2               # 0:01:00.323 saving its counts
    tick 1               # 0:01:00.348 saving its counts
    save 2               # 0:01:00.436 sends report 3
    save 1               # 0:01:00.709 sends report 4
    deliver 3 to 1       # 0:01:03.192 adds 1, and moves to shift 2
    expire 3             # 0:01:03.192 gone from the network
    deliver 4 to 2       # 0:01:03.329 adds 1
    expire 4             # 0:01:03.329 gone from the network
    tick 2               # 0:02:00.323 saving its counts
    tick 1               # 0:02:00.348 saving its counts
    save 1               # 0:02:00.454 sends report 5
    deliver 5 to 2       # 0:02:00.633 adds nothing
    expire 5             # 0:02:00.633 gone from the network
    save 2               # 0:02:00.795 sends report 6
    deliver 6 to 1       # 0:02:05.603 adds nothing
    expire 6             # 0:02:05.603 gone from the network
    tick 2               # 0:03:00.323 saving its counts
    tick 1               # 0:03:00.348 saving its counts
    save 1               # 0:03:00.691 sends report 7
    save 2               # 0:03:00.786 sends report 8
    deliver 7 to 2       # 0:03:02.335 adds nothing
    expire 7             # 0:03:02.335 gone from the network
    deliver 8 to 1       # 0:03:03.840 adds nothing
    expire 8             # 0:03:03.840 gone from the network
    """
  work = "--presses 2 --seed 3 --shift 20s --shifts 1 --crashes 0"
  reports = "--report-every 1m --max-delay 5s --loss 100 --repeat 0"
  with_command(() => {
    expect run_command("trace {work} {reports}") == CommandResult { stdout: "{expected}\n" }
  })
}

test "playing a run's trace ends as the run does" with scenarios {
  options = "--seed {each(1..=3)} --shift 5m --crashes 30{each("", " --shifts 3")}"
  with_command(() => {
    simulated = run_command("simulate {options}")
    played = run_command("play", input: run_command("trace {options}").stdout)
    expect simulated.exit_code == 0 and played.exit_code == 0

    (_, some(ending)) = played.stdout.cut_text("\n\n") else panic("no summary was printed")
    expect ending.contains("Every press shows") and simulated.stdout.contains(ending)
  })
}
