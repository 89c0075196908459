# Restart-safe press count merger

Laundry presses count the garments that they finish and trade reports, so that a supervisor can read
the shop's total at any of them. This program holds the rules that each press follows, and runs them
on a simulated network that loses, delays and repeats messages while presses crash and restart.

## Running it

Build it with `stet build`, which writes tmp/main. Then simulate an eight-hour shift:

    $ tmp/main simulate
    Messages: 5676 sent, 1147 lost, 458 repeated.
    Crashes: 75, including 22 during startup.

    press  epoch  pressed  lost  shows
        1     23     1867    24   5538
        2     23     1840    18   5538
        3     16     1893    20   5538

    Garments: 5600 pressed, 62 lost in crashes.
    Every press shows 5538.
    The totals settled 79s after the shift.

`trace` takes the same options, and prints every event as a script. `play` runs a script, whether
it's one of those or your own. `tmp/main simulate --help` lists the options.

    tmp/main simulate --presses 8 --seed 5 --crashes 20 --loss 90 --max-delay 10m
    tmp/main trace --presses 4 --shift 5m | tmp/main play --presses 4
    tmp/main play examples/late-report.txt --presses 2

| A script's line | What happens |
|-|-|
| `boot P` | Press P is switched on, and begins to save its next epoch. |
| `garment P` | It finishes a garment, if it's running. |
| `tick P` | Its report timer fires, and it begins to save its counts. |
| `save P` | Its save completes, and it sends a report. The shop's reports are numbered from 1. |
| `crash P` | It crashes, and any save that's under way is lost. With `crash P saved`, that save lands. |
| `deliver R to P` | Report R arrives at press P. Leave this out to lose it, or write it twice to repeat it. |
| `expire R` | The network drops its last copy of report R. |

The exit code is 2 for a bad option or script, and 1 if a simulation ends on a wrong total.

## What a press does

1. **At boot** it saves the next epoch, and takes no work until storage confirms that.
2. **It counts** each garment under its own number and that epoch, starting from zero.
3. **Every 30 seconds** (`--report-every`) it saves all the counts that it knows, and then sends
   what it saved to every other press. It also reports as soon as it has started.
4. **It merges** a report by keeping the higher count for each press and epoch, and shows their sum.

**A crash loses** the garments that this press has finished since its last successful save began.
That's at most one report interval and the time for two saves, or 31 seconds' work by default.
Nobody else had heard of those garments. What it forgets of others' work comes back in their reports.

In a simulation, a garment takes 5 to 25 seconds and a save up to half a second, and a crashed press
stays off for 5 to 60 seconds. A running press is as likely to crash at one moment as at another.
Unless `--crashes` is 0, one boot in four also crashes during startup. When the shift ends, work,
crashes and message loss stop, while delays and repeats go on.

Old epochs are kept forever, so reports grow with each boot that does any work. A shift that's twice
as long takes about four times as long to simulate, and twice the presses take eight times. `play`
keeps each report until it expires, so a script with thousands of boots needs its `expire` lines.

## What's proved, and what's tested

Proved, for any number of presses and any order of boots, garments, saves, crashes and deliveries.
The *right total* is the garments that the shop has pressed, less those lost in crashes.

- A press that's on shows the sum of its counts, which is never more than the right total.
- A press only counts under an epoch that it has saved, and that no earlier boot counted under.
  From its boot until that save completes, it takes no garment and hears no report.
- Storage only changes when a save completes, or lands in a crash. Only a save sends a report.
- A repeated or stale report adds nothing, and no report lowers a count. A running press credits any
  higher count, whichever boot it's for, and its total rises by just that much.
- A crash loses just the garments of that press's current boot that aren't in its storage. It leaves
  the other presses and the reports in the network as they were. Nothing else loses a garment.
- Reported work is never lost. It's in the storage of the press that did it, which never goes back.
- Presses that have saved their own work, and heard all that the others have saved, have one total.
- From any state, switching every press on and getting one fresh report from each to all the others
  leaves every press up to date, and showing the right total.
- The order doesn't matter. After the last garment and crash, a press shows the right total once it
  has merged, from each of the others, a report whose save began since then. Any other boots, saves
  and lost, late or repeated reports may come between.
- The shop refuses only an event that can't happen, and is then unchanged.
- No event panics, and nor does reading a press's total, unless a count overflows 64 bits.

Where the proofs stop:

- They cover the presses and the shop, and not the simulation that drives them. They have no clock.
- They take it that a save lands whole or not at all, and that storage and reports aren't damaged.
- The right total needs every press to report again. One that stays off may hold saved work that
  the others never hear of.

Only tested:

- That the schedule gets fresh reports through. Within 61 seconds, one report interval and the
  longest delay after the shift, every press shows the right total.
- The 31-second limit on what a crash loses, and the simulation's other times.
- That a shift has the faults that its options ask for: lost, late, reordered and repeated messages,
  and crashes that land or lose a save, both during startup and after. Crashes come at the rate
  that's asked for, in short shifts and long ones.
- That the message and crash figures match a shift's events, and the settling time its displays.
- That outcomes and totals match a model which tracks each garment by itself.
- The command line, reading scripts, all that's printed, and that those parts don't panic.

Checked at run time: `simulate` checks that every press ends on the right total, and that check is
proved to pass no wrong one. The program would stop if a count overflowed 64 bits, or if the
simulation scheduled an event that can't happen.

## The code

src/press.stet and src/tally.stet are the node. src/shop.stet joins presses to their storage and
their reports, and has the claims about the whole shop and each event. src/agreement.stet proves
that fresh reports bring agreement. src/simulation.stet and src/network.stet choose a shop's events
at random, and src/script.stet reads them from text.
