# Restart-safe press count merger

In a commercial laundry, each press counts the garments that it finishes. The presses trade reports,
so that a supervisor can read the shop's total, or a shift's final count, at any of them. That total
has to come out right even though messages are lost, delayed and repeated, and presses crash.

This program holds the rules that each press follows. It runs them on a simulated network with all
of those faults, or on a script of events that you write.

The main idea is that a press numbers its boots. That number is called an *epoch*, and is kept in
storage that survives a crash. Each boot counts from zero under its own epoch, and a report gives
the running count for every press and epoch. So a press can tell new work from work that it has
already heard of.

## Simulating a shop

Build the program with `stet build`, which writes tmp/main. Then simulate three presses for an
eight-hour shift:

    $ tmp/main simulate
    Messages: 5676 sent, 1147 lost, 458 repeated.
    Crashes: 75, including 22 during startup.

    press  epoch  pressed  lost  shows
        1     23     1867    24   5538
        2     23     1840    18   5538
        3     16     1893    20   5538

    Garments: 5600 pressed, 62 lost in crashes.
    Every press shows 5538.
    The totals settled 79s after the shift.

Each row gives a press's latest saved epoch, the garments that it pressed, how many of those it lost
in crashes, and the shop's total as that press shows it. All three end on 5538, which is the 5600
garments that were pressed, less the 62 that crashes wiped out before they were saved.

Options change the shop and its faults, and `tmp/main simulate --help` lists them. `trace` takes the
same options, and prints every event as a script that `play` can run.

    tmp/main simulate --presses 8 --seed 5 --crashes 20 --loss 90 --max-delay 10m
    tmp/main trace --presses 4 --shift 5m | tmp/main play --presses 4

The exit code is 2 for a bad option or script, and 1 if a simulation ends on a wrong total or
final figure.

## Playing a script

A script has one event on each line. This one is examples/crash.txt:

    # Two presses start.
    boot 1
    save 1
    boot 2
    save 2

    # Press 1 saves and reports two garments. It crashes with a third unsaved, and starts again.
    garment 1
    garment 1
    tick 1
    save 1
    garment 1
    crash 1
    boot 1
    save 1

    # The report from before the crash reaches press 2 late, and twice.
    deliver 3 to 2
    deliver 3 to 2

`play` prints what came of each event, and then the summary:

    $ tmp/main play examples/crash.txt --presses 2
    boot 1               # saving epoch 1
    save 1               # running, and sends report 1
    boot 2               # saving epoch 1
    save 2               # running, and sends report 2
    garment 1            # counted
    garment 1            # counted
    tick 1               # saving its counts
    save 1               # sends report 3
    garment 1            # counted
    crash 1              # loses 1 unsaved
    boot 1               # saving epoch 2
    save 1               # running, and sends report 4
    deliver 3 to 2       # adds 2
    deliver 3 to 2       # adds nothing

    press  epoch  pressed  lost  shows
        1      2        3     1      2
        2      1        0     0      2

    Garments: 3 pressed, 1 lost in crashes.
    Every press shows 2.

`play` reads standard input if you name no file. examples/late-report.txt is a longer script for two
presses.

| A script's line | What happens |
|-|-|
| `boot P` | Press P is switched on, and begins to save its next epoch. |
| `garment P` | It finishes a garment, if it's running. |
| `undo P` | It takes back the garment that it counted last, unless a save has begun since. |
| `tick P` | Its report timer fires, and it begins to save its counts. |
| `save P` | Its save completes, and it sends a report. The shop's reports are numbered from 1. |
| `crash P` | It crashes, and any save that's under way is lost. With `crash P saved`, that save lands. |
| `deliver R to P` | Report R arrives at press P. Leave this out to lose it, or write it twice to repeat it. |
| `expire R` | The network drops its last copy of report R. |
| `close S at P` | Press P moves to the next shift, if it's running in shift S. This begins no save. |
| `read S at P` | Shows what press P knows of shift S, and changes nothing. |

A `#` begins a comment. An LF, a CR LF and a bare CR each end one line, and its comment, in any
mixture.

## What a press does

1. **At boot** it saves the next epoch. Until storage confirms that, it shows what its storage
   holds, takes no work and ignores reports. A press that's off takes and hears nothing either.
2. **It counts** each garment under its own number, that epoch and its shift, starting from zero.
3. **Every 30 seconds** (`--report-every`) it saves its shift and all that it knows, and then sends
   what it saved to every other press. It also reports as soon as it has started.
4. **It merges** a report by keeping the higher count for each press, epoch and shift, and shows
   their sum. A report from a later shift moves it there.

**A crash loses** the garments that this press has finished since its last successful save began.
That's at most one report interval and the time for two saves, or 31 seconds' work by default.
Nobody else had heard of those garments. What it forgets of others' work comes back in their
reports.

In a simulation, a garment takes 5 to 25 seconds and a save up to half a second, and a crashed press
stays off for 5 to 60 seconds. A running press is as likely to crash at one moment as at another.
Unless `--crashes` is 0, one boot in four also crashes during startup. When the last shift ends,
work, crashes and message loss stop, while delays and repeats go on.

## Taking back a garment

If you've counted a garment by mistake, **undo it straight away.** Your display falls by one, as
though the garment had never been counted. Another undo takes back the one before, and so on.

**You can take back the garments that your press has counted since it last began to save.** It saves
every 30 seconds by default, so you have 30 seconds at most, and only a moment if a save is about to
begin. You can't take back another press's garment, or one from before a crash.

**If the undo is refused, tell your supervisor of the mistake, and of any crash straight after the
refusal** or between the garment and the undo. Once the garment's save lands, it stays in the figure
for good, and has to come off on paper. But a crash can lose that save, and the garment with it. It
may then be out of the figure already, and a supervisor who subtracts it would book one too few.

| `undo` gives | When |
|-|-|
| `taken back` | The press had such a garment. |
| `nothing to take back` | It's running, and has none. Nothing changes. |
| `not taken back, since the press isn't running` | It's off or starting. Nothing changes. |

The garment comes off the shift that it was counted in, even if the press has moved on, and the
press stays in the shift that it's in. A final figure never changes. In the summary, the garment is
neither pressed nor lost. An undo begins no save and sends no report, and `simulate` and `trace`
make none.

## Closing a shift

Every press begins in shift 1. A supervisor closes a shift at any one press, and reports move the
others. **A press counts into the old shift until it hears of the close,** so a shift's figure
includes some garments that were finished after it ended. A press boots into its saved shift, so a
crash can forget a move, and the press then counts into the old shift again.

**Check that your close held,** since a crash can forget it even after `now in shift 2`. Keep
reading that shift at the press where you closed it. The close is safe once that press's own number
has left `waiting for`, or the figure is final. If the shift reads `open` again, close it again.
Otherwise the next shift's work goes into its figure. If it reads `not begun`, the crash has sent
the press back further still, so first close the earlier shifts there, from the one that's `open`.

| `read` gives | When |
|-|-|
| `5 (3 + 2), open` | The press is in that shift. The figures in brackets are each press's share. |
| `5 (3 + 2), waiting for 1, 2` | It's in a later one, but doesn't know that those presses have saved in a later one. |
| `5 (3 + 2), final` | It knows that every press has. This is the figure to book. |
| `not begun`, `off` | It's in an earlier shift, or it's off. |

A crash may send a display from final back to waiting, but never to another final figure.

**A close can't be taken back,** even one that was made by mistake.

**A press that's cut off counts into the old shift, however long that lasts.** So a final figure can
hold whole later shifts of that press's work, and it carries no mark of that.

**A final figure takes two rounds of reports:** one to move every press, and one to tell of their
saves. If every press is running and no message is lost, each round takes at most one report
interval, a second for saves and the longest delay. By default, that's 5 minutes and 2 seconds from
the close. Lost messages and crashes add to that, and a press that's off or cut off keeps the figure
waiting until it's back. With the default faults, it typically takes about three minutes.

`--shifts N` has `simulate` or `trace` work N shifts, each as long as `--shift`. A supervisor closes
each as it ends, and retries a refused or forgotten close. The run goes on until all are final at
every press. Once any close has moved a press, the summary has a row for each shift up to the
highest such close, even if a crash has forgotten it, with a `-` unless every press shows its figure
as final. The summary of `tmp/main simulate --shifts 3` includes this table:

    shift  pressed  lost  final
        1     5606    62   5544
        2     5643    53   5590
        3     5565    52   5513

## Time and memory

Old epochs are kept forever, so reports grow with each boot and shift that has any work. A run
that's twice as long takes about four times as long to simulate, and twice the presses take eight
times. A press also keeps eight bytes for each garment until its next save begins.

**A long script needs its `expire` lines,** since `play` keeps each report until it expires.
`trace --shift 168h` has 1,317 boots, and plays in under 30 MB, but takes 1.8 GB without those
lines. That memory grows as the number of reports times the number of boots, so twice the length or
twice the presses take four times as much. Even 42 hours take 120 MB.

## What's proved, and what's tested

In short, it's proved that no press shows too much, that the presses agree on the right total once
reports get through, and that a final figure is right for good. It's only tested that the simulation
gets those reports through in time, and that the command reads and prints what it should.

### Proved

The proofs cover any number of presses, and any order of boots, garments, undos, saves, crashes,
deliveries and closes. The *right total* is the garments that the shop has pressed, less those lost
in crashes. A garment that was taken back is neither pressed nor lost.

**No garment is counted twice.**

- A press that's on shows the sum of its counts, which is never more than the right total.
- A press only counts under an epoch that it has saved, and that no earlier boot counted under. From
  its boot until that save completes, it takes no garment and hears no report.
- No report lowers a count. A running press credits any higher count, whichever boot or shift it's
  for, and its total rises by just that much. So a repeated or stale report adds nothing, unless it
  brings back counts that a crash made the press forget.

**A crash loses only unsaved work.**

- It loses just the garments of that press's current boot that aren't in its storage, and leaves the
  other presses and the reports in the network as they were. Nothing else loses a garment.
- Storage only changes when a save completes, or gets through just as its press crashes.
- Only a completed save sends a report, and reported work stays in the storage of the press that did
  it.

**The presses agree once work stops and reports get through.** A report is *fresh* if its save began
after garments, undos and crashes stopped.

- A press shows the right total when it has merged a fresh report from each of the others. The order
  doesn't matter, and nor do other boots, saves or lost, late or repeated reports.
- From any state, switching every press on and getting one fresh report from each to all the others
  leaves every press showing the right total.
- Even before then, presses that have saved their own work, and heard all that the others have
  saved, show the same total.

**Each garment counts in one shift.**

- It counts in the shift that its press is in, and a press's shifts add up to its total.
- A press only changes shift by a close of the shift that it's running in, by a report from a later
  one, or by booting into its saved one. A close begins no save, and a read changes nothing.
- Once a press reads a shift as final, or as waiting only for others, it never counts into that
  shift again, whatever crashes follow.

**A final figure is right for good.**

- A shift reads as final exactly when the press knows that every press has saved in a later one.
- That figure is the garments counted in the shift, less those lost, and so is each press's share.
  Whatever happens next, it stays right, and no press shows another final figure.
- Once garments, undos and crashes stop, two rounds of reports make a shift whose close was saved
  final at every press. In a *round*, each press begins a new save, and all the others merge its
  report, in any order.

**An undo takes back one garment at most,** and never one that another press counted.

- It takes one exactly when the press is running, and still has a garment that it counted since its
  latest save began. That comes off the latest shift to have one. Otherwise nothing changes.
- It begins no save and sends no report.
- Counting a garment and taking it back, with no event between, leaves every press's total and every
  reading as it was, and so too the garments pressed and lost in each boot and shift.

**The shop takes every event that can happen.**

- It refuses any other, such as booting a press that's on, and is then unchanged.
- No event panics, and nor does reading a total or a shift, unless a count overflows 64 bits.

### Where the proofs stop

- They cover the presses and the shop, and not the simulation that drives them. They have no clock.
- They take it that a save lands whole or not at all, and that storage and reports aren't damaged.
- The right total needs every press to report again. One that stays off may hold saved work that
  the others never hear of. A final figure needs the same.
- That a figure becomes final is only proved for a shop whose work has stopped, and not while the
  next shift is at work. Any figure that's shown as final is proved right either way.

### Only tested

- The schedule gets fresh reports through. Within 61 seconds, one report interval and the longest
  delay after the last shift, every press shows the right total. Within 61 seconds and two rounds of
  reports, every shift is final at every press.
- A crash loses at most 31 seconds' work by default, and the simulation keeps to its other times.
- The supervisor closes each shift on time, and retries refused and forgotten closes.
- A run has the faults that its options ask for: lost, late, reordered and repeated messages, and
  crashes that land or lose a save, both during startup and after. Crashes come at the rate that's
  asked for, in short shifts and long ones.
- The message and crash figures match a run's events, and the settling time matches its displays.
- Outcomes, totals and readings match a model that tracks each garment by itself.
- A reading lists the presses in order, and the summary's tables have the right figures.
- The command reads its options and scripts, and prints its answers, correctly and without a panic.
  A script plays the same with any mixture of line ends.
- Long delays, many presses, lost messages and crashes don't make merges much slower than plain hash
  maps would be.

### Checked at run time

`simulate` checks that every press ends on the right total, and with `--shifts` on the right final
figures. Those checks are proved to pass no wrong one. The program would stop if a count overflowed
64 bits, or if the simulation scheduled an event that can't happen.

## The code

`stet prove --thorough` checks the proofs, and `stet test --thorough --scripts` runs all the tests.
NOTES.md lists the rules that a change has to keep.

| In src/ | What it holds |
|-|-|
| press.stet, tally.stet, saved_shifts.stet | These are the rules that one press follows. Start at `Tally.merge`. |
| shop.stet | It joins presses to their storage and reports. `Shop.apply` runs every event. |
| shop/events.stet | It gives each event's promises, and then its code. |
| shop/displays.stet | It works out the totals and figures that a press shows. |
| shop/invariant.stet | It defines the terms in the claims that always hold of a shop. |
| simulation.stet, network.stet, supervisor.stet | These choose a shop's events at random. |
| main.stet, script.stet, summary.stet | These are the command, its scripts and its summary. |

The program never runs the code in src/proofs/.

| In src/proofs/ | What it proves |
|-|-|
| news.stet, rounds.stet, lulls.stet | Fresh reports pass on each press's work and shift, in one fixed order and in any. |
| agreement.stet | So the presses agree on the right total. |
| finality.stet | So a saved close becomes final. |
| figures.stet | Final figures are right, safe closes hold, and shifts add up. |
| undoing.stet | A garment that's taken back straight away leaves no trace. |
| sums.stet | What holds for each count also holds for a total. |

A module's tests are beside it, in a .tests file. src/commands/ tests the whole command, a subject
in each file, with the helpers in src/main.tests. src/shop/histories.tests compares a shop with the
model in src/shop/model.tests. The scripts in test/ run the built program on long inputs, and time a
shop beside plain hash maps. The model and that plain shop must stay apart from the code that they
check. The proofs/ folder at the top only holds searches that the prover has saved.
