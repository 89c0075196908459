# Notes

## Open questions about the spec
- **May storage hold more than the epoch?** The spec only puts the epoch there, but then a power cut
  in the whole shop would lose reported work too. We decided that a press also saves its counts
  before each report.
- **Can a crash tear a save?** We assume not. A crash during a save leaves the whole old record or
  the whole new one, as replacing a file by a rename does. Storage is never wiped or damaged.
  A press with wiped storage would reuse epoch 1, and its new work would look stale. To allow for
  that, a replaced press would need a new number.
- **Can a press finish a garment before it may count it?** We decided that it can't: a press that's
  off, or still saving its epoch, takes no work.
- **Does every crashed press come back?** We assume so. If one never does, the others can still
  agree, but without any saved work of its that none of them heard. Counting that too would need
  acknowledgments, and would still miss work done while the network was down.
- **May old epochs be dropped?** The spec has reports carry each press and epoch, so we keep them
  all, and reports and storage grow for good. The alternative is for a press to fold its finished
  boots into one count.
- **Is there a largest shop or a longest time?** The spec gives none, so we set none. A huge
  `--presses` runs until memory is gone, and a run that passes 36,000 years prints wrong times. The
  alternative is to refuse options above limits that the owner picks.

## Rules that must always hold
1. No press ever shows more garments than the shop has pressed.
2. A press counts nothing until it has saved an epoch that it has never counted under, however
   often it crashes during startup.
3. A repeated or stale report adds nothing, and no report takes anything away.
4. A higher count gets its credit, however late it comes and whichever boot it's for.
5. A crash loses only what that press has finished since its last successful save began. Reported
   work is never lost.
6. Once messages flow again, every press shows the same total: the garments pressed, less those
   lost in crashes.

## Other rules
- A press that's off or starting ignores reports. While it starts, it shows its saved total.
- Epochs start at 1. One whose save never landed is picked again, since it was never used.
- A press's display includes all that it has counted or heard since it last saved, so its crash can
  lower that display. It never lowers another's.
- A script stops with exit code 2 at a line that isn't an event, or at an event that can't happen,
  such as booting a press that's on. It may end with presses that disagree, and still exit with 0.
- Simulated time stops advancing after about 36,000 years. Later events still happen.
