# Notes

## Rules that must always hold
A garment that was taken back is neither pressed nor lost.

1. No press ever shows more garments than the shop has pressed.
2. A press counts nothing until it has saved an epoch that it has never counted under, however
   often it crashes during startup.
3. A merge credits any higher count, however late it comes and whichever boot or shift it's for. A
   repeated or stale report adds nothing, and no report takes anything away.
4. A crash loses only what that press has finished since its last successful save began. Reported
   work is never lost.
5. Once messages flow again, every press shows the same total: the garments pressed, less those
   lost in crashes. A shift whose close was saved then becomes final at every press.
6. Every garment counts in just one shift, so a press's shifts add up to its total.
7. A figure shown as final is that shift's garments pressed, less those lost, for good. A crash may
   send a display back to waiting, but never to another final figure.
8. Once a press reads a shift as final, or as waiting only for others, it never counts into that
   shift again, whatever crashes follow.
9. An undo takes back one garment at most, and never one that another press counted. A garment
   that's counted and then taken back straight away leaves every total and figure as it was.
10. A script gives the same output and exit code, whether its lines end in LF, CR LF or a bare CR.

## Other rules
- Every crashed press is taken to come back.
- Epochs start at 1. One whose save never landed is picked again, since it was never used.
- A press's display includes all that it has counted or heard since it last saved, so its crash can
  lower that display. It never lowers another's.
- A save is in the shift where it began, and counts once it completes or lands. What a press knows
  of others' saves is reported, saved and forgotten along with its counts.
- A tick that finds a save under way begins none, so garments counted during that save can still be
  taken back.
- A garment that's lost in a crash is lost from the shift that it was pressed in.
- A script stops at a line that isn't an event, or at an event that can't happen, such as booting a
  press that's on, or closing or reading a shift below 1. It may end with presses that disagree, and
  still exit with 0.
- Options have no upper limits. A huge `--presses` runs until memory is gone.
- The simulated supervisor closes shifts in order, each at a running press that's picked at random.
  After a refusal they go to a running press that's in that shift, and wait for one if need be.
  They close a shift again once a crash has left no press, and no storage, in a later one.
- With `--shifts`, "The totals settled" counts from the end of the last shift. It's about the
  overall totals, and the figures may become final later.
- Simulated time stops advancing after about 36,000 years. Later events still happen.
