# Reviews

## 2027-01-06, after `undo` was added

**No bug was found.** This was tried on the built program:

- The 14 given cases, and 4,000 random scripts against a separately written model that tracks each
  garment. Every outcome and summary matched, over 1.9 million events, with 76,000 garments taken
  back and 31,000 final readings.
- 1,272 random plans, with shifts down to 1 ms, total message loss, constant crashes, and reports
  more often than saves can finish. Each trace replayed to the same summary as `simulate`, and kept
  to README.md's limits on loss and settling. In 300 runs with no loss or crashes, a final figure
  took at most 245 seconds, against the 302 that are promised.
- Extreme options and numbers, CR LF, a byte-order mark, bad UTF-8, and output piped back in.
  Scripts that were cut short, reached through a link or replaced while they were read.
- 3,000,000 garments and nearly as many undos (2 s), 50 presses (11 s) and 90 shifts (12 s). A year
  at one press took 74 s, which fits the cost that README.md gives for long runs.

### For the owner to decide

These follow the documented rules, but could put a wrong figure in the books. In the scripts, `;`
stands for a line break.

1. **Even a prompt undo is sometimes too late.** In `boot 1; save 1; garment 1; tick 1; undo 1`, the
   undo gives `nothing to take back`. With an undo added 2 seconds after each garment of the default
   trace, 6% got that answer, and at 4 seconds 13% did. Those mistakes still go on paper. Is that
   enough? This is the open question in NOTES.md.
2. **A mistake on paper can come off twice.** Follow that script with `crash 1`, which gives
   `loses 1 unsaved`. The garment that couldn't be taken back is now in no display or final figure,
   though README.md says that it's on its way to the other presses, and NOTES.md that it will be
   reported. A supervisor who subtracts it books one too few. This needs a crash during that very
   save. Should the advice to operators mention it?
3. **A final figure can hold later shifts' work.** A press counts into the old shift until it hears
   of the close. `simulate --shifts 3 --loss 100` ends on final figures of 12934, 1849 and 1864,
   where the same work with the default loss gives 5544, 5590 and 5513. The ticket for shifts asked
   for this rule, but once a figure is final, nothing says that a press heard hours late. Should it?
