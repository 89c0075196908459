# Reviews

## 2027-01-06, after `undo` was added

**No bug was found.** This was tried on the built program:

- The 14 given cases, and 4,000 random scripts against a separately written model that tracks each
  garment. Every outcome and summary matched, over 1.9 million events, with 76,000 garments taken
  back and 31,000 final readings.
- 1,272 random plans, with shifts down to 1 ms, total message loss, constant crashes, and reports
  more often than saves can finish. Each trace replayed to the same summary as `simulate`, and kept
  to README.md's limits on loss and settling. In 300 runs with no loss or crashes, a final figure
  took at most 245 seconds, against the 302 that are promised.
- Extreme options and numbers, CR LF, a byte-order mark, bad UTF-8, and output piped back in.
  Scripts that were cut short, reached through a link or replaced while they were read.
- 3,000,000 garments and nearly as many undos (2 s), 50 presses (11 s) and 90 shifts (12 s). A year
  at one press took 74 s, which fits the cost that README.md gives for long runs.

### For the owner to decide

These follow the documented rules, but could put a wrong figure in the books. In the scripts, `;`
stands for a line break.

1. **Even a prompt undo is sometimes too late.** In `boot 1; save 1; garment 1; tick 1; undo 1`, the
   undo gives `nothing to take back`. With an undo added 2 seconds after each garment of the default
   trace, 6% got that answer, and at 4 seconds 13% did. Those mistakes still go on paper. Is that
   enough? This is the open question in NOTES.md.
2. **A mistake on paper can come off twice.** Follow that script with `crash 1`, which gives
   `loses 1 unsaved`. The garment that couldn't be taken back is now in no display or final figure,
   though README.md says that it's on its way to the other presses, and NOTES.md that it will be
   reported. A supervisor who subtracts it books one too few. This needs a crash during that very
   save. Should the advice to operators mention it?
3. **A final figure can hold later shifts' work.** A press counts into the old shift until it hears
   of the close. `simulate --shifts 3 --loss 100` ends on final figures of 12934, 1849 and 1864,
   where the same work with the default loss gives 5544, 5590 and 5513. The ticket for shifts asked
   for this rule, but once a figure is final, nothing says that a press heard hours late. Should it?

## 2027-01-06, a second review of the same code

**One bug was found, in speed.** No total or figure broke the rules.

### Bug: some runs without `--shifts` take three times as long as before shifts

**The right answer:** the ticket for shifts (TICKET.md at 2394c55) says that without the option,
"every run and old script prints as today, about as fast".

**What the program did:** it prints the same, but is about three times as slow on the inputs below,
which have long delays or many presses. "Before" is 8ab29ec, the last commit before that ticket.
Both were made by `stet build`, and run one at a time. Repeats of the second, third and last rows
gave much the same ratios, as did the second with `--seed 2`.

| Input | Before | Now |
|-|-|-|
| `simulate --presses 100 --max-delay 10m` | 94 s | 285 s |
| `simulate --presses 50 --max-delay 10m` | 11 s | 29 s |
| `simulate --presses 12 --shift 72h --max-delay 1h` | 10 s | 29 s |
| `simulate --presses 100 --shift 1h` | 2.8 s | 6.9 s |
| `play --presses 20`, on a file from `trace --presses 20 --max-delay 8h` | 0.9 s | 3.2 s |

With the other options at their defaults, 12, 24 and 50 presses are a little faster than before.

### What else was tried

- Over 30 plans and scripts against that older build. All printed the same.
- 500 random plans, each run again with its time split into shifts, and again with other network
  faults. The garments, crashes and total never changed.
- 5,000 closes with the default faults. A figure typically took 182 s to become final at every
  press, which fits README.md's three minutes. The slowest took 469 s.
- A full or closed output, a closed input, a folder as a script, odd file names, UTF-16, NUL bytes,
  a 200 MB line, a script typed a line at a time, and many ways to write a time.
- A week of 21 shifts at 12 presses, replayed with a `read` after each of its 234,544 ticks (40 s).

### For the owner to decide

The three questions above are still open. These break no documented rule either.

4. **A close that was accepted can vanish, and put two shifts in one figure.** With the default
   faults, a crash forgot 41 of 5,000 closes after `now in shift N`. The simulated supervisor knows
   at once, and closes again, but nothing tells a real one. With `--presses 1`, try
   `boot 1; save 1; garment 1; tick 1; save 1; close 1 at 1; crash 1; boot 1; save 1; garment 1;
   garment 1; close 2 at 1`. That last close is refused, a whole shift later. Then
   `close 1 at 1; close 2 at 1; tick 1; save 1` gives final figures of 3 and 0, for shifts of 1 and
   2 garments. README.md says that such a close has to be made again. Should it also tell a
   supervisor how to check for one?
5. **A close made by mistake can't be taken back.** Closing shift 2 just after shift 1 is accepted,
   and makes shift 2 final at 0. Its work goes to shift 3. Is that acceptable?
6. **A script whose lines end in a bare CR is ignored from its first `#`, without warning.**
   `trace --shift 1m | tr '\n' '\r' | play` runs one event, reports 0 garments and exits with 0. Such
   files are rare. Should they be refused?
7. **A script without `expire` lines needs much memory well before README.md's "thousands of
   boots".** `trace --shift 168h` has 1,317 boots. It plays in about 30 MB or less, but takes 1.8 GB
   without those lines. Is the warning enough?
