// The rules that each press follows. They use no clock, disk or network, so whatever hosts a press
// has four jobs:
//
// - At power-on, pass what storage holds to `start`.
// - Whenever `saving` holds a record, write it to storage, and call `confirm_save` once it's
//   durable. Send the report that this returns to every other press.
// - Call `tick` once in each report interval.
// - Pass on each garment, each undo, each incoming report and each request to close a shift.
import ./saved_shifts { SavedShifts }
import ./tally { Boot, Counter, Shift, Tally, overflow }

// What a press keeps in storage. A save replaces it as a whole, and a report is a copy of it.
pub data Record { epoch: Int, shift: Shift, tally: Tally, saved_shifts: SavedShifts }

// The storage of a press that has never been switched on.
pub fn Record.blank() -> Record {
  Record { epoch: 0, shift: 1, tally: Tally.new(), saved_shifts: SavedShifts.new() }
}

// A press's memory, all of which is gone after a crash.
pub type Press {
  pub readonly boot: Boot,
  pub readonly shift: Shift,
  pub readonly tally: Tally,
  pub readonly saved_shifts: SavedShifts,
  pub readonly saving: Record?,  // The save that's under way.
  pub readonly is_ready: Bool,   // Whether storage has confirmed this boot's epoch.
  // The shift of each garment that's been counted since the latest save began, oldest first.
  pub readonly undoable: List<Shift> = [],
}
  claim if @saving is some(record) { record.epoch == @boot.epoch and @tally.covers(record.tally) }
  claim @is_ready or @saving is not none  // A press that's starting always has a save to wait for.
  claim @is_ready or @undoable.is_empty()
  claim @undoable.is_sorted() and every shift in @undoable { shift <= @shift }
  // A garment that can be taken back is on the display, and isn't in the save that's under way.
  claim every counter: Counter {
    in_save = if @saving is some(record) { record.tally.count(counter) } else { 0 }
    in_save + @undoable_count(counter) <= @tally.count(counter)
  }

// How many of a counter's garments can be taken back.
pub spec fn Press.undoable_count(self, counter: Counter) -> Int {
  if counter.boot == @boot { @undoable.count(shift => shift == counter.shift) } else { 0 }
}

// If a crash stops this first save from landing, the next start picks the same epoch again. That's
// safe, because nothing was counted or sent under it.
pub fn Press.start(number: Int, stored: Record) -> Press {
  claim result.boot.press == number and result.boot.epoch == stored.epoch + 1
  claim result.shift == stored.shift and identical(result.tally, stored.tally)
  claim result.saving is some(record) and identical(record.tally, stored.tally)
  claim not result.is_ready

  epoch = stored.epoch.checked_add(1) else overflow()
  Press {
    boot: Boot { press: number, epoch },
    shift: stored.shift,
    tally: stored.tally,
    saved_shifts: stored.saved_shifts,
    saving: Record { ..stored, epoch },
    is_ready: false,
  }
}

// The counter that the next garment goes to.
pub fn Press.counter(self) -> Counter { Counter { boot: @boot, shift: @shift } }

// Returns false if the press is still starting, and so mustn't take the garment.
pub fn Press.count_garment(edit self) -> Bool {
  claim result == old @is_ready
  claim if not result { identical(self, old self) }
  claim if result {
    @tally.count(@counter()) == (old @tally).count(@counter()) + 1
  }

  if not @is_ready { return false }
  @tally.add_garments(@counter(), 1)
  @undoable.push(@shift)
  true
}

// A press's answer when it's asked to take back a garment.
pub type Undoing = taken_back(from: Shift) | nothing_left | not_running

// Takes back the last garment, unless a save has begun since it was counted. That save may be
// reported at any moment, and no later report could lower the count at another press.
pub fn Press.undo(edit self) -> Undoing {
  claim if result is :taken_back(shift) {
    every counter: Counter {
      taken = if counter == Counter { boot: @boot, shift } { 1 } else { 0 }
      @undoable_count(counter) == (old self).undoable_count(counter) - taken
        and @tally.count(counter) == (old @tally).count(counter) - taken
        and (if counter.shift > shift { @undoable_count(counter) == 0 })
    }
  }

  if not @is_ready { return :not_running }
  shift = @undoable.pop() else return :nothing_left
  @tally.remove_garment(Counter { boot: @boot, shift })
  :taken_back(shift)
}

// What a report told a press: how many garments were news, and the later shift that it moved to.
pub data News { added: Int, moved_to: Shift? }

// Returns none if the press is still starting and isn't listening.
pub fn Press.receive(edit self, report: Record) -> News? {
  claim (result is not none) == old @is_ready
  claim if result is none { identical(self, old self) }
  claim if result is not none {
    every counter: Counter {
      @tally.count(counter) == max((old @tally).count(counter), report.tally.count(counter))
    }
  }

  if not @is_ready { return none }
  moved_to = if report.shift > @shift { some(report.shift) } else { none }
  @shift = max(@shift, report.shift)
  @saved_shifts.merge(report.saved_shifts)
  News { added: @tally.merge(report.tally), moved_to }
}

// A press's answer when it's asked to close a shift.
pub type Closing =
  | moved(to: Shift)
  | already_closed
  | behind(shift: Shift)  // The earlier shift that the press is in.
  | not_running

// This begins no save, so a crash before the next one makes the press forget the move.
pub fn Press.close(edit self, shift: Shift) -> Closing {
  if not @is_ready { return :not_running }
  if @shift > shift { return :already_closed }
  if @shift < shift { return :behind(@shift) }
  @shift = shift.checked_add(1) else overflow()
  :moved(@shift)
}

// Begins the save that leads to the next report, unless one is under way. It does so even when
// nothing has changed, because nobody acknowledges a report, and the last one may have been lost.
pub fn Press.tick(edit self) -> Bool {
  claim result == (old @saving is none)
  claim if not result { identical(self, old self) }
  claim if result { @saving is some(record) and identical(record.tally, @tally) }

  if @saving is not none { return false }

  // The record tells of its own save, which counts if it lands, even in a crash.
  var saved_shifts = @saved_shifts
  saved_shifts.note(@boot.press, @shift)
  @saving = Record { epoch: @boot.epoch, shift: @shift, tally: @tally, saved_shifts }
  @undoable.clear()
  true
}

// Returns the report to send, or none if no save was under way. The report is what was saved, and
// leaves out what has been counted since, so that no crash can take back what others have heard.
pub fn Press.confirm_save(edit self) -> Record? {
  claim match old @saving {
    some(record) => result is some(report) and identical(report, record) and @is_ready
    none => result is none and identical(self, old self)
  }

  record = try @saving.take()
  @is_ready = true
  @saved_shifts.note(@boot.press, record.shift)
  record
}

// A shift's garments, and each press's share of them.
pub data Figure { total: Int, shares: List<Int> }

// What a press knows of one shift.
pub type Reading =
  | not_begun
  | open(Figure)
  | waiting(Figure, presses: List<Int>)  // Those that aren't known to have saved in a later shift.
  | final(Figure)

// `presses` lists all of the shop's, in the order for the answer.
pub fn Press.read(self, shift: Shift, presses: [Int]) -> Reading {
  if @shift < shift { return :not_begun }
  figure = Figure {
    total: @tally.subtotal(counter => counter.shift == shift),
    shares: presses.map(
      press => @tally.subtotal(counter => counter.shift == shift and counter.boot.press == press)
    ),
  }

  if @shift == shift { return :open(figure) }
  awaited = presses.filter(press => @saved_shifts.at(press) <= shift)
  if awaited.is_empty() { :final(figure) } else { :waiting(figure, awaited) }
}

// The latest shift that reads as final, or 0 if none does. All earlier ones do too.
pub fn Press.last_final_shift(self, presses: [Int]) -> Int {
  claim 0 <= result < @shift
  claim every shift: Shift {
    (shift <= result)
      == (shift < @shift and every press in presses { @saved_shifts.at(press) > shift })
  }

  var earliest = @shift
  for press in presses { earliest = min(earliest, @saved_shifts.at(press)) }
  earliest - 1
}
