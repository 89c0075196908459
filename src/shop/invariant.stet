// The terms in Shop's own claims, which hold between any two events.
part of shop

// What ties a station to the garments that were really pressed.
spec fn Station.is_sound(self, number: Int, pressed: Tally) -> Bool {
  pressed.covers(@stored.tally)
    // No garment is pressed under an epoch that storage hasn't reached.
    and (every counter: Counter {
      if counter.boot.press == number and counter.boot.epoch > @stored.epoch {
        pressed.count(counter) == 0
      }
    })
    and (if @press is some(press) {
      press.boot.press == number
        and press.boot.epoch == @stored.epoch + (if press.is_ready { 0 } else { 1 })
        and pressed.covers(press.tally)
        // The boot's counters have all that was ever pressed under its epoch.
        and press.tally.agrees_on(press.boot, pressed)
        and press.tally.covers(@stored.tally)
        and (if press.saving is some(record) { record.tally.covers(@stored.tally) })
    })
}

// The record of the latest save to begin, whether or not it has completed.
pub spec fn Station.latest_save(self) -> Record {
  if @press is some(press) and press.saving is some(record) { record } else { @stored }
}

// Whether a press can take back just the garments of this boot that are in no save.
spec fn Station.can_undo_just_new_work(self) -> Bool {
  if @press is some(press) {
    every counter: Counter {
      if counter.boot == press.boot {
        press.tally.count(counter)
          == @latest_save().tally.count(counter) + press.undoable_count(counter)
      }
    }
  }
}

// A count in the storage of the press that did the work.
spec fn saved_count(counter: Counter, stations: Map<Int, Station>) -> Int {
  if stations.get(counter.boot.press) is some(owner) {
    owner.stored.tally.count(counter)
  } else {
    0
  }
}

// The same, along with what that press has yet to save, if the boot is still going.
spec fn kept_count(counter: Counter, stations: Map<Int, Station>) -> Int {
  if stations.get(counter.boot.press) is some(owner)
      and owner.press is some(press)
      and press.boot == counter.boot {
    press.tally.count(counter)
  } else {
    saved_count(counter, stations)
  }
}

spec fn is_durable(counts: Tally, stations: Map<Int, Station>) -> Bool {
  every counter: Counter { counts.count(counter) <= saved_count(counter, stations) }
}

// Of all that a station knows, only its current boot's counters may be ahead of their owner's
// storage.
spec fn Station.relies_on_saved_work(self, stations: Map<Int, Station>) -> Bool {
  is_durable(@stored.tally, stations)
    and (if @press is some(press) {
      every counter: Counter {
        counter.boot == press.boot or press.tally.count(counter) <= saved_count(counter, stations)
      }
    })
}

// The shift that a press's storage is in.
spec fn stored_shift(number: Int, stations: Map<Int, Station>) -> Int {
  if stations.get(number) is some(station) { station.stored.shift } else { 1 }
}

// Whether each save that's told of has really reached its press's storage.
spec fn have_landed(saved_shifts: SavedShifts, stations: Map<Int, Station>) -> Bool {
  every number: Int { saved_shifts.at(number) <= stored_shift(number, stations) }
}

// Of the saves that a station tells of, only the one under way may not have landed.
spec fn Station.tells_of_real_saves(self, number: Int, stations: Map<Int, Station>) -> Bool {
  have_landed(@stored.saved_shifts, stations)
    and @stored.saved_shifts.at(number) == @stored.shift
    and (if @press is some(press) {
      have_landed(press.saved_shifts, stations)
        and press.saved_shifts.at(number) == @stored.shift
        and @stored.shift <= press.shift
        and (if press.saving is some(record) {
          @stored.shift <= record.shift <= press.shift
            and record.saved_shifts.at(number) == record.shift
            and (every other: Int {
              other == number or record.saved_shifts.at(other) <= stored_shift(other, stations)
            })
        })
    })
}

// Word of a save never travels without all of that press's work in earlier shifts.
spec fn has_finished_work(
  saved_shifts: SavedShifts,
  counts: Tally,
  pressed: Tally,
  lost: Tally,
) -> Bool {
  every counter: Counter {
    if counter.shift < saved_shifts.at(counter.boot.press) {
      counts.count(counter) >= pressed.count(counter) - lost.count(counter)
    }
  }
}

spec fn Station.has_finished_work(self, pressed: Tally, lost: Tally) -> Bool {
  has_finished_work(@stored.saved_shifts, @stored.tally, pressed, lost)
    and (if @press is some(press) {
      has_finished_work(press.saved_shifts, press.tally, pressed, lost)
        and (if press.saving is some(record) {
          has_finished_work(record.saved_shifts, record.tally, pressed, lost)
        })
    })
}

spec fn Station.has_no_later_work(self) -> Bool {
  @stored.tally.ends_by(@stored.shift)
    and (if @press is some(press) {
      press.tally.ends_by(press.shift)
        and (if press.saving is some(record) { record.tally.ends_by(record.shift) })
    })
}
