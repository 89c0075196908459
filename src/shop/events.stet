// Each event's promises, and then its code. The promises compare the shop before and after an event
// that could happen. `Shop.apply` claims them, so they also cover its choice of the code to run.
// What no event changes, or only one or two may, is claimed there directly.
part of shop

spec fn boot_promises(before: Shop, after: Shop, number: Int, outcome: Outcome) -> Bool {
  stored = before.stations.get(number)?.stored else return false
  press = after.stations.get(number)?.press else return false
  record = press.saving else return false

  // The press is on, with the counts, the shift and the word of saves that its storage holds.
  identical(press.tally, stored.tally)
    and press.shift == stored.shift
    and identical(press.saved_shifts, stored.saved_shifts)
    // It can't run until it has saved the next epoch, so no two of its boots run under one.
    and not press.is_ready
    and outcome is :starting(epoch)
    and epoch == stored.epoch + 1
    and record.epoch == epoch
    // That save keeps the shift and the word of saves.
    and record.shift == stored.shift
    and identical(record.saved_shifts, stored.saved_shifts)
    // No garment has ever been pressed under the new epoch.
    and (every counter: Counter {
      if counter.boot == press.boot { after.pressed.count(counter) == 0 }
    })
}

fn Shop.boot(edit self, number: Int) -> Outcome {
  edit station = @stations.get(number) else fail Impossible.no_such_press
  if station.press is not none { fail Impossible.already_on }
  press = Press.start(number, station.stored)
  epoch = press.boot.epoch
  station.press = press
  :starting(epoch)
}

spec fn garment_promises(before: Shop, after: Shop, number: Int, outcome: Outcome) -> Bool {
  // A press that's off or starting takes no garment.
  if not before.is_running(number) { return outcome is :not_pressed and identical(after, before) }

  was = before.stations.get(number)?.press else return false
  now = after.stations.get(number)?.press else return false

  // The garment goes on the display and into `pressed`, under this boot and the press's shift.
  outcome is :counted
    and (every counter: Counter {
      added = if counter == Counter { boot: was.boot, shift: was.shift } { 1 } else { 0 }
      now.tally.count(counter) == was.tally.count(counter) + added
        and after.pressed.count(counter) == before.pressed.count(counter) + added
    })
    and after.pressed.exact_total() == before.pressed.exact_total() + 1
    // A press only counts under the epoch that its storage holds.
    and before.stations.get(number)?.stored.epoch == was.boot.epoch
    // It stays in its shift, and carries on with any save.
    and now.shift == was.shift
    and carries_on(was, now)
}

// Whether a press is still running, with the same save under way, if any.
spec fn carries_on(was: Press, now: Press) -> Bool {
  now.is_ready and identical(now.saving, was.saving)
}

fn Shop.garment(edit self, number: Int) -> Outcome {
  edit station = @stations.get(number) else fail Impossible.no_such_press
  edit press = station.press else return :not_pressed
  if not press.count_garment() { return :not_pressed }
  @pressed.add_garments(press.counter(), 1)
  :counted
}

spec fn undo_promises(before: Shop, after: Shop, number: Int, outcome: Outcome) -> Bool {
  // A press that's off or starting takes nothing back.
  if not before.is_running(number) {
    return outcome is :undoing(:not_running) and identical(after, before)
  }

  station = before.stations.get(number) else return false
  was = station.press else return false
  now = after.stations.get(number)?.press else return false
  saved = station.latest_save().tally

  // Nor does one whose garments of this boot are all in a save.
  if was.tally.agrees_on(was.boot, saved) {
    return outcome is :undoing(:nothing_left) and identical(after, before)
  }

  outcome is :undoing(:taken_back(shift))
    // One garment that's in no save comes off the display and `pressed`.
    and (every counter: Counter {
      taken = if counter == Counter { boot: was.boot, shift } { 1 } else { 0 }
      now.tally.count(counter) == was.tally.count(counter) - taken
        and after.pressed.count(counter) == before.pressed.count(counter) - taken
        and now.tally.count(counter) >= saved.count(counter)
    })
    and now.tally.exact_total() == was.tally.exact_total() - 1
    and after.pressed.exact_total() == before.pressed.exact_total() - 1
    // It's the last, which is in the latest shift to have one, as a boot never goes back a shift.
    and (every counter: Counter {
      if counter.boot == was.boot and counter.shift > shift {
        was.tally.count(counter) == saved.count(counter)
      }
    })
    // It's never one that another press counted.
    and (every counter: Counter {
      if counter.boot.press != number {
        now.tally.count(counter) == was.tally.count(counter)
          and after.pressed.count(counter) == before.pressed.count(counter)
      }
    })
    // The press stays in its shift, and no save begins or changes.
    and now.shift == was.shift
    and carries_on(was, now)
}

fn Shop.undo(edit self, number: Int) -> Outcome {
  edit station = @stations.get(number) else fail Impossible.no_such_press
  edit press = station.press else return :undoing(:not_running)
  undoing = press.undo()
  if undoing is :taken_back(shift) { @pressed.remove_garment(Counter { boot: press.boot, shift }) }
  :undoing(undoing)
}

spec fn crash_promises(
  before: Shop,
  after: Shop,
  number: Int,
  save_lands: Bool,
  outcome: Outcome,
) -> Bool {
  was = before.stations.get(number) else return false
  now = after.stations.get(number) else return false
  press = was.press else return false

  // The press is off, and its storage only has a save that was under way if that landed.
  now.press is none
    and identical(now.stored, if save_lands { was.latest_save() } else { was.stored })
    // It loses the garments that this boot has pressed and storage lacks, and no others.
    and (every counter: Counter {
      unsaved = before.pressed.count(counter) - now.stored.tally.count(counter)
      after.lost.count(counter)
        == before.lost.count(counter) + (if counter.boot == press.boot { unsaved } else { 0 })
    })
    and outcome is :crashed(lost)
    and after.lost.exact_total() == before.lost.exact_total() + lost
}

fn Shop.crash(edit self, number: Int, save_lands: Bool) -> Outcome {
  edit station = @stations.get(number) else fail Impossible.no_such_press
  press = station.press.take() else fail Impossible.off
  if save_lands and press.saving is some(record) { station.stored = record }
  :crashed(@lost.add_unsaved(press.boot, press.tally, station.stored.tally))
}
