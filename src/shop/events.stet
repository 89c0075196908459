// Each event's promises, and then its code. The promises compare the shop before and after an event
// that could happen. `Shop.apply` claims them, so they also cover its choice of the code to run.
// What no event changes, or only one or two may, is claimed there directly.
part of shop

spec fn boot_promises(before: Shop, after: Shop, number: Int, outcome: Outcome) -> Bool {
  stored = before.stations.get(number)?.stored else return false
  press = after.stations.get(number)?.press else return false
  record = press.saving else return false

  // The press is on, with the counts, the shift and the word of saves that its storage holds.
  identical(press.tally, stored.tally)
    and press.shift == stored.shift
    and identical(press.saved_shifts, stored.saved_shifts)
    // It can't run until it has saved the next epoch, so no two of its boots run under one.
    and not press.is_ready
    and outcome is :starting(epoch)
    and epoch == stored.epoch + 1
    and record.epoch == epoch
    // That save keeps the shift and the word of saves.
    and record.shift == stored.shift
    and identical(record.saved_shifts, stored.saved_shifts)
    // No garment has ever been pressed under the new epoch.
    and (every counter: Counter {
      if counter.boot == press.boot { after.pressed.count(counter) == 0 }
    })
}

fn Shop.boot(edit self, number: Int) -> Outcome {
  edit station = @stations.get(number) else fail Impossible.no_such_press
  if station.press is not none { fail Impossible.already_on }
  press = Press.start(number, station.stored)
  epoch = press.boot.epoch
  station.press = press
  :starting(epoch)
}

spec fn garment_promises(before: Shop, after: Shop, number: Int, outcome: Outcome) -> Bool {
  // A press that's off or starting takes no garment.
  if not before.is_running(number) { return outcome is :not_pressed and identical(after, before) }

  was = before.stations.get(number)?.press else return false
  now = after.stations.get(number)?.press else return false

  // The garment goes on the display and into `pressed`, under this boot and the press's shift.
  outcome is :counted
    and (every counter: Counter {
      added = if counter == Counter { boot: was.boot, shift: was.shift } { 1 } else { 0 }
      now.tally.count(counter) == was.tally.count(counter) + added
        and after.pressed.count(counter) == before.pressed.count(counter) + added
    })
    and after.pressed.exact_total() == before.pressed.exact_total() + 1
    // A press only counts under the epoch that its storage holds.
    and before.stations.get(number)?.stored.epoch == was.boot.epoch
    // It stays in its shift, and carries on with any save.
    and now.shift == was.shift
    and carries_on(was, now)
}

fn Shop.garment(edit self, number: Int) -> Outcome {
  edit station = @stations.get(number) else fail Impossible.no_such_press
  edit press = station.press else return :not_pressed
  if not press.count_garment() { return :not_pressed }
  @pressed.add_garments(press.counter(), 1)
  :counted
}

spec fn undo_promises(before: Shop, after: Shop, number: Int, outcome: Outcome) -> Bool {
  // A press that's off or starting takes nothing back.
  if not before.is_running(number) {
    return outcome is :undoing(:not_running) and identical(after, before)
  }

  station = before.stations.get(number) else return false
  was = station.press else return false
  now = after.stations.get(number)?.press else return false
  saved = station.latest_save().tally

  // Nor does one whose garments of this boot are all in a save.
  if was.tally.agrees_on(was.boot, saved) {
    return outcome is :undoing(:nothing_left) and identical(after, before)
  }

  outcome is :undoing(:taken_back(shift))
    // One garment that's in no save comes off the display and `pressed`.
    and (every counter: Counter {
      taken = if counter == Counter { boot: was.boot, shift } { 1 } else { 0 }
      now.tally.count(counter) == was.tally.count(counter) - taken
        and after.pressed.count(counter) == before.pressed.count(counter) - taken
        and now.tally.count(counter) >= saved.count(counter)
    })
    and now.tally.exact_total() == was.tally.exact_total() - 1
    and after.pressed.exact_total() == before.pressed.exact_total() - 1
    // It's the last, which is in the latest shift to have one, as a boot never goes back a shift.
    and (every counter: Counter {
      if counter.boot == was.boot and counter.shift > shift {
        was.tally.count(counter) == saved.count(counter)
      }
    })
    // It's never one that another press counted.
    and (every counter: Counter {
      if counter.boot.press != number {
        now.tally.count(counter) == was.tally.count(counter)
          and after.pressed.count(counter) == before.pressed.count(counter)
      }
    })
    // The press stays in its shift, and no save begins or changes.
    and now.shift == was.shift
    and carries_on(was, now)
}

fn Shop.undo(edit self, number: Int) -> Outcome {
  edit station = @stations.get(number) else fail Impossible.no_such_press
  edit press = station.press else return :undoing(:not_running)
  undoing = press.undo()
  if undoing is :taken_back(shift) { @pressed.remove_garment(Counter { boot: press.boot, shift }) }
  :undoing(undoing)
}

spec fn tick_promises(before: Shop, after: Shop, number: Int, outcome: Outcome) -> Bool {
  was = before.stations.get(number)?.press else return false
  now = after.stations.get(number)?.press else return false

  // A tick that finds a save under way changes nothing at its press.
  if was.saving is not none { return outcome is :already_saving and identical(now, was) }

  outcome is :saving
    // The press begins to save all that it knows, in the shift that it's in.
    and now.saving is some(record)
    and identical(record.tally, was.tally)
    and record.shift == was.shift
    // The record tells of the saves that the press knows of, and of this one.
    and (every owner: Int {
      record.saved_shifts.at(owner)
        == if owner == number { was.shift } else { was.saved_shifts.at(owner) }
    })
    // The press learns nothing, and stays in its shift.
    and identical(now.tally, was.tally)
    and now.shift == was.shift
    and now.is_ready == was.is_ready
}

fn Shop.tick(edit self, number: Int) -> Outcome {
  edit station = @stations.get(number) else fail Impossible.no_such_press
  edit press = station.press else fail Impossible.off
  if press.tick() { :saving } else { :already_saving }
}

spec fn save_promises(before: Shop, after: Shop, number: Int, outcome: Outcome) -> Bool {
  was = before.stations.get(number)?.press else return false
  station = after.stations.get(number) else return false
  now = station.press else return false
  record = was.saving else return false

  // Storage gets the record that the press asked for, and a new report says exactly the same.
  identical(station.stored, record)
    and outcome is :reported(report, _)
    and report == after.reports_sent
    and report > before.reports_sent
    and identical(after.reports.get(report), some(record))
    // The press is left running, with the same counts and shift.
    and now.is_ready
    and now.saving is none
    and identical(now.tally, was.tally)
    and now.shift == was.shift
    // It learns of this save, and of no other.
    and (every owner: Int {
      known = was.saved_shifts.at(owner)
      now.saved_shifts.at(owner) == if owner == number { max(known, record.shift) } else { known }
    })
}

fn Shop.save(edit self, number: Int) -> Outcome {
  edit station = @stations.get(number) else fail Impossible.no_such_press
  edit press = station.press else fail Impossible.off
  station.stored = press.saving else fail Impossible.not_saving
  is_first = not press.is_ready
  report = press.confirm_save() else panic("a save was under way")
  @reports_sent = @reports_sent.checked_add(1) else overflow()
  @reports[@reports_sent] = report
  :reported(@reports_sent, is_first)
}

spec fn crash_promises(
  before: Shop,
  after: Shop,
  number: Int,
  save_lands: Bool,
  outcome: Outcome,
) -> Bool {
  was = before.stations.get(number) else return false
  now = after.stations.get(number) else return false
  press = was.press else return false

  // The press is off, and its storage only has a save that was under way if that landed.
  now.press is none
    and identical(now.stored, if save_lands { was.latest_save() } else { was.stored })
    // It loses the garments that this boot has pressed and storage lacks, and no others.
    and (every counter: Counter {
      unsaved = before.pressed.count(counter) - now.stored.tally.count(counter)
      after.lost.count(counter)
        == before.lost.count(counter) + (if counter.boot == press.boot { unsaved } else { 0 })
    })
    and outcome is :crashed(lost)
    and after.lost.exact_total() == before.lost.exact_total() + lost
}

fn Shop.crash(edit self, number: Int, save_lands: Bool) -> Outcome {
  edit station = @stations.get(number) else fail Impossible.no_such_press
  press = station.press.take() else fail Impossible.off
  if save_lands and press.saving is some(record) { station.stored = record }
  :crashed(@lost.add_unsaved(press.boot, press.tally, station.stored.tally))
}

spec fn deliver_promises(
  before: Shop,
  after: Shop,
  report: Int,
  number: Int,
  outcome: Outcome,
) -> Bool {
  // A press that's off or starting hears no report.
  if not before.is_running(number) { return outcome is :not_heard and identical(after, before) }

  sent = before.reports.get(report) else return false
  was = before.stations.get(number)?.press else return false
  now = after.stations.get(number)?.press else return false

  outcome is :merged(added, moved_to)
    // The press keeps the higher of each count, and its total rises by what was news.
    and (every counter: Counter {
      now.tally.count(counter) == max(was.tally.count(counter), sent.tally.count(counter))
    })
    and now.tally.exact_total() == was.tally.exact_total() + added
    // That's nothing if the report is a repeat, or stale.
    and (if was.tally.covers(sent.tally) { added == 0 })
    // A report from a later shift moves the press there, and no other report moves it.
    and now.shift == max(was.shift, sent.shift)
    and moved_to == (if sent.shift > was.shift { some(sent.shift) } else { none })
    // It learns of the saves that the report tells of, and carries on with any of its own.
    and (every owner: Int {
      now.saved_shifts.at(owner) == max(was.saved_shifts.at(owner), sent.saved_shifts.at(owner))
    })
    and carries_on(was, now)
}

fn Shop.deliver(edit self, report_number: Int, number: Int) -> Outcome {
  report = @reports.get(report_number) else fail Impossible.no_such_report
  edit station = @stations.get(number) else fail Impossible.no_such_press
  edit press = station.press else return :not_heard
  news = press.receive(report) else return :not_heard
  :merged(news.added, news.moved_to)
}

spec fn expire_promises(after: Shop, report: Int, outcome: Outcome) -> Bool {
  outcome is :expired and not after.reports.has(report)
}

fn Shop.expire(edit self, report_number: Int) -> Outcome {
  if @reports.swap_remove(report_number) is none { fail Impossible.no_such_report }
  :expired
}

spec fn close_promises(
  before: Shop,
  after: Shop,
  shift: Int,
  number: Int,
  outcome: Outcome,
) -> Bool {
  // A close changes nothing, unless its press is running in that very shift.
  if not before.is_running(number) {
    return outcome is :closing(:not_running) and identical(after, before)
  }

  was = before.stations.get(number)?.press else return false
  now = after.stations.get(number)?.press else return false
  if was.shift != shift {
    return outcome == :closing(if was.shift > shift { :already_closed } else { :behind(was.shift) })
      and identical(after, before)
  }

  // The press moves to the next shift.
  now.shift == shift + 1
    and outcome == :closing(:moved(now.shift))
    and after.last_closed == max(before.last_closed, shift)
    // It keeps its counts, and begins no save.
    and identical(now.tally, was.tally)
    and carries_on(was, now)
}

fn Shop.close(edit self, shift_number: Int, number: Int) -> Outcome {
  shift = Shift.of(shift_number) else fail Impossible.no_such_shift
  edit station = @stations.get(number) else fail Impossible.no_such_press
  edit press = station.press else return :closing(:not_running)
  closing = press.close(shift)
  if closing is :moved(_) { @last_closed = max(@last_closed, shift) }
  :closing(closing)
}

spec fn read_promises(
  before: Shop,
  after: Shop,
  shift: Int,
  number: Int,
  outcome: Outcome,
) -> Bool {
  // A read changes nothing, and gives what the press shows.
  identical(after, before) and shift >= 1 and outcome == :reading(after.reading_at(number, shift))
}

fn Shop.read(self, shift_number: Int, number: Int) -> Outcome {
  shift = Shift.of(shift_number) else fail Impossible.no_such_shift
  if not @stations.has(number) { fail Impossible.no_such_press }
  :reading(@reading_at(number, shift))
}

// Whether a press is still running, with the same save under way, if any.
spec fn carries_on(was: Press, now: Press) -> Bool {
  now.is_ready and identical(now.saving, was.saving)
}
