// A whole shop: its presses, their storage and the reports in the network. It has no clock and no
// luck of its own. A driver picks each event, so what holds here holds for every order of events.
part shop/displays, shop/events, shop/invariant
part proofs/agreement, proofs/figures, proofs/finality, proofs/undoing

import ./press { Closing, Figure, Press, Reading, Record, Undoing }
import ./saved_shifts { SavedShifts }
import ./tally { Counter, Shift, Tally, overflow }

// Presses, reports and shifts are numbered from 1. A report is lost if it's never delivered, late
// if other events come first, and repeated if it's delivered again.
pub type Event =
  | boot(press: Int)
  | garment(press: Int)
  | undo(press: Int)
  | tick(press: Int)  // The report timer fires.
  | save(press: Int)  // Storage finishes the save that's under way, and confirms it.
  | crash(press: Int, save_lands: Bool)  // Whether a save that's under way gets to storage first.
  | deliver(report: Int, press: Int)
  | expire(report: Int)  // The network has no copy of the report left.
  | close(shift: Int, press: Int)
  | read(shift: Int, press: Int)

pub type Outcome =
  | starting(epoch: Int)
  | counted
  | not_pressed  // The press was off or starting.
  | undoing(Undoing)
  | saving
  | already_saving
  | reported(report: Int, is_first: Bool)  // A boot's first report ends its startup.
  | crashed(lost: Int)
  | merged(added: Int, moved_to: Shift?)
  | not_heard  // The press was off or starting.
  | expired
  | closing(Closing)
  | reading(Reading?)  // It's none if the press is off.

// Why an event can't happen.
pub table Impossible | message: LogLine {
  no_such_press      | "there's no such press"
  no_such_report     | "that report isn't in the network"
  no_such_shift      | "shifts are numbered from 1"
  already_on         | "that press is already on"
  off                | "that press is off"
  not_saving         | "that press isn't saving anything"
}

// One machine. `press` is its memory, which is none while it's off.
pub data Station { stored: Record, press: Press? }

// The shift that a press is in, or will boot into.
pub fn Station.shift(self) -> Shift { @press?.shift else @stored.shift }

pub type Shop {
  pub readonly stations: Map<Int, Station>,
  // The garments that were really pressed, and not taken back. No press can see this.
  pub readonly pressed: Tally,
  pub readonly lost: Tally,  // Those of them that crashes wiped out. No press sees this either.
  pub readonly last_closed: Int = 0,  // The latest shift whose close has ever moved a press.
  reports: Map<Int, Record>,
  reports_sent: Int,
}
  // A station's counts are of real garments, and it can take back just those that are in no save.
  claim every number, station in @stations { station.is_sound(number, @pressed) }
  claim every _, station in @stations { station.can_undo_just_new_work() }
  // A report in the network has been sent, and its counts are of real garments too.
  claim every number, _ in @reports { number <= @reports_sent }
  claim every _, report in @reports { @pressed.covers(report.tally) }
  // Reported work is never lost: any count that has left its press is in that press's storage.
  claim every _, report in @reports { is_durable(report.tally, @stations) }
  claim every _, station in @stations { station.relies_on_saved_work(@stations) }
  // Each garment was either lost in a crash, or is still known to the press that finished it.
  claim every counter: Counter {
    @pressed.count(counter) == @lost.count(counter) + kept_count(counter, @stations)
  }
  // What a press knows of others' saves is true, and comes with their work in earlier shifts.
  claim every _, report in @reports { have_landed(report.saved_shifts, @stations) }
  claim every number, station in @stations { station.tells_of_real_saves(number, @stations) }
  claim every _, report in @reports {
    has_finished_work(report.saved_shifts, report.tally, @pressed, @lost)
  }
  claim every _, station in @stations { station.has_finished_work(@pressed, @lost) }
  // No press knows of work in a shift that it hasn't begun.
  claim every _, report in @reports { report.tally.ends_by(report.shift) }
  claim every _, station in @stations { station.has_no_later_work() }

// Every press begins switched off, with blank storage.
pub fn Shop.new(presses: Int) -> Shop {
  claim result.pressed.exact_total() == 0 and result.lost.exact_total() == 0
  claim every number: Int { result.stations.has(number) == (1 <= number <= presses) }
  claim every _, station in result.stations { station.press is none }

  var stations = Map<Int, Station>()
  for number in 1..=presses {
    stations[number] = Station { stored: Record.blank(), press: none }
  }

  Shop { stations, pressed: Tally.new(), lost: Tally.new(), reports: Map(), reports_sent: 0 }
}

// The latest shift that any press is in, or will boot into.
pub fn Shop.latest_shift(self) -> Shift {
  var latest: Shift = 1
  for _, station in @stations { latest = max(latest, station.shift()) }
  latest
}

// Whether a press is on, and has finished starting.
pub fn Shop.is_running(self, number: Int) -> Bool {
  @stations.get(number) is some(station) and station.press is some(press) and press.is_ready
}

// The press that an event happens at.
pub spec fn Event.place(self) -> Int? {
  match self {
    :boot(press) | :garment(press) | :undo(press) | :tick(press) | :save(press) => press
    :crash(press, _) | :deliver(_, press) | :close(_, press) | :read(_, press) => press
    :expire(_) => none
  }
}

pub spec fn Shop.can_happen(self, event: Event) -> Bool {
  match event {
    :boot(number) => @stations.get(number) is some(station) and station.press is none
    :garment(number) | :undo(number) => @stations.has(number)
    :tick(number) | :crash(number, _) => @stations.get(number)?.press is not none
    :save(number) => @stations.get(number)?.press?.saving is not none
    :deliver(report, number) => @reports.has(report) and @stations.has(number)
    :expire(report) => @reports.has(report)
    :close(shift, number) | :read(shift, number) => shift >= 1 and @stations.has(number)
  }
}

pub fn Shop.apply(edit self, event: Event) -> Outcome {
  claim never panics except [overflow]

  // Only an event that can't happen is refused, and it changes nothing.
  claim succeeds == (old self).can_happen(event)
  claim if fails { identical(self, old self) }

  // Any other keeps its own promises, which stand beside its code in shop/events.stet.
  claim if succeeds {
    match event {
      :boot(number) => boot_promises(old self, self, number, result)
      :garment(number) => garment_promises(old self, self, number, result)
      :undo(number) => undo_promises(old self, self, number, result)
      :crash(number, save_lands) => crash_promises(old self, self, number, save_lands, result)
      else => true
    }
  }

  // An event leaves every other press as it was, both its memory and its storage.
  claim every number: Int {
    event.place() == number or identical(@stations.get(number), (old @stations).get(number))
  }

  // Nothing but a garment or an undo changes the garments pressed.
  claim event is :garment(_) | :undo(_) or identical(@pressed, old @pressed)

  // Storage never goes back.
  claim every number, was in old @stations {
    @stations.get(number) is some(now)
      and now.stored.epoch >= was.stored.epoch
      and now.stored.shift >= was.stored.shift
      and now.stored.tally.covers(was.stored.tally)
  }

  // Nothing but a crash loses a garment.
  claim event is :crash(_, _) or identical(@lost, old @lost)

  // Nothing but a crash or an undo lowers a count that a press shows.
  claim if event is not :crash(_, _) | :undo(_) {
    every number, was in old @stations {
      if was.press is some(before) {
        @stations[number].press is some(now) and now.tally.covers(before.tally)
      }
    }
  }

  // Storage only changes when a save completes, or lands in a crash.
  claim if event is not :save(_) | :crash(_, _) {
    every number, was in old @stations { identical(@stations[number].stored, was.stored) }
  }

  // A press that's off or starting hears no report.
  claim if event is :deliver(_, number) and succeeds and not (old self).is_running(number) {
    identical(self, old self) and result is :not_heard
  }

  // A press learns nothing from its own ticks and saves.
  claim if event is :tick(number) | :save(number) {
    identical(@stations.get(number)?.press?.tally, (old @stations).get(number)?.press?.tally)
  }

  // A tick begins to save all that the press knows, unless a save is under way.
  claim if event is :tick(number) and succeeds {
    (old @stations)[number].press is some(before)
      and @stations[number].press is some(after)
      and after.is_ready == before.is_ready
      and if before.saving is none {
        result is :saving and after.saving is some(record) and identical(record.tally, before.tally)
      } else {
        result is :already_saving and identical(after, before)
      }
  }

  // A save stores that record, sends it as a new report, and leaves the press running.
  claim if event is :save(number) and succeeds {
    (old @stations)[number].press?.saving is some(record)
      and identical(@stations[number].stored, record)
      and @is_running(number)
      and @stations[number].press?.saving is none
      and result is :reported(report, _)
      and report == @reports_sent
      and report > old @reports_sent
      and identical(@reports.get(report), some(record))
  }

  // A running press keeps the higher of each count, and its total rises by what was news.
  // That's nothing if the report is a repeat, or stale.
  claim if event is :deliver(report, number) and succeeds and (old self).is_running(number) {
    sent = (old @reports)[report].tally
    (old @stations)[number].press is some(before)
      and @stations[number].press is some(after)
      and (every counter: Counter {
        after.tally.count(counter) == max(before.tally.count(counter), sent.count(counter))
      })
      and after.is_ready
      and identical(after.saving, before.saving)
      and result is :merged(added, _)
      and after.tally.exact_total() == before.tally.exact_total() + added
      and (if before.tally.covers(sent) { added == 0 })
  }

  // A press stays in its shift through a tick or a save.
  claim if event is :tick(number) | :save(number) and succeeds {
    @stations[number].shift() == (old @stations)[number].shift()
  }

  // A save is in the shift where it began.
  claim if event is :tick(number) and succeeds and result is :saving {
    @stations[number].press?.saving?.shift == @stations[number].shift()
  }

  // A report from a later shift moves a running press there, and no other report moves it.
  claim if event is :deliver(report, number) and succeeds and (old self).is_running(number) {
    (before, sent) = ((old @stations)[number].shift(), (old @reports)[report].shift)
    @stations[number].shift() == max(before, sent)
      and result is :merged(_, moved_to)
      and moved_to == if sent > before { some(sent) } else { none }
  }

  // A close moves a press that's running in that shift to the next, and begins no save. Any other
  // close changes nothing.
  claim if event is :close(shift, number) and succeeds {
    was = (old @stations)[number]
    if (old self).is_running(number) and was.shift() == shift {
      was.press is some(before)
        and @stations[number].press is some(after)
        and identical((after.tally, after.saving), (before.tally, before.saving))
        and after.is_ready
        and after.shift == shift + 1
        and result == :closing(:moved(after.shift))
        and @last_closed == max(old @last_closed, shift)
    } else {
      identical(self, old self)
        and result == :closing(
          if not @is_running(number) {
            :not_running
          } else if was.shift() > shift {
            :already_closed
          } else {
            :behind(was.shift())
          }
        )
    }
  }

  claim event is :close(_, _) or @last_closed == old @last_closed

  // A press that's on only learns of saves from its own save, or from a report.
  claim if event is not :boot(_) | :crash(_, _) and succeeds {
    every number, was in old @stations {
      if was.press is some(before) {
        @stations[number].press is some(after)
          and (every owner: Int {
            news = match event {
              :save(at) if at == number and owner == number => @stations[number].stored.shift
              :deliver(report, at) if at == number and before.is_ready =>
                (old @reports)[report].saved_shifts.at(owner)
              else => 1
            }

            after.saved_shifts.at(owner) == max(before.saved_shifts.at(owner), news)
          })
      }
    }
  }

  // That's saved along with its counts.
  claim if event is :tick(number) and succeeds and result is :saving {
    @stations[number].press is some(press)
      and press.saving is some(record)
      and (every owner: Int {
        record.saved_shifts.at(owner)
          == if owner == number { press.shift } else { press.saved_shifts.at(owner) }
      })
  }

  // Once every press has saved in a later shift, no garment is pressed in it or lost from it.
  claim @keeps_finished_shifts(old self)

  // A read changes nothing.
  claim if event is :read(shift, number) and succeeds {
    identical(self, old self) and result == :reading(@reading_at(number, shift))
  }

  // A report stays as it was sent until it expires, so a repeat says the same as the first copy.
  claim every number, report in old @reports {
    event == :expire(number) or identical(@reports.get(number), some(report))
  }

  // Only a save puts a report in the network, and one that has expired is gone.
  claim every number, _ in @reports {
    event != :expire(number)
      and ((old @reports).has(number) or (event is :save(_) and number == @reports_sent))
  }

  match event {
    :boot(number) => @boot(number)
    :garment(number) => @garment(number)
    :undo(number) => @undo(number)
    :tick(number) => @tick(number)
    :save(number) => @save(number)
    :crash(number, save_lands) => @crash(number, save_lands)
    :deliver(report, number) => @deliver(report, number)
    :expire(report) => @expire(report)
    :close(shift, number) => @close(shift, number)
    :read(shift, number) => @read(shift, number)
  }
}

fn Shop.tick(edit self, number: Int) -> Outcome {
  edit station = @stations.get(number) else fail Impossible.no_such_press
  edit press = station.press else fail Impossible.off
  if press.tick() { :saving } else { :already_saving }
}

fn Shop.save(edit self, number: Int) -> Outcome {
  // Storage gets the record that the press asked for, and the report says exactly the same.
  claim if succeeds {
    (old @stations)[number].press is some(press)
      and press.saving is some(record)
      and identical(@stations[number].stored, record)
      and result is :reported(report, _)
      and identical(@reports[report], record)
  }

  edit station = @stations.get(number) else fail Impossible.no_such_press
  edit press = station.press else fail Impossible.off
  station.stored = press.saving else fail Impossible.not_saving
  is_first = not press.is_ready
  report = press.confirm_save() else panic("a save was under way")
  @reports_sent = @reports_sent.checked_add(1) else overflow()
  @reports[@reports_sent] = report
  :reported(@reports_sent, is_first)
}

fn Shop.deliver(edit self, report_number: Int, number: Int) -> Outcome {
  // A running press comes away knowing all that the report says.
  claim if (old self).is_running(number) and (old @reports).get(report_number) is some(sent) {
    @stations[number].press is some(receiver) and receiver.tally.covers(sent.tally)
  }

  report = @reports.get(report_number) else fail Impossible.no_such_report
  edit station = @stations.get(number) else fail Impossible.no_such_press
  edit press = station.press else return :not_heard
  news = press.receive(report) else return :not_heard
  :merged(news.added, news.moved_to)
}

fn Shop.expire(edit self, report_number: Int) -> Outcome {
  if @reports.swap_remove(report_number) is none { fail Impossible.no_such_report }
  :expired
}

fn Shop.close(edit self, shift_number: Int, number: Int) -> Outcome {
  shift = Shift.of(shift_number) else fail Impossible.no_such_shift
  edit station = @stations.get(number) else fail Impossible.no_such_press
  edit press = station.press else return :closing(:not_running)
  closing = press.close(shift)
  if closing is :moved(_) { @last_closed = max(@last_closed, shift) }
  :closing(closing)
}

fn Shop.read(self, shift_number: Int, number: Int) -> Outcome {
  shift = Shift.of(shift_number) else fail Impossible.no_such_shift
  if not @stations.has(number) { fail Impossible.no_such_press }
  :reading(@reading_at(number, shift))
}
