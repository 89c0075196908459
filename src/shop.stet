// A whole shop: its presses, their storage and the reports in the network. It has no clock and no
// luck of its own. A driver picks each event, so what holds here holds for every order of events.
part shop/displays, shop/events, shop/invariant
part proofs/agreement, proofs/figures, proofs/finality, proofs/undoing
part proofs/lulls, proofs/news, proofs/rounds

import ./press { Closing, Figure, Press, Reading, Record, Undoing }
import ./saved_shifts { SavedShifts }
import ./tally { Counter, Shift, Tally, overflow }

// Presses, reports and shifts are numbered from 1. A report is lost if it's never delivered, late
// if other events come first, and repeated if it's delivered again.
pub type Event =
  | boot(press: Int)
  | garment(press: Int)
  | undo(press: Int)
  | tick(press: Int)  // The report timer fires.
  | save(press: Int)  // Storage finishes the save that's under way, and confirms it.
  | crash(press: Int, save_lands: Bool)  // Whether a save that's under way gets to storage first.
  | deliver(report: Int, press: Int)
  | expire(report: Int)  // The network has no copy of the report left.
  | close(shift: Int, press: Int)
  | read(shift: Int, press: Int)

pub type Outcome =
  | starting(epoch: Int)
  | counted
  | not_pressed  // The press was off or starting.
  | undoing(Undoing)
  | saving
  | already_saving
  | reported(report: Int, is_first: Bool)  // A boot's first report ends its startup.
  | crashed(lost: Int)
  | merged(added: Int, moved_to: Shift?)
  | not_heard  // The press was off or starting.
  | expired
  | closing(Closing)
  | reading(Reading?)  // It's none if the press is off.

// Why an event can't happen.
pub table Impossible | message: LogLine {
  no_such_press      | "there's no such press"
  no_such_report     | "that report isn't in the network"
  no_such_shift      | "shifts are numbered from 1"
  already_on         | "that press is already on"
  off                | "that press is off"
  not_saving         | "that press isn't saving anything"
}

// One machine. `press` is its memory, which is none while it's off.
pub data Station { stored: Record, press: Press? }

// The shift that a press is in, or will boot into.
pub fn Station.shift(self) -> Shift { @press?.shift else @stored.shift }

pub type Shop {
  pub readonly stations: Map<Int, Station>,
  // The garments that were really pressed, and not taken back. No press can see this.
  pub readonly pressed: Tally,
  pub readonly lost: Tally,  // Those of them that crashes wiped out. No press sees this either.
  pub readonly last_closed: Int = 0,  // The latest shift whose close has ever moved a press.
  reports: Map<Int, Record>,
  reports_sent: Int,
}
  // A station's counts are of real garments, and it can take back just those that are in no save.
  claim every number, station in @stations { station.is_sound(number, @pressed) }
  claim every _, station in @stations { station.can_undo_just_new_work() }
  // A report in the network has been sent, and its counts are of real garments too.
  claim every number, _ in @reports { number <= @reports_sent }
  claim every _, report in @reports { @pressed.covers(report.tally) }
  // Reported work is never lost: any count that has left its press is in that press's storage.
  claim every _, report in @reports { is_durable(report.tally, @stations) }
  claim every _, station in @stations { station.relies_on_saved_work(@stations) }
  // Each garment was either lost in a crash, or is still known to the press that finished it.
  claim every counter: Counter {
    @pressed.count(counter) == @lost.count(counter) + kept_count(counter, @stations)
  }
  // What a press knows of others' saves is true, and comes with their work in earlier shifts.
  claim every _, report in @reports { have_landed(report.saved_shifts, @stations) }
  claim every number, station in @stations { station.tells_of_real_saves(number, @stations) }
  claim every _, report in @reports {
    has_finished_work(report.saved_shifts, report.tally, @pressed, @lost)
  }
  claim every _, station in @stations { station.has_finished_work(@pressed, @lost) }
  // No press knows of work in a shift that it hasn't begun.
  claim every _, report in @reports { report.tally.ends_by(report.shift) }
  claim every _, station in @stations { station.has_no_later_work() }

// Every press begins switched off, with blank storage.
pub fn Shop.new(presses: Int) -> Shop {
  claim result.pressed.exact_total() == 0 and result.lost.exact_total() == 0
  claim every number: Int { result.stations.has(number) == (1 <= number <= presses) }
  claim every _, station in result.stations { station.press is none }

  var stations = Map<Int, Station>()
  for number in 1..=presses {
    stations[number] = Station { stored: Record.blank(), press: none }
  }

  Shop { stations, pressed: Tally.new(), lost: Tally.new(), reports: Map(), reports_sent: 0 }
}

// The latest shift that any press is in, or will boot into.
pub fn Shop.latest_shift(self) -> Shift {
  var latest: Shift = 1
  for _, station in @stations { latest = max(latest, station.shift()) }
  latest
}

// Whether a press is on, and has finished starting.
pub fn Shop.is_running(self, number: Int) -> Bool {
  @stations.get(number) is some(station) and station.press is some(press) and press.is_ready
}

// The press that an event happens at.
pub spec fn Event.place(self) -> Int? {
  match self {
    :boot(press) | :garment(press) | :undo(press) | :tick(press) | :save(press) => press
    :crash(press, _) | :deliver(_, press) | :close(_, press) | :read(_, press) => press
    :expire(_) => none
  }
}

pub spec fn Shop.can_happen(self, event: Event) -> Bool {
  match event {
    :boot(number) => @stations.get(number) is some(station) and station.press is none
    :garment(number) | :undo(number) => @stations.has(number)
    :tick(number) | :crash(number, _) => @stations.get(number)?.press is not none
    :save(number) => @stations.get(number)?.press?.saving is not none
    :deliver(report, number) => @reports.has(report) and @stations.has(number)
    :expire(report) => @reports.has(report)
    :close(shift, number) | :read(shift, number) => shift >= 1 and @stations.has(number)
  }
}

// Whether every press has saved in a later shift, so that none can come back to this one.
pub spec fn Shop.has_left(self, shift: Shift) -> Bool {
  every _, station in @stations { station.stored.shift > shift }
}

// Whether each shift that every press had left is still left, with the same garments.
pub spec fn Shop.keeps_finished_shifts(self, earlier: Shop) -> Bool {
  @stations.keys() == earlier.stations.keys()
    and (every shift: Shift {
      if earlier.has_left(shift) { @has_left(shift) }
    })
    and (every counter: Counter {
      if earlier.has_left(counter.shift) {
        @pressed.count(counter) == earlier.pressed.count(counter)
          and @lost.count(counter) == earlier.lost.count(counter)
      }
    })
}

// The one way to change a shop. Every driver, simulated or scripted, goes through this.
pub fn Shop.apply(edit self, event: Event) -> Outcome {
  claim never panics except [overflow]

  // Only an event that can't happen is refused, and it changes nothing.
  claim succeeds == (old self).can_happen(event)
  claim if fails { identical(self, old self) }

  // An event leaves every other press as it was, both its memory and its storage.
  claim every number: Int {
    event.place() == number or identical(@stations.get(number), (old @stations).get(number))
  }

  // The garments pressed, those lost and the latest close only change by their own events.
  claim event is :garment(_) | :undo(_) or identical(@pressed, old @pressed)
  claim event is :crash(_, _) or identical(@lost, old @lost)
  claim event is :close(_, _) or @last_closed == old @last_closed

  // Once every press has saved in a later shift, no garment is pressed in it or lost from it.
  claim @keeps_finished_shifts(old self)

  // Storage only changes when a save completes, or lands in a crash, and it never goes back.
  claim if event is not :save(_) | :crash(_, _) {
    every number, was in old @stations { identical(@stations[number].stored, was.stored) }
  }

  claim every number, was in old @stations {
    @stations.get(number) is some(now)
      and now.stored.epoch >= was.stored.epoch
      and now.stored.shift >= was.stored.shift
      and now.stored.tally.covers(was.stored.tally)
  }

  // Nothing but a crash or an undo lowers a count that a press shows.
  claim if event is not :crash(_, _) | :undo(_) {
    every number, was in old @stations {
      if was.press is some(before) {
        @stations[number].press is some(now) and now.tally.covers(before.tally)
      }
    }
  }

  // A press that stays on only learns of saves from its own save, or from a report.
  claim if event is not :save(_) | :deliver(_, _) | :crash(_, _) {
    every number, was in old @stations {
      if was.press is some(before) {
        @stations[number].press is some(now) and identical(now.saved_shifts, before.saved_shifts)
      }
    }
  }

  // A report stays as it was sent until it expires, so a repeat says the same as the first copy.
  claim every number, report in old @reports {
    event == :expire(number) or identical(@reports.get(number), some(report))
  }

  // Only a save puts a report in the network.
  claim every number, _ in @reports {
    (old @reports).has(number) or (event is :save(_) and number == @reports_sent)
  }

  // Each event also keeps its own promises, which stand beside its code in shop/events.stet.
  claim if event is :boot(number) and succeeds { boot_promises(old self, self, number, result) }
  claim if event is :garment(number) and succeeds {
    garment_promises(old self, self, number, result)
  }

  claim if event is :undo(number) and succeeds { undo_promises(old self, self, number, result) }
  claim if event is :tick(number) and succeeds { tick_promises(old self, self, number, result) }
  claim if event is :save(number) and succeeds { save_promises(old self, self, number, result) }
  claim if event is :crash(number, save_lands) and succeeds {
    crash_promises(old self, self, number, save_lands, result)
  }

  claim if event is :deliver(report, number) and succeeds {
    deliver_promises(old self, self, report, number, result)
  }

  claim if event is :expire(report) and succeeds { expire_promises(self, report, result) }
  claim if event is :close(shift, number) and succeeds {
    close_promises(old self, self, shift, number, result)
  }

  claim if event is :read(shift, number) and succeeds {
    read_promises(old self, self, shift, number, result)
  }

  match event {
    :boot(number) => @boot(number)
    :garment(number) => @garment(number)
    :undo(number) => @undo(number)
    :tick(number) => @tick(number)
    :save(number) => @save(number)
    :crash(number, save_lands) => @crash(number, save_lands)
    :deliver(report, number) => @deliver(report, number)
    :expire(report) => @expire(report)
    :close(shift, number) => @close(shift, number)
    :read(shift, number) => @read(shift, number)
  }
}
