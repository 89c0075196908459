// Why presses agree once messages flow again. The program never calls this code, which is here to
// be proved. It only changes a shop through `apply`, as any driver does.
part of shop

// Whether these counts have all of one press's garments, apart from those lost in crashes.
spec fn Shop.is_complete(self, counts: Tally, owner: Int) -> Bool {
  every counter: Counter {
    if counter.boot.press == owner {
      counts.count(counter) >= @pressed.count(counter) - @lost.count(counter)
    }
  }
}

// Whether a listener is on, and knows of all of one press's work.
spec fn Shop.has_heard(self, listener: Int, owner: Int) -> Bool {
  @stations.get(listener) is some(station)
    and station.press is some(press)
    and @is_complete(press.tally, owner)
}

// Whether a press's storage has all of its work, so that a crash could lose none.
spec fn Shop.has_stored(self, number: Int) -> Bool {
  @stations.get(number) is some(station) and @is_complete(station.stored.tally, number)
}

// Whether a press is running, with no save under way.
spec fn Shop.is_idle(self, number: Int) -> Bool {
  @is_running(number) and @stations[number].press?.saving is none
}

// Whether the shop has the same presses, garments and losses as it had earlier, and no press has
// forgotten any work, shift or save that it knew of. Only a garment, an undo or a crash breaks
// this.
spec fn Shop.has_only_learned_since(self, earlier: Shop) -> Bool {
  identical(@pressed, earlier.pressed)
    and identical(@lost, earlier.lost)
    and @keeps_shifts(earlier)
    and (every number: Int { @stations.has(number) == earlier.stations.has(number) })
    and (every number: Int {
      if earlier.has_stored(number) { @has_stored(number) }
    })
    and (every listener: Int {
      every owner: Int {
        if earlier.has_heard(listener, owner) { @has_heard(listener, owner) }
      }
    })
}

// Switches every press on, and gets one fresh report from each to all the others.
pub fn Shop.exchange_reports(edit self) {
  // Whatever state the shop was in, every press ends with its own work stored and the others'
  // heard, and shows the right total.
  claim succeeds
  claim every number, _ in old @stations {
    @has_stored(number)
      and @has_heard_all_work(number)
      and @total_at(number) is some(total)
      and total == (old self).right_total()
  }

  // Each knows that every press has saved in the shift that it was in, and has moved that far too.
  claim every number: Int { @stations.has(number) == (old @stations).has(number) }
  claim every listener, _ in @stations {
    every sender, _ in @stations {
      @knows_of_save(listener, sender, (old self).shift_at(sender))
    }
  }

  numbers = @stations.keys()
  for done, number in numbers {
    invariant every earlier in numbers[..done] { @is_idle(earlier) }

    @get_running(number)
  }

  for done, sender in numbers {
    invariant @has_only_learned_since(old self)
    invariant @is_all_idle()
    invariant every earlier in numbers[..done] {
      @has_stored(earlier) and every listener, _ in @stations { @has_heard(listener, earlier) }
    }

    invariant every earlier in numbers[..done] {
      every listener, _ in @stations {
        @knows_of_save(listener, earlier, (old self).shift_at(earlier))
      }
    }

    @report_to_all(sender)
  }

  prove every number, _ in @stations { @has_stored(number) and @has_heard_all_work(number) }
  prove every number, _ in @stations {
    @total_at(number) is some(total) and total == @right_total()
  } by {
    hearing_all_work_gives_right_total(self, number)
  }
}

fn Shop.get_running(edit self, number: Int) {
  proved require @stations.has(number)

  claim succeeds and @is_idle(number) and @has_only_learned_since(old self)
  claim every other: Int {
    if (old self).is_idle(other) { @is_idle(other) }
  }

  if @stations[number].press is none { _ = @apply(:boot(number)) }
  if @stations[number].press?.saving is not none { _ = @apply(:save(number)) }
}

spec fn Shop.is_all_idle(self) -> Bool {
  every number, _ in @stations { @is_idle(number) }
}

fn Shop.report_to_all(edit self, sender: Int) {
  proved require @stations.has(sender) and @is_all_idle()

  claim succeeds and @has_only_learned_since(old self) and @is_all_idle() and @has_stored(sender)
  claim every listener, _ in @stations { @has_heard(listener, sender) }
  claim every listener, _ in @stations {
    @knows_of_save(listener, sender, (old self).shift_at(sender))
  }

  spec shift = @shift_at(sender)
  report = @send_report(sender)
  numbers = @stations.keys()
  for done, receiver in numbers {
    invariant @has_only_learned_since(old self) and @is_all_idle()
    invariant @carries(report, sender) and @has_stored(sender) and @has_heard(sender, sender)
    invariant every earlier in numbers[..done] { @has_heard(earlier, sender) }
    invariant tells_of_save(@reports[report], sender, shift)
      and @knows_of_save(sender, sender, shift)
    invariant every earlier in numbers[..done] { @knows_of_save(earlier, sender, shift) }

    if receiver != sender { @hand_over(report, sender, receiver) }
  }
}

// Whether a report is in the network, with all of its sender's work.
spec fn Shop.carries(self, report: Int, sender: Int) -> Bool {
  @reports.get(report) is some(sent) and @is_complete(sent.tally, sender)
}

fn Shop.send_report(edit self, sender: Int) -> Int {
  proved require @stations.has(sender) and @is_all_idle()

  claim succeeds and @carries(result, sender)
  claim @has_only_learned_since(old self) and @is_all_idle()
  claim @has_stored(sender) and @has_heard(sender, sender)
  claim succeeds and tells_of_save(@reports[result], sender, (old self).shift_at(sender))
  claim @knows_of_save(sender, sender, (old self).shift_at(sender))

  prove @has_heard(sender, sender)
  _ = @apply(:tick(sender))
  _ = @apply(:save(sender))
  @reports_sent
}

fn Shop.hand_over(edit self, report: Int, sender: Int, receiver: Int) {
  proved require @carries(report, sender) and @stations.has(receiver) and @is_all_idle()

  claim succeeds and @has_only_learned_since(old self) and @is_all_idle()
  claim @carries(report, sender) and @has_heard(receiver, sender)
  claim identical(@reports[report], (old @reports)[report])
  claim @knows_of_save(
    receiver,
    sender,
    min(@reports[report].shift, @reports[report].saved_shifts.at(sender)),
  )

  _ = @apply(:deliver(report, receiver))
}

// An event, and what came of it. One that couldn't happen has no outcome.
pub data Entry { event: Event, outcome: Outcome? }

// Whether a press began a save, as it started or at a tick.
fn began_save(history: [Entry], press: Int) -> Bool {
  history.any(entry => match entry {
    Entry { event: :boot(number), outcome: some(:starting(_)) } => number == press
    Entry { event: :tick(number), outcome: some(:saving) } => number == press
    else => false
  })
}

// Whether a press sent this report after it began a save, so that the report is fresh.
fn sent_fresh(history: [Entry], sender: Int, report: Int) -> Bool {
  any at in 0..history.size {
    history[at] is Entry { event: :save(press), outcome: some(:reported(sent, _)) }
      and (press, sent) == (sender, report)
      and began_save(history[..at], sender)
  }
}

// Whether the receiver merged a fresh report from the sender.
fn got_through(history: [Entry], sender: Int, receiver: Int) -> Bool {
  any at in 0..history.size {
    history[at] is Entry { event: :deliver(report, press), outcome: some(:merged(_, _)) }
      and press == receiver
      and sent_fresh(history[..at], sender, report)
  }
}

// Applies events in any order, skips those that can't happen, and returns what came of each.
pub fn Shop.run_lull(edit self, events: [Event]) -> List<Entry> {
  require every event in events { event is not :garment(_) | :undo(_) | :crash(_, _) }

  claim result.map(entry => entry.event) == events

  // A press that's had a fresh report from each of the others shows the right total, whatever came
  // between.
  claim every number, station in @stations {
    if station.press is not none
        and (every sender, _ in @stations {
          sender == number or got_through(result, sender, number)
        }) {
      @total_at(number) is some(total) and total == (old self).right_total()
    }
  }

  // A fresh report tells both its sender and its receivers of a save in the sender's shift.
  claim @has_only_learned_since(old self) and @passes_on_shifts(result, old self)

  start = self
  var history = List<Entry>()
  for event in events {
    invariant @has_only_learned_since(old self) and @bears_out(history)

    @apply_in_lull(event, edit history, start)
  }

  prove every number, station in @stations {
    if station.press is not none
        and (every sender, _ in @stations {
          sender == number or got_through(history, sender, number)
        }) {
      @total_at(number) is some(total) and total == @right_total()
    }
  } by {
    hearing_all_work_gives_right_total(self, number)
  }

  history
}

// Whether each fresh save, report and delivery has passed on all of its sender's work.
spec fn Shop.bears_out(self, history: [Entry]) -> Bool {
  (every number: Int {
    if began_save(history, number) {
      @stations.get(number)?.press is some(press)
        and (if press.saving is some(record) { @is_complete(record.tally, number) })
    }
  })
    and (every sender: Int {
      every report: Int {
        if sent_fresh(history, sender, report) {
          report <= @reports_sent and (if @reports.has(report) { @carries(report, sender) })
        }
      }
    })
    and (every sender: Int {
      every receiver: Int {
        if got_through(history, sender, receiver) { @has_heard(receiver, sender) }
      }
    })
}

fn Shop.apply_in_lull(edit self, event: Event, edit history: List<Entry>, start: Shop) {
  proved require @bears_out(history) and event is not :garment(_) | :undo(_) | :crash(_, _)
  proved require @keeps_shifts(start) and @passes_on_shifts(history, start)

  claim @bears_out(history) and @has_only_learned_since(old self)
  claim @passes_on_shifts(history, start)
  claim history.map(entry => entry.event) == (old history).map(entry => entry.event) + [event]

  outcome = some(@apply(event)) catch _ { none }
  history.push(Entry { event, outcome })
  proof last_entry_adds(old history, history)
}

// One more entry can make a report fresh, or get one through, only by being that save or delivery.
proof fn last_entry_adds(before: [Entry], after: [Entry]) {
  require after.size == before.size + 1 and after[..before.size] == before

  spec last = after[before.size]
  claim every sender: Int {
    every report: Int {
      if sent_fresh(after, sender, report) {
        sent_fresh(before, sender, report)
          or (last is Entry { event: :save(press), outcome: some(:reported(sent, _)) }
            and (press, sent) == (sender, report)
            and began_save(before, sender))
      }
    }
  }

  claim every sender: Int {
    every receiver: Int {
      if got_through(after, sender, receiver) {
        got_through(before, sender, receiver)
          or (last is Entry { event: :deliver(report, press), outcome: some(:merged(_, _)) }
            and press == receiver
            and sent_fresh(before, sender, report))
      }
    }
  }
}

// Whether a press is on, and has heard all of the others' work.
spec fn Shop.has_heard_all_work(self, number: Int) -> Bool {
  @stations.get(number)?.press is not none
    and (every owner, _ in @stations { owner == number or @has_heard(number, owner) })
}

// Whether a press is on, and has heard as much of each press's work as that press has stored.
spec fn Shop.has_heard_stored_work(self, number: Int) -> Bool {
  @stations.get(number)?.press is some(press)
    and (every counter: Counter {
      press.tally.count(counter) >= saved_count(counter, @stations)
    })
}

// A press that has heard all of the work shows the garments pressed, less those lost.
proof fn hearing_all_work_gives_right_total(shop: Shop, number: Int) {
  claim if shop.has_heard_all_work(number) {
    shop.total_at(number) is some(total) and total == shop.right_total()
  }

  if shop.stations.get(number)?.press is some(press) {
    tally.parts_add_up(shop.pressed, press.tally, shop.lost)
  }
}

// Hearing just the stored work is enough for presses to agree, if they have stored their own. Their
// total then falls short of the right one by whatever the others have yet to store.
pub proof fn hearing_stored_work_gives_one_total(shop: Shop, first: Int, second: Int) {
  require shop.has_stored(first) and shop.has_heard_stored_work(first)
  require shop.has_stored(second) and shop.has_heard_stored_work(second)

  claim shop.total_at(first) == shop.total_at(second)

  if shop.stations[first].press is some(one) and shop.stations[second].press is some(other) {
    tally.covering_total_is_no_less(one.tally, other.tally)
    tally.covering_total_is_no_less(other.tally, one.tally)
  }
}

// Once every press has stored its work, there's no more to hear, and so that total is the right
// one.
pub proof fn stored_work_is_then_all_work(shop: Shop, number: Int) {
  require every owner, _ in shop.stations { shop.has_stored(owner) }

  claim shop.has_heard_stored_work(number) == shop.has_heard_all_work(number)
}
