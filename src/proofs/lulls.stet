// Why news gets through in any order of events, once garments, undos and crashes stop. The program
// never calls this code. It only changes a shop through `apply`, as any driver does.
part of shop

// Whether these events make a lull.
fn is_lull(events: [Event]) -> Bool {
  events.all(event => event is not :garment(_) | :undo(_) | :crash(_, _))
}

// An event, and what came of it. One that couldn't happen has no outcome.
pub data Entry { event: Event, outcome: Outcome? }

// Whether a press began a save, as it started or at a tick.
fn began_save(history: [Entry], press: Int) -> Bool {
  history.any(entry => match entry {
    Entry { event: :boot(number), outcome: some(:starting(_)) } => number == press
    Entry { event: :tick(number), outcome: some(:saving) } => number == press
    else => false
  })
}

// Whether a press sent this report after it began a save, so that the report is fresh.
fn sent_fresh(history: [Entry], sender: Int, report: Int) -> Bool {
  any at in 0..history.size {
    history[at] is Entry { event: :save(press), outcome: some(:reported(sent, _)) }
      and (press, sent) == (sender, report)
      and began_save(history[..at], sender)
  }
}

// Whether the receiver merged a fresh report from the sender.
fn got_through(history: [Entry], sender: Int, receiver: Int) -> Bool {
  any at in 0..history.size {
    history[at] is Entry { event: :deliver(report, press), outcome: some(:merged(_, _)) }
      and press == receiver
      and sent_fresh(history[..at], sender, report)
  }
}

// Applies events in any order, skips those that can't happen, and returns what came of each.
fn Shop.record_lull(edit self, events: [Event]) -> List<Entry> {
  proved require is_lull(events)

  claim result.map(entry => entry.event) == events
  claim @has_only_learned_since(old self) and @bears_out(result, old self)

  start = self
  var history = List<Entry>()
  for event in events {
    invariant @has_only_learned_since(old self) and @bears_out(history, old self)

    @apply_in_lull(event, edit history, start)
  }

  history
}

// Whether each fresh save, report and delivery has passed on the news that its sender had at the
// start of the lull.
spec fn Shop.bears_out(self, history: [Entry], start: Shop) -> Bool {
  @fresh_saves_hold_news(history, start)
    and @fresh_reports_hold_news(history, start)
    and @receivers_have_news(history, start)
}

spec fn Shop.fresh_saves_hold_news(self, history: [Entry], start: Shop) -> Bool {
  every number: Int {
    if began_save(history, number) {
      @stations.get(number)?.press is some(press)
        and (if press.saving is some(record) { @is_news(record, number, start.shift_at(number)) })
    }
  }
}

// A fresh report's sender knows of that save too, even once the report has expired.
spec fn Shop.fresh_reports_hold_news(self, history: [Entry], start: Shop) -> Bool {
  every sender: Int {
    every report: Int {
      if sent_fresh(history, sender, report) {
        report <= @reports_sent
          and @knows_of_save(sender, sender, start.shift_at(sender))
          and (if @reports.get(report) is some(sent) {
            @is_news(sent, sender, start.shift_at(sender))
          })
      }
    }
  }
}

spec fn Shop.receivers_have_news(self, history: [Entry], start: Shop) -> Bool {
  every sender: Int {
    every receiver: Int {
      if got_through(history, sender, receiver) {
        @has_news(receiver, sender, start.shift_at(sender))
      }
    }
  }
}

fn Shop.apply_in_lull(edit self, event: Event, edit history: List<Entry>, start: Shop) {
  proved require event is not :garment(_) | :undo(_) | :crash(_, _)
  proved require @keeps_shifts(start) and @bears_out(history, start)

  claim @has_only_learned_since(old self)
  claim @fresh_saves_hold_news(history, start)
  claim @fresh_reports_hold_news(history, start)
  claim @receivers_have_news(history, start)
  claim history.map(entry => entry.event) == (old history).map(entry => entry.event) + [event]

  // A press that's on knows of all its own work, so any save that it begins has that work.
  prove every number: Int {
    if @stations.get(number)?.press is not none { @has_heard(number, number) }
  }

  // So does the storage of one that's off, which it boots from.
  prove every number, station in @stations {
    if station.press is none { @has_stored(number) }
  }

  outcome = some(@apply(event)) catch _ { none }
  history.push(Entry { event, outcome })
  proof last_entry_adds(old history, history)
}

// One more entry can make a report fresh, or get one through, only by being that save or delivery.
proof fn last_entry_adds(before: [Entry], after: [Entry]) {
  require after.size == before.size + 1 and after[..before.size] == before

  spec last = after[before.size]
  claim every sender: Int {
    every report: Int {
      if sent_fresh(after, sender, report) {
        sent_fresh(before, sender, report)
          or (last is Entry { event: :save(press), outcome: some(:reported(sent, _)) }
            and (press, sent) == (sender, report)
            and began_save(before, sender))
      }
    }
  }

  claim every sender: Int {
    every receiver: Int {
      if got_through(after, sender, receiver) {
        got_through(before, sender, receiver)
          or (last is Entry { event: :deliver(report, press), outcome: some(:merged(_, _)) }
            and press == receiver
            and sent_fresh(before, sender, report))
      }
    }
  }
}
