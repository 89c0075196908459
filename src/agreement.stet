// Why presses agree once messages flow again. The program never calls this code, which is here to
// be proved. It only changes a shop through `apply`, as any driver does.
part of shop

// Whether these counts have all of one press's garments, apart from those lost in crashes.
spec fn Shop.is_complete(self, counts: Tally, owner: Int) -> Bool {
  every boot: Boot {
    if boot.press == owner {
      counts.count(boot) >= @pressed.count(boot) - @lost.count(boot)
    }
  }
}

spec fn Shop.has_heard(self, listener: Int, owner: Int) -> Bool {
  @stations.get(listener) is some(station)
    and station.press is some(press)
    and @is_complete(press.tally, owner)
}

spec fn Shop.has_stored(self, number: Int) -> Bool {
  @stations.get(number) is some(station) and @is_complete(station.stored.tally, number)
}

// Whether a press is running, with no save under way.
spec fn Shop.is_idle(self, number: Int) -> Bool {
  @is_running(number) and @stations[number].press?.saving is none
}

// Whether the shop has the same presses and work as it had earlier, and has forgotten nothing.
spec fn Shop.follows(self, earlier: Shop) -> Bool {
  identical(@pressed, earlier.pressed)
    and identical(@lost, earlier.lost)
    and (every number: Int { @stations.has(number) == earlier.stations.has(number) })
    and (every number: Int {
      if earlier.has_stored(number) { @has_stored(number) }
    })
    and (every listener: Int {
      every owner: Int {
        if earlier.has_heard(listener, owner) { @has_heard(listener, owner) }
      }
    })
}

// Switches every press on, and gets one fresh report from each to all the others.
pub fn Shop.exchange_reports(edit self) {
  // Whatever state the shop was in, every press ends up to date, and shows the right total.
  claim succeeds
  claim every number, _ in old @stations {
    @is_up_to_date(number)
      and @total_at(number) is some(total)
      and total == (old self).right_total()
  }

  numbers = @stations.keys()
  for done, number in numbers {
    invariant every earlier in numbers[..done] { @is_idle(earlier) }

    @get_running(number)
  }

  for done, sender in numbers {
    invariant @follows(old self)
    invariant @is_all_idle()
    invariant every earlier in numbers[..done] {
      @has_stored(earlier) and every listener, _ in @stations { @has_heard(listener, earlier) }
    }

    @report_to_all(sender)
  }

  prove @has_saved_all_work()
  prove every number, _ in @stations { @is_up_to_date(number) }
  prove every number, _ in @stations {
    @total_at(number) is some(total) and total == @right_total()
  } by {
    up_to_date_press_is_right(self, number)
  }
}

fn Shop.get_running(edit self, number: Int) {
  proved require @stations.has(number)

  claim succeeds and @is_idle(number) and @follows(old self)
  claim every other: Int {
    if (old self).is_idle(other) { @is_idle(other) }
  }

  if @stations[number].press is none { _ = @apply(:boot(number)) }
  if @stations[number].press?.saving is not none { _ = @apply(:save(number)) }
}

spec fn Shop.is_all_idle(self) -> Bool {
  every number, _ in @stations { @is_idle(number) }
}

fn Shop.report_to_all(edit self, sender: Int) {
  proved require @stations.has(sender) and @is_all_idle()

  claim succeeds and @follows(old self) and @is_all_idle() and @has_stored(sender)
  claim every listener, _ in @stations { @has_heard(listener, sender) }

  report = @send_report(sender)
  numbers = @stations.keys()
  for done, receiver in numbers {
    invariant @follows(old self) and @is_all_idle()
    invariant @carries(report, sender) and @has_stored(sender) and @has_heard(sender, sender)
    invariant every earlier in numbers[..done] { @has_heard(earlier, sender) }

    if receiver != sender { @hand_over(report, sender, receiver) }
  }
}

// Whether a report is in the network, with all of its sender's work.
spec fn Shop.carries(self, report: Int, sender: Int) -> Bool {
  @reports.get(report) is some(counts) and @is_complete(counts, sender)
}

fn Shop.send_report(edit self, sender: Int) -> Int {
  proved require @stations.has(sender) and @is_all_idle()

  claim succeeds and @carries(result, sender)
  claim @follows(old self) and @is_all_idle()
  claim @has_stored(sender) and @has_heard(sender, sender)

  prove @has_heard(sender, sender)
  _ = @apply(:tick(sender))
  _ = @apply(:save(sender))
  @reports_sent
}

fn Shop.hand_over(edit self, report: Int, sender: Int, receiver: Int) {
  proved require @carries(report, sender) and @stations.has(receiver) and @is_all_idle()

  claim succeeds and @follows(old self) and @is_all_idle()
  claim @carries(report, sender) and @has_heard(receiver, sender)

  _ = @apply(:deliver(report, receiver))
}

// An event, and what came of it. One that couldn't happen has no outcome.
pub data Entry { event: Event, outcome: Outcome? }

// Whether a press began a save, as it started or at a tick.
fn began_save(history: [Entry], press: Int) -> Bool {
  history.any(entry => match entry {
    Entry { event: :boot(number), outcome: some(:starting(_)) } => number == press
    Entry { event: :tick(number), outcome: some(:saving) } => number == press
    else => false
  })
}

// Whether a press sent this report after it began a save, so that the report is fresh.
fn sent_fresh(history: [Entry], sender: Int, report: Int) -> Bool {
  any at in 0..history.size {
    history[at] is Entry { event: :save(press), outcome: some(:reported(sent, _)) }
      and (press, sent) == (sender, report)
      and began_save(history[..at], sender)
  }
}

// Whether the receiver merged a fresh report from the sender.
fn got_through(history: [Entry], sender: Int, receiver: Int) -> Bool {
  any at in 0..history.size {
    history[at] is Entry { event: :deliver(report, press), outcome: some(:merged(_)) }
      and press == receiver
      and sent_fresh(history[..at], sender, report)
  }
}

// Applies events in any order, and skips those that can't happen. Returns each sender and receiver
// between which a fresh report got through: its save began here, and a running press received it.
pub fn Shop.run_lull(edit self, events: [Event]) -> Set<(Int, Int)> {
  require every event in events { event is not :garment(_) | :crash(_, _) }

  // A press that's had one from each of the others shows the right total, whatever came between.
  claim every number, station in @stations {
    if station.press is not none
        and (every sender, _ in @stations { sender == number or result.has((sender, number)) }) {
      @total_at(number) is some(total) and total == (old self).right_total()
    }
  }

  var lull = Lull {}
  for event in events {
    invariant @follows(old self) and lull.is_true_of(self)

    lull.apply(edit self, event)
  }

  prove every number, station in @stations {
    if station.press is not none
        and (every sender, _ in @stations {
          sender == number or lull.heard.has((sender, number))
        }) {
      @total_at(number) is some(total) and total == @right_total()
    }
  } by {
    informed_press_is_right(self, number)
  }

  lull.heard
}

// How far the fresh reports have got.
type Lull {
  saving: Set<Int> = Set(),
  senders: Map<Int, Int> = Map(),  // By report.
  heard: Set<(Int, Int)> = Set(),
  history: List<Entry> = [],
}

spec fn Lull.is_true_of(self, shop: Shop) -> Bool {
  (every number in @saving {
    shop.stations.get(number)?.press?.saving is some(record)
      and shop.is_complete(record.tally, number)
  })
    and (every report, sender in @senders {
      report <= shop.reports_sent and (if shop.reports.has(report) { shop.carries(report, sender) })
    })
    and (every pair in @heard { shop.has_heard(pair.1, pair.0) })
    // No fresh report that got through is left out.
    and (every pair: (Int, Int) {
      if got_through(@history, pair.0, pair.1) { @heard.has(pair) }
    })
}

fn Lull.apply(edit self, edit shop: Shop, event: Event) {
  proved require @is_true_of(shop) and event is not :garment(_) | :crash(_, _)

  claim @is_true_of(shop) and shop.follows(old shop)

  outcome = shop.apply(event) catch _ { return }
  @history.push(Entry { event, outcome })
  match (event, outcome) {
    (:tick(sender), :saving) => @saving.add(sender)
    (:save(sender), :reported(report, _)) => if @saving.has(sender) {
      @saving.swap_remove(sender)
      @senders[report] = sender
    }
    (:deliver(report, receiver), :merged(_)) => if @senders.get(report) is some(sender) {
      @heard.add((sender, receiver))
    }
    else => {}
  }
}

proof fn informed_press_is_right(shop: Shop, number: Int) {
  claim if shop.stations.get(number)?.press is not none
      and (every owner, _ in shop.stations { owner == number or shop.has_heard(number, owner) }) {
    shop.total_at(number) is some(total) and total == shop.right_total()
  }

  if shop.stations.get(number)?.press is some(press) {
    tally.parts_add_up(shop.pressed, press.tally, shop.lost)
  }
}
