// Why presses agree on the right total once messages flow again: each hears all of the others'
// work. The program never calls this code.
part of shop

// Whether a press is on, and has heard all of the others' work.
spec fn Shop.has_heard_all_work(self, number: Int) -> Bool {
  @stations.get(number)?.press is not none
    and (every owner, _ in @stations { owner == number or @has_heard(number, owner) })
}

// Whether a press is on, and has heard as much of each press's work as that press has stored.
spec fn Shop.has_heard_stored_work(self, number: Int) -> Bool {
  @stations.get(number)?.press is some(press)
    and (every counter: Counter {
      press.tally.count(counter) >= saved_count(counter, @stations)
    })
}

// A press that has heard all of the work shows the garments pressed, less those lost.
proof fn hearing_all_work_gives_right_total(shop: Shop, number: Int) {
  claim if shop.has_heard_all_work(number) {
    shop.total_at(number) is some(total) and total == shop.right_total()
  }

  if shop.stations.get(number)?.press is some(press) {
    tally.parts_add_up(shop.pressed, press.tally, shop.lost)
  }
}

// Hearing just the stored work is enough for presses to agree, if they have stored their own. Their
// total then falls short of the right one by whatever the others have yet to store.
pub proof fn hearing_stored_work_gives_one_total(shop: Shop, first: Int, second: Int) {
  require shop.has_stored(first) and shop.has_heard_stored_work(first)
  require shop.has_stored(second) and shop.has_heard_stored_work(second)

  claim shop.total_at(first) == shop.total_at(second)

  if shop.stations[first].press is some(one) and shop.stations[second].press is some(other) {
    tally.covering_total_is_no_less(one.tally, other.tally)
    tally.covering_total_is_no_less(other.tally, one.tally)
  }
}

// Once every press has stored its work, there's no more to hear, so that total is the right one.
pub proof fn stored_work_is_then_all_work(shop: Shop, number: Int) {
  require every owner, _ in shop.stations { shop.has_stored(owner) }

  claim shop.has_heard_stored_work(number) == shop.has_heard_all_work(number)
}

// Switches every press on, and gets one fresh report from each to all the others.
pub fn Shop.exchange_reports(edit self) {
  // Whatever state the shop was in, every press ends with its own work stored and the others'
  // heard, and shows the right total.
  claim succeeds
  claim every number, _ in old @stations { @has_stored(number) and @has_heard_all_work(number) }
  claim every number, _ in old @stations {
    @total_at(number) is some(total) and total == (old self).right_total()
  } by {
    hearing_all_work_gives_right_total(self, number)
  }

  @run_round()
}

// Runs a lull, with its events in any order, and returns its history.
pub fn Shop.run_lull(edit self, events: [Event]) -> List<Entry> {
  require is_lull(events)

  claim result.map(entry => entry.event) == events

  // A press that's had a fresh report from each of the others shows the right total, whatever came
  // between.
  claim every number, station in @stations {
    if station.press is not none
        and (every sender, _ in @stations {
          sender == number or got_through(result, sender, number)
        }) {
      @total_at(number) is some(total) and total == (old self).right_total()
    }
  } by {
    hearing_all_work_gives_right_total(self, number)
  }

  @record_lull(events)
}
