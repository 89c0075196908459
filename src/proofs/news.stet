// The terms that agreement.stet and finality.stet share. A fresh report brings its sender's news,
// which has two halves: all of its work, for agreement, and word of a save in its shift, for
// finality. rounds.stet and lulls.stet prove that this news gets through.
part of shop

// Whether these counts have all of one press's garments, apart from those lost in crashes.
spec fn Shop.is_complete(self, counts: Tally, owner: Int) -> Bool {
  every counter: Counter {
    if counter.boot.press == owner {
      counts.count(counter) >= @pressed.count(counter) - @lost.count(counter)
    }
  }
}

// Whether a press's storage has all of its work, so that a crash could lose none.
spec fn Shop.has_stored(self, number: Int) -> Bool {
  @stations.get(number) is some(station) and @is_complete(station.stored.tally, number)
}

// Whether a listener is on, and knows of all of one press's work.
spec fn Shop.has_heard(self, listener: Int, owner: Int) -> Bool {
  @stations.get(listener) is some(station)
    and station.press is some(press)
    and @is_complete(press.tally, owner)
}

// The shift that a press is in, or will boot into.
pub spec fn Shop.shift_at(self, number: Int) -> Int {
  if @stations.get(number) is some(station) { station.shift() } else { 1 }
}

// Whether a record has all of its sender's work, and tells of its save in this shift or later.
spec fn Shop.is_news(self, record: Record, sender: Int, shift: Int) -> Bool {
  @is_complete(record.tally, sender)
    and record.shift >= shift
    and record.saved_shifts.at(sender) >= shift
}

// Whether a listener knows what such a record says.
spec fn Shop.has_news(self, listener: Int, sender: Int, shift: Int) -> Bool {
  @has_heard(listener, sender) and @knows_of_save(listener, sender, shift)
}

// Whether the shop has the same presses, garments and losses as it had earlier, and no press has
// forgotten any work, shift or save that it knew of. Only a garment, undo or crash breaks this.
spec fn Shop.has_only_learned_since(self, earlier: Shop) -> Bool {
  identical(@pressed, earlier.pressed)
    and identical(@lost, earlier.lost)
    and @keeps_shifts(earlier)
    and (every number: Int { @stations.has(number) == earlier.stations.has(number) })
    and (every number: Int {
      if earlier.has_stored(number) { @has_stored(number) }
    })
    and (every listener: Int {
      every owner: Int {
        if earlier.has_heard(listener, owner) { @has_heard(listener, owner) }
      }
    })
}

// Whether no press has gone back a shift, or forgotten a save.
spec fn Shop.keeps_shifts(self, earlier: Shop) -> Bool {
  (every number: Int { @shift_at(number) >= earlier.shift_at(number) })
    and (every number, was in earlier.stations {
      if was.press is some(before) {
        @stations.get(number)?.press is some(now)
          and (every owner: Int { now.saved_shifts.at(owner) >= before.saved_shifts.at(owner) })
      }
    })
}
