// Why a saved close becomes final once messages flow again. One round of reports moves every press,
// and a second tells each that the others have saved. The program never calls this code either.
part of shop

// The shift that a press is in, or will boot into.
pub spec fn Shop.shift_at(self, number: Int) -> Int {
  if @stations.get(number) is some(station) { station.shift() } else { 1 }
}

spec fn tells_of_save(record: Record, owner: Int, shift: Int) -> Bool {
  record.shift >= shift and record.saved_shifts.at(owner) >= shift
}

// Whether no press has gone back a shift, or forgotten a save.
spec fn Shop.keeps_shifts(self, earlier: Shop) -> Bool {
  (every number: Int { @shift_at(number) >= earlier.shift_at(number) })
    and (every number, was in earlier.stations {
      if was.press is some(before) {
        @stations.get(number)?.press is some(now)
          and (every owner: Int { now.saved_shifts.at(owner) >= before.saved_shifts.at(owner) })
      }
    })
}

// Whether each fresh save, report and delivery has passed on the shift that its sender started in.
spec fn Shop.passes_on_shifts(self, history: [Entry], start: Shop) -> Bool {
  (every number: Int {
    if began_save(history, number) and @stations.get(number)?.press?.saving is some(record) {
      tells_of_save(record, number, start.shift_at(number))
    }
  })
    and (every sender: Int {
      every report: Int {
        if sent_fresh(history, sender, report) {
          @knows_of_save(sender, sender, start.shift_at(sender))
            and (if @reports.get(report) is some(sent) {
              tells_of_save(sent, sender, start.shift_at(sender))
            })
        }
      }
    })
    and (every sender: Int {
      every receiver: Int {
        if got_through(history, sender, receiver) {
          @knows_of_save(receiver, sender, start.shift_at(sender))
        }
      }
    })
}

// Switches every press on, and gets two rounds of fresh reports through.
pub fn Shop.exchange_reports_twice(edit self) {
  // Whatever state the shop was in, a shift whose close was saved ends final at every press.
  claim succeeds
  claim every shift: Shift {
    every _, closer in old @stations {
      every number, _ in old @stations {
        if @reading_at(number, shift) returns reading {
          if closer.stored.shift > shift { reading is some(:final(_)) }
        }
      }
    }
  }

  @exchange_reports()
  prove every number, _ in @stations { @knows_of_save(number, number, (old self).shift_at(number)) }
  prove every closer, was in old @stations { was.stored.shift <= (old self).shift_at(closer) }
  prove every _, was in old @stations {
    every number, _ in @stations { @shift_at(number) >= was.stored.shift }
  }

  @exchange_reports()
  prove every _, was in old @stations {
    every number, _ in @stations {
      every owner, _ in @stations { @knows_of_save(number, owner, was.stored.shift) }
    }
  }
}

// Runs two lulls, each with its events in any order, and returns their histories.
pub fn Shop.run_two_lulls(
  edit self,
  first: [Event],
  second: [Event],
) -> (List<Entry>, List<Entry>) {
  require every event in first { event is not :garment(_) | :undo(_) | :crash(_, _) }
  require every event in second { event is not :garment(_) | :undo(_) | :crash(_, _) }

  // Say that a press had saved a close, and its fresh reports reach all the others. The shift is
  // then final at any press that goes on to send a fresh report, and to merge one from each of the
  // others.
  claim every shift: Shift {
    every closer, station in old @stations {
      every number, _ in old @stations {
        if @reading_at(number, shift) returns reading {
          if station.stored.shift > shift
              and (every other, _ in old @stations {
                other == closer or got_through(result.0, closer, other)
              })
              and (any report: Int { sent_fresh(result.1, number, report) })
              and (every other, _ in old @stations {
                other == number or got_through(result.1, other, number)
              }) {
            reading is some(:final(_))
          }
        }
      }
    }
  }

  moves = @run_lull(first)
  (moves, @run_lull(second))
}
