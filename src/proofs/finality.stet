// Why a saved close becomes final once messages flow again. One round of reports moves every press,
// and a second tells each that the others have saved. The program never calls this code.
part of shop

// Switches every press on, and gets two rounds of fresh reports through.
pub fn Shop.exchange_reports_twice(edit self) {
  // Whatever state the shop was in, a shift whose close was saved ends final at every press.
  claim succeeds
  claim every shift: Shift {
    every _, closer in old @stations {
      every number, _ in old @stations {
        if @reading_at(number, shift) returns reading {
          if closer.stored.shift > shift { reading is some(:final(_)) }
        }
      }
    }
  }

  @run_round()
  prove every number, _ in @stations { @knows_of_save(number, number, (old self).shift_at(number)) }
  prove every closer, was in old @stations { was.stored.shift <= (old self).shift_at(closer) }
  prove every _, was in old @stations {
    every number, _ in @stations { @shift_at(number) >= was.stored.shift }
  }

  @run_round()
  prove every _, was in old @stations {
    every number, _ in @stations {
      every owner, _ in @stations { @knows_of_save(number, owner, was.stored.shift) }
    }
  }
}

// Runs two lulls, each with its events in any order, and returns their histories.
pub fn Shop.run_two_lulls(
  edit self,
  first: [Event],
  second: [Event],
) -> (List<Entry>, List<Entry>) {
  require is_lull(first) and is_lull(second)

  // Say that a press had saved a close, and its fresh reports reach all the others. The shift is
  // then final at any press that goes on to send a fresh report, and to merge one from each of the
  // others.
  claim every shift: Shift {
    every closer, station in old @stations {
      every number, _ in old @stations {
        if @reading_at(number, shift) returns reading {
          if station.stored.shift > shift
              and (every other, _ in old @stations {
                other == closer or got_through(result.0, closer, other)
              })
              and (any report: Int { sent_fresh(result.1, number, report) })
              and (every other, _ in old @stations {
                other == number or got_through(result.1, other, number)
              }) {
            reading is some(:final(_))
          }
        }
      }
    }
  }

  moves = @record_lull(first)

  // The first lull moves every press that the closer's reports reach.
  prove every closer, was in old @stations {
    every other, _ in old @stations {
      if other == closer or got_through(moves, closer, other) {
        @shift_at(other) >= was.stored.shift
      }
    }
  }

  spec between = self
  saves = @record_lull(second)

  // The second tells a press of its own save, and of those whose reports reach it.
  prove every number: Int {
    if any report: Int { sent_fresh(saves, number, report) } {
      @knows_of_save(number, number, between.shift_at(number))
    }
  }

  (moves, saves)
}
