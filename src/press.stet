// The rules that each press follows. They use no clock, disk or network, so whatever hosts a press
// has four jobs:
//
// - At power-on, pass what storage holds to `start`.
// - Whenever `saving` holds a record, write it to storage, and call `confirm_save` once it's
//   durable. Send the report that this returns to every other press.
// - Call `tick` once in each report interval.
// - Pass on each garment and each incoming report.
import ./tally { Boot, Tally, overflow }

// What a press keeps in storage. A save replaces it as a whole.
pub data Record { epoch: Int, tally: Tally }

// The storage of a press that has never been switched on.
pub fn Record.blank() -> Record { Record { epoch: 0, tally: Tally.new() } }

// A press's memory, all of which is gone after a crash.
pub type Press {
  pub readonly boot: Boot,
  pub readonly tally: Tally,
  pub readonly saving: Record?,  // The save that's under way.
  pub readonly is_ready: Bool,   // Whether storage has confirmed this boot's epoch.
}
  claim if @saving is some(record) { record.epoch == @boot.epoch and @tally.covers(record.tally) }
  claim @is_ready or @saving is not none  // A press that's starting always has a save to wait for.

// If a crash stops this first save from landing, the next start picks the same epoch again. That's
// safe, because nothing was counted or sent under it.
pub fn Press.start(number: Int, stored: Record) -> Press {
  claim result.boot.press == number and result.boot.epoch == stored.epoch + 1
  claim identical(result.tally, stored.tally)
  claim result.saving is some(record) and identical(record.tally, stored.tally)
  claim not result.is_ready

  epoch = stored.epoch.checked_add(1) else overflow()
  Press {
    boot: Boot { press: number, epoch },
    tally: stored.tally,
    saving: Record { epoch, tally: stored.tally },
    is_ready: false,
  }
}

// Returns false if the press is still starting, and so mustn't take the garment.
pub fn Press.count_garment(edit self) -> Bool {
  claim result == old @is_ready
  claim if not result { identical(self, old self) }
  claim if result { @tally.count(@boot) == (old @tally).count(@boot) + 1 }

  if not @is_ready { return false }
  @tally.add_garments(@boot, 1)
  true
}

// Returns how many garments were news, or none if the press is still starting and isn't listening.
pub fn Press.receive(edit self, report: Tally) -> Int? {
  claim (result is not none) == old @is_ready
  claim if result is none { identical(self, old self) }
  claim if result is not none {
    every boot: Boot {
      @tally.count(boot) == max((old @tally).count(boot), report.count(boot))
    }
  }

  if not @is_ready { return none }
  @tally.merge(report)
}

// Begins the save that leads to the next report, unless one is under way. It does so even when
// nothing has changed, because nobody acknowledges a report, and the last one may have been lost.
pub fn Press.tick(edit self) -> Bool {
  claim result == (old @saving is none)
  claim if not result { identical(self, old self) }
  claim if result { @saving is some(record) and identical(record.tally, @tally) }

  if @saving is not none { return false }
  @saving = Record { epoch: @boot.epoch, tally: @tally }
  true
}

// Returns the report to send, or none if no save was under way. The report is what was saved, and
// leaves out what has been counted since, so that no crash can take back what others have heard.
pub fn Press.confirm_save(edit self) -> Tally? {
  claim match old @saving {
    some(record) => result is some(report) and identical(report, record.tally) and @is_ready
    none => result is none and identical(self, old self)
  }

  record = try @saving.take()
  @is_ready = true
  record.tally
}
