// The simulated supervisor, who closes each shift at a running press as it ends.
import random { Rng }
import ./shop { Event, Outcome, Shop }
import ./tally { Shift }

pub type Supervisor {
  shifts: Int,
  shift_length: Duration,
  rng: Rng,
  next: Shift = 1,         // The first shift whose close no press remembers.
  refused: Shift? = none,  // The shift that a press last refused to close.
}

pub fn Supervisor.new(shifts: Int, shift_length: Duration, take rng: Rng) -> Supervisor {
  Supervisor { shifts, shift_length, rng }
}

// When the next shift to close ends, which may be past. It's none while all are closed.
pub fn Supervisor.due(self) -> Duration? {
  if @next <= @shifts { @shift_length * @next } else { none }
}

// Picks any running press, but after a refusal only one that's in the shift. Returns none if
// there's no such press yet.
pub fn Supervisor.choose_close(edit self, shop: Shop) -> Event? {
  candidates = shop.stations.keys().filter(number => {
    shop.is_running(number) and (@refused != @next or shop.stations[number].shift() == @next)
  })

  :close(@next, try @rng.choice(candidates))
}

// Follows what an event did to the shop. If a crash has forgotten a close, it's due again.
pub fn Supervisor.observe(edit self, outcome: Outcome, shop: Shop) {
  if outcome is :closing(:behind(_)) { @refused = @next }
  if outcome is :closing(:moved(_)) | :crashed(_) { @next = shop.latest_shift() }
}
