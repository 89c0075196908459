// The simulated network's luck: whether each message arrives, how often, and how late.
import random { Rng }

pub type Percent = Int where 0 <= it <= 100
pub type Delay = Duration where it >= 0s, "can't be negative"

pub data Faults { loss: Percent, repeat: Percent, max_delay: Delay }

// Counts messages, each of which is one report on its way to one press.
pub data Traffic { sent: Int = 0, lost: Int = 0, repeated: Int = 0 }

pub type Network { faults: Faults, rng: Rng, pub readonly traffic: Traffic }

pub fn Network.new(faults: Faults, take rng: Rng) -> Network {
  Network { faults, rng, traffic: Traffic {} }
}

// Sends one message, and returns the delay of each copy that will arrive.
pub fn Network.send(edit self) -> List<Duration> {
  @traffic.sent += 1
  if @happens(@faults.loss) {
    @traffic.lost += 1
    return []
  }

  if not @happens(@faults.repeat) { return [@delay()] }
  @traffic.repeated += 1
  [@delay(), @delay()]
}

// Stops losing messages. They're still delayed and repeated.
pub fn Network.heal(edit self) { @faults.loss = 0 }

fn Network.happens(edit self, chance: Percent) -> Bool { @rng.below(100) < chance }

fn Network.delay(edit self) -> Duration { @rng.between(0, @faults.max_delay.micros()) * 1us }
