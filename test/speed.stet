// Times a shop beside the plainest way to trade counts, which is a hash map with a counter for each
// boot. Both get the same events in turn, so the machine's speed and load count for little.
import /src/shop { Event, Shop }
import /src/simulation { Plan, Simulation }
import /src/tally { Boot }

// The aim is 1.25 at most, and the rest is for noise.
const max_ratio = 1.5
const events_per_turn = 2000

data PlainPress { epoch: Int = 0, known: Map<Boot, Int> = Map(), stored: Map<Boot, Int> = Map() }

// This is only a yardstick for time. Its saves never fail, and it has no shifts.
type PlainShop { presses: List<PlainPress>, reports: List<Map<Boot, Int>> = [] }

fn PlainShop.apply(edit self, event: Event) {
  match event {
    :boot(number) => {
      edit press = @presses[number - 1]
      press.epoch += 1
      press.known = press.stored
    }
    :garment(number) => {
      edit press = @presses[number - 1]
      press.known.increment(Boot { press: number, epoch: press.epoch })
    }
    :save(number) => {
      edit press = @presses[number - 1]
      press.stored = press.known
      @reports.push(press.known)
    }
    :deliver(report, number) => {
      edit known = @presses[number - 1].known
      for boot, count in @reports[report - 1] {
        if count > (known.get(boot) else 0) { known[boot] = count }
      }
    }
    :expire(report) => @reports[report - 1] = Map()
    else => {}
  }
}

// How many times as long as the plain shop the real one takes over a plan's events.
fn time_ratio(plan: Plan) -> F64 {
  var run = Simulation.new(plan), events = List<Event>()
  while run.step() is some(step) { events.push(step.event) }

  var real = Shop.new(plan.presses), real_time = 0s
  var plain = PlainShop { presses: List.filled(plan.presses, PlainPress {}) }, plain_time = 0s
  for turn in events.chunks(events_per_turn) {
    start = Clock.monotonic()
    for event in turn { _ = real.apply(event) }
    middle = Clock.monotonic()
    for event in turn { plain.apply(event) }
    real_time += middle - start
    plain_time += Clock.monotonic() - middle
  }

  real_time.float_seconds() / plain_time.float_seconds()
}

fn main() -> u8 {
  plans = [
    Plan { presses: 24, shift: 3h, max_delay: 10m },
    Plan { presses: 12, max_delay: 1h },
    Plan { presses: 100, shift: 10m },
    Plan { presses: 20, shift: 4h, max_delay: 8h },
  ]

  var exit_code: u8 = 0
  for plan in plans {
    // A pause in the machine can spoil one timing, but slow code spoils them all.
    var ratio = time_ratio(plan)
    for _ in 0..2 {
      if ratio > max_ratio { ratio = time_ratio(plan) }
    }

    Console.print("{ratio.to_fixed(2)} times the plain shop's time: {plan}")
    if ratio > max_ratio { exit_code = 1 }
  }

  exit_code
}
