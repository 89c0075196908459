// Times a shop beside the plainest way to trade counts, which is a hash map with a counter for each
// boot. Both get the same events in turn, so the machine's speed and load count for little.
import /src/shop { Event, Shop }
import /src/simulation { Plan, Simulation }
import /src/tally { Boot }

const events_per_turn = 2000

type Counts = Map<Boot, Int>

data PlainPress {
  epoch: Int = 0,
  known: Counts = Map(),
  saving: Counts = Map(),
  stored: Counts = Map(),
}

// This is only a yardstick for time. Its saves never land in a crash, and it has no shifts.
type PlainShop {
  presses: Map<Int, PlainPress> = Map(),
  pressed: Counts = Map(),
  reports: Map<Int, Counts> = Map(),
  reports_sent: Int = 0,
}

fn PlainShop.apply(edit self, event: Event) {
  match event {
    :boot(number) => {
      edit press = @presses.get_or_insert(number, PlainPress {})
      press.epoch += 1
      press.known = press.stored
      press.saving = press.stored
    }
    :garment(number) => {
      edit press = @presses[number]
      boot = Boot { press: number, epoch: press.epoch }
      press.known.increment(boot)
      @pressed.increment(boot)
    }
    :tick(number) => @presses[number].saving = @presses[number].known
    :save(number) => {
      edit press = @presses[number]
      press.stored = press.saving
      @reports_sent += 1
      @reports[@reports_sent] = replace(edit press.saving, Map())
    }
    :deliver(report, number) => {
      edit known = @presses[number].known
      for boot, count in @reports[report] {
        if count > (known.get(boot) else 0) { known[boot] = count }
      }
    }
    :expire(report) => @reports.swap_remove(report)
    else => {}
  }
}

// How many times as long as the plain shop the real one takes over a plan's events.
fn time_ratio(plan: Plan) -> F64 {
  var run = Simulation.new(plan), events = List<Event>()
  while run.step() is some(step) { events.push(step.event) }

  var real = Shop.new(plan.presses), real_time = 0s
  var plain = PlainShop {}, plain_time = 0s
  for turn in events.chunks(events_per_turn) {
    start = Clock.monotonic()
    for event in turn { _ = real.apply(event) }
    middle = Clock.monotonic()
    for event in turn { plain.apply(event) }
    real_time += middle - start
    plain_time += Clock.monotonic() - middle
  }

  real_time.float_seconds() / plain_time.float_seconds()
}

// Each mixture of the things that decide how a press's counters differ from a report's.
fn mixed_plans() -> List<Plan> {
  var plans = List<Plan>()
  for (presses, work) in [(6, 16h), (18, 3h), (40, 1h)] {
    for max_delay in [1s, 10m, 1h] {
      plan = Plan { presses, shift_length: work, max_delay }
      plans += [
        plan,
        Plan { ..plan, loss: 90 },
        Plan { ..plan, shift_length: work / 3, crashes: 30 },
        Plan { ..plan, shift_length: work / 2, shifts: 2 },
      ]
    }
  }

  plans
}

fn is_fast_enough(plan: Plan, max_ratio: F64) -> Bool {
  // A pause in the machine can spoil one timing, but slow code spoils them all.
  var ratio = time_ratio(plan)
  for _ in 0..2 {
    if ratio > max_ratio { ratio = time_ratio(plan) }
  }

  Console.print("{ratio.to_fixed(2)} times the plain shop's time: {plan}")
  ratio <= max_ratio
}

fn main() -> u8 {
  long_plans = [
    Plan { presses: 24, shift_length: 3h, max_delay: 10m },
    Plan { presses: 12, max_delay: 1h },
    Plan { presses: 100, shift_length: 10m },
    Plan { presses: 20, shift_length: 4h, max_delay: 8h },
  ]

  // For these the aim is 1.25 at most, and the rest is for noise. No other may take twice as long.
  too_slow = long_plans.count(plan => not is_fast_enough(plan, max_ratio: 1.5))
    + mixed_plans().count(plan => not is_fast_enough(plan, max_ratio: 2.0))
  if too_slow == 0 { 0 } else { 1 }
}
