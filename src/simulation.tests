import ./network { Traffic }
import ./press { Figure }
import ./summary

// A simulation that has ended, and all that happened in it.
data Run { simulation: Simulation, steps: List<Step> }

// When work, crashes and loss should stop.
fn last_shift_end(plan: Plan) -> Duration {
  if plan.shifts is some(shifts) { plan.shift_length * shifts } else { plan.shift_length }
}

// Runs a plan, and checks the shop's rules against what its events add up to.
fn check_run(plan: Plan) -> Run {
  var simulation = Simulation.new(plan), steps = List<Step>(), pressed = 0, lost = 0
  var garment_times = Map<Int, List<Duration>>()  // For each press's current boot.
  var epochs_run = Set<(Int, Int)>()
  var displays = List<Int?>(), last_change = 0s
  while simulation.step() is some(step) {
    steps.push(step)
    match (step.event, step.outcome) {
      (:boot(press), _) => garment_times[press] = []
      (:save(press), :reported(_, true)) => {
        boot = (press, simulation.shop.stations[press].stored.epoch)
        expect not epochs_run.has(boot)
        epochs_run.add(boot)
      }
      (:garment(press), outcome) => {
        expect outcome == :counted
        pressed += 1
        garment_times[press].push(step.at)
      }
      (:crash(press, _), :crashed(garments)) => {
        // Only the last report interval and the time for two saves are at risk.
        at_risk = garment_times[press].count(at => step.at - at <= plan.report_every + 1s)
        expect 0 <= garments <= at_risk
        lost += garments
      }
      else => {}
    }

    shown = List.filled_by(plan.presses, index => simulation.shop.total_at(index + 1))
    expect shown.all(total => (total else 0) <= pressed - lost)
    if shown != displays { last_change = step.at }
    displays = shown
  }

  for press in 1..=plan.presses { expect simulation.shop.total_at(press) == pressed - lost }
  expect summary.all_work(simulation.shop) == summary.Work { pressed, lost }
  expect simulation.settling_time() == max(last_change - last_shift_end(plan), 0s)
  expect simulation.settling_time() <= 61s + plan.report_every + plan.max_delay

  run = Run { simulation, steps }
  run.check_messages(plan)
  run.check_schedule(plan)
  run.check_crashes()
  run
}

// When a press last did each thing, or none if it hasn't since it crashed.
data Timers {
  crash: Duration? = none,
  save_began: Duration? = none,
  garment: Duration? = none,
  tick: Duration? = none,
}

fn Step.comes_after(self, earlier: Duration?, shortest: Duration, longest: Duration) -> Bool {
  earlier is some(at) and at + shortest <= @at <= at + longest
}

// The times are README.md's, and not the simulation's constants.
fn Run.check_schedule(self, plan: Plan) {
  var presses = List.filled(plan.presses, Timers {})
  expect @steps.map(step => step.at).is_sorted()
  for step in @steps {
    match step.event {
      :boot(press) => {
        crash = presses[press - 1].crash
        expect if crash is none { step.at == 0s } else { step.comes_after(crash, 5s, 60s) }
        presses[press - 1] = Timers { save_began: step.at }
      }
      :garment(press) => {
        edit last = presses[press - 1]
        expect step.at < last_shift_end(plan) and step.comes_after(last.garment, 5s, 25s)
        last.garment = step.at
      }
      :tick(press) => {
        edit last = presses[press - 1]
        expect step.comes_after(last.tick, plan.report_every, plan.report_every)
        last.tick = step.at
        if last.save_began is none { last.save_began = step.at }
      }
      :save(press) => {
        edit last = presses[press - 1]
        expect step.comes_after(last.save_began.take(), 0s, 500ms)
        if last.tick is none { last = Timers { garment: step.at, tick: step.at } }
      }
      :crash(press, _) => {
        expect step.at < last_shift_end(plan) and plan.crashes > 0
        presses[press - 1] = Timers { crash: step.at }
      }
      :close(_, _) => expect plan.shifts is not none
      :undo(_) => panic("a simulation makes no undos")
      :deliver(_, _) | :expire(_) | :read(_, _) => {}
    }
  }

  // Every press ends up running, and works until the last shift is over.
  for last in presses {
    expect last.save_began is none and last.garment is some(at) and at + 25s >= last_shift_end(plan)

    // Its last report waits for a press that crashes as the last shift ends, and is slowest to
    // restart.
    expect last.tick is some(tick) and tick >= last_shift_end(plan) + 60s + 500ms
  }
}

// `save_landed` is what storage showed afterward, or none if no save was under way.
data Crash { during_startup: Bool, save_landed: Bool? }

// Replays the run, to see each press's storage on both sides of its crashes.
fn Run.crashes(self) -> List<Crash> {
  var replay = Shop.new(@simulation.plan.presses), crashes = List<Crash>()
  for step in @steps {
    :crash(number, _) = step.event else {
      expect replay.apply(step.event) == step.outcome
      continue
    }

    before = replay.stations[number]
    press = before.press else panic("only a press that's on can crash")
    expect replay.apply(step.event) == step.outcome

    // A save of what storage already holds would look the same either way.
    is_saving = press.saving is some(record) and record != before.stored
    save_landed = if is_saving {
      some(replay.stations[number].stored != before.stored)
    } else {
      none
    }

    crashes.push(Crash { during_startup: not press.is_ready, save_landed })
  }

  crashes
}

fn Run.check_crashes(self) {
  crashes = @crashes()
  expect @simulation.crashes == crashes.size
  expect @simulation.startup_crashes == crashes.count(crash => crash.during_startup)
}

// One report on its way to one press, with the delay of each copy that arrived.
data Message { sent_at: Duration, delays: List<Duration> = [] }

// Works from the events alone, so it shows what happened, and not what the network meant to do.
fn Run.messages(self) -> List<Message> {
  var messages = Map<(Int, Int), Message>()  // By report and receiver.
  for step in @steps {
    match (step.event, step.outcome) {
      (:save(sender), :reported(report, _)) => for receiver in 1..=@simulation.plan.presses {
        if receiver != sender { messages[(report, receiver)] = Message { sent_at: step.at } }
      }
      (:deliver(report, receiver), _) => {
        edit message = messages.get((report, receiver)) else panic("nobody sent that message")
        message.delays.push(step.at - message.sent_at)
      }
      else => {}
    }
  }

  messages.values()
}

fn Run.check_messages(self, plan: Plan) {
  messages = @messages()
  expect @simulation.network.traffic == Traffic {
    sent: messages.size,
    lost: messages.count(message => message.delays.is_empty()),
    repeated: messages.count(message => message.delays.size == 2),
  }

  for message in messages {
    expect message.delays.all(delay => 0s <= delay <= plan.max_delay)

    // Loss stops just as the last shift ends, and repeats don't.
    loss = if message.sent_at < last_shift_end(plan) { plan.loss } else { 0 }
    match message.delays.size {
      0 => expect loss > 0
      1 => expect loss < 100 and plan.repeat < 100
      copies => expect copies == 2 and loss < 100 and plan.repeat > 0
    }
  }

  // The network keeps no report for good.
  expect @steps.count(step => step.event is :expire(_))
    == @steps.count(step => step.event is :save(_))
}

// Whether `part` is within three points of that percentage of `whole`.
fn is_about(percent: Percent, part: Int, whole: Int) -> Bool {
  whole > 0 and (100 * part - percent * whole).abs() <= 3 * whole
}

type FewPresses = Int where 1 <= it <= 4

test "the rules hold through any run" (
  presses: FewPresses,
  seed: u64,
  crashes: u8,
  loss: Percent,
  repeat: Percent,
  delay_seconds: u8,
) {
  max_delay = Int(delay_seconds) * 1s
  _ = check_run(Plan { presses, seed, shift_length: 10m, crashes, loss, repeat, max_delay })
}

// Intervals run from less than a save's time to more than the longest downtime.
test "the rules hold at any report interval, wherever the shift ends" (
  seed: u64,
  crashes: u8,
  shift_seconds: u8,
  interval: u8,
) {
  shift_length = 1us + Int(shift_seconds) * 1s
  report_every = (1 + Int(interval)) * 300ms
  _ = check_run(Plan { seed, shift_length, report_every, crashes, loss: 100, max_delay: 0s })
}

test "the rules hold at the extremes" {
  _ = check_run(Plan {
    shift_length: each(1us, 2m),
    report_every: each(200ms, 1000h),
    crashes: each(0, 60, Int.max_value()),
    loss: each(0, 100),
    repeat: 100,
    max_delay: each(0s, 1000h),
  })
}

test "an ordinary run has every kind of fault" {
  simulation = check_run(Plan {}).simulation
  expect 0 < simulation.startup_crashes < simulation.crashes
  expect simulation.network.traffic.lost > 0 and simulation.network.traffic.repeated > 0
  expect summary.all_work(simulation.shop).lost > 0
}

test "the network's faults never change the final total" (seed: u64) {
  plan = Plan { seed, shift_length: 5m, crashes: 30 }
  perfect = check_run(Plan { ..plan, loss: 0, repeat: 0, max_delay: 0s })
  dead = check_run(Plan { ..plan, loss: 100, repeat: 100 })
  expect perfect.simulation.shop.total_at(1) == dead.simulation.shop.total_at(1)
}

test "a run's messages are lost, repeated and delayed as much as its plan says" {
  (loss, repeat, max_delay) = each((20, 10, 2m), (50, 70, 10m))
  messages = check_run(Plan { loss, repeat, max_delay }).messages()
  arrived = messages.filter(message => not message.delays.is_empty())
  repeated = arrived.filter(message => message.delays.size == 2)
  expect is_about(loss, messages.size - arrived.size, messages.size)
  expect is_about(repeat, repeated.size, arrived.size)
  expect repeated.all(message => message.delays[0] < message.delays[1])

  // The delays are spread evenly, up to the longest.
  delays = arrived.flat_map(message => message.delays)
  for percent in [10, 50, 90] {
    expect is_about(percent, delays.count(delay => delay < max_delay * percent / 100), delays.size)
  }
}

test "messages are still delayed after the shift" {
  messages = check_run(Plan { shift_length: 1us, max_delay: 1h }).messages()
  expect messages.any(message => message.delays.any(delay => delay > 30m))
}

// The deliveries that make merging hard. A run without them would test very little.
type Delivery = repeat | overtaken | credit_for_an_earlier_boot | missed_by_a_stopped_press

test "an ordinary run has every awkward kind of delivery" {
  var senders = Map<Int, Int>(), first_of_boot = Map<Int, Int>()  // By report, and by press.
  var heard = Map<(Int, Int), Set<Int>>()  // The reports, by sender and receiver, since it booted.
  var seen = Set<Delivery>()
  for step in check_run(Plan {}).steps {
    match (step.event, step.outcome) {
      (:boot(press), _) => heard.retain(((_, receiver), _) => receiver != press)
      (:save(press), :reported(report, is_first)) => {
        senders[report] = press
        if is_first { first_of_boot[press] = report }
      }
      (:deliver(_, _), :not_heard) => seen.add(:missed_by_a_stopped_press)
      (:deliver(report, receiver), :merged(added, _)) => {
        sender = senders[report]
        edit earlier = heard.get_or_insert((sender, receiver), Set())
        if earlier.any(other => other >= report) {
          expect added == 0
          seen.add(if earlier.has(report) { :repeat } else { :overtaken })
        }

        if added > 0 and report < first_of_boot[sender] { seen.add(:credit_for_an_earlier_boot) }
        earlier.add(report)
      }
      else => {}
    }
  }

  for kind in Delivery.all { expect seen.has(kind) }
}

test "a crash may land a save or lose it, both during startup and after" {
  // Even with reports this frequent, only one or two of a run's crashes hit a save of new work.
  plan = Plan { presses: 1, shift_length: 2h, report_every: 500ms, crashes: 200 }
  var crashes = List<Crash>()
  for seed in 1..=12 {
    crashes.append(check_run(Plan { ..plan, seed: u64(seed) }).crashes())
  }

  for during_startup in [false, true] {
    for save_landed in [false, true] { expect crashes.has(Crash { during_startup, save_landed }) }
  }
}

test "presses crash about as often as the plan says, and one boot in four crashes during startup" {
  rate = each(120, 240)
  run = check_run(Plan { presses: 1, shift_length: 24h, report_every: 1h, crashes: rate })
  var boots = 0, running_since: Duration? = none, running_time = 0s
  for step in run.steps {
    match step.outcome {
      :starting(_) => boots += 1
      :reported(_, true) => running_since = step.at
      :crashed(_) => running_time += step.at - (running_since.take() else step.at)
      else => {}
    }
  }

  Simulation { crashes, startup_crashes, .. } = run.simulation
  expect is_about(25, startup_crashes, boots)

  expected = running_time * rate / 1h
  expect expected * 9 / 10 <= crashes - startup_crashes <= expected * 11 / 10
}

// Runs a plan with one seed after another, for as much running time as should bring 1,000 crashes.
// Returns how many there were, leaving out those during startup.
fn crashes_in_place_of_1000(plan: Plan) -> Int {
  var crashes = 0, running_time = 0s, seed: u64 = 0
  while running_time < 1000h / plan.crashes {
    seed += 1
    var simulation = Simulation.new(Plan { ..plan, seed }), running_since = Map<Int, Duration>()
    while simulation.step() is some(step) and step.at < plan.shift_length {
      match (step.event, step.outcome) {
        (:save(press), :reported(_, true)) => running_since[press] = step.at
        (:crash(press, _), _) => if running_since.swap_remove(press) is some(since) {
          crashes += 1
          running_time += step.at - since
        }
        else => {}
      }
    }

    for _, since in running_since { running_time += plan.shift_length - since }
  }

  crashes
}

test "a five-minute shift has its share of crashes" {
  expect 900 <= crashes_in_place_of_1000(Plan { shift_length: 5m }) <= 1100
}

test "a running press crashes as often as the plan says, however long the shift is" {
  crashes = each(4, 30, 240)
  percent = each(25, 100, 400)  // Of the time between crashes.
  shift_length = 1h / crashes * percent / 100
  expect 900 <= crashes_in_place_of_1000(Plan { presses: 1, shift_length, crashes }) <= 1100
}

test "a lone press settles when it comes back on, or at once if it never went off" {
  expect check_run(Plan { presses: 1, shift_length: 1m, crashes: 0 }).simulation.settling_time()
    == 0s

  // It crashes as it boots, and stays off for longer than the shift.
  plan = Plan { presses: 1, shift_length: 1s, crashes: Int.max_value() }
  expect check_run(plan).simulation.settling_time() >= 4s
}

test "events still happen, and the presses agree, once simulated time has run out" {
  forever = Duration.from_ms(Int.max_value())
  (report_every, max_delay) = each((forever, 0s), (30s, forever), (forever, forever))
  _ = check_run(Plan { shift_length: 2m, report_every, max_delay, crashes: 30, repeat: 100 })
}

test "the seed decides both the work and the network's luck" {
  runs = [u64(1), 1, 2].map(seed => check_run(Plan { seed, shift_length: 1m, crashes: 0 }))
  expect runs[0].steps == runs[1].steps

  first_garments = runs.map(run => run.steps.first_where(step => step.event is :garment(_))?.at)
  expect first_garments[0] != first_garments[2]
  expect runs[0].messages()[0].delays != runs[2].messages()[0].delays
}

// Checks a run as `check_run` does, and its closes and figures too. Returns each close's outcome.
fn check_closes(plan: Plan) -> List<Outcome> {
  shifts = plan.shifts else panic("the plan has no shifts to close")
  steps = check_run(plan).steps
  var replay = Shop.new(plan.presses), now = 0s
  var in_shift = Map<Int, Int>()    // By press, as far as the outcomes tell.
  var kept = Map<Int, List<Int>>()  // By press, the shift of each garment that hasn't been lost.
  var all_final_at: Duration? = none
  for step in steps {
    // Time only passes with a shift overdue if no running press could close it.
    overdue = replay.latest_shift()
    if step.at > now and overdue <= shifts and step.at > plan.shift_length * overdue {
      expect not replay.stations.any(
        (number, station) => replay.is_running(number) and station.shift() == overdue
      )
    }

    now = step.at
    if step.event is :close(shift, press) {
      expect shift == overdue and shift <= shifts and now >= plan.shift_length * shift
      expect replay.is_running(press)
    }

    _ = replay.apply(step.event)
    match (step.event, step.outcome) {
      (:boot(press), _) => in_shift[press] = replay.stations[press].stored.shift
      (:close(_, press), :closing(:moved(shift))) => in_shift[press] = shift
      (:deliver(_, press), :merged(_, some(shift))) => in_shift[press] = shift
      (:garment(press), _) => kept.get_or_insert(press, []).push(in_shift[press])
      (:crash(press, _), :crashed(lost)) => for _ in 0..lost { _ = kept[press].pop() }
      else => {}
    }

    if all_final_at is none and replay.is_final_everywhere(shifts) { all_final_at = now }
  }

  for shift in 1..=shifts {
    shares =
      List.filled_by(plan.presses, index => kept.get(index + 1)?.count(it => it == shift) else 0)
    figure = Figure { total: shares.sum(), shares }
    for press in 1..=plan.presses { expect replay.reading_at(press, shift) == :final(figure) }
  }

  // README.md's limit: two rounds of reports, after the time for a crashed press to come back.
  comeback = if plan.crashes > 0 {
    61s
  } else if plan.shift_length * shifts < 500ms {
    500ms
  } else {
    0s
  }

  round = plan.report_every + 1s + plan.max_delay
  expect all_final_at is some(at) and at <= last_shift_end(plan) + comeback + round * 2
  expect summary.first_wrong_shift(replay, shifts) is none

  steps.filter(step => step.event is :close(_, _)).map(step => step.outcome)
}

type FewShifts = Int where 1 <= it <= 5

test "every shift is closed on time, and ends final and right at every press" (
  presses: FewPresses,
  shifts: FewShifts,
  shift_seconds: u8,
  seed: u64,
  crashes: u8,
  loss: Percent,
  delay_seconds: u8,
) {
  shift_length = 1us + Int(shift_seconds) * 1s
  max_delay = Int(delay_seconds) * 1s
  _ = check_closes(Plan { presses, seed, shift_length, shifts, crashes, loss, max_delay })
}

test "shifts become final at the extremes" {
  (report_every, max_delay) =
    each((200ms, 0s), (200ms, 1m), (30s, 10h), (1000h, 0s), (1000h, 1000h))
  (shift_length, crashes, loss) = (each(1us, 1m), each(0, 60, Int.max_value()), each(0, 100))
  _ = check_closes(Plan { shift_length, shifts: 3, report_every, max_delay, crashes, loss })
}

test "shifts become final once simulated time has run out" {
  forever = Duration.from_ms(Int.max_value())
  _ = check_closes(Plan {
    shift_length: 1m,
    shifts: 2,
    report_every: forever,
    max_delay: each(0s, forever),
    crashes: 30,
  })
}

test "the supervisor retries closes that are refused, and those that are forgotten" {
  closes = check_closes(Plan { shift_length: 1m, shifts: 30, crashes: 60 })
  expect closes.any(outcome => outcome is :closing(:behind(_)))
  expect closes.count(outcome => outcome is :closing(:moved(_))) > 30
}

test "closing shifts doesn't alter the work or the crashes" (seed: u64) {
  plan = Plan { seed, shift_length: 6m, crashes: 30 }
  [whole, split] = [plan, Plan { ..plan, shift_length: 2m, shifts: 3 }].map(each_plan => {
    check_run(each_plan).steps.filter(step => step.event is :garment(_) | :crash(_, _))
  }) else panic("there are two plans")

  expect whole == split
}
