// Drives a shop through its shifts, with garments, crashes and network faults drawn from a seed.
// When the last shift ends, so do the work, the crashes and the loss of messages.
import cli
import random { Rng }
import ./network { Delay, Faults, Network, Percent }
import ./shop { Event, Outcome, Shop }
import ./supervisor { Supervisor }

data Span { shortest: Duration, longest: Duration }

const garment_time = Span { shortest: 5s, longest: 25s }
const save_time = Span { shortest: 10ms, longest: 500ms }
const downtime = Span { shortest: 5s, longest: 1m }

// Startup is so brief that an ordinary crash would hardly ever hit it, so these come on top.
const startup_crash_chance = 0.25

pub type PressCount = Int where it >= 1, "has to be at least 1"
pub type ShiftCount = Int where it >= 1, "has to be at least 1"
pub type Period = Duration where it > 0s, "has to be longer than 0s"
pub type CrashRate = Int where it >= 0, "can't be negative"

pub data Plan {
  presses: PressCount = 3,     // how many presses the shop has
  seed: u64 = 1,               // the same seed gives the same run
  shift_length: Period = 8h,   // how long the presses work in a shift
  shifts: ShiftCount? = none,  // work N shifts and close each (default: one, left open)
  report_every: Period = 30s,  // how often a press saves its counts and reports them
  crashes: CrashRate = 2,      // about how often a running press crashes in an hour
  loss: Percent = 20,          // the percentage of messages that are lost during the shift
  repeat: Percent = 10,        // the percentage of the others that arrive twice
  max_delay: Delay = 2m,       // the longest that a message takes
}

Plan is cli.Cli { shift_length as "--shift" }

fn Plan.end_of_work(self) -> Duration { @shift_length * (@shifts else 1) }

// An event that has happened, and when, counted from the start of the first shift.
pub data Step { at: Duration, event: Event, outcome: Outcome }

// Events that are due together happen in the order that they were scheduled.
data Scheduled { at: Duration, order: Int, event: Event }

fn is_sooner(a: Scheduled, b: Scheduled) -> Bool { (a.at, a.order) < (b.at, b.order) }

pub type Simulation {
  pub readonly shop: Shop,
  pub readonly network: Network,
  pub readonly crashes: Int = 0,
  pub readonly startup_crashes: Int = 0,
  pub readonly plan: Plan,
  supervisor: Supervisor,
  rng: Rng,
  agenda: Heap<Scheduled> = Heap(),
  events_scheduled: Int = 0,
  now: Duration = 0s,
  last_change: Duration = 0s,  // When any press's display last changed.
}

pub fn Simulation.new(plan: Plan) -> Simulation {
  faults = Faults { loss: plan.loss, repeat: plan.repeat, max_delay: plan.max_delay }

  // The network and the supervisor have their own streams, so as not to alter the work or the
  // crashes.
  var simulation = Simulation {
    shop: Shop.new(plan.presses),
    network: Network.new(faults, random.stream(plan.seed, 1)),
    plan,
    supervisor: Supervisor.new(plan.shifts else 0, plan.shift_length, random.stream(plan.seed, 2)),
    rng: random.stream(plan.seed, 0),
  }

  for press in 1..=plan.presses { simulation.schedule(0s, :boot(press)) }
  simulation
}

// Runs the next event. Returns none once the last report has left the network.
pub fn Simulation.step(edit self) -> Step? {
  (at, event) = try @next_event()
  @now = at
  if event is :crash(press, _) {
    @crashes += 1
    if not @shop.is_running(press) { @startup_crashes += 1 }
  }

  outcome = @shop.apply(event) catch _ { panic("an impossible event was scheduled") }
  if changes_a_display(outcome) { @last_change = at }
  @supervisor.observe(outcome, @shop)
  @follow_up(event, outcome)
  Step { at, event, outcome }
}

// A close comes before anything else that's due, so its press is still running when it happens.
fn Simulation.next_event(edit self) -> (Duration, Event)? {
  if @supervisor.due() is some(due)
      and @agenda.peek() is some(soonest)
      and due <= soonest.at
      and @supervisor.choose_close(@shop) is some(close) {
    return (max(due, @now), close)
  }

  Scheduled { at, event, .. } = try @agenda.pop(is_sooner)
  (at, event)
}

// How long the totals went on changing after the last shift.
pub fn Simulation.settling_time(self) -> Duration { max(@last_change - @plan.end_of_work(), 0s) }

fn changes_a_display(outcome: Outcome) -> Bool {
  match outcome {
    :starting(_) | :counted | :crashed(_) => true
    :undoing(undoing) => undoing is :taken_back(_)
    :merged(added, _) => added > 0
    :not_pressed | :saving | :already_saving | :reported(_, _) | :not_heard | :expired => false
    :closing(_) | :reading(_) => false
  }
}

fn Simulation.follow_up(edit self, event: Event, outcome: Outcome) {
  match event {
    :boot(press) => @after_boot(press)
    :garment(press) => @schedule_garment(press)
    :tick(press) => {
      if outcome is :saving { @schedule(@draw(save_time), :save(press)) }
      if @needs_more_reports() { @schedule(@plan.report_every, :tick(press)) }
    }
    :save(press) => {
      :reported(report, is_first) = outcome else panic("every save ends in a report")
      @broadcast(report, press)
      if is_first {
        @schedule_garment(press)
        @schedule(@plan.report_every, :tick(press))
      }
    }
    :crash(press, _) => {
      @agenda.retain(scheduled => not is_canceled_by_crash(scheduled.event, press), is_sooner)
      @schedule(@draw(downtime), :boot(press))
    }
    :undo(_) | :deliver(_, _) | :expire(_) | :close(_, _) | :read(_, _) => {}
  }
}

// A real press would tick forever. The run only needs one report after all are back up, and as many
// more as make the last shift final.
fn Simulation.needs_more_reports(self) -> Bool {
  all_running_by = @plan.end_of_work() + downtime.longest + save_time.longest
  @now < all_running_by or (@plan.shifts is some(last) and not @shop.is_final_everywhere(last))
}

// Schedules the save of the new epoch, and the crash that will end this boot.
fn Simulation.after_boot(edit self, press: Int) {
  startup = @draw(save_time)
  @schedule(startup, :save(press))
  if @plan.crashes == 0 { return }

  uptime = if @rng.chance(startup_crash_chance) {
    @draw(Span { shortest: 0s, longest: startup })
  } else {
    @draw_wait(1h / @plan.crashes)
  }

  @schedule_during_work(uptime, :crash(press, @rng.chance(0.5)))
}

// A press's work, timer and save die with it. Reports that are in the network carry on.
fn is_canceled_by_crash(event: Event, crashed: Int) -> Bool {
  match event {
    :garment(press) | :undo(press) | :tick(press) | :save(press) => press == crashed
    :boot(_) | :crash(_, _) | :deliver(_, _) | :expire(_) | :close(_, _) | :read(_, _) => false
  }
}

fn Simulation.broadcast(edit self, report: Int, sender: Int) {
  if @now >= @plan.end_of_work() { @network.heal() }

  var longest_delay = 0s
  for receiver in 1..=@plan.presses {
    if receiver == sender { continue }
    for delay in @network.send() {
      @schedule(delay, :deliver(report, receiver))
      longest_delay = max(longest_delay, delay)
    }
  }

  @schedule(longest_delay, :expire(report))
}

fn Simulation.schedule_garment(edit self, press: Int) {
  @schedule_during_work(@draw(garment_time), :garment(press))
}

fn Simulation.schedule_during_work(edit self, wait: Duration, event: Event) {
  if @now + wait < @plan.end_of_work() { @schedule(wait, event) }
}

fn Simulation.schedule(edit self, wait: Duration, event: Event) {
  @agenda.push(Scheduled { at: @now + wait, order: @events_scheduled, event }, is_sooner)
  @events_scheduled += 1
}

fn Simulation.draw(edit self, span: Span) -> Duration {
  @rng.between(span.shortest.micros(), span.longest.micros()) * 1us
}

// The wait for something that's as likely at one moment as at any other.
fn Simulation.draw_wait(edit self, mean: Duration) -> Duration {
  seconds = -mean.float_seconds() * (1.0 - @rng.float()).ln()
  Duration.from_float_seconds(seconds) else panic("a wait is at most 37 times its mean")
}
