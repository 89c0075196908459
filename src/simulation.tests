import ./summary

// Runs a shift, and checks the shop's rules against what its events add up to.
fn check_shift(plan: Plan) -> Simulation {
  var simulation = Simulation.new(plan), pressed = 0, lost = 0
  var garment_times = Map<Int, List<Duration>>()  // For each press's current boot.
  var epochs_run = Set<(Int, Int)>()
  while simulation.step() is some(step) {
    match (step.event, step.outcome) {
      (:boot(press), _) => garment_times[press] = []
      (:save(press), :reported(_, true)) => {
        boot = (press, simulation.shop.stations[press].stored.epoch)
        expect not epochs_run.has(boot)
        epochs_run.add(boot)
      }
      (:garment(press), outcome) => {
        expect outcome == :counted
        pressed += 1
        garment_times[press].push(step.at)
      }
      (:crash(press, _), :crashed(garments)) => {
        // Only the last report interval and the time for two saves are at risk.
        at_risk = garment_times[press].count(at => step.at - at <= plan.report_every + 1s)
        expect 0 <= garments <= at_risk
        lost += garments
      }
      else => {}
    }

    for press in 1..=plan.presses {
      if simulation.shop.total_at(press) is some(total) { expect total <= pressed - lost }
    }
  }

  for press in 1..=plan.presses { expect simulation.shop.total_at(press) == pressed - lost }
  expect summary.all_work(simulation.shop) == summary.Work { pressed, lost }
  expect simulation.settling_time() <= 61s + plan.report_every + plan.max_delay
  simulation
}

type FewPresses = Int where 1 <= it <= 4

test "the rules hold through any shift" (
  presses: FewPresses,
  seed: u64,
  crashes: u8,
  loss: Percent,
  repeat: Percent,
  delay_seconds: u8,
) {
  max_delay = Int(delay_seconds) * 1s
  _ = check_shift(Plan { presses, seed, shift: 10m, crashes, loss, repeat, max_delay })
}

test "the rules hold at the extremes" {
  _ = check_shift(Plan {
    shift: each(1us, 2m),
    report_every: each(200ms, 1000h),
    crashes: each(0, 60, Int.max_value()),
    loss: each(0, 100),
    repeat: 100,
    max_delay: each(0s, 1000h),
  })
}

test "an ordinary shift has every kind of fault" {
  simulation = check_shift(Plan {})
  expect 0 < simulation.startup_crashes < simulation.crashes
  expect simulation.network.traffic.lost > 0 and simulation.network.traffic.repeated > 0
  expect summary.all_work(simulation.shop).lost > 0
}

test "the network's faults never change the final total" (seed: u64) {
  plan = Plan { seed, shift: 5m, crashes: 30 }
  perfect = check_shift(Plan { ..plan, loss: 0, repeat: 0, max_delay: 0s })
  dead = check_shift(Plan { ..plan, loss: 100, repeat: 100 })
  expect perfect.shop.total_at(1) == dead.shop.total_at(1)
}
