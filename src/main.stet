// The command that drives a simulated shop of presses.
import cli
import io
import ./script
import ./shop { Impossible, Shop }
import ./simulation { Plan, PressCount, Simulation }
import ./summary

// Runs laundry presses that share their garment counts over a faulty, simulated network.
type Command =
  | simulate(Plan)  // run a shift with random faults, and print how it ends
  | trace(Plan)     // print every event of that shift, as a script
  | play(Play)      // run a script of events, and print what each one does

data Play {
  script: cli.File?,        // the events, one on each line (default: standard input)
  presses: PressCount = 3,  // how many presses the shop has
}

Command is cli.Cli
Play is cli.Cli { script as "SCRIPT" }

fn simulate(plan: Plan) -> u8 {
  var run = Simulation.new(plan)
  while run.step() is not none {}
  print_ending(run)
}

// Exits with 1 if the presses don't end on the right total and final figures, which only a bug
// could cause.
fn print_ending(run: Simulation) -> u8 {
  claim if result == 0 {
    every number, _ in run.shop.stations {
      run.shop.total_at(number) is some(total) and total == run.shop.right_total()
    }
  }

  // A figure that's final is right, as proofs/figures.stet proves.
  claim if result == 0 and run.plan.shifts is some(shifts) {
    every index in 0..shifts {
      every number, _ in run.shop.stations { run.shop.is_final_at(number, index + 1) }
    }
  }

  Console.print("{summary.format_faults(run)}\n\n{summary.format(run.shop)}")

  work = summary.all_work(run.shop)
  if summary.agreed_total(run.shop) != work.pressed - work.lost {
    return io.report(1, "presses: every press should show {work.pressed - work.lost}")
  }

  if summary.first_wrong_shift(run.shop, run.plan.shifts else 0) is some(shift) {
    return io.report(1, "presses: not every press shows the right final figure for shift {shift}")
  }

  Console.print("The totals settled {run.settling_time().round_up(1s)} after the shift.")
  0
}

fn print_trace(plan: Plan) -> u8 {
  var run = Simulation.new(plan)
  while run.step() is some(step) {
    Console.print(script.line(step.event, "{clock_time(step.at)} {script.describe(step.outcome)}"))
  }

  0
}

fn clock_time(elapsed: Duration) -> Text {
  minutes = (elapsed % 1h) / 1m
  seconds = (elapsed % 1m) / 1s
  ms = (elapsed % 1s) / 1ms
  "{elapsed / 1h}:{minutes.zero_pad(2)}:{seconds.zero_pad(2)}.{ms.zero_pad(3)}"
}

fn play(options: Play) -> u8 {
  var laundry = Shop.new(options.presses), line_number = 0
  script.each_line(io.reader_or_stdin(options.script?.path()), (number, line) => {
    line_number = number
    if script.parse(line) is some(event) {
      outcome = laundry.apply(event)
      Console.print(script.line(event, script.describe(outcome)))
    }
  }) catch e {
    return match e {
      script.NotAnEvent(problem) => io.report(2, "presses: line {line_number}: {problem}")
      Impossible(problem) => io.report(2, "presses: line {line_number}: {problem.message}")
      io.Error(problem) => io.report(2, "presses: {problem}")
    }
  }

  Console.print("\n{summary.format(laundry)}")
  0
}

fn main() -> u8 {
  command = cli.read<Command>("presses") catch e { return cli.report(e) }
  match command {
    :simulate(plan) => simulate(plan)
    :trace(plan) => print_trace(plan)
    :play(options) => play(options)
  }
}
