// The command that drives a simulated shop of presses.
import cli
import io
import ./script
import ./shop { Impossible, Shop }
import ./summary

// Runs laundry presses that share their garment counts over a faulty, simulated network.
type Command =
  | play(Play)  // run a script of events, and print what each one does

type PressCount = Size where it >= 1, "has to be at least 1"

data Play {
  script: cli.File?,        // the events, one on each line (default: standard input)
  presses: PressCount = 3,  // how many presses the shop has
}

Command is cli.Cli
Play is cli.Cli { script as "SCRIPT" }

fn play(options: Play) -> u8 {
  var laundry = Shop.new(options.presses), line_number = 0
  io.reader_or_stdin(options.script?.path()).each_line(line => {
    line_number += 1
    if script.parse(line) is some(event) {
      outcome = laundry.apply(event)
      Console.print(script.line(event, script.describe(outcome)))
    }
  }) catch e {
    return match e {
      script.NotAnEvent(problem) => io.report(2, "presses: line {line_number}: {problem}")
      Impossible(problem) => io.report(2, "presses: line {line_number}: {problem.message}")
      io.Error(problem) => io.report(2, "presses: {problem}")
    }
  }

  Console.print("\n{summary.format(laundry)}")
  0
}

fn main() -> u8 {
  command = cli.read<Command>("presses") catch e { return cli.report(e) }
  match command {
    :play(options) => play(options)
  }
}
