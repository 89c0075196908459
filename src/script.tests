test "a printed event reads back the same" (event: Event, outcome: Outcome) {
  expect parse(line(event, describe(outcome))) == event
}

expect parse(each("", " \t", "# boot 1")) is none
expect parse(" deliver  3\tto 2# late") == some(:deliver(3, 2))

expect parse(
  each(
    "boot",
    "boot one",
    "boot 1 2",
    "undo",
    "undo 1 2",
    "deliver 3 2",
    "close 1 2",
    "read 1",
    "tick 99999999999999999999",
  )
) fails NotAnEvent {}

expect parse([0xff]) fails NotAnEvent {}

// main.tests sees the other outcomes in the command's output.
test describe {
  :already_saving           => "already saving"
  :not_heard                => "not heard, since the press isn't running"
  :merged(0, some(3))       => "adds nothing, and moves to shift 3"
  :merged(4, some(2))       => "adds 4, and moves to shift 2"
  :closing(:moved(2))       => "now in shift 2"
  :closing(:already_closed) => "already closed"
  :closing(:behind(1))      => "not closed, since the press is in shift 1"
  :closing(:not_running)    => "not closed, since the press isn't running"
}
