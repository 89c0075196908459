test "a printed event reads back the same" (event: Event, outcome: Outcome) {
  expect parse(line(event, describe(outcome))) == event
}

expect parse(each("", " \t", "# boot 1")) is none
expect parse(" deliver  3\tto 2# late") == some(:deliver(3, 2))

expect parse(
  each(
    "boot",
    "boot one",
    "boot 1 2",
    "undo",
    "undo 1 2",
    "deliver 3 2",
    "close 1 2",
    "read 1",
    "tick 99999999999999999999",
  )
) fails NotAnEvent {}

expect parse([0xff]) fails NotAnEvent {}

const figure = Figure { total: 5, shares: [3, 2] }

test describe {
  :starting(2)                             => "saving epoch 2"
  :counted                                 => "counted"
  :not_pressed                             => "not pressed, since the press isn't running"
  :undoing(:taken_back(1))                 => "taken back"
  :undoing(:nothing_left)                  => "nothing to take back"
  :undoing(:not_running)                   => "not taken back, since the press isn't running"
  :saving                                  => "saving its counts"
  :already_saving                          => "already saving"
  :reported(1, true)                       => "running, and sends report 1"
  :reported(3, false)                      => "sends report 3"
  :crashed(2)                              => "loses 2 unsaved"
  :merged(0, none)                         => "adds nothing"
  :merged(4, none)                         => "adds 4"
  :merged(0, some(3))                      => "adds nothing, and moves to shift 3"
  :merged(4, some(2))                      => "adds 4, and moves to shift 2"
  :not_heard                               => "not heard, since the press isn't running"
  :expired                                 => "gone from the network"
  :closing(:moved(2))                      => "now in shift 2"
  :closing(:already_closed)                => "already closed"
  :closing(:behind(1))                     => "not closed, since the press is in shift 1"
  :closing(:not_running)                   => "not closed, since the press isn't running"
  :reading(none)                           => "off"
  :reading(some(:not_begun))               => "not begun"
  :reading(some(:open(figure)))            => "5 (3 + 2), open"
  :reading(some(:waiting(figure, [1, 2]))) => "5 (3 + 2), waiting for 1, 2"
  :reading(some(:final(figure)))           => "5 (3 + 2), final"
}
