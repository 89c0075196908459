fn ready_press(number: Int, garments: Int) -> Press {
  var press = Press.start(number, Record.blank())
  _ = press.confirm_save()
  for _ in 0..garments { _ = press.count_garment() }
  press
}

fn report_of(number: Int, garments: Int) -> Record {
  var press = ready_press(number, garments)
  _ = press.tick()
  press.confirm_save() else panic("a save was under way")
}

test "a press counts nothing until its epoch is saved" {
  var press = Press.start(1, Record.blank())
  expect press.saving?.epoch == 1
  expect not press.count_garment()
  expect press.receive(report_of(2, 3)) is none
  expect press.tally.total() == 0

  _ = press.confirm_save()
  expect press.count_garment()
  expect press.receive(report_of(2, 3))?.added == 3
  expect press.tally.total() == 4
}

test "a reboot keeps the saved counts, and begins a fresh counter" {
  var press = Press.start(1, report_of(1, 5))
  expect press.confirm_save()?.tally.total() == 5
  expect press.count_garment()
  expect press.tally.count(Counter { boot: Boot { press: 1, epoch: 1 }, shift: 1 }) == 5
  expect press.tally.count(Counter { boot: Boot { press: 1, epoch: 2 }, shift: 1 }) == 1
}

test "a garment that's finished during a save waits for the next report" {
  var press = ready_press(1, 2)
  expect press.tick()
  expect press.count_garment()
  expect not press.tick()
  expect press.confirm_save()?.tally.total() == 2
  expect press.confirm_save() is none

  expect press.tick()
  expect press.confirm_save()?.tally.total() == 3
}

test "an idle press keeps reporting, and passes on what it has heard" {
  var press = ready_press(1, 0)
  expect press.receive(report_of(2, 3))?.added == 3
  for _ in 0..2 {
    expect press.tick()
    expect press.confirm_save()?.tally.total() == 3
  }
}

test "a press only closes the shift that it's running in, and begins no save" {
  var press = Press.start(1, Record.blank())
  expect press.close(1) == :not_running

  _ = press.confirm_save()
  expect press.close(2) == :behind(1)
  expect press.close(1) == :moved(2)
  expect press.close(1) == :already_closed
  expect press.shift == 2 and press.saving is none
}

test "a save is in the shift where it began, and a press boots into its saved shift" {
  var press = ready_press(1, 0)
  _ = press.close(1)
  _ = press.tick()
  _ = press.close(2)
  saved = press.confirm_save() else panic("a save was under way")
  expect saved.shift == 2 and press.shift == 3
  expect Press.start(1, saved).shift == 2
}

test "undos take back a press's own garments, newest first, each from its own shift" {
  var press = ready_press(1, 2)
  _ = press.close(1)
  _ = press.count_garment()
  _ = press.close(2)
  _ = press.receive(report_of(2, 3))
  for (shift, total) in [(2, 5), (1, 4), (1, 3)] {
    expect press.undo() == :taken_back(shift) and press.tally.total() == total
  }

  expect press.undo() == :nothing_left
  expect press.tally.total() == 3 and press.shift == 3 and press.saving is none
}

test "a garment can't be taken back once a save of it has begun, but a later one can" {
  var press = ready_press(1, 2)
  expect press.tick()
  expect press.undo() == :nothing_left

  _ = press.count_garment()
  _ = press.count_garment()
  expect not press.tick()
  expect press.undo() == :taken_back(1)
  expect press.confirm_save()?.tally.total() == 2
  expect press.undo() == :taken_back(1)
  expect press.undo() == :nothing_left and press.tally.total() == 2
}

test "a press takes back nothing while it starts, nor from an earlier boot" {
  var press = Press.start(1, report_of(1, 5))
  expect press.undo() == :not_running
  _ = press.confirm_save()
  expect press.undo() == :nothing_left and press.tally.total() == 5
}
