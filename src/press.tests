fn ready_press(number: Int, garments: Int) -> Press {
  var press = Press.start(number, Record.blank())
  _ = press.confirm_save()
  for _ in 0..garments { _ = press.count_garment() }
  press
}

test "a press counts nothing until its epoch is saved" {
  var press = Press.start(1, Record.blank())
  expect press.saving?.epoch == 1
  expect not press.count_garment()
  expect press.receive(ready_press(2, 3).tally) is none
  expect press.tally.total() == 0

  _ = press.confirm_save()
  expect press.count_garment()
  expect press.receive(ready_press(2, 3).tally) == 3
  expect press.tally.total() == 4
}

test "a reboot keeps the saved counts, and begins a fresh counter" {
  var press = Press.start(1, Record { epoch: 1, shift: 1, tally: ready_press(1, 5).tally })
  expect press.confirm_save()?.total() == 5
  expect press.count_garment()
  expect press.tally.count(Counter { boot: Boot { press: 1, epoch: 1 }, shift: 1 }) == 5
  expect press.tally.count(Counter { boot: Boot { press: 1, epoch: 2 }, shift: 1 }) == 1
}

test "a garment that's finished during a save waits for the next report" {
  var press = ready_press(1, 2)
  expect press.tick()
  expect press.count_garment()
  expect not press.tick()
  expect press.confirm_save()?.total() == 2
  expect press.confirm_save() is none

  expect press.tick()
  expect press.confirm_save()?.total() == 3
}

test "an idle press keeps reporting, and passes on what it has heard" {
  var press = ready_press(1, 0)
  expect press.receive(ready_press(2, 3).tally) == 3
  for _ in 0..2 {
    expect press.tick()
    expect press.confirm_save()?.total() == 3
  }
}
