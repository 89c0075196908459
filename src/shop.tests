fn Shop.play(edit self, events: [Event]) {
  for event in events { _ = @apply(event) }
}

// Two running presses, whose first reports are numbers 1 and 2.
fn open_shop() -> Shop {
  var shop = Shop.new(2)
  shop.play([:boot(1), :save(1), :boot(2), :save(2)])
  shop
}

test "crashes during startup never lead to counting under a used epoch" {
  var shop = open_shop()
  shop.play([:garment(1), :tick(1), :save(1), :crash(1, false)])

  var next_epoch = 2
  for save_lands in [each(false, true), each(false, true)] {
    expect shop.apply(:boot(1)) == :starting(next_epoch)
    expect shop.apply(:garment(1)) == :not_pressed
    expect shop.apply(:crash(1, save_lands)) == :crashed(0)
    if save_lands { next_epoch += 1 }
  }

  shop.play([:boot(1), :save(1), :garment(1)])
  expect shop.pressed.count(Boot { press: 1, epoch: next_epoch }) == 1
  expect shop.total_at(1) == 2
}

test "a crash loses just what hasn't reached storage" {
  var shop = open_shop()
  shop.play([:garment(1), :tick(1), :save(1), :garment(1), :garment(1), :tick(1), :garment(1)])
  (save_lands, lost) = each((false, 3), (true, 1))
  expect shop.apply(:crash(1, save_lands)) == :crashed(lost)
  shop.play([:boot(1)])
  expect shop.total_at(1) == 4 - lost
}

test "a report gets its credit once, even after its sender has rebooted" {
  var shop = open_shop()
  shop.play([:garment(1), :tick(1), :save(1), :crash(1, false), :boot(1), :save(1)])
  expect shop.apply(:deliver(3, 2)) == :merged(1)
  expect shop.apply(:deliver(each(1, 3, 4), 2)) == :merged(0)
  expect shop.total_at(2) == 1
}

test "reported work survives a power cut in the whole shop, though nobody heard it" {
  var shop = open_shop()
  shop.play([:garment(1), :tick(1), :save(1), :expire(3), :crash(1, false), :crash(2, false)])
  shop.play([:boot(1), :boot(2), :save(1)])
  expect shop.apply(:deliver(4, 2)) == :not_heard
  shop.play([:save(2), :deliver(4, 2)])
  expect shop.total_at(1) == 1 and shop.total_at(2) == 1
}

test "events that can't happen are refused" {
  var shop = open_shop()
  shop.play([:crash(2, false), :expire(1)])
  expect shop.apply(:garment(each(0, 3))) fails :no_such_press
  expect shop.apply(:boot(1)) fails :already_on
  expect shop.apply(:save(1)) fails :not_saving
  expect shop.apply(each(:tick(2), :save(2), :crash(2, true))) fails :off
  expect shop.apply(each(:deliver(1, 1), :deliver(3, 1), :expire(1))) fails :no_such_report
}
