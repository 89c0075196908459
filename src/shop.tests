// Plain examples of what a shop does. shop/histories.tests tries generated ones.
import ./tally { Boot }

fn Shop.play(edit self, events: [Event]) {
  for event in events { _ = @apply(event) }
}

// Two running presses, whose first reports are numbers 1 and 2.
fn open_shop() -> Shop {
  var shop = Shop.new(2)
  shop.play([:boot(1), :save(1), :boot(2), :save(2)])
  shop
}

test "crashes during startup never lead to counting under a used epoch" {
  var shop = open_shop()
  shop.play([:garment(1), :tick(1), :save(1), :crash(1, false)])

  var next_epoch = 2
  for save_lands in [each(false, true), each(false, true)] {
    expect shop.apply(:boot(1)) == :starting(next_epoch)
    expect shop.apply(:garment(1)) == :not_pressed
    expect shop.apply(:crash(1, save_lands)) == :crashed(0)
    if save_lands { next_epoch += 1 }
  }

  shop.play([:boot(1), :save(1), :garment(1)])
  expect shop.pressed.count(Counter { boot: Boot { press: 1, epoch: next_epoch }, shift: 1 }) == 1
  expect shop.total_at(1) == 2
}

test "a crash loses just what hasn't reached storage" {
  var shop = open_shop()
  shop.play([:garment(1), :tick(1), :save(1), :garment(1), :garment(1), :tick(1), :garment(1)])
  (save_lands, lost) = each((false, 3), (true, 1))
  expect shop.apply(:crash(1, save_lands)) == :crashed(lost)
  shop.play([:boot(1)])
  expect shop.total_at(1) == 4 - lost
}

test "a report gets its credit once, even after its sender has rebooted" {
  var shop = open_shop()
  shop.play([:garment(1), :tick(1), :save(1), :crash(1, false), :boot(1), :save(1)])
  expect shop.apply(:deliver(3, 2)) == :merged(1, none)
  expect shop.apply(:deliver(each(1, 3, 4), 2)) == :merged(0, none)
  expect shop.total_at(2) == 1
}

test "reported work survives a power cut in the whole shop, though nobody heard it" {
  var shop = open_shop()
  shop.play([:garment(1), :tick(1), :save(1), :expire(3), :crash(1, false), :crash(2, false)])
  shop.play([:boot(1), :boot(2), :save(1)])
  expect shop.apply(:deliver(4, 2)) == :not_heard
  shop.play([:save(2), :deliver(4, 2)])
  expect shop.total_at(1) == 1 and shop.total_at(2) == 1
}

test "a report from a later shift moves a press there, and a late one credits its own shift" {
  var shop = open_shop()
  shop.play([:garment(1), :tick(1), :save(1), :close(1, 1), :close(2, 1), :tick(1), :save(1)])
  expect shop.apply(:deliver(4, 2)) == :merged(1, some(3))
  expect shop.apply(:deliver(each(1, 3, 4), 2)) == :merged(0, none)

  shop.play([:garment(2)])
  known = shop.stations[2].press?.tally else panic("the press is on")
  expect [1, 2, 3].map(shift => known.subtotal(counter => counter.shift == shift)) == [1, 0, 1]
}

test "a crash forgets an unsaved move, and loses the unsaved work of every shift" {
  var shop = open_shop()
  shop.play([:garment(1), :close(1, 1), :garment(1), :garment(1)])
  expect shop.apply(:crash(1, false)) == :crashed(3)
  expect [1, 2].map(shift => shop.lost.subtotal(counter => counter.shift == shift)) == [1, 2]

  shop.play([:boot(1), :save(1)])
  expect shop.apply(:close(2, 1)) == :closing(:behind(1))
}

test "a figure is final once every press has saved in a later shift, until a crash forgets that" {
  var shop = open_shop()
  shop.play([:garment(1), :garment(2), :garment(2), :close(1, 1), :tick(1), :save(1)])
  shop.play([:tick(2), :deliver(3, 2), :save(2)])
  figure = Figure { total: 3, shares: [1, 2] }

  // Press 2's save began in shift 1, so it takes another.
  expect shop.reading_at(2, 1) == :waiting(figure, [2])
  shop.play([:tick(2), :save(2), :deliver(5, 1)])
  expect shop.reading_at(each(1, 2), 1) == :final(figure)

  shop.play([:crash(1, false), :boot(1)])
  expect shop.reading_at(1, 1) == :waiting(Figure { total: 1, shares: [1, 0] }, [2])
}

test "a crash neither loses nor brings back a garment that was taken back during a save" {
  var shop = open_shop()
  shop.play([:garment(1), :tick(1), :garment(1), :garment(1), :undo(1)])
  (save_lands, lost) = each((false, 2), (true, 1))
  expect shop.apply(:crash(1, save_lands)) == :crashed(lost)
  shop.play([:boot(1), :save(1)])
  expect shop.apply(:undo(1)) == :undoing(:nothing_left)
  expect shop.pressed.total() == 2 and shop.total_at(1) == 2 - lost
}

test "events that can't happen are refused" {
  var shop = open_shop()
  shop.play([:crash(2, false), :expire(1)])
  stranger = each(0, 3)
  for event in [Event.boot(stranger), :garment(stranger), :tick(stranger), :save(stranger)] {
    expect shop.apply(event) fails :no_such_press
  }

  expect shop.apply(each(:crash(stranger, true), :deliver(2, stranger))) fails :no_such_press
  expect shop.apply(each(:close(1, stranger), :read(1, stranger))) fails :no_such_press
  expect shop.apply(:undo(stranger)) fails :no_such_press
  expect shop.apply(:close(each(0, -1), each(1, 2))) fails :no_such_shift
  expect shop.apply(:read(each(0, -1), each(1, 2))) fails :no_such_shift
  expect shop.apply(:boot(1)) fails :already_on
  expect shop.apply(:save(1)) fails :not_saving
  expect shop.apply(each(:tick(2), :save(2), :crash(2, true))) fails :off
  expect shop.apply(each(:deliver(1, 1), :deliver(3, 1), :expire(1))) fails :no_such_report
}
