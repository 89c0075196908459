import ./shop/model { Model }
import ./summary
import ./tally { Boot }

fn Shop.play(edit self, events: [Event]) {
  for event in events { _ = @apply(event) }
}

// Two running presses, whose first reports are numbers 1 and 2.
fn open_shop() -> Shop {
  var shop = Shop.new(2)
  shop.play([:boot(1), :save(1), :boot(2), :save(2)])
  shop
}

test "crashes during startup never lead to counting under a used epoch" {
  var shop = open_shop()
  shop.play([:garment(1), :tick(1), :save(1), :crash(1, false)])

  var next_epoch = 2
  for save_lands in [each(false, true), each(false, true)] {
    expect shop.apply(:boot(1)) == :starting(next_epoch)
    expect shop.apply(:garment(1)) == :not_pressed
    expect shop.apply(:crash(1, save_lands)) == :crashed(0)
    if save_lands { next_epoch += 1 }
  }

  shop.play([:boot(1), :save(1), :garment(1)])
  expect shop.pressed.count(Counter { boot: Boot { press: 1, epoch: next_epoch }, shift: 1 }) == 1
  expect shop.total_at(1) == 2
}

test "a crash loses just what hasn't reached storage" {
  var shop = open_shop()
  shop.play([:garment(1), :tick(1), :save(1), :garment(1), :garment(1), :tick(1), :garment(1)])
  (save_lands, lost) = each((false, 3), (true, 1))
  expect shop.apply(:crash(1, save_lands)) == :crashed(lost)
  shop.play([:boot(1)])
  expect shop.total_at(1) == 4 - lost
}

test "a report gets its credit once, even after its sender has rebooted" {
  var shop = open_shop()
  shop.play([:garment(1), :tick(1), :save(1), :crash(1, false), :boot(1), :save(1)])
  expect shop.apply(:deliver(3, 2)) == :merged(1, none)
  expect shop.apply(:deliver(each(1, 3, 4), 2)) == :merged(0, none)
  expect shop.total_at(2) == 1
}

test "reported work survives a power cut in the whole shop, though nobody heard it" {
  var shop = open_shop()
  shop.play([:garment(1), :tick(1), :save(1), :expire(3), :crash(1, false), :crash(2, false)])
  shop.play([:boot(1), :boot(2), :save(1)])
  expect shop.apply(:deliver(4, 2)) == :not_heard
  shop.play([:save(2), :deliver(4, 2)])
  expect shop.total_at(1) == 1 and shop.total_at(2) == 1
}

test "a report from a later shift moves a press there, and a late one credits its own shift" {
  var shop = open_shop()
  shop.play([:garment(1), :tick(1), :save(1), :close(1, 1), :close(2, 1), :tick(1), :save(1)])
  expect shop.apply(:deliver(4, 2)) == :merged(1, some(3))
  expect shop.apply(:deliver(each(1, 3, 4), 2)) == :merged(0, none)

  shop.play([:garment(2)])
  known = shop.stations[2].press?.tally else panic("the press is on")
  expect [1, 2, 3].map(shift => known.subtotal(counter => counter.shift == shift)) == [1, 0, 1]
}

test "a crash forgets an unsaved move, and loses the unsaved work of every shift" {
  var shop = open_shop()
  shop.play([:garment(1), :close(1, 1), :garment(1), :garment(1)])
  expect shop.apply(:crash(1, false)) == :crashed(3)
  expect [1, 2].map(shift => shop.lost.subtotal(counter => counter.shift == shift)) == [1, 2]

  shop.play([:boot(1), :save(1)])
  expect shop.apply(:close(2, 1)) == :closing(:behind(1))
}

test "a figure is final once every press has saved in a later shift, until a crash forgets that" {
  var shop = open_shop()
  shop.play([:garment(1), :garment(2), :garment(2), :close(1, 1), :tick(1), :save(1)])
  shop.play([:tick(2), :deliver(3, 2), :save(2)])
  figure = Figure { total: 3, shares: [1, 2] }

  // Press 2's save began in shift 1, so it takes another.
  expect shop.reading_at(2, 1) == :waiting(figure, [2])
  shop.play([:tick(2), :save(2), :deliver(5, 1)])
  expect shop.reading_at(each(1, 2), 1) == :final(figure)

  shop.play([:crash(1, false), :boot(1)])
  expect shop.reading_at(1, 1) == :waiting(Figure { total: 1, shares: [1, 0] }, [2])
}

test "a crash neither loses nor brings back a garment that was taken back during a save" {
  var shop = open_shop()
  shop.play([:garment(1), :tick(1), :garment(1), :garment(1), :undo(1)])
  (save_lands, lost) = each((false, 2), (true, 1))
  expect shop.apply(:crash(1, save_lands)) == :crashed(lost)
  shop.play([:boot(1), :save(1)])
  expect shop.apply(:undo(1)) == :undoing(:nothing_left)
  expect shop.pressed.total() == 2 and shop.total_at(1) == 2 - lost
}

test "a garment that's taken back straight away leaves the summary as it was" (steps: List<Step>) {
  var shop = Shop.new(3)
  for step in steps {
    for event in step.events(shop.reports_sent) {
      _ = shop.apply(event) catch _ { continue }
    }

    before = summary.format(shop)
    for number in 1..=3 { shop.count_and_take_back(number) }
    expect summary.format(shop) == before
  }
}

test "events that can't happen are refused" {
  var shop = open_shop()
  shop.play([:crash(2, false), :expire(1)])
  stranger = each(0, 3)
  for event in [Event.boot(stranger), :garment(stranger), :tick(stranger), :save(stranger)] {
    expect shop.apply(event) fails :no_such_press
  }

  expect shop.apply(each(:crash(stranger, true), :deliver(2, stranger))) fails :no_such_press
  expect shop.apply(each(:close(1, stranger), :read(1, stranger))) fails :no_such_press
  expect shop.apply(:undo(stranger)) fails :no_such_press
  expect shop.apply(:close(each(0, -1), each(1, 2))) fails :no_such_shift
  expect shop.apply(:read(each(0, -1), each(1, 2))) fails :no_such_shift
  expect shop.apply(:boot(1)) fails :already_on
  expect shop.apply(:save(1)) fails :not_saving
  expect shop.apply(each(:tick(2), :save(2), :crash(2, true))) fails :off
  expect shop.apply(each(:deliver(1, 1), :deliver(3, 1), :expire(1))) fails :no_such_report
}

type Number = Int where 1 <= it <= 3

// `work`, `report` and `tell` are common runs of events, which get a generated history somewhere
// sooner.
type Step =
  | boot(Number)
  | garment(Number)
  | undo(Number)
  | tick(Number)
  | save(Number)
  | crash(Number, Bool)
  | deliver(u8, Number)
  | expire(u8)
  | close(shift: Number, Number)
  | work(Number)
  | report(Number)
  | tell(sender: Number, receiver: Number)

fn Step.events(self, reports_sent: Int) -> List<Event> {
  match self {
    :boot(number) => [:boot(number)]
    :garment(number) => [:garment(number)]
    :undo(number) => [:undo(number)]
    :tick(number) => [:tick(number)]
    :save(number) => [:save(number)]
    :crash(number, save_lands) => [:crash(number, save_lands)]
    :deliver(choice, number) => [:deliver(1 + Int(choice) % max(reports_sent, 1), number)]
    :expire(choice) => [:expire(1 + Int(choice) % max(reports_sent, 1))]
    :close(shift, number) => [:close(shift, number)]
    :work(number) => [:boot(number), :save(number), :garment(number)]
    :report(number) => [:tick(number), :save(number)]
    :tell(sender, receiver) => [:tick(sender), :save(sender), :deliver(reports_sent + 1, receiver)]
  }
}

test "outcomes and totals match a model that tracks each garment, and agree once reports flow" (
  bursts: List<List<Step>>,
) {
  var shop = Shop.new(3), model = Model {}
  for step in bursts.flat_map(steps => steps) {
    for event in step.events(shop.reports_sent) {
      outcome = some(shop.apply(event)) catch _ { none }
      expect outcome == model.apply(event)
      for index, press in model.presses {
        expect shop.total_at(index + 1)
          == if press.is_on { some(press.known.tickets.size) } else { none }
      }
    }
  }

  shop.exchange_reports()
  expect shop.pressed.total() == model.garments.size
    and shop.lost.total() == model.lost_tickets.size
  for number in 1..=3 {
    expect shop.total_at(number) == model.garments.size - model.lost_tickets.size
  }
}

// Checks what every press reads of every shift, and adds any final figure to those seen.
fn Shop.check_readings(edit self, edit model: Model, edit finals: Map<Int, Figure>) {
  for number in 1..=3 {
    var total = 0, final_figures = List<Int>()
    for shift in 1..=4 {
      outcome = @apply(:read(shift, number))
      expect outcome == model.apply(:read(shift, number))
      match outcome {
        :reading(some(:open(figure) | :waiting(figure, _))) => total += figure.total
        :reading(some(:final(figure))) => {
          total += figure.total
          final_figures.push(figure.total)
          expect figure == finals.get_or_insert(shift, figure)
        }
        else => {}
      }
    }

    expect total == (@total_at(number) else 0)
    expect @final_figures_at(number) == final_figures
  }

  for shift, figure in finals { expect figure == model.right_figure(shift) }
}

// Plays some steps on both the shop and the model, and checks the readings after each event.
fn Shop.follow(edit self, steps: [Step], edit model: Model, edit finals: Map<Int, Figure>) {
  for step in steps {
    for event in step.events(@reports_sent) {
      expect (some(@apply(event)) catch _ { none }) == model.apply(event)
      @check_readings(edit model, edit finals)
    }
  }
}

// Chance alone would seldom make a figure final, so rounds of reports come between the bursts.
test "readings match the model, add up to the total, and are right for good once they're final" (
  bursts: [(List<Step>, Bool); 5],
) {
  var shop = Shop.new(3), model = Model {}, finals = Map<Int, Figure>()
  round: List<Step> = [:work(1), :work(2), :work(3), :tell(1, 2), :tell(2, 3), :tell(3, 1)]
  shop.follow(round, edit model, edit finals)
  for (steps, has_round) in bursts {
    shop.follow(steps, edit model, edit finals)
    if has_round { shop.follow(round + round, edit model, edit finals) }
  }

  // Once messages flow again, every shift whose close was saved becomes final.
  saved_shift = model.presses.map(press => press.stored.shift).max() else 1
  shop.exchange_reports_twice()
  for shift in 1..saved_shift {
    for number in 1..=3 {
      expect shop.reading_at(number, shift) == :final(model.right_figure(shift))
    }
  }
}

// The undo that's drawn above seldom finds several garments, or any from an earlier shift.
test "runs of undos match the model, whatever comes between them and their garments" (
  rounds: [([Step; 3], Number, Number); 6],
) {
  var shop = Shop.new(3), model = Model {}, finals = Map<Int, Figure>()
  for (steps, number, undos) in rounds {
    for step in steps { shop.follow([:work(number), step], edit model, edit finals) }
    for _ in 0..undos { shop.follow([:undo(number)], edit model, edit finals) }
  }

  shop.exchange_reports()
  for number in 1..=3 {
    expect shop.total_at(number) == model.garments.size - model.lost_tickets.size
  }
}
