import ./tally { Boot }

fn Shop.play(edit self, events: [Event]) {
  for event in events { _ = @apply(event) }
}

// Two running presses, whose first reports are numbers 1 and 2.
fn open_shop() -> Shop {
  var shop = Shop.new(2)
  shop.play([:boot(1), :save(1), :boot(2), :save(2)])
  shop
}

test "crashes during startup never lead to counting under a used epoch" {
  var shop = open_shop()
  shop.play([:garment(1), :tick(1), :save(1), :crash(1, false)])

  var next_epoch = 2
  for save_lands in [each(false, true), each(false, true)] {
    expect shop.apply(:boot(1)) == :starting(next_epoch)
    expect shop.apply(:garment(1)) == :not_pressed
    expect shop.apply(:crash(1, save_lands)) == :crashed(0)
    if save_lands { next_epoch += 1 }
  }

  shop.play([:boot(1), :save(1), :garment(1)])
  expect shop.pressed.count(Counter { boot: Boot { press: 1, epoch: next_epoch }, shift: 1 }) == 1
  expect shop.total_at(1) == 2
}

test "a crash loses just what hasn't reached storage" {
  var shop = open_shop()
  shop.play([:garment(1), :tick(1), :save(1), :garment(1), :garment(1), :tick(1), :garment(1)])
  (save_lands, lost) = each((false, 3), (true, 1))
  expect shop.apply(:crash(1, save_lands)) == :crashed(lost)
  shop.play([:boot(1)])
  expect shop.total_at(1) == 4 - lost
}

test "a report gets its credit once, even after its sender has rebooted" {
  var shop = open_shop()
  shop.play([:garment(1), :tick(1), :save(1), :crash(1, false), :boot(1), :save(1)])
  expect shop.apply(:deliver(3, 2)) == :merged(1, none)
  expect shop.apply(:deliver(each(1, 3, 4), 2)) == :merged(0, none)
  expect shop.total_at(2) == 1
}

test "reported work survives a power cut in the whole shop, though nobody heard it" {
  var shop = open_shop()
  shop.play([:garment(1), :tick(1), :save(1), :expire(3), :crash(1, false), :crash(2, false)])
  shop.play([:boot(1), :boot(2), :save(1)])
  expect shop.apply(:deliver(4, 2)) == :not_heard
  shop.play([:save(2), :deliver(4, 2)])
  expect shop.total_at(1) == 1 and shop.total_at(2) == 1
}

test "a report from a later shift moves a press there, and a late one credits its own shift" {
  var shop = open_shop()
  shop.play([:garment(1), :tick(1), :save(1), :close(1, 1), :close(2, 1), :tick(1), :save(1)])
  expect shop.apply(:deliver(4, 2)) == :merged(1, some(3))
  expect shop.apply(:deliver(each(1, 3, 4), 2)) == :merged(0, none)

  shop.play([:garment(2)])
  known = shop.stations[2].press?.tally else panic("the press is on")
  expect [1, 2, 3].map(shift => known.subtotal(counter => counter.shift == shift)) == [1, 0, 1]
}

test "a crash forgets an unsaved move, and loses the unsaved work of every shift" {
  var shop = open_shop()
  shop.play([:garment(1), :close(1, 1), :garment(1), :garment(1)])
  expect shop.apply(:crash(1, false)) == :crashed(3)
  expect [1, 2].map(shift => shop.lost.subtotal(counter => counter.shift == shift)) == [1, 2]

  shop.play([:boot(1), :save(1)])
  expect shop.apply(:close(2, 1)) == :closing(:behind(1))
}

test "events that can't happen are refused" {
  var shop = open_shop()
  shop.play([:crash(2, false), :expire(1)])
  stranger = each(0, 3)
  for event in [Event.boot(stranger), :garment(stranger), :tick(stranger), :save(stranger)] {
    expect shop.apply(event) fails :no_such_press
  }

  expect shop.apply(each(:crash(stranger, true), :deliver(2, stranger))) fails :no_such_press
  expect shop.apply(:close(1, stranger)) fails :no_such_press
  expect shop.apply(:close(each(0, -1), each(1, 2))) fails :no_such_shift
  expect shop.apply(:boot(1)) fails :already_on
  expect shop.apply(:save(1)) fails :not_saving
  expect shop.apply(each(:tick(2), :save(2), :crash(2, true))) fails :off
  expect shop.apply(each(:deliver(1, 1), :deliver(3, 1), :expire(1))) fails :no_such_report
}

type Number = Int where 1 <= it <= 3

// `work` and `report` are common runs of events, which get a generated history somewhere sooner.
type Step =
  | boot(Number)
  | garment(Number)
  | tick(Number)
  | save(Number)
  | crash(Number, Bool)
  | deliver(u8, Number)
  | expire(u8)
  | close(shift: Number, Number)
  | work(Number)
  | report(Number)

fn Step.events(self, reports_sent: Int) -> List<Event> {
  match self {
    :boot(number) => [:boot(number)]
    :garment(number) => [:garment(number)]
    :tick(number) => [:tick(number)]
    :save(number) => [:save(number)]
    :crash(number, save_lands) => [:crash(number, save_lands)]
    :deliver(choice, number) => [:deliver(1 + Int(choice) % max(reports_sent, 1), number)]
    :expire(choice) => [:expire(1 + Int(choice) % max(reports_sent, 1))]
    :close(shift, number) => [:close(shift, number)]
    :work(number) => [:boot(number), :save(number), :garment(number)]
    :report(number) => [:tick(number), :save(number)]
  }
}

// A model with no counter for each boot. Each garment has a ticket, and presses trade sets of
// tickets.
type Model {
  presses: List<ModelPress> = List.filled(3, ModelPress {}),
  reports: List<Knowledge?> = [],  // A report is none once it has expired.
  pressed: Int = 0,
  lost: Int = 0,
}

data Knowledge { tickets: Set<Int> = Set(), shift: Shift = 1 }

type ModelPress {
  is_on: Bool = false,
  is_ready: Bool = false,
  made: Set<Int> = Set(),
  known: Knowledge = Knowledge {},
  saving: Knowledge? = none,
  stored: Knowledge = Knowledge {},
  boots_saved: Int = 0,
}

// Returns what the shop should answer, or none for an event that can't happen.
fn Model.apply(edit self, event: Event) -> Outcome? {
  match event {
    :boot(number) => {
      edit press = @presses[number - 1]
      if press.is_on { return none }
      press.is_on = true
      press.known = press.stored
      press.saving = press.stored
      :starting(press.boots_saved + 1)
    }
    :garment(number) => {
      edit press = @presses[number - 1]
      if not press.is_ready { return :not_pressed }
      @pressed += 1
      press.made.add(@pressed)
      press.known.tickets.add(@pressed)
      :counted
    }
    :tick(number) => {
      edit press = @presses[number - 1]
      if not press.is_on { return none }
      if press.saving is not none { return :already_saving }
      press.saving = press.known
      :saving
    }
    :save(number) => {
      edit press = @presses[number - 1]
      is_first = not press.is_ready
      if not press.land_save() { return none }
      press.is_ready = true
      @reports.push(press.stored)
      :reported(@reports.size, is_first)
    }
    :crash(number, save_lands) => {
      edit press = @presses[number - 1]
      if not press.is_on { return none }
      if save_lands { _ = press.land_save() }
      lost = press.made.difference(press.stored.tickets).size
      @lost += lost
      press = ModelPress { stored: press.stored, boots_saved: press.boots_saved }
      :crashed(lost)
    }
    :deliver(report, number) => {
      sent = try try @reports.get(report - 1)
      edit press = @presses[number - 1]
      if not press.is_ready { return :not_heard }
      added = sent.tickets.difference(press.known.tickets).size
      press.known.tickets.add_all(sent.tickets)
      if sent.shift <= press.known.shift { return :merged(added, none) }
      press.known.shift = sent.shift
      :merged(added, some(sent.shift))
    }
    :expire(report) => {
      _ = try try @reports.get(report - 1)
      @reports[report - 1] = none
      :expired
    }
    :close(shift, number) => {
      edit press = @presses[number - 1]
      if not press.is_ready { return :closing(:not_running) }
      if press.known.shift == shift {
        press.known.shift += 1
        return :closing(:moved(shift + 1))
      }

      :closing(if press.known.shift > shift { :already_closed } else { :behind(press.known.shift) })
    }
  }
}

// Returns false if no save is under way.
fn ModelPress.land_save(edit self) -> Bool {
  @stored = @saving.take() else return false
  if not @is_ready { @boots_saved += 1 }
  true
}

test "outcomes and totals match a model that tracks each garment, and agree once reports flow" (
  bursts: List<List<Step>>,
) {
  var shop = Shop.new(3), model = Model {}
  for step in bursts.flat_map(steps => steps) {
    for event in step.events(shop.reports_sent) {
      outcome = some(shop.apply(event)) catch _ { none }
      expect outcome == model.apply(event)
      for index, press in model.presses {
        expect shop.total_at(index + 1)
          == if press.is_on { some(press.known.tickets.size) } else { none }
      }
    }
  }

  shop.exchange_reports()
  expect shop.pressed.total() == model.pressed and shop.lost.total() == model.lost
  for number in 1..=3 { expect shop.total_at(number) == model.pressed - model.lost }
}

// Runs a lull, and returns each sender and receiver between which a fresh report got through.
fn Shop.heard_in_lull(edit self, events: [Event]) -> List<(Int, Int)> {
  history = @run_lull(events)
  [(1, 1), (1, 2), (2, 1), (2, 2)].filter(pair => got_through(history, pair.0, pair.1))
}

test "a lull counts each fresh report that gets through, and no others" {
  var shop = open_shop()
  shop.play([:tick(1), :garment(1), :garment(2)])

  // Press 1's save began before its garment did, so report 3 isn't fresh.
  expect shop.heard_in_lull([:tick(1), :save(1), :deliver(3, 2)]).is_empty()
  expect shop.total_at(2) == 1

  heard = shop.heard_in_lull([
    :tick(1),
    :tick(2),
    :save(2),
    :deliver(3, 2),
    :save(1),
    :boot(1),
    :deliver(5, 2),
    :expire(5),
    :deliver(4, 1),
    :deliver(2, 1),
  ])
  expect heard == [(1, 2), (2, 1)]
  expect shop.total_at(1) == 2 and shop.total_at(2) == 2
}

test "a boot's first report is fresh too" {
  var shop = open_shop()
  shop.play([:garment(1), :tick(1), :save(1), :crash(1, false)])
  expect shop.heard_in_lull([:boot(1), :save(1), :deliver(4, 2)]) == [(1, 2)]
  expect shop.total_at(2) == 1
}
