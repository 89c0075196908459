import ./summary
import ./tally { Boot }

fn Shop.play(edit self, events: [Event]) {
  for event in events { _ = @apply(event) }
}

// Two running presses, whose first reports are numbers 1 and 2.
fn open_shop() -> Shop {
  var shop = Shop.new(2)
  shop.play([:boot(1), :save(1), :boot(2), :save(2)])
  shop
}

test "crashes during startup never lead to counting under a used epoch" {
  var shop = open_shop()
  shop.play([:garment(1), :tick(1), :save(1), :crash(1, false)])

  var next_epoch = 2
  for save_lands in [each(false, true), each(false, true)] {
    expect shop.apply(:boot(1)) == :starting(next_epoch)
    expect shop.apply(:garment(1)) == :not_pressed
    expect shop.apply(:crash(1, save_lands)) == :crashed(0)
    if save_lands { next_epoch += 1 }
  }

  shop.play([:boot(1), :save(1), :garment(1)])
  expect shop.pressed.count(Counter { boot: Boot { press: 1, epoch: next_epoch }, shift: 1 }) == 1
  expect shop.total_at(1) == 2
}

test "a crash loses just what hasn't reached storage" {
  var shop = open_shop()
  shop.play([:garment(1), :tick(1), :save(1), :garment(1), :garment(1), :tick(1), :garment(1)])
  (save_lands, lost) = each((false, 3), (true, 1))
  expect shop.apply(:crash(1, save_lands)) == :crashed(lost)
  shop.play([:boot(1)])
  expect shop.total_at(1) == 4 - lost
}

test "a report gets its credit once, even after its sender has rebooted" {
  var shop = open_shop()
  shop.play([:garment(1), :tick(1), :save(1), :crash(1, false), :boot(1), :save(1)])
  expect shop.apply(:deliver(3, 2)) == :merged(1, none)
  expect shop.apply(:deliver(each(1, 3, 4), 2)) == :merged(0, none)
  expect shop.total_at(2) == 1
}

test "reported work survives a power cut in the whole shop, though nobody heard it" {
  var shop = open_shop()
  shop.play([:garment(1), :tick(1), :save(1), :expire(3), :crash(1, false), :crash(2, false)])
  shop.play([:boot(1), :boot(2), :save(1)])
  expect shop.apply(:deliver(4, 2)) == :not_heard
  shop.play([:save(2), :deliver(4, 2)])
  expect shop.total_at(1) == 1 and shop.total_at(2) == 1
}

test "a report from a later shift moves a press there, and a late one credits its own shift" {
  var shop = open_shop()
  shop.play([:garment(1), :tick(1), :save(1), :close(1, 1), :close(2, 1), :tick(1), :save(1)])
  expect shop.apply(:deliver(4, 2)) == :merged(1, some(3))
  expect shop.apply(:deliver(each(1, 3, 4), 2)) == :merged(0, none)

  shop.play([:garment(2)])
  known = shop.stations[2].press?.tally else panic("the press is on")
  expect [1, 2, 3].map(shift => known.subtotal(counter => counter.shift == shift)) == [1, 0, 1]
}

test "a crash forgets an unsaved move, and loses the unsaved work of every shift" {
  var shop = open_shop()
  shop.play([:garment(1), :close(1, 1), :garment(1), :garment(1)])
  expect shop.apply(:crash(1, false)) == :crashed(3)
  expect [1, 2].map(shift => shop.lost.subtotal(counter => counter.shift == shift)) == [1, 2]

  shop.play([:boot(1), :save(1)])
  expect shop.apply(:close(2, 1)) == :closing(:behind(1))
}

test "a figure is final once every press has saved in a later shift, until a crash forgets that" {
  var shop = open_shop()
  shop.play([:garment(1), :garment(2), :garment(2), :close(1, 1), :tick(1), :save(1)])
  shop.play([:tick(2), :deliver(3, 2), :save(2)])
  figure = Figure { total: 3, shares: [1, 2] }

  // Press 2's save began in shift 1, so it takes another.
  expect shop.reading_at(2, 1) == :waiting(figure, [2])
  shop.play([:tick(2), :save(2), :deliver(5, 1)])
  expect shop.reading_at(each(1, 2), 1) == :final(figure)

  shop.play([:crash(1, false), :boot(1)])
  expect shop.reading_at(1, 1) == :waiting(Figure { total: 1, shares: [1, 0] }, [2])
}

test "a crash neither loses nor brings back a garment that was taken back during a save" {
  var shop = open_shop()
  shop.play([:garment(1), :tick(1), :garment(1), :garment(1), :undo(1)])
  (save_lands, lost) = each((false, 2), (true, 1))
  expect shop.apply(:crash(1, save_lands)) == :crashed(lost)
  shop.play([:boot(1), :save(1)])
  expect shop.apply(:undo(1)) == :undoing(:nothing_left)
  expect shop.pressed.total() == 2 and shop.total_at(1) == 2 - lost
}

test "a garment that's taken back straight away leaves the summary as it was" (steps: List<Step>) {
  var shop = Shop.new(3)
  for step in steps {
    for event in step.events(shop.reports_sent) {
      _ = shop.apply(event) catch _ { continue }
    }

    before = summary.format(shop)
    for number in 1..=3 { shop.count_and_take_back(number) }
    expect summary.format(shop) == before
  }
}

test "events that can't happen are refused" {
  var shop = open_shop()
  shop.play([:crash(2, false), :expire(1)])
  stranger = each(0, 3)
  for event in [Event.boot(stranger), :garment(stranger), :tick(stranger), :save(stranger)] {
    expect shop.apply(event) fails :no_such_press
  }

  expect shop.apply(each(:crash(stranger, true), :deliver(2, stranger))) fails :no_such_press
  expect shop.apply(each(:close(1, stranger), :read(1, stranger))) fails :no_such_press
  expect shop.apply(:undo(stranger)) fails :no_such_press
  expect shop.apply(:close(each(0, -1), each(1, 2))) fails :no_such_shift
  expect shop.apply(:read(each(0, -1), each(1, 2))) fails :no_such_shift
  expect shop.apply(:boot(1)) fails :already_on
  expect shop.apply(:save(1)) fails :not_saving
  expect shop.apply(each(:tick(2), :save(2), :crash(2, true))) fails :off
  expect shop.apply(each(:deliver(1, 1), :deliver(3, 1), :expire(1))) fails :no_such_report
}

type Number = Int where 1 <= it <= 3

// `work`, `report` and `tell` are common runs of events, which get a generated history somewhere
// sooner.
type Step =
  | boot(Number)
  | garment(Number)
  | undo(Number)
  | tick(Number)
  | save(Number)
  | crash(Number, Bool)
  | deliver(u8, Number)
  | expire(u8)
  | close(shift: Number, Number)
  | work(Number)
  | report(Number)
  | tell(sender: Number, receiver: Number)

fn Step.events(self, reports_sent: Int) -> List<Event> {
  match self {
    :boot(number) => [:boot(number)]
    :garment(number) => [:garment(number)]
    :undo(number) => [:undo(number)]
    :tick(number) => [:tick(number)]
    :save(number) => [:save(number)]
    :crash(number, save_lands) => [:crash(number, save_lands)]
    :deliver(choice, number) => [:deliver(1 + Int(choice) % max(reports_sent, 1), number)]
    :expire(choice) => [:expire(1 + Int(choice) % max(reports_sent, 1))]
    :close(shift, number) => [:close(shift, number)]
    :work(number) => [:boot(number), :save(number), :garment(number)]
    :report(number) => [:tick(number), :save(number)]
    :tell(sender, receiver) => [:tick(sender), :save(sender), :deliver(reports_sent + 1, receiver)]
  }
}

// A model with no counter for each boot. Each garment has a ticket, and presses trade sets of
// tickets.
type Model {
  presses: List<ModelPress> = List.filled(3, ModelPress {}),
  reports: List<Knowledge?> = [],  // A report is none once it has expired.
  tickets_issued: Int = 0,
  lost_tickets: Set<Int> = Set(),
  origins: Map<Int, Origin> = Map(),  // By ticket, for each garment that wasn't taken back.
}

data Origin { press: Int, shift: Int }

data Knowledge { tickets: Set<Int> = Set(), shift: Shift = 1, saves: Set<Origin> = Set() }

type ModelPress {
  is_on: Bool = false,
  is_ready: Bool = false,
  made: Set<Int> = Set(),
  known: Knowledge = Knowledge {},
  saving: Knowledge? = none,
  stored: Knowledge = Knowledge {},
  boots_saved: Int = 0,
}

// Returns what the shop should answer, or none for an event that can't happen.
fn Model.apply(edit self, event: Event) -> Outcome? {
  match event {
    :boot(number) => {
      edit press = @presses[number - 1]
      if press.is_on { return none }
      press.is_on = true
      press.known = press.stored
      press.saving = press.stored
      :starting(press.boots_saved + 1)
    }
    :garment(number) => {
      edit press = @presses[number - 1]
      if not press.is_ready { return :not_pressed }
      @tickets_issued += 1
      @origins[@tickets_issued] = Origin { press: number, shift: press.known.shift }
      press.made.add(@tickets_issued)
      press.known.tickets.add(@tickets_issued)
      :counted
    }
    :undo(number) => :undoing(@undo(number))
    :tick(number) => {
      edit press = @presses[number - 1]
      if not press.is_on { return none }
      if press.saving is not none { return :already_saving }
      press.saving = press.known
      :saving
    }
    :save(number) => {
      edit press = @presses[number - 1]
      is_first = not press.is_ready
      if not press.land_save(number) { return none }
      press.is_ready = true
      @reports.push(press.stored)
      :reported(@reports.size, is_first)
    }
    :crash(number, save_lands) => {
      edit press = @presses[number - 1]
      if not press.is_on { return none }
      if save_lands { _ = press.land_save(number) }
      lost = press.made.difference(press.stored.tickets)
      @lost_tickets.add_all(lost)
      press = ModelPress { stored: press.stored, boots_saved: press.boots_saved }
      :crashed(lost.size)
    }
    :deliver(report, number) => {
      sent = try try @reports.get(report - 1)
      edit press = @presses[number - 1]
      if not press.is_ready { return :not_heard }
      added = sent.tickets.difference(press.known.tickets).size
      press.known.tickets.add_all(sent.tickets)
      press.known.saves.add_all(sent.saves)
      if sent.shift <= press.known.shift { return :merged(added, none) }
      press.known.shift = sent.shift
      :merged(added, some(sent.shift))
    }
    :expire(report) => {
      _ = try try @reports.get(report - 1)
      @reports[report - 1] = none
      :expired
    }
    :close(shift, number) => {
      edit press = @presses[number - 1]
      if not press.is_ready { return :closing(:not_running) }
      if press.known.shift == shift {
        press.known.shift += 1
        return :closing(:moved(shift + 1))
      }

      :closing(if press.known.shift > shift { :already_closed } else { :behind(press.known.shift) })
    }
    :read(shift, number) => :reading(@read(shift, number))
  }
}

// A press's last ticket can be torn up, so long as its own display has the only copy.
fn Model.undo(edit self, number: Int) -> Undoing {
  if not @presses[number - 1].is_ready { return :not_running }
  ticket = @presses[number - 1].made.keys().max() else return :nothing_left
  if @copies_of(ticket) > 1 { return :nothing_left }

  edit press = @presses[number - 1]
  _ = press.made.swap_remove(ticket)
  _ = press.known.tickets.swap_remove(ticket)
  origin = @origins.swap_remove(ticket) else panic("every ticket has an origin")
  :taken_back(Shift(origin.shift))
}

fn Model.copies_of(self, ticket: Int) -> Int {
  var places = copy @reports
  for press in @presses { places += [press.known, press.saving, press.stored] }
  places.count(place => place is some(knowledge) and knowledge.tickets.has(ticket))
}

fn Model.read(self, shift: Int, number: Int) -> Reading? {
  ModelPress { is_on, known, .. } = @presses[number - 1]
  if not is_on { return none }
  if known.shift < shift { return :not_begun }
  figure = @figure(known.tickets, shift)
  if known.shift == shift { return :open(figure) }

  var awaited = List<Int>()
  for press in 1..=3 {
    if not known.saves.any(save => save.press == press and save.shift > shift) {
      awaited.push(press)
    }
  }

  if awaited.is_empty() { :final(figure) } else { :waiting(figure, awaited) }
}

fn Model.figure(self, tickets: Set<Int>, shift: Int) -> Figure {
  shares = List.filled_by(
    3,
    index => tickets.count(ticket => @origins[ticket] == Origin { press: index + 1, shift }),
  )
  Figure { total: shares.sum(), shares }
}

// A shift's garments that no crash has lost.
fn Model.right_figure(self, shift: Int) -> Figure {
  @figure(Set.of(@origins.keys()).difference(@lost_tickets), shift)
}

// Returns false if no save is under way.
fn ModelPress.land_save(edit self, number: Int) -> Bool {
  @stored = @saving.take() else return false
  save = Origin { press: number, shift: @stored.shift }
  @stored.saves.add(save)
  @known.saves.add(save)
  if not @is_ready { @boots_saved += 1 }
  true
}

test "outcomes and totals match a model that tracks each garment, and agree once reports flow" (
  bursts: List<List<Step>>,
) {
  var shop = Shop.new(3), model = Model {}
  for step in bursts.flat_map(steps => steps) {
    for event in step.events(shop.reports_sent) {
      outcome = some(shop.apply(event)) catch _ { none }
      expect outcome == model.apply(event)
      for index, press in model.presses {
        expect shop.total_at(index + 1)
          == if press.is_on { some(press.known.tickets.size) } else { none }
      }
    }
  }

  shop.exchange_reports()
  expect shop.pressed.total() == model.origins.size and shop.lost.total() == model.lost_tickets.size
  for number in 1..=3 {
    expect shop.total_at(number) == model.origins.size - model.lost_tickets.size
  }
}

// Checks what every press reads of every shift, and adds any final figure to those seen.
fn Shop.check_readings(edit self, edit model: Model, edit finals: Map<Int, Figure>) {
  for number in 1..=3 {
    var total = 0, final_figures = List<Int>()
    for shift in 1..=4 {
      outcome = @apply(:read(shift, number))
      expect outcome == model.apply(:read(shift, number))
      match outcome {
        :reading(some(:open(figure) | :waiting(figure, _))) => total += figure.total
        :reading(some(:final(figure))) => {
          total += figure.total
          final_figures.push(figure.total)
          expect figure == finals.get_or_insert(shift, figure)
        }
        else => {}
      }
    }

    expect total == (@total_at(number) else 0)
    expect @final_figures_at(number) == final_figures
  }

  for shift, figure in finals { expect figure == model.right_figure(shift) }
}

// Plays some steps on both the shop and the model, and checks the readings after each event.
fn Shop.follow(edit self, steps: [Step], edit model: Model, edit finals: Map<Int, Figure>) {
  for step in steps {
    for event in step.events(@reports_sent) {
      expect (some(@apply(event)) catch _ { none }) == model.apply(event)
      @check_readings(edit model, edit finals)
    }
  }
}

// Chance alone would seldom make a figure final, so rounds of reports come between the bursts.
test "readings match the model, add up to the total, and are right for good once they're final" (
  bursts: [(List<Step>, Bool); 5],
) {
  var shop = Shop.new(3), model = Model {}, finals = Map<Int, Figure>()
  round: List<Step> = [:work(1), :work(2), :work(3), :tell(1, 2), :tell(2, 3), :tell(3, 1)]
  shop.follow(round, edit model, edit finals)
  for (steps, has_round) in bursts {
    shop.follow(steps, edit model, edit finals)
    if has_round { shop.follow(round + round, edit model, edit finals) }
  }

  // Once messages flow again, every shift whose close was saved becomes final.
  saved_shift = model.presses.map(press => press.stored.shift).max() else 1
  shop.exchange_reports_twice()
  for shift in 1..saved_shift {
    for number in 1..=3 {
      expect shop.reading_at(number, shift) == :final(model.right_figure(shift))
    }
  }
}

// The undo that's drawn above seldom finds several garments, or any from an earlier shift.
test "runs of undos match the model, whatever comes between them and their garments" (
  rounds: [([Step; 3], Number, Number); 6],
) {
  var shop = Shop.new(3), model = Model {}, finals = Map<Int, Figure>()
  for (steps, number, undos) in rounds {
    for step in steps { shop.follow([:work(number), step], edit model, edit finals) }
    for _ in 0..undos { shop.follow([:undo(number)], edit model, edit finals) }
  }

  shop.exchange_reports()
  for number in 1..=3 {
    expect shop.total_at(number) == model.origins.size - model.lost_tickets.size
  }
}
