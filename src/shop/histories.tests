// Plays generated histories on both a shop and its model, and compares the two.
import ../press { Figure }
import ../shop { Event, Shop }
import ../summary
import ./model { Model, ModelPress }

type PressNumber = Int where 1 <= it <= 3
type ShiftToClose = Int where 1 <= it <= 3
type UndoCount = Int where 1 <= it <= 3

// `work`, `report` and `tell` are common runs of events, which get a generated history somewhere
// sooner.
type Action =
  | boot(PressNumber)
  | garment(PressNumber)
  | undo(PressNumber)
  | tick(PressNumber)
  | save(PressNumber)
  | crash(PressNumber, Bool)
  | deliver(u8, PressNumber)
  | expire(u8)
  | close(ShiftToClose, PressNumber)
  | work(PressNumber)
  | report(PressNumber)
  | tell(sender: PressNumber, receiver: PressNumber)

fn Action.events(self, reports_sent: Int) -> List<Event> {
  match self {
    :boot(number) => [:boot(number)]
    :garment(number) => [:garment(number)]
    :undo(number) => [:undo(number)]
    :tick(number) => [:tick(number)]
    :save(number) => [:save(number)]
    :crash(number, save_lands) => [:crash(number, save_lands)]
    :deliver(choice, number) => [:deliver(1 + Int(choice) % max(reports_sent, 1), number)]
    :expire(choice) => [:expire(1 + Int(choice) % max(reports_sent, 1))]
    :close(shift, number) => [:close(shift, number)]
    :work(number) => [:boot(number), :save(number), :garment(number)]
    :report(number) => [:tick(number), :save(number)]
    :tell(sender, receiver) => [:tick(sender), :save(sender), :deliver(reports_sent + 1, receiver)]
  }
}

// A shop and a model that have had the same events.
type Trial {
  shop: Shop = Shop.new(3),
  model: Model = Model {},
  finals: Map<Int, Figure> = Map(),  // By shift, the first figure that any press showed as final.
  checks_readings: Bool = true,
}

// Compares each event's outcome, and then all that every press shows.
fn Trial.play(edit self, actions: [Action]) {
  for action in actions {
    for event in action.events(@model.reports.size) {
      expect (some(@shop.apply(event)) catch _ { none }) == @model.apply(event)
      for number in 1..=3 {
        ModelPress { is_on, known, .. } = @model.presses[number - 1]
        total = @shop.total_at(number)
        expect total == if is_on { some(known.tickets.size) } else { none }
        if @checks_readings { @check_readings(number, total else 0) }
      }

      for shift, figure in @finals { expect figure == @model.right_figure(shift) }
    }
  }
}

// Checks what a press reads of every shift, and adds any final figure to those seen.
fn Trial.check_readings(edit self, number: Int, shown_total: Int) {
  var total = 0, final_figures = List<Int>()
  for shift in 1..=4 {
    outcome = @shop.apply(:read(shift, number))
    expect outcome == @model.apply(:read(shift, number))
    match outcome {
      :reading(some(:open(figure) | :waiting(figure, _))) => total += figure.total
      :reading(some(:final(figure))) => {
        total += figure.total
        final_figures.push(figure.total)
        expect figure == @finals.get_or_insert(shift, figure)
      }
      else => {}
    }
  }

  expect total == shown_total
  expect @shop.final_figures_at(number) == final_figures
}

// Lets messages flow again, and expects the right total at every press. This ends the trial, since
// the model doesn't hear those reports.
fn Trial.check_agreement(edit self) {
  @shop.exchange_reports()
  (pressed, lost) = (@model.garments.size, @model.lost_tickets.size)
  expect @shop.pressed.total() == pressed and @shop.lost.total() == lost
  for number in 1..=3 { expect @shop.total_at(number) == pressed - lost }
}

test "outcomes and totals match a model that tracks each garment, and agree once reports flow" (
  bursts: List<List<Action>>,
) {
  // These histories are long, and reading every shift would leave time for far fewer of them.
  var trial = Trial { checks_readings: false }
  for actions in bursts { trial.play(actions) }
  trial.check_agreement()
}

// Chance alone would seldom make a figure final, so rounds of reports come between the bursts.
test "readings match the model, add up to the total, and are right for good once they're final" (
  bursts: [(List<Action>, Bool); 5],
) {
  var trial = Trial {}
  round: List<Action> = [:work(1), :work(2), :work(3), :tell(1, 2), :tell(2, 3), :tell(3, 1)]
  trial.play(round)
  for (actions, has_round) in bursts {
    trial.play(actions)
    if has_round { trial.play(round + round) }
  }

  // Once messages flow again, every shift whose close was saved becomes final.
  saved_shift = trial.model.presses.map(press => press.stored.shift).max() else 1
  trial.shop.exchange_reports_twice()
  for shift in 1..saved_shift {
    for number in 1..=3 {
      expect trial.shop.reading_at(number, shift) == :final(trial.model.right_figure(shift))
    }
  }
}

// The undo that's drawn above seldom finds several garments, or any from an earlier shift.
test "runs of undos match the model, whatever comes between them and their garments" (
  rounds: [([Action; 3], PressNumber, UndoCount); 6],
) {
  var trial = Trial {}
  for (actions, number, undos) in rounds {
    for action in actions { trial.play([:work(number), action]) }
    for _ in 0..undos { trial.play([:undo(number)]) }
  }

  trial.check_agreement()
}

// The model never hears of these garments, so the shop has to go on as if there had been none.
test "a garment that's taken back straight away leaves the summary as it was" (
  actions: List<Action>,
) {
  var trial = Trial {}
  for action in actions {
    trial.play([action])
    before = summary.format(trial.shop)
    for number in 1..=3 { trial.shop.count_and_take_back(number) }
    expect summary.format(trial.shop) == before
  }
}
