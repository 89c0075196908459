// A slow model of a shop of three presses, with no counter for each boot. Each garment has a
// ticket, and presses trade sets of tickets. It must share only types with the shop, and no code.
import ../press { Figure, Reading, Undoing }
import ../shop { Event, Outcome }
import ../tally { Shift }

pub data Model {
  presses: List<ModelPress> = List.filled(3, ModelPress {}),
  reports: List<Knowledge?> = [],  // A report is none once it has expired.
  tickets_issued: Int = 0,
  lost_tickets: Set<Int> = Set(),
  garments: Map<Int, Garment> = Map(),  // By ticket, leaving out those that were taken back.
}

// Where a garment was counted.
pub data Garment { press: Int, shift: Int }

// Word that a press has saved in a shift.
pub data Save { press: Int, shift: Int }

pub data Knowledge { tickets: Set<Int> = Set(), shift: Shift = 1, saves: Set<Save> = Set() }

pub data ModelPress {
  is_on: Bool = false,
  is_ready: Bool = false,
  made: Set<Int> = Set(),
  known: Knowledge = Knowledge {},
  saving: Knowledge? = none,
  stored: Knowledge = Knowledge {},
  boots_saved: Int = 0,
}

// Returns what the shop should answer, or none for an event that can't happen.
pub fn Model.apply(edit self, event: Event) -> Outcome? {
  match event {
    :boot(number) => {
      edit press = @presses[number - 1]
      if press.is_on { return none }
      press.is_on = true
      press.known = press.stored
      press.saving = press.stored
      :starting(press.boots_saved + 1)
    }
    :garment(number) => {
      edit press = @presses[number - 1]
      if not press.is_ready { return :not_pressed }
      @tickets_issued += 1
      @garments[@tickets_issued] = Garment { press: number, shift: press.known.shift }
      press.made.add(@tickets_issued)
      press.known.tickets.add(@tickets_issued)
      :counted
    }
    :undo(number) => :undoing(@undo(number))
    :tick(number) => {
      edit press = @presses[number - 1]
      if not press.is_on { return none }
      if press.saving is not none { return :already_saving }
      press.saving = press.known
      :saving
    }
    :save(number) => {
      edit press = @presses[number - 1]
      is_first = not press.is_ready
      if not press.land_save(number) { return none }
      press.is_ready = true
      @reports.push(press.stored)
      :reported(@reports.size, is_first)
    }
    :crash(number, save_lands) => {
      edit press = @presses[number - 1]
      if not press.is_on { return none }
      if save_lands { _ = press.land_save(number) }
      lost = press.made.difference(press.stored.tickets)
      @lost_tickets.add_all(lost)
      press = ModelPress { stored: press.stored, boots_saved: press.boots_saved }
      :crashed(lost.size)
    }
    :deliver(report, number) => {
      sent = try try @reports.get(report - 1)
      edit press = @presses[number - 1]
      if not press.is_ready { return :not_heard }
      added = sent.tickets.difference(press.known.tickets).size
      press.known.tickets.add_all(sent.tickets)
      press.known.saves.add_all(sent.saves)
      if sent.shift <= press.known.shift { return :merged(added, none) }
      press.known.shift = sent.shift
      :merged(added, some(sent.shift))
    }
    :expire(report) => {
      _ = try try @reports.get(report - 1)
      @reports[report - 1] = none
      :expired
    }
    :close(shift, number) => {
      edit press = @presses[number - 1]
      if not press.is_ready { return :closing(:not_running) }
      if press.known.shift == shift {
        press.known.shift += 1
        return :closing(:moved(shift + 1))
      }

      :closing(if press.known.shift > shift { :already_closed } else { :behind(press.known.shift) })
    }
    :read(shift, number) => :reading(@read(shift, number))
  }
}

// A press's last ticket can be torn up, so long as its own display has the only copy.
fn Model.undo(edit self, number: Int) -> Undoing {
  if not @presses[number - 1].is_ready { return :not_running }
  ticket = @presses[number - 1].made.keys().max() else return :nothing_left
  if @copies_of(ticket) > 1 { return :nothing_left }

  edit press = @presses[number - 1]
  _ = press.made.swap_remove(ticket)
  _ = press.known.tickets.swap_remove(ticket)
  garment = @garments.swap_remove(ticket) else panic("every ticket has a garment")
  :taken_back(Shift(garment.shift))
}

fn Model.copies_of(self, ticket: Int) -> Int {
  var places = copy @reports
  for press in @presses { places += [press.known, press.saving, press.stored] }
  places.count(place => place is some(knowledge) and knowledge.tickets.has(ticket))
}

fn Model.read(self, shift: Int, number: Int) -> Reading? {
  ModelPress { is_on, known, .. } = @presses[number - 1]
  if not is_on { return none }
  if known.shift < shift { return :not_begun }
  figure = @figure(known.tickets, shift)
  if known.shift == shift { return :open(figure) }

  var awaited = List<Int>()
  for press in 1..=3 {
    if not known.saves.any(save => save.press == press and save.shift > shift) {
      awaited.push(press)
    }
  }

  if awaited.is_empty() { :final(figure) } else { :waiting(figure, awaited) }
}

fn Model.figure(self, tickets: Set<Int>, shift: Int) -> Figure {
  shares = List.filled_by(
    3,
    index => tickets.count(ticket => @garments[ticket] == Garment { press: index + 1, shift }),
  )
  Figure { total: shares.sum(), shares }
}

// A shift's garments that no crash has lost.
pub fn Model.right_figure(self, shift: Int) -> Figure {
  @figure(Set.of(@garments.keys()).difference(@lost_tickets), shift)
}

// Returns false if no save is under way.
fn ModelPress.land_save(edit self, number: Int) -> Bool {
  @stored = @saving.take() else return false
  save = Save { press: number, shift: @stored.shift }
  @stored.saves.add(save)
  @known.saves.add(save)
  if not @is_ready { @boots_saved += 1 }
  true
}
