// What a supervisor reads at a press: its total, and each shift's figure.
part of shop

// The garments pressed, less those lost in crashes.
pub spec fn Shop.right_total(self) -> Int { @pressed.exact_total() - @lost.exact_total() }

// The total that a supervisor reads at a press, or none if it's off.
pub fn Shop.total_at(self, number: Int) -> Int? {
  claim never panics except [prelude.Slice.sum]  // The total could overflow 64 bits.

  // A press that's on shows the sum of its counts.
  claim match @stations.get(number)?.press {
    some(press) => result is some(total) and total == press.tally.exact_total()
    none => result is none
  }

  // No press ever shows more garments than the shop has pressed.
  claim if result is some(total) { total <= @pressed.exact_total() }

  // Nor does it show one that a crash has wiped out.
  claim if result is some(total) { total <= @right_total() }

  station = try @stations.get(number)
  press = try station.press
  proof tally.parts_add_up(@pressed, press.tally, @lost)
  press.tally.total()
}

// Whether a listener has reached a shift, and knows that another press has saved in it or later.
pub spec fn Shop.knows_of_save(self, listener: Int, owner: Int, shift: Int) -> Bool {
  @stations.get(listener)?.press is some(press)
    and press.shift >= shift
    and press.saved_shifts.at(owner) >= shift
}

// Whether a press knows that every press, itself included, has saved in a later shift.
pub spec fn Shop.is_final_at(self, number: Int, shift: Int) -> Bool {
  @stations.has(number) and every owner, _ in @stations { @knows_of_save(number, owner, shift + 1) }
}

// What a supervisor reads of a shift at a press, or none if it's off.
pub fn Shop.reading_at(self, number: Int, shift: Shift) -> Reading? {
  claim match @stations.get(number)?.press {
    some(press) => result is some(reading) and tells_of(reading, press, shift, @stations.keys())
    none => result is none
  }

  claim (result is some(:final(_))) == @is_final_at(number, shift)

  station = try @stations.get(number)
  press = try station.press
  press.read(shift, @stations.keys())
}

// Whether a reading gives the press's counts for the shift, and the state that the shift is in.
pub spec fn tells_of(reading: Reading, press: Press, shift: Shift, presses: [Int]) -> Bool {
  awaited = presses.filter(other => press.saved_shifts.at(other) <= shift)
  match reading {
    :not_begun => press.shift < shift
    :open(figure) => is_figure_of(figure, press.tally, shift, presses) and press.shift == shift
    :waiting(figure, named) => is_figure_of(figure, press.tally, shift, presses)
      and press.shift > shift
      and named == awaited
      and named.size > 0
    :final(figure) => is_figure_of(figure, press.tally, shift, presses)
      and press.shift > shift
      and awaited.size == 0
  }
}

// Whether a figure has these counts' total for the shift, and each press's share of it.
spec fn is_figure_of(figure: Figure, counts: Tally, shift: Shift, presses: [Int]) -> Bool {
  figure.total == counts.shift_total(shift)
    and figure.shares.size == presses.size
    and (every index, owner in presses { figure.shares[index] == counts.share(shift, owner) })
}

// The totals that a press shows as final, from shift 1 on. It shows none while it's off.
pub fn Shop.final_figures_at(self, number: Int) -> List<Int> {
  claim every shift: Shift { (shift <= result.size) == @is_final_at(number, shift) }
  claim if @stations.get(number)?.press is some(press) {
    every index, total in result { total == press.tally.shift_total(index + 1) }
  }

  station = @stations.get(number) else return []
  press = station.press else return []
  press.tally.totals_by_shift(press.last_final_shift(@stations.keys()))
}

// Whether every press shows a shift as final.
pub fn Shop.is_final_everywhere(self, shift: Shift) -> Bool {
  presses = @stations.keys()
  @stations.all(
    (_, station) => station.press is some(press) and press.last_final_shift(presses) >= shift
  )
}
