// Why a garment that's taken back straight away leaves no trace. The program never calls this code.
part of shop

// Applies a garment and then an undo, at a press that may be in any state.
pub fn Shop.count_and_take_back(edit self, number: Int) {
  claim succeeds == (old @stations).has(number)

  // Every press shows the total that it did, and reads every shift as it did.
  claim every other: Int { @total_at(other) == (old self).total_at(other) }
  claim every other: Int {
    every shift: Shift {
      if @reading_at(other, shift) returns now and (old self).reading_at(other, shift) returns was {
        now == was
      }
    }
  } by {
    same_counts_read_the_same(self, old self, other, shift)
  }

  // The summary's garments are as they were too, for each press, boot and shift.
  claim every counter: Counter { @pressed.count(counter) == (old @pressed).count(counter) }
  claim @pressed.exact_total() == (old @pressed).exact_total() and identical(@lost, old @lost)

  _ = @apply(:garment(number))
  _ = @apply(:undo(number))
  prove every other: Int { @knows_the_same(old self, other) }
}

// Whether a press has the same shift, counts and word of saves in two shops, or is off in both.
spec fn Shop.knows_the_same(self, other: Shop, number: Int) -> Bool {
  match (@stations.get(number)?.press, other.stations.get(number)?.press) {
    (some(here), some(there)) => here.shift == there.shift
      and identical(here.saved_shifts, there.saved_shifts)
      and here.tally.covers(there.tally)
      and there.tally.covers(here.tally)
    (none, none) => true
    else => false
  }
}

proof fn same_counts_read_the_same(first: Shop, second: Shop, number: Int, shift: Shift) {
  require first.stations.keys() == second.stations.keys() and first.knows_the_same(second, number)

  claim if first.reading_at(number, shift) returns here
      and second.reading_at(number, shift) returns there {
    here == there
  }

  if first.stations.get(number)?.press is some(one)
      and second.stations.get(number)?.press is some(other)
      and first.reading_at(number, shift) returns some(here)
      and second.reading_at(number, shift) returns some(there) {
    presses = first.stations.keys()
    tally.same_counts_give_same_figures(one.tally, other.tally, shift)
    prove tells_of(here, one, shift, presses)
    prove tells_of(there, other, shift, presses)
  }
}
