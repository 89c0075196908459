// The garment counts that a press knows of, and the rule for merging them.
part proofs/sums

// One run of one press, from a start to the next crash.
pub data Boot { press: Int, epoch: Int }

// A shift's number.
pub type Shift = Int where it >= 1

// A boot has a counter of its own for each shift.
pub data Counter { boot: Boot, shift: Shift }

Boot is Ordered
Counter is Ordered

pub type Count = Int where it >= 0

// The one panic that the shop's events are allowed. No real shop could count this high.
pub fn overflow() -> never { panic("a count overflowed 64 bits") }

// The highest count that's known for each counter.
pub type Tally { counts: Map<Counter, Count> }

pub fn Tally.new() -> Tally {
  claim every counter: Counter { result.count(counter) == 0 }
  claim result.exact_total() == 0

  Tally { counts: Map() }
}

// A counter that nobody has mentioned has no garments to its name.
pub fn Tally.count(self, counter: Counter) -> Count { @counts.get(counter) else 0 }

// Whether this tally knows of all the work that the other does.
pub spec fn Tally.covers(self, other: Tally) -> Bool {
  every counter: Counter { other.count(counter) <= @count(counter) }
}

// Keeps the higher count for each counter, and returns how many garments were news. Epochs are
// never compared with each other, since a press's earlier boot may still have work to be credited.
pub fn Tally.merge(edit self, report: Tally) -> Int {
  claim every counter: Counter {
    @count(counter) == max((old self).count(counter), report.count(counter))
  }

  claim result >= 0 and @exact_total() == (old self).exact_total() + result

  // A repeated or stale report adds nothing.
  claim if (old self).covers(report) { result == 0 }

  // A report usually lists its counters in the same order as this tally. So `position` is a guess
  // at where this tally keeps the next counter: just after the last one that was found. A right
  // guess saves a hash lookup. After a miss, the guessing goes on from wherever the lookup led.
  var added = 0, position = 0, misses = 0
  for counter, count in report.counts {
    if position == @counts.size or @counts.key_at(position) != counter {
      position = @counts.position_or_insert(counter, 0)
      misses += 1
    }

    edit known = @counts.value_at(position)
    if count > known {
      added = added.checked_add(count - known) else overflow()
      known = count
    }

    position += 1
  }

  // Sorting visits every counter, so it waits until a merge has had to hash a fair part of them.
  if misses > @counts.size / 8 { @sort() }
  added
}

// Presses learn of counters in different orders, which slows a merge. Sorting brings them into line
// with each other, and with the reports that are still in the network, however old.
fn Tally.sort(edit self) {
  claim every counter: Counter { @count(counter) == (old self).count(counter) }
  claim @exact_total() == (old self).exact_total()

  var counters = @counts.keys()
  if counters.is_sorted() { return }
  counters.sort()

  var sorted = Tally.new()
  for counter in counters { sorted.counts[counter] = @count(counter) }
  proof covering_total_is_no_less(self, sorted)
  proof covering_total_is_no_less(sorted, self)
  self = sorted
}

pub fn Tally.total(self) -> Int {
  claim result == @exact_total()

  @counts.values().sum()
}

pub spec fn Tally.exact_total(self) -> Int { @counts.values().sum() }

// The total of just some of the counters.
pub fn Tally.subtotal(self, is_wanted: fn(Counter) -> Bool) -> Int {
  claim result == sum_where(@counts.entry_list(), is_wanted)

  var sum = 0
  for counter, count in @counts {
    if is_wanted(counter) { sum = sum.checked_add(count) else overflow() }
  }

  sum
}

pub spec fn Tally.shift_total(self, shift: Int) -> Int {
  sum_where(@counts.entry_list(), counter => counter.shift == shift)
}

// One press's part of a shift's total.
pub spec fn Tally.share(self, shift: Shift, press: Int) -> Int {
  sum_where(@counts.entry_list(), counter => counter.shift == shift and counter.boot.press == press)
}

spec fn sum_where(entries: [MapEntry<Counter, Count>], is_wanted: fn(Counter) -> Bool) -> Int {
  entries.sum(entry => if is_wanted(entry.key) { entry.value } else { 0 })
}

// The total of each shift from 1 to `shifts`, in one pass.
pub fn Tally.totals_by_shift(self, shifts: Count) -> List<Int> {
  claim result.size == shifts
  claim every index, total in result { total == @shift_total(index + 1) }

  var totals = List.filled(shifts, 0)
  for counter, count in @counts {
    if counter.shift <= shifts { totals[counter.shift - 1] += count }
  }

  totals
}

// Whether there's no work from a later shift.
pub spec fn Tally.ends_by(self, shift: Shift) -> Bool {
  every counter: Counter {
    if counter.shift > shift { @count(counter) == 0 }
  }
}

// Whether two tallies have the same counts for one boot, in every shift.
pub spec fn Tally.agrees_on(self, boot: Boot, other: Tally) -> Bool {
  every counter: Counter {
    if counter.boot == boot { @count(counter) == other.count(counter) }
  }
}

pub fn Tally.add_garments(edit self, counter: Counter, garments: Count) {
  claim @count(counter) == (old self).count(counter) + garments
  claim every other: Counter { other == counter or @count(other) == (old self).count(other) }
  claim @exact_total() == (old self).exact_total() + garments

  @counts[counter] = @count(counter).checked_add(garments) else overflow()
}

pub fn Tally.remove_garment(edit self, counter: Counter) {
  proved require @count(counter) > 0

  claim @count(counter) == (old self).count(counter) - 1
  claim every other: Counter { other == counter or @count(other) == (old self).count(other) }
  claim @exact_total() == (old self).exact_total() - 1

  @counts[counter] = @count(counter) - 1
}

// Adds the garments of one boot that are known but not saved, each to its own shift. Returns how
// many there were.
pub fn Tally.add_unsaved(edit self, boot: Boot, known: Tally, saved: Tally) -> Int {
  claim every counter: Counter {
    unsaved = if counter.boot == boot { known.count(counter) - saved.count(counter) } else { 0 }
    @count(counter) == (old self).count(counter) + max(unsaved, 0)
  }

  claim @exact_total() == (old self).exact_total() + result

  var added = 0
  for counter, count in known.counts {
    if counter.boot == boot and count > saved.count(counter) {
      unsaved = count - saved.count(counter)
      @add_garments(counter, unsaved)
      added = added.checked_add(unsaved) else overflow()
    }
  }

  added
}
