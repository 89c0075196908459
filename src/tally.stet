// The garment counts that a press knows of, and the rule for merging them.

// One run of one press, from a start to the next crash.
pub data Boot { press: Int, epoch: Int }

pub type Shift = Int where it >= 1

// A boot has a counter of its own for each shift.
pub data Counter { boot: Boot, shift: Shift }

Boot is Ordered
Counter is Ordered

pub type Count = Int where it >= 0

// The one panic that the shop's events are allowed. No real shop could count this high.
pub fn overflow() -> never { panic("a count overflowed 64 bits") }

// The highest count that's known for each counter.
pub type Tally { counts: Map<Counter, Count> }

pub fn Tally.new() -> Tally {
  claim every counter: Counter { result.count(counter) == 0 }
  claim result.exact_total() == 0

  Tally { counts: Map() }
}

// A counter that nobody has mentioned has no garments to its name.
pub fn Tally.count(self, counter: Counter) -> Count { @counts.get(counter) else 0 }

pub fn Tally.total(self) -> Int {
  claim result == @exact_total()

  @counts.values().sum()
}

pub spec fn Tally.exact_total(self) -> Int { @counts.values().sum() }

// The total of just some of the counters.
pub fn Tally.subtotal(self, is_wanted: fn(Counter) -> Bool) -> Int {
  claim result == sum_where(@counts.entry_list(), is_wanted)

  var sum = 0
  for counter, count in @counts {
    if is_wanted(counter) { sum = sum.checked_add(count) else overflow() }
  }

  sum
}

pub spec fn Tally.shift_total(self, shift: Int) -> Int {
  sum_where(@counts.entry_list(), counter => counter.shift == shift)
}

// One press's part of a shift's total.
pub spec fn Tally.share(self, shift: Shift, press: Int) -> Int {
  sum_where(@counts.entry_list(), counter => counter.shift == shift and counter.boot.press == press)
}

spec fn sum_where(entries: [MapEntry<Counter, Count>], is_wanted: fn(Counter) -> Bool) -> Int {
  entries.sum(entry => if is_wanted(entry.key) { entry.value } else { 0 })
}

// The total of each shift from 1 to `shifts`, in one pass.
pub fn Tally.totals_by_shift(self, shifts: Count) -> List<Int> {
  claim result.size == shifts
  claim every index, total in result { total == @shift_total(index + 1) }

  var totals = List.filled(shifts, 0)
  for counter, count in @counts {
    if counter.shift <= shifts { totals[counter.shift - 1] += count }
  }

  totals
}

// Whether there's no work from a later shift.
pub spec fn Tally.ends_by(self, shift: Shift) -> Bool {
  every counter: Counter {
    if counter.shift > shift { @count(counter) == 0 }
  }
}

// Whether two tallies have the same counts for one boot, in every shift.
pub spec fn Tally.agrees_on(self, boot: Boot, other: Tally) -> Bool {
  every counter: Counter {
    if counter.boot == boot { @count(counter) == other.count(counter) }
  }
}

// Whether this tally knows of all the work that the other does.
pub spec fn Tally.covers(self, other: Tally) -> Bool {
  every counter: Counter { other.count(counter) <= @count(counter) }
}

pub fn Tally.add_garments(edit self, counter: Counter, garments: Count) {
  claim @count(counter) == (old self).count(counter) + garments
  claim every other: Counter { other == counter or @count(other) == (old self).count(other) }
  claim @exact_total() == (old self).exact_total() + garments

  @counts[counter] = @count(counter).checked_add(garments) else overflow()
}

pub fn Tally.remove_garment(edit self, counter: Counter) {
  proved require @count(counter) > 0

  claim @count(counter) == (old self).count(counter) - 1
  claim every other: Counter { other == counter or @count(other) == (old self).count(other) }
  claim @exact_total() == (old self).exact_total() - 1

  @counts[counter] = @count(counter) - 1
}

// Adds the garments of one boot that are known but not saved, each to its own shift. Returns how
// many there were.
pub fn Tally.add_unsaved(edit self, boot: Boot, known: Tally, saved: Tally) -> Int {
  claim every counter: Counter {
    unsaved = if counter.boot == boot { known.count(counter) - saved.count(counter) } else { 0 }
    @count(counter) == (old self).count(counter) + max(unsaved, 0)
  }

  claim @exact_total() == (old self).exact_total() + result

  var added = 0
  for counter, count in known.counts {
    if counter.boot == boot and count > saved.count(counter) {
      unsaved = count - saved.count(counter)
      @add_garments(counter, unsaved)
      added = added.checked_add(unsaved) else overflow()
    }
  }

  added
}

// Keeps the higher count for each counter, and returns how many garments were news. Epochs are
// never compared with each other, since a press's earlier boot may still have work to be credited.
pub fn Tally.merge(edit self, report: Tally) -> Int {
  claim every counter: Counter {
    @count(counter) == max((old self).count(counter), report.count(counter))
  }

  claim result >= 0 and @exact_total() == (old self).exact_total() + result

  // A repeated or stale report adds nothing.
  claim if (old self).covers(report) { result == 0 }

  // Most counters need no hashing, since they come straight after the one before, here as well.
  var added = 0, position = 0, misses = 0
  for counter, count in report.counts {
    if position == @counts.size or @counts.key_at(position) != counter {
      position = @counts.position_or_insert(counter, 0)
      misses += 1
    }

    edit known = @counts.value_at(position)
    if count > known {
      added = added.checked_add(count - known) else overflow()
      known = count
    }

    position += 1
  }

  // Sorting visits every counter, so it waits until a merge has had to hash a fair part of them.
  if misses > @counts.size / 8 { @sort() }
  added
}

// Presses learn of counters in different orders, which slows a merge. Sorting brings them into line
// with each other, and with the reports that are still in the network, however old.
fn Tally.sort(edit self) {
  claim every counter: Counter { @count(counter) == (old self).count(counter) }
  claim @exact_total() == (old self).exact_total()

  var counters = @counts.keys()
  if counters.is_sorted() { return }
  counters.sort()

  var sorted = Tally.new()
  for counter in counters { sorted.counts[counter] = @count(counter) }
  proof covering_total_is_no_less(self, sorted)
  proof covering_total_is_no_less(sorted, self)
  self = sorted
}

pub proof fn covering_total_is_no_less(larger: Tally, smaller: Tally) {
  require larger.covers(smaller)

  claim smaller.exact_total() <= larger.exact_total()

  covering_sum_is_no_less(larger.counts.entry_list(), smaller.counts.entry_list())
}

spec fn has_distinct_counters(entries: [MapEntry<Counter, Count>]) -> Bool {
  every i in 0..entries.size {
    every j in 0..i { entries[j].key != entries[i].key }
  }
}

// Takes one counter off the smaller side at a time, and zeroes it on the larger.
proof fn covering_sum_is_no_less(
  larger: [MapEntry<Counter, Count>],
  smaller: [MapEntry<Counter, Count>],
) {
  require has_distinct_counters(smaller)
  require every entry in smaller { entry.value <= (map_get(larger, entry.key) else 0) }

  claim smaller.sum(entry => entry.value) <= larger.sum(entry => entry.value)
  decreases smaller.size

  if smaller.last() is some(last) {
    rest = smaller[..smaller.size - 1]
    zeroed = map_with_entry(larger, last.key, 0)

    covering_sum_is_no_less(zeroed, rest)
  }
}

// If two tallies together stay within a third for each counter, so do their totals. If they also
// make up all of it, so do their totals.
pub proof fn parts_add_up(whole: Tally, first: Tally, second: Tally) {
  require every counter: Counter {
    first.count(counter) + second.count(counter) <= whole.count(counter)
  }

  claim first.exact_total() + second.exact_total() <= whole.exact_total()
  claim if every counter: Counter {
    first.count(counter) + second.count(counter) == whole.count(counter)
  } {
    first.exact_total() + second.exact_total() == whole.exact_total()
  }

  sums_add_up(whole.counts.entry_list(), first.counts.entry_list(), second.counts.entry_list())
}

spec fn count_in(entries: [MapEntry<Counter, Count>], counter: Counter) -> Int {
  map_get(entries, counter) else 0
}

// Takes one counter off the whole at a time, and zeroes it in both parts.
proof fn sums_add_up(
  whole: [MapEntry<Counter, Count>],
  first: [MapEntry<Counter, Count>],
  second: [MapEntry<Counter, Count>],
) {
  require has_distinct_counters(whole)
    and has_distinct_counters(first)
    and has_distinct_counters(second)
  require every counter: Counter {
    count_in(first, counter) + count_in(second, counter) <= count_in(whole, counter)
  }

  spec parts = first.sum(entry => entry.value) + second.sum(entry => entry.value)
  claim parts <= whole.sum(entry => entry.value)
  claim if every counter: Counter {
    count_in(first, counter) + count_in(second, counter) == count_in(whole, counter)
  } {
    parts == whole.sum(entry => entry.value)
  }

  decreases whole.size

  if whole.last() is some(last) {
    rest = whole[..whole.size - 1]
    sums_add_up(rest, map_with_entry(first, last.key, 0), map_with_entry(second, last.key, 0))
  } else {
    covering_sum_is_no_less(whole, first)
    covering_sum_is_no_less(whole, second)
  }
}

// If two tallies make up a third for each counter of a shift, they make up its total and its
// shares.
pub proof fn shift_parts_add_up(whole: Tally, first: Tally, second: Tally, shift: Shift) {
  spec adds_up = every counter: Counter {
    if counter.shift == shift {
      first.count(counter) + second.count(counter) == whole.count(counter)
    }
  }

  claim if adds_up {
    first.shift_total(shift) + second.shift_total(shift) == whole.shift_total(shift)
  }

  claim every press: Int {
    if adds_up {
      first.share(shift, press) + second.share(shift, press) == whole.share(shift, press)
    }
  } by {
    if adds_up {
      subtotals_add_up(
        whole.counts.entry_list(),
        first.counts.entry_list(),
        second.counts.entry_list(),
        counter => counter.shift == shift and counter.boot.press == press,
      )
    }
  }

  if adds_up {
    subtotals_add_up(
      whole.counts.entry_list(),
      first.counts.entry_list(),
      second.counts.entry_list(),
      counter => counter.shift == shift,
    )
  }
}

// A shift's figure depends on the counts alone, and not on their order or on counters at zero.
pub proof fn same_counts_give_same_figures(first: Tally, second: Tally, shift: Shift) {
  spec are_same = first.covers(second) and second.covers(first)
  claim if are_same { first.shift_total(shift) == second.shift_total(shift) }
  claim every press: Int {
    if are_same { first.share(shift, press) == second.share(shift, press) }
  }

  shift_parts_add_up(first, second, Tally.new(), shift)
}

// Takes one counter off the whole at a time, as `sums_add_up` does.
proof fn subtotals_add_up(
  whole: [MapEntry<Counter, Count>],
  first: [MapEntry<Counter, Count>],
  second: [MapEntry<Counter, Count>],
  is_wanted: fn(Counter) -> Bool,
) {
  require has_distinct_counters(whole)
    and has_distinct_counters(first)
    and has_distinct_counters(second)
  require every counter: Counter {
    if is_wanted(counter) {
      count_in(first, counter) + count_in(second, counter) == count_in(whole, counter)
    }
  }

  claim sum_where(first, is_wanted) + sum_where(second, is_wanted) == sum_where(whole, is_wanted)
  decreases whole.size

  if whole.last() is some(last) {
    rest = whole[..whole.size - 1]
    subtotals_add_up(
      rest,
      map_with_entry(first, last.key, 0),
      map_with_entry(second, last.key, 0),
      is_wanted,
    )
  } else {
    prove every entry in first { entry.value == count_in(first, entry.key) }
    prove every entry in second { entry.value == count_in(second, entry.key) }
  }
}

pub proof fn shifts_add_up(tally: Tally, last: Shift) {
  require tally.ends_by(last)

  claim range_list(0, last).sum(index => tally.shift_total(index + 1)) == tally.exact_total()

  entries = tally.counts.entry_list()
  first_shifts_add_up(tally, last)
  prove every entry in entries { entry.value == tally.count(entry.key) }
}

proof fn first_shifts_add_up(tally: Tally, shifts: Count) {
  claim range_list(0, shifts).sum(index => tally.shift_total(index + 1))
    == sum_where(tally.counts.entry_list(), counter => counter.shift <= shifts)
  decreases shifts

  if shifts > 0 { first_shifts_add_up(tally, shifts - 1) }
}
