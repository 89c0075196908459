// Lemmas that lead from a fact about each counter to the same fact about a total.
part of tally

// If two tallies together stay within a third for each counter, so do their totals. If they also
// make up all of it, so do their totals.
pub proof fn parts_add_up(whole: Tally, first: Tally, second: Tally) {
  require every counter: Counter {
    first.count(counter) + second.count(counter) <= whole.count(counter)
  }

  claim first.exact_total() + second.exact_total() <= whole.exact_total()
  claim if every counter: Counter {
    first.count(counter) + second.count(counter) == whole.count(counter)
  } {
    first.exact_total() + second.exact_total() == whole.exact_total()
  }

  subtotals_add_up(
    whole.counts.entry_list(),
    first.counts.entry_list(),
    second.counts.entry_list(),
    _ => true,
  )
}

pub proof fn covering_total_is_no_less(larger: Tally, smaller: Tally) {
  require larger.covers(smaller)

  claim smaller.exact_total() <= larger.exact_total()

  parts_add_up(larger, smaller, Tally.new())
}

// If two tallies make up a third for each counter of a shift, they make up its total and its
// shares.
pub proof fn shift_parts_add_up(whole: Tally, first: Tally, second: Tally, shift: Shift) {
  spec adds_up = every counter: Counter {
    if counter.shift == shift {
      first.count(counter) + second.count(counter) == whole.count(counter)
    }
  }

  claim if adds_up {
    first.shift_total(shift) + second.shift_total(shift) == whole.shift_total(shift)
  }

  claim every press: Int {
    if adds_up {
      first.share(shift, press) + second.share(shift, press) == whole.share(shift, press)
    }
  } by {
    if adds_up {
      subtotals_add_up(
        whole.counts.entry_list(),
        first.counts.entry_list(),
        second.counts.entry_list(),
        counter => counter.shift == shift and counter.boot.press == press,
      )
    }
  }

  if adds_up {
    subtotals_add_up(
      whole.counts.entry_list(),
      first.counts.entry_list(),
      second.counts.entry_list(),
      counter => counter.shift == shift,
    )
  }
}

// A shift's figure depends on the counts alone, and not on their order or on counters at zero.
pub proof fn same_counts_give_same_figures(first: Tally, second: Tally, shift: Shift) {
  spec are_same = first.covers(second) and second.covers(first)
  claim if are_same { first.shift_total(shift) == second.shift_total(shift) }
  claim every press: Int {
    if are_same { first.share(shift, press) == second.share(shift, press) }
  }

  shift_parts_add_up(first, second, Tally.new(), shift)
}

// The induction behind all of the lemmas above. It takes one counter off the whole at a time, and
// zeroes it in both parts.
proof fn subtotals_add_up(
  whole: [MapEntry<Counter, Count>],
  first: [MapEntry<Counter, Count>],
  second: [MapEntry<Counter, Count>],
  is_wanted: fn(Counter) -> Bool,
) {
  require has_distinct_counters(whole)
    and has_distinct_counters(first)
    and has_distinct_counters(second)
  require every counter: Counter {
    if is_wanted(counter) {
      count_in(first, counter) + count_in(second, counter) <= count_in(whole, counter)
    }
  }

  spec parts = sum_where(first, is_wanted) + sum_where(second, is_wanted)
  claim parts <= sum_where(whole, is_wanted)
  claim if every counter: Counter {
    if is_wanted(counter) {
      count_in(first, counter) + count_in(second, counter) == count_in(whole, counter)
    }
  } {
    parts == sum_where(whole, is_wanted)
  }

  decreases whole.size

  if whole.last() is some(last) {
    rest = whole[..whole.size - 1]
    subtotals_add_up(
      rest,
      map_with_entry(first, last.key, 0),
      map_with_entry(second, last.key, 0),
      is_wanted,
    )
  } else {
    prove every entry in first { entry.value == count_in(first, entry.key) }
    prove every entry in second { entry.value == count_in(second, entry.key) }
  }
}

spec fn has_distinct_counters(entries: [MapEntry<Counter, Count>]) -> Bool {
  every i in 0..entries.size {
    every j in 0..i { entries[j].key != entries[i].key }
  }
}

spec fn count_in(entries: [MapEntry<Counter, Count>], counter: Counter) -> Int {
  map_get(entries, counter) else 0
}

// If a tally has no work after some shift, the shifts up to that one add up to its total.
pub proof fn shifts_add_up(tally: Tally, last: Shift) {
  require tally.ends_by(last)

  claim range_list(0, last).sum(index => tally.shift_total(index + 1)) == tally.exact_total()

  entries = tally.counts.entry_list()
  first_shifts_add_up(tally, last)
  prove every entry in entries { entry.value == tally.count(entry.key) }
}

proof fn first_shifts_add_up(tally: Tally, shifts: Count) {
  claim range_list(0, shifts).sum(index => tally.shift_total(index + 1))
    == sum_where(tally.counts.entry_list(), counter => counter.shift <= shifts)
  decreases shifts

  if shifts > 0 { first_shifts_add_up(tally, shifts - 1) }
}
