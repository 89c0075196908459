// The garment counts that a press knows of, and the rule for merging them.

// One run of one press, from a start to the next crash. Each has a counter of its own.
pub data Boot { press: Int, epoch: Int }

pub type Count = Int where it >= 0

// The one panic that the shop's events are allowed. No real shop could count this high.
pub fn overflow() -> never { panic("a count overflowed 64 bits") }

// The highest count that's known for each boot. A report is a copy of its sender's Tally.
pub type Tally { counts: Map<Boot, Count> }

pub fn Tally.new() -> Tally {
  claim every boot: Boot { result.count(boot) == 0 }
  claim result.exact_total() == 0

  Tally { counts: Map() }
}

// A boot that nobody has mentioned has no garments to its name.
pub fn Tally.count(self, boot: Boot) -> Count { @counts.get(boot) else 0 }

pub fn Tally.total(self) -> Int {
  claim result == @exact_total()

  @counts.values().sum()
}

pub spec fn Tally.exact_total(self) -> Int { @counts.values().sum() }

// Whether this tally knows of all the work that the other does.
pub spec fn Tally.covers(self, other: Tally) -> Bool {
  every boot: Boot { other.count(boot) <= @count(boot) }
}

pub fn Tally.add_garments(edit self, boot: Boot, garments: Count) {
  claim @count(boot) == (old self).count(boot) + garments
  claim every other: Boot { other == boot or @count(other) == (old self).count(other) }
  claim @exact_total() == (old self).exact_total() + garments

  @counts[boot] = @count(boot).checked_add(garments) else overflow()
}

// Keeps the higher count for each boot, and returns how many garments were news. Epochs are never
// compared with each other, since a press's earlier boot may still have work to be credited.
pub fn Tally.merge(edit self, report: Tally) -> Int {
  claim every boot: Boot {
    @count(boot) == max((old self).count(boot), report.count(boot))
  }

  claim result >= 0 and @exact_total() == (old self).exact_total() + result

  // A repeated or stale report adds nothing.
  claim if (old self).covers(report) { result == 0 }

  var added = 0
  for boot, count in report.counts {
    known = @count(boot)
    if count > known {
      @counts[boot] = count
      added = added.checked_add(count - known) else overflow()
    }
  }

  added
}

pub proof fn covering_total_is_no_less(larger: Tally, smaller: Tally) {
  require larger.covers(smaller)

  claim smaller.exact_total() <= larger.exact_total()

  covering_sum_is_no_less(larger.counts.entry_list(), smaller.counts.entry_list())
}

spec fn has_distinct_boots(entries: [MapEntry<Boot, Count>]) -> Bool {
  every i in 0..entries.size {
    every j in 0..i { entries[j].key != entries[i].key }
  }
}

// Takes one boot off the smaller side at a time, and zeroes it on the larger.
proof fn covering_sum_is_no_less(
  larger: [MapEntry<Boot, Count>],
  smaller: [MapEntry<Boot, Count>],
) {
  require has_distinct_boots(smaller)
  require every entry in smaller { entry.value <= (map_get(larger, entry.key) else 0) }

  claim smaller.sum(entry => entry.value) <= larger.sum(entry => entry.value)
  decreases smaller.size

  if smaller.last() is some(last) {
    rest = smaller[..smaller.size - 1]
    zeroed = map_with_entry(larger, last.key, 0)

    covering_sum_is_no_less(zeroed, rest)
  }
}

// If two tallies together stay within a third for each boot, so do their totals. If they also make
// up all of it, so do their totals.
pub proof fn parts_add_up(whole: Tally, first: Tally, second: Tally) {
  require every boot: Boot { first.count(boot) + second.count(boot) <= whole.count(boot) }

  claim first.exact_total() + second.exact_total() <= whole.exact_total()
  claim if every boot: Boot { first.count(boot) + second.count(boot) == whole.count(boot) } {
    first.exact_total() + second.exact_total() == whole.exact_total()
  }

  sums_add_up(whole.counts.entry_list(), first.counts.entry_list(), second.counts.entry_list())
}

spec fn count_in(entries: [MapEntry<Boot, Count>], boot: Boot) -> Int {
  map_get(entries, boot) else 0
}

// Takes one boot off the whole at a time, and zeroes it in both parts.
proof fn sums_add_up(
  whole: [MapEntry<Boot, Count>],
  first: [MapEntry<Boot, Count>],
  second: [MapEntry<Boot, Count>],
) {
  require has_distinct_boots(whole) and has_distinct_boots(first) and has_distinct_boots(second)
  require every boot: Boot {
    count_in(first, boot) + count_in(second, boot) <= count_in(whole, boot)
  }

  spec parts = first.sum(entry => entry.value) + second.sum(entry => entry.value)
  claim parts <= whole.sum(entry => entry.value)
  claim if every boot: Boot {
    count_in(first, boot) + count_in(second, boot) == count_in(whole, boot)
  } {
    parts == whole.sum(entry => entry.value)
  }

  decreases whole.size

  if whole.last() is some(last) {
    rest = whole[..whole.size - 1]
    sums_add_up(rest, map_with_entry(first, last.key, 0), map_with_entry(second, last.key, 0))
  } else {
    covering_sum_is_no_less(whole, first)
    covering_sum_is_no_less(whole, second)
  }
}
