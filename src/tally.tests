// With few presses and epochs, generated reports often speak of the same boot.
type Few = Int where 1 <= it <= 3
type Row = (Few, Few, u8)  // A press, an epoch and its garments.

fn tally_of(rows: [Row], shift: Shift = 1) -> Tally {
  var tally = Tally.new()
  for (press, epoch, garments) in rows {
    tally.add_garments(Counter { boot: Boot { press, epoch }, shift }, garments)
  }

  tally
}

expect Tally.new().total() == 0
expect tally_of([(1, 1, 3), (1, 2, 4), (2, 1, 5)]).total() == 12

test "a repeated, stale or empty report adds nothing" {
  var tally = Tally.new()
  expect tally.merge(tally_of([(1, 1, 5)])) == 5
  expect tally.merge(tally_of([(1, 1, each(5, 3, 0))])) == 0
  expect tally.total() == 5
}

test "a new boot's low count is new work" {
  var tally = tally_of([(1, 1, 5)])
  expect tally.merge(tally_of([(1, 2, 1)])) == 1
  expect tally.total() == 6
}

test "a late, higher count for an earlier boot gets credit" {
  var tally = tally_of([(1, 1, 5), (1, 2, 1)])
  expect tally.merge(tally_of([(1, 1, 8)])) == 3
  expect tally.total() == 9
}

test "a boot's counts for two shifts are kept apart" {
  var tally = tally_of([(1, 1, 5)], shift: 2)
  expect tally.merge(tally_of([(1, 1, 3)], shift: 1)) == 3
  expect tally.subtotal(counter => counter.shift == 1) == 3 and tally.total() == 8
}

test "a merge that sorts the counters keeps every higher count" {
  var tally = tally_of([(3, 1, 7), (1, 1, 5), (2, 1, 1)])
  expect tally.merge(tally_of([(2, 1, 4), (2, 2, 2), (1, 1, 3)])) == 5

  expected = tally_of([(1, 1, 5), (2, 1, 4), (2, 2, 2), (3, 1, 7)])
  expect tally == expected and tally.counts.keys() == expected.counts.keys()
}

test "unsaved work is that of one boot, and stays in its own shift" {
  var known = tally_of([(1, 1, 9), (1, 2, 5), (2, 2, 7)]), lost = Tally.new()
  _ = known.merge(tally_of([(1, 2, 4)], shift: 3))
  expect lost.add_unsaved(Boot { press: 1, epoch: 2 }, known, saved: tally_of([(1, 2, 3)])) == 6
  expect [1, 2, 3].map(shift => lost.subtotal(counter => counter.shift == shift)) == [2, 0, 4]
}

test "the order of reports and their repeats don't matter" (reports: List<List<Row>>) {
  var forward = Tally.new(), backward = Tally.new()
  for rows in reports { _ = forward.merge(tally_of(rows)) }
  for rows in reports.reversed() + reports { _ = backward.merge(tally_of(rows)) }
  expect forward == backward
}
