// With few presses and epochs, generated reports often speak of the same boot.
type Few = Int where 1 <= it <= 3
type Row = (Few, Few, u8)  // A press, an epoch and its garments.

fn tally_of(rows: [Row]) -> Tally {
  var tally = Tally.new()
  for (press, epoch, garments) in rows { tally.add_garments(Boot { press, epoch }, garments) }
  tally
}

expect Tally.new().total() == 0
expect tally_of([(1, 1, 3), (1, 2, 4), (2, 1, 5)]).total() == 12

test "a repeated, stale or empty report adds nothing" {
  var tally = Tally.new()
  expect tally.merge(tally_of([(1, 1, 5)])) == 5
  expect tally.merge(tally_of([(1, 1, each(5, 3, 0))])) == 0
  expect tally.total() == 5
}

test "a new boot's low count is new work" {
  var tally = tally_of([(1, 1, 5)])
  expect tally.merge(tally_of([(1, 2, 1)])) == 1
  expect tally.total() == 6
}

test "a late, higher count for an earlier boot gets credit" {
  var tally = tally_of([(1, 1, 5), (1, 2, 1)])
  expect tally.merge(tally_of([(1, 1, 8)])) == 3
  expect tally.total() == 9
}

test "the order of reports and their repeats don't matter" (reports: List<List<Row>>) {
  var forward = Tally.new(), backward = Tally.new()
  for rows in reports { _ = forward.merge(tally_of(rows)) }
  for rows in reports.reversed() + reports { _ = backward.merge(tally_of(rows)) }
  expect forward == backward
}
