// Examples of lulls, to show that the conditions in the claims about them can be met.

// Runs a lull, and returns each sender and receiver between which a fresh report got through.
fn Shop.heard_in_lull(edit self, events: [Event]) -> List<(Int, Int)> {
  history = @run_lull(events)
  [(1, 1), (1, 2), (2, 1), (2, 2)].filter(pair => got_through(history, pair.0, pair.1))
}

test "a lull counts each fresh report that gets through, and no others" {
  var shop = open_shop()
  shop.play([:tick(1), :garment(1), :garment(2)])

  // Press 1's save began before its garment did, so report 3 isn't fresh.
  expect shop.heard_in_lull([:tick(1), :save(1), :deliver(3, 2)]).is_empty()
  expect shop.total_at(2) == 1

  heard = shop.heard_in_lull([
    :tick(1),
    :tick(2),
    :save(2),
    :deliver(3, 2),
    :save(1),
    :boot(1),
    :deliver(5, 2),
    :expire(5),
    :deliver(4, 1),
    :deliver(2, 1),
  ])
  expect heard == [(1, 2), (2, 1)]
  expect shop.total_at(1) == 2 and shop.total_at(2) == 2
}

test "a boot's first report is fresh too" {
  var shop = open_shop()
  shop.play([:garment(1), :tick(1), :save(1), :crash(1, false)])
  expect shop.heard_in_lull([:boot(1), :save(1), :deliver(4, 2)]) == [(1, 2)]
  expect shop.total_at(2) == 1
}

test "a saved close takes two rounds of fresh reports to become final" {
  var shop = open_shop()
  shop.play([:garment(2), :close(1, 1), :tick(1), :save(1), :expire(3)])
  (moves, saves) = shop.run_two_lulls(
    [:tick(2), :tick(1), :save(1), :deliver(4, 2), :save(2), :deliver(5, 1)],
    [:tick(2), :save(2), :tick(1), :deliver(6, 1), :save(1), :deliver(5, 1)],
  )
  expect got_through(moves, 1, 2) and sent_fresh(saves, 1, 7) and got_through(saves, 2, 1)
  expect shop.reading_at(1, 1) == :final(Figure { total: 1, shares: [0, 1] })
}
