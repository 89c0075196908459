test "a dead network loses everything until it heals" (seed: u64) {
  var network = Network.new(Faults { loss: 100, repeat: 0, max_delay: 0s }, random.new(seed))
  expect network.send().is_empty()
  network.heal()
  expect network.send() == [0s]
  expect network.traffic == Traffic { sent: 2, lost: 1 }
}

test "messages are lost, repeated and delayed about as much as was asked" {
  var network = Network.new(Faults { loss: 20, repeat: 50, max_delay: 10s }, random.new(1))
  var delays = List<Duration>()
  for _ in 0..10_000 { delays.append(network.send()) }

  traffic = network.traffic
  expect 1800 < traffic.lost < 2200 and 3800 < traffic.repeated < 4200
  expect delays.size == traffic.sent - traffic.lost + traffic.repeated
  expect delays.all(delay => 0s <= delay <= 10s)
  expect delays.any(delay => delay < 1s) and delays.any(delay => delay > 9s)
}
