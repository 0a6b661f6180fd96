import random

const perfect = Faults { delay: 1ms, jitter: 0s, loss: 0.0, duplicates: 0.0 }

fn drain(edit network: Network<Int>, until: Duration? = none) -> List<(Duration, Int)> {
  var events = List<(Duration, Int)>()
  while network.next(until) is some(event) { events.push((network.now, event)) }
  events
}

test "events happen in order of time, and then in the order that they were added" {
  var network = Network<Int>.new(perfect, random.new(1))
  network.schedule(5ms, 0)
  network.schedule(1ms, 1)
  network.send(2)
  network.schedule(1ms, 3)
  expect drain(edit network, until: 1ms) == [(1ms, 1), (1ms, 2), (1ms, 3)]
  network.send(4)
  expect drain(edit network) == [(2ms, 4), (5ms, 0)]
}

test "postponed events keep their order, and go before the others of their instant" {
  var network = Network<Int>.new(perfect, random.new(1))
  network.schedule(5ms, 0)
  network.schedule(4ms, 1)
  network.postpone(5ms, 2)
  network.postpone(none, 3)
  network.postpone(5ms, 4)
  expect drain(edit network) == [(4ms, 1), (5ms, 2), (5ms, 4), (5ms, 0)]
}

test "messages are lost, repeated and reordered about as often as was asked" {
  faults = Faults { delay: 1ms, jitter: 2ms, loss: 20.0, duplicates: 50.0 }
  var network = Network<Int>.new(faults, random.new(1))
  for message in 0..10_000 { network.send(message) }
  arrivals = drain(edit network)
  traffic = network.traffic
  expect 1_850 < traffic.lost < 2_150 and 3_800 < traffic.duplicated < 4_200
  expect arrivals.size == traffic.sent - traffic.lost + traffic.duplicated
  expect arrivals.all(((time, _)) => 1ms <= time <= 3ms)
  expect not arrivals.map(((_, message)) => message).is_sorted()
}

test "a time that's too late to count is a failure, and not a wrong answer" {
  var network = Network<Int>.new(perfect, random.new(1))
  network.schedule(end_of_time - 1s, 0)
  expect network.next(none) == 0
  network.schedule(2s, 1)
  expect network.next(none) fails ClockOverflow {}
}
