import ./network { Network }
import ./samples { exact }

fn first_draws(take rng: Rng) -> List<u64> { List.filled_by(4, _ => rng.next()) }

test "no two schedulers draw the same numbers, for any seed" (seed: i32) {
  var seen = Set<List<u64>>()
  for nearby in [Int(seed), Int(seed) + 1] {
    conditions = Conditions { ..exact, seed: nearby }
    for scheduler in [0, 1, 2, 3, 255, 256, 65_536, Int(u32.max_value()) - 1] {
      expect seen.add(first_draws(conditions.rng_for(scheduler)))
    }
  }
}

// The nodes retry, so a network that ignored its faults would go unnoticed elsewhere.
test "the network has the faults that were asked for" {
  faults = Faults { delay: 30ms, jitter: 50ms, loss: 90.0, duplicates: 100.0 }
  var network = Conditions { ..exact, faults }.network<Int>()
  for message in 0..10_000 { network.send(message) }
  expect 8_850 < network.traffic.lost < 9_150
  expect network.traffic.duplicated == 10_000 - network.traffic.lost

  var times = List<Duration>()
  while network.next(none) is not none { times.push(network.now) }
  expect 30ms <= times[0] < 31ms and 79ms < times[times.size - 1] <= 80ms
}

// Returns which of 64 messages are lost, when each has an even chance.
fn losses(take network: Network<Int>) -> List<Bool> {
  List.filled_by(64, at => network.send(at) == 0)
}

test "the network's faults follow the seed, and not any scheduler's choices" {
  lossy = Conditions { ..exact, faults: Faults { ..exact.faults, loss: 50.0 } }
  lost = losses(lossy.network<Int>())
  expect lost == losses(lossy.network<Int>())
  expect lost != losses(Conditions { ..lossy, seed: 2 }.network<Int>())
  for scheduler in 0..4 {
    expect lost != losses(Network.new(lossy.faults, lossy.rng_for(scheduler)))
  }
}
