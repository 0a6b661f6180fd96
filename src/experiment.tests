import ./network { Network }
import ./samples { exact }

fn first_draws(take rng: Rng) -> List<u64> { List.filled_by(4, _ => rng.next()) }

test "no two schedulers draw the same numbers, for any seed" (seed: i32) {
  var seen = Set<List<u64>>()
  for nearby in [Int(seed), Int(seed) + 1] {
    conditions = Conditions { ..exact, seed: nearby }
    for scheduler in [0, 1, 2, 3, 255, 256, 65_536, Int(u32.max_value()) - 1] {
      expect seen.add(first_draws(conditions.rng_for(scheduler)))
    }
  }
}

// Returns which of 64 messages are lost, when each has an even chance.
fn losses(take network: Network<Int>) -> List<Bool> {
  List.filled_by(64, at => network.send(at) == 0)
}

test "the network's faults follow the seed, and not any scheduler's choices" {
  lossy = Conditions { ..exact, faults: Faults { ..exact.faults, loss: 50.0 } }
  lost = losses(lossy.network<Int>())
  expect lost == losses(lossy.network<Int>())
  expect lost != losses(Conditions { ..lossy, seed: 2 }.network<Int>())
  for scheduler in 0..4 {
    expect lost != losses(Network.new(lossy.faults, lossy.rng_for(scheduler)))
  }
}
