// How a scheduler chooses the workers to leave its placeholders with.
import random { Rng }
import ./cluster { WorkerId }
import ./eligible { Eligible }

// Picks `count` slots at random, and only repeats one once all of them have been picked. Returns
// their workers.
pub fn sample(workers: Eligible, count: Size, edit rng: Rng) -> List<WorkerId> {
  claim result.size == count
  claim every worker in result { workers.includes(worker) }

  var picked = List<WorkerId>()
  while picked.size < count {
    for slot in draw_different(min(count - picked.size, workers.slots), workers.slots, edit rng) {
      picked.push(workers.owner_of(slot))
    }
  }

  picked
}

// Draws different numbers below a limit. Rng.sample would need a list of every slot for each set of
// labels, so this starts a Fisher-Yates shuffle, and only stores the numbers that it has moved.
fn draw_different(count: Size, limit: Int, edit rng: Rng) -> List<Int> {
  require count <= limit
  claim result.size == count
  claim every at, number in result { 0 <= number < limit and not result[..at].has(number) }

  var drawn = List<Int>(), moved = Map<Int, Int>()
  for at in 0..count {
    // The numbers that are left are all different, and none has been drawn.
    invariant every left in at..limit {
      0 <= (moved.get(left) else left) < limit
        and not drawn.has(moved.get(left) else left)
        and every other in at..left { (moved.get(other) else other) != (moved.get(left) else left) }
    }

    chosen = at + rng.below(limit - at)
    drawn.push(moved.get(chosen) else chosen)
    moved[chosen] = moved.get(at) else at
  }

  drawn
}
