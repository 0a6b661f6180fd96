// The workers and their labels, which decide where a task may run.
import random

pub type WorkerId = Int
pub type SchedulerId = Int
pub type Labels = List<Text>

// A worker's id is its position in `workers`.
pub data Cluster { workers: List<Labels> = [] }

// The workers that may run some task. The fewer they are, the more restricted the task is.
pub type Eligible { pub readonly ids: List<WorkerId> }
  claim @ids.size > 0
  claim @ids.is_sorted()

// Returns the workers that have every one of these labels, or none if no worker does.
pub fn Cluster.eligible(self, needs: [Text]) -> Eligible? {
  claim every worker: WorkerId {
    (result is some(found) and found.ids.has(worker))
      == (0 <= worker < @workers.size and every label in needs { @workers[worker].has(label) })
  }

  // No worker is counted twice, which would make a task seem less restricted than it is.
  claim if result is some(found) {
    every at in 1..found.ids.size { found.ids[at - 1] < found.ids[at] }
  }

  var ids = List<WorkerId>()
  for worker, labels in @workers {
    if needs.all(label => labels.has(label)) { ids.push(worker) }
  }

  if ids.is_empty() { none } else { Eligible { ids } }
}

pub fn Eligible.has(self, worker: WorkerId) -> Bool {
  claim result == @ids.has(worker)

  @ids.get(@ids.partition_point(id => id < worker)) == worker
}

// Picks `count` workers at random, and only repeats one once all of them have been picked.
pub fn Eligible.sample(self, count: Size, edit rng: random.Rng) -> List<WorkerId> {
  claim result.size == count
  claim every worker in result { @ids.has(worker) }

  var picked = List<WorkerId>()
  while picked.size < count { picked.append(rng.sample(@ids, count - picked.size)) }
  picked
}
