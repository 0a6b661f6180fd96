// The workers, with their slots and the labels that decide where a task may run.
import random

pub const max_slots = 1024

pub type WorkerId = Int
pub type SchedulerId = Int
pub type Labels = List<Text>
pub type Slots = Int where 1 <= it <= max_slots  // A worker can run this many tasks at once.

pub data Machine { slots: Slots, labels: Labels }

pub type Cluster {
  pub readonly workers: List<Machine> = [],  // A worker's id is its position here.
  by_label: Map<Text, Set<WorkerId>> = Map(),
}
  claim every label: Text, worker: WorkerId {
    is_listed(@by_label, label, worker)
      == (0 <= worker < @workers.size and @workers[worker].labels.has(label))
  }

fn is_listed(by_label: Map<Text, Set<WorkerId>>, label: Text, worker: WorkerId) -> Bool {
  by_label.get(label) is some(workers) and workers.has(worker)
}

fn ids_in(start: Size, end: Size) -> List<WorkerId> {
  claim every worker: WorkerId { result.has(worker) == (start <= worker < end) }

  List.filled_by(end - start, at => start + at)
}

pub fn Cluster.new() -> Cluster { Cluster {} }

pub fn Cluster.add_workers(edit self, count: Size, machine: Machine) {
  claim @workers == old @workers + List.filled(count, machine)

  first = @workers.size
  @workers.grow_by(count, machine)
  for done, label in machine.labels {
    invariant every other: Text, worker: WorkerId {
      is_listed(@by_label, other, worker)
        == (is_listed(old @by_label, other, worker)
          or (first <= worker < first + count and machine.labels[..done].has(other)))
    }

    @by_label.get_or_insert(label, Set()).extend(ids_in(first, first + count))
  }
}

// The workers that may run some task. The fewer they are, the more restricted the task is.
pub type Eligible { pub readonly ids: List<WorkerId> }
  claim @ids.size > 0
  claim @ids.is_sorted()

// Returns the workers that have every one of these labels, or none if no worker does.
pub fn Cluster.eligible(self, needs: [Text]) -> Eligible? {
  claim every worker: WorkerId {
    (result is some(found) and found.ids.has(worker))
      == (0 <= worker < @workers.size
        and every label in needs { @workers[worker].labels.has(label) })
  }

  // No worker is counted twice, which would make a task seem less restricted than it is.
  claim if result is some(found) {
    every at in 1..found.ids.size { found.ids[at - 1] < found.ids[at] }
  }

  // Only the workers that have the rarest of the labels are looked at.
  candidates = match needs.min_by(label => @by_label.get(label)?.size else 0) {
    some(rarest) => (try @by_label.get(rarest)).keys().sorted()
    none => ids_in(0, @workers.size)
  }

  ids = candidates.filter(worker => needs.all(label => is_listed(@by_label, label, worker)))
  if ids.is_empty() { none } else { Eligible { ids } }
}

pub fn Eligible.has(self, worker: WorkerId) -> Bool {
  claim result == @ids.has(worker)

  @ids.get(@ids.partition_point(id => id < worker)) == worker
}

// Picks `count` workers at random, and only repeats one once all of them have been picked.
pub fn Eligible.sample(self, count: Size, edit rng: random.Rng) -> List<WorkerId> {
  claim result.size == count
  claim every worker in result { @ids.has(worker) }

  var picked = List<WorkerId>()
  while picked.size < count { picked.append(rng.sample(@ids, count - picked.size)) }
  picked
}
