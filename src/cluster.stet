// The workers, with their slots and the labels that decide where a task may run.
import random

pub const max_slots = 1024

pub type WorkerId = Int
pub type SchedulerId = Int
pub type Labels = List<Text>
pub type Slots = Int where 1 <= it <= max_slots  // A worker can run this many tasks at once.

pub data Machine { slots: Slots, labels: Labels }

pub type Cluster {
  pub readonly workers: List<Machine> = [],  // A worker's id is its position here.
  by_label: Map<Text, Set<WorkerId>> = Map(),
}
  claim every label: Text, worker: WorkerId {
    is_listed(@by_label, label, worker)
      == (0 <= worker < @workers.size and @workers[worker].labels.has(label))
  }

fn is_listed(by_label: Map<Text, Set<WorkerId>>, label: Text, worker: WorkerId) -> Bool {
  by_label.get(label) is some(workers) and workers.has(worker)
}

fn ids_in(start: Size, end: Size) -> List<WorkerId> {
  claim every worker: WorkerId { result.has(worker) == (start <= worker < end) }

  List.filled_by(end - start, at => start + at)
}

pub fn Cluster.new() -> Cluster { Cluster {} }

pub fn Cluster.add_workers(edit self, count: Size, machine: Machine) {
  claim @workers == old @workers + List.filled(count, machine)

  first = @workers.size
  @workers.grow_by(count, machine)
  for done, label in machine.labels {
    invariant every other: Text, worker: WorkerId {
      is_listed(@by_label, other, worker)
        == (is_listed(old @by_label, other, worker)
          or (first <= worker < first + count and machine.labels[..done].has(other)))
    }

    @by_label.get_or_insert(label, Set()).extend(ids_in(first, first + count))
  }
}

// The workers that may run some task. The fewer slots they have, the more restricted the task is.
pub type Eligible {
  pub readonly ids: List<WorkerId>,
  pub readonly slots: Int,  // They have this many in all, which are numbered from 0 in their order.
  first_slots: List<Int>,   // This is the number of each worker's first slot.
}
  claim @ids.size > 0
  claim @ids.is_sorted()
  claim @first_slots.size == @ids.size <= @slots

// Returns the workers that have every one of these labels, or none if no worker does.
pub fn Cluster.eligible(self, needs: [Text]) -> Eligible? {
  claim every worker: WorkerId {
    (result is some(found) and found.ids.has(worker))
      == (0 <= worker < @workers.size
        and every label in needs { @workers[worker].labels.has(label) })
  }

  // No worker is counted twice, which would make a task seem less restricted than it is.
  claim if result is some(found) {
    every at in 1..found.ids.size { found.ids[at - 1] < found.ids[at] }
  }

  claim if result is some(found) {
    found.slots == found.ids.sum(worker => @workers[worker].slots)
  }

  // Only the workers that have the rarest of the labels are looked at.
  candidates = match needs.min_by(label => @by_label.get(label)?.size else 0) {
    some(rarest) => (try @by_label.get(rarest)).keys().sorted()
    none => ids_in(0, @workers.size)
  }

  ids = candidates.filter(worker => needs.all(label => is_listed(@by_label, label, worker)))
  if ids.is_empty() { return none }

  var slots = 0, first_slots = List<Int>()
  for worker in ids {
    first_slots.push(slots)
    slots += @workers[worker].slots
  }

  Eligible { ids, slots, first_slots }
}

pub fn Eligible.has(self, worker: WorkerId) -> Bool {
  claim result == @ids.has(worker)

  @ids.get(@ids.partition_point(id => id < worker)) == worker
}

pub fn Eligible.owner_of(self, slot: Int) -> WorkerId {
  require 0 <= slot < @slots
  claim @ids.has(result)

  if @slots == @ids.size { return @ids[slot] }  // With one slot each, there's no need to search.
  @ids[@first_slots.partition_point(first => first <= slot) - 1]
}

// Picks `count` slots at random, and only repeats one once all of them have been picked. Returns
// their workers.
pub fn Eligible.sample(self, count: Size, edit rng: random.Rng) -> List<WorkerId> {
  claim result.size == count
  claim every worker in result { @ids.has(worker) }

  var picked = List<WorkerId>()
  while picked.size < count {
    for slot in draw_different(min(count - picked.size, @slots), @slots, edit rng) {
      picked.push(@owner_of(slot))
    }
  }

  picked
}

// Draws different numbers below a limit. Rng.sample would need a list of every slot for each set of
// labels, so this starts a Fisher-Yates shuffle, and only stores the numbers that it has moved.
fn draw_different(count: Size, limit: Int, edit rng: random.Rng) -> List<Int> {
  require count <= limit
  claim result.size == count
  claim every at, number in result { 0 <= number < limit and not result[..at].has(number) }

  var drawn = List<Int>(), moved = Map<Int, Int>()
  for at in 0..count {
    // The numbers that are left are all different, and none has been drawn.
    invariant every left in at..limit {
      0 <= (moved.get(left) else left) < limit
        and not drawn.has(moved.get(left) else left)
        and every other in at..left { (moved.get(other) else other) != (moved.get(left) else left) }
    }

    chosen = at + rng.below(limit - at)
    drawn.push(moved.get(chosen) else chosen)
    moved[chosen] = moved.get(at) else at
  }

  drawn
}
