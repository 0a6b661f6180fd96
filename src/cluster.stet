// The workers, with their slots and the labels that decide where a task may run.
import ./eligible { Eligible }

pub const max_slots = 1024

pub type WorkerId = Int
pub type SchedulerId = Int
pub type Labels = List<Text>
pub type Slots = Int where 1 <= it <= max_slots  // A worker can run this many tasks at once.

pub data Machine { slots: Slots, labels: Labels }

// The workers from one line of a workload, which are all alike. Their ids run from `start` up to
// `end`, and each has this many slots.
pub data WorkerRange { start: u32, end: u32, slots: Slots }

pub fn WorkerRange.has(self, worker: WorkerId) -> Bool { @start <= worker < @end }

pub fn WorkerRange.slot_count(self) -> Int { (@end - @start) * @slots }

pub type Cluster {
  // The claims speak of single workers, whose ids are their positions here. Only ranges are stored.
  pub readonly workers: ProofOnly<List<Machine>> = proof_only([]),
  pub readonly size: Size = 0,
  ranges: List<WorkerRange> = [],
  by_label: Map<Text, Set<Int>> = Map(),  // These are positions in `ranges`.
}
  claim @size == @workers.size == (@ranges.last()?.end else 0)
  claim every at, range in @ranges {
    range.start == (@ranges.get(at - 1)?.end else 0) and range.end <= @size
  }

  claim are_in_order(@ranges)
  claim every worker in 0..@size {
    any range in @ranges { range.has(worker) }
  }
  claim every range in @ranges { has_its_slots(range, @workers) }
  claim every label: Text, at: Int {
    if is_listed(@by_label, label, at) { 0 <= at < @ranges.size }
  }

  claim every at, range in @ranges {
    every label: Text, worker: WorkerId {
      if range.has(worker) {
        is_listed(@by_label, label, at) == @workers[worker].labels.has(label)
      }
    }
  }

// No range is empty, and each ends before any later one starts.
pub spec fn are_in_order(ranges: [WorkerRange]) -> Bool {
  every at, range in ranges {
    range.start < range.end and every earlier in 0..at { ranges[earlier].end <= range.start }
  }
}

spec fn has_its_slots(range: WorkerRange, workers: [Machine]) -> Bool {
  every id, machine in workers {
    if range.has(id) { machine.slots == range.slots }
  }
}

fn is_listed(by_label: Map<Text, Set<Int>>, label: Text, at: Int) -> Bool {
  by_label.get(label) is some(positions) and positions.has(at)
}

fn numbers_below(limit: Size) -> List<Int> {
  claim every number: Int { result.has(number) == (0 <= number < limit) }

  List.filled_by(limit, number => number)
}

pub fn Cluster.new() -> Cluster { Cluster {} }

pub fn Cluster.add_workers(edit self, count: Size, machine: Machine) {
  require count > 0
  claim @workers == old @workers + List.filled(count, machine)

  added = @ranges.size
  @ranges.push(WorkerRange { start: u32(@size), end: u32(@size + count), slots: machine.slots })
  @size += count
  @workers = proof_only(@workers + range_list(0, count).map(_ => machine))
  for done, label in machine.labels {
    invariant every other: Text, at: Int {
      is_listed(@by_label, other, at)
        == (is_listed(old @by_label, other, at)
          or (at == added and machine.labels[..done].has(other)))
    }

    @by_label.get_or_insert(label, Set()).add(added)
  }
}

// Lists how many slots each worker has, by its id.
pub fn Cluster.slots_of_each(self) -> List<Slots> {
  claim result.size == @workers.size
  claim every id, slots in result { slots == @workers[id].slots }

  var slots = List<Slots>()
  for range in @ranges { slots.grow_to(range.end, range.slots) }
  slots
}

// Returns the workers that have every one of these labels, or none if no worker does.
pub fn Cluster.eligible(self, needs: [Text]) -> Eligible? {
  claim every worker: WorkerId {
    (result is some(found) and found.includes(worker))
      == (0 <= worker < @workers.size
        and every label in needs { @workers[worker].labels.has(label) })
  }

  // Each worker's slots are counted once, since an Eligible's ranges never overlap.
  claim if result is some(found) {
    found.slots == found.ranges.sum(range => (range.end - range.start) * range.slots)
      and every range in found.ranges { has_its_slots(range, @workers) }
  }

  positions = @positions_with(needs)
  ranges = positions.map(at => @ranges[at])

  // A worker with all the labels is in a range that has them, and so that range was found.
  prove every at, range in @ranges {
    every worker: WorkerId {
      if range.has(worker) and every label in needs { @workers[worker].labels.has(label) } {
        positions.has(at) and ranges.has(range)
      }
    }
  }

  if ranges.is_empty() { return none }
  Eligible(ranges)
}

// Finds the ranges that have every one of these labels.
fn Cluster.positions_with(self, needs: [Text]) -> List<Int> {
  claim every at: Int {
    result.has(at)
      == (0 <= at < @ranges.size and every label in needs { is_listed(@by_label, label, at) })
  }

  claim every later in 0..result.size {
    every earlier in 0..later { result[earlier] < result[later] }
  }

  // Only the ranges that have the rarest of the labels are looked at.
  rarest =
    needs.min_by(label => @by_label.get(label)?.size else 0) else return numbers_below(@ranges.size)
  candidates = @by_label.get(rarest) else return []
  candidates.keys().sorted().filter(at => needs.all(label => is_listed(@by_label, label, at)))
}
