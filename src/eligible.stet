// The workers that may run some task, with a number for each of their slots, so that one can be
// drawn at random.
import ./cluster { WorkerId, WorkerRange, are_in_order }

const ranges_per_hint = 4

// The fewer slots these workers have, the more restricted their task is. There's one of these for
// each set of labels, so it mustn't hold anything for each worker.
pub type Eligible {
  pub readonly ranges: List<WorkerRange>,
  pub readonly slots: Int,  // They have this many in all, which are numbered from 0 in their order.
  first_slots: List<Int>,   // This is the number of each range's first slot.

  // The hints say which range has slot 0, slot `stride` and so on. With many ranges, a binary
  // search for each draw would slow the whole run.
  stride: Int,
  hints: List<Int>,
}
  claim @ranges.size > 0
  claim @first_slots.size == @ranges.size <= @slots
  claim are_in_order(@ranges)
  claim numbers_the_slots(@ranges, @first_slots, @slots)
  claim @stride > 0 and every step, at in @hints {
    @first_slots.get(at) is some(first) and first <= step * @stride
  }

spec fn numbers_the_slots(ranges: [WorkerRange], first_slots: [Int], slots: Int) -> Bool {
  first_slots.size == ranges.size
    and (first_slots.get(0) else slots) == 0
    and every at, range in ranges {
      (first_slots.get(at + 1) else slots)
        == first_slots[at] + (range.end - range.start) * range.slots
    }
}

pub spec fn Eligible.includes(self, worker: WorkerId) -> Bool {
  any range in @ranges { range.has(worker) }
}

pub fn Eligible.new(take ranges: List<WorkerRange>) -> Eligible {
  proved require ranges.size > 0 and are_in_order(ranges)
  claim result.ranges == ranges
  claim result.slots == ranges.sum(range => (range.end - range.start) * range.slots)

  var slots = 0, first_slots = List<Int>()
  first_slots.reserve(ranges.size)
  for range in ranges {
    first_slots.push(slots)
    slots += (range.end - range.start) * range.slots
  }

  stride = slots.ceil_div(ranges.size) * ranges_per_hint
  hints = List.filled_by(slots.ceil_div(stride), step => {
    first_slots.partition_point(first => first <= step * stride) - 1
  })

  Eligible { ranges, slots, first_slots, stride, hints }
}

pub fn Eligible.has(self, worker: WorkerId) -> Bool {
  claim result == @includes(worker)

  @ranges.get(@ranges.partition_point(range => range.end <= worker)) is some(range)
    and range.has(worker)
}

pub fn Eligible.owner_of(self, slot: Int) -> WorkerId {
  require 0 <= slot < @slots
  claim @includes(result)

  // With one slot in each range, there's no need to search.
  if @slots == @ranges.size { return @ranges[slot].start }
  var at = @hints[slot / @stride]
  while @first_slots.get(at + 1) is some(next) and next <= slot { at += 1 }
  @ranges[at].start + (slot - @first_slots[at]) / @ranges[at].slots
}
