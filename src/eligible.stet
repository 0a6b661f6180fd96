// The workers that may run some task, with a number for each of their slots, so that one can be
// drawn at random.
import ./cluster { WorkerId, WorkerRange, are_in_order }

// The fewer slots these workers have, the more restricted their task is. There's one of these for
// each set of labels, so it mustn't hold anything for each worker.
pub type Eligible {
  pub readonly ranges: List<WorkerRange>,
  pub readonly slots: Int,  // They have this many in all, which are numbered from 0 in their order.
  first_slots: List<Int>,   // This is the number of each range's first slot.

  // The hints say which range has slot 0, slot `stride`, slot `2 * stride` and so on. The stride is
  // an average range's slots, so a slot is usually in its hint's range or the next. With 60,000
  // ranges, a binary search for each draw would make the whole run a tenth slower.
  stride: Int,
  hints: List<u32>,
}
  claim @ranges.size > 0
  claim @first_slots.size == @ranges.size <= @slots
  claim are_in_order(@ranges)
  claim numbers_the_slots(@ranges, @first_slots, @slots)
  claim @stride > 0 and every step, at in @hints {
    @first_slots.get(at) is some(first) and first <= step * @stride
  }

spec fn numbers_the_slots(ranges: [WorkerRange], first_slots: [Int], slots: Int) -> Bool {
  first_slots.size == ranges.size
    and (first_slots.get(0) else slots) == 0
    and every at, range in ranges {
      (first_slots.get(at + 1) else slots)
        == first_slots[at] + (range.end - range.start) * range.slots
    }
}

pub spec fn Eligible.includes(self, worker: WorkerId) -> Bool {
  any range in @ranges { range.has(worker) }
}

pub fn Eligible.new(take ranges: List<WorkerRange>) -> Eligible {
  proved require ranges.size > 0 and are_in_order(ranges)
  claim result.ranges == ranges
  claim result.slots == ranges.sum(range => (range.end - range.start) * range.slots)

  slots = ranges.sum(range => range.slot_count())
  stride = slots.ceil_div(ranges.size)
  var first_slots = List<Int>(), hints = List<u32>(), next_slot = 0
  first_slots.reserve(ranges.size)
  hints.reserve(ranges.size)
  for at, range in ranges {
    invariant next_slot == ranges[..at].sum(earlier => earlier.slot_count())
    invariant numbers_the_slots(ranges[..at], first_slots, next_slot)
    invariant hints.size * stride >= next_slot

    first_slots.push(next_slot)
    next_slot += range.slot_count()
    while hints.size * stride < next_slot { hints.push(u32(at)) }
  }

  Eligible { ranges, slots, first_slots, stride, hints }
}

pub fn Eligible.has(self, worker: WorkerId) -> Bool {
  claim result == @includes(worker)

  @ranges.get(@ranges.partition_point(range => range.end <= worker)) is some(range)
    and range.has(worker)
}

// Finds the worker that has a slot. The search starts from the nearest hint at or before it.
pub fn Eligible.owner_of(self, slot: Int) -> WorkerId {
  require 0 <= slot < @slots
  claim @includes(result)

  var at: Int = @hints[slot / @stride]
  while @first_slots.get(at + 1) is some(next) and next <= slot { at += 1 }
  @ranges[at].start + (slot - @first_slots[at]) / @ranges[at].slots
}
