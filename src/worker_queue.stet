// A worker's queue of placeholders. It's first come, first served, except for the schedulers that
// the worker is passing over, whose placeholders keep their places.
import ./cluster { SchedulerId }
import ./give_ups { PassedOver }
import ./protocol { Placeholder }

pub data Entry { arrival: Int, placeholder: Placeholder }

pub type Queue {
  // Each scheduler has its own lane, so that passing over its placeholders is one step.
  pub readonly lanes: Map<SchedulerId, Deque<Entry>> = Map(),
  arrivals: Int = 0,
}
  claim every scheduler, lane in @lanes {
    lane.size > 0 and every entry in lane.items() { entry.placeholder.scheduler == scheduler }
  }

pub fn Queue.new() -> Queue { Queue {} }

// Says whether there's a placeholder from a scheduler that isn't passed over.
pub spec fn Queue.has_ready(self, passed_over: PassedOver) -> Bool {
  any scheduler, _ in @lanes { not passed_over.has(scheduler) }
}

pub spec fn Queue.has(self, placeholder: Placeholder) -> Bool {
  @lanes.get(placeholder.scheduler) is some(lane)
    and any entry in lane.items() { entry.placeholder == placeholder }
}

pub fn Queue.push(edit self, placeholder: Placeholder) {
  claim @has(placeholder)
  claim every other: Placeholder {
    if (old self).has(other) { @has(other) }
  }

  entry = Entry { arrival: @arrivals, placeholder }
  @lanes.get_or_insert(placeholder.scheduler, Deque()).push_back(entry)
  @arrivals += 1
}

// Removes the oldest placeholder whose scheduler isn't passed over.
pub fn Queue.pop(edit self, passed_over: PassedOver) -> Placeholder? {
  claim match result {
    some(placeholder) => not passed_over.has(placeholder.scheduler)
    none => not @has_ready(passed_over)
  }

  // No other placeholder is dropped.
  claim every other: Placeholder {
    if (old self).has(other) { @has(other) or result == other }
  }

  scheduler = try @oldest_ready_lane(passed_over)
  edit lane = @lanes[scheduler]
  entry = lane.pop_front() else panic("a lane is never empty")
  if lane.is_empty() { @lanes.swap_remove(scheduler) }
  entry.placeholder
}

fn Queue.oldest_ready_lane(self, passed_over: PassedOver) -> SchedulerId? {
  claim match result {
    some(scheduler) => @lanes.has(scheduler) and not passed_over.has(scheduler)
    none => not @has_ready(passed_over)
  }

  var oldest: SchedulerId? = none, oldest_arrival = 0
  for scheduler, lane in @lanes {
    if (oldest is none or lane[0].arrival < oldest_arrival) and not passed_over.has(scheduler) {
      oldest = scheduler
      oldest_arrival = lane[0].arrival
    }
  }

  oldest
}
