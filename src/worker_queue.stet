// A worker's queue of placeholders. It's first come, first served, except that a silent
// scheduler's placeholders are passed over. They keep their places until it's back.
import ./cluster { SchedulerId }
import ./protocol { Placeholder }

pub data Entry { arrival: Int, placeholder: Placeholder }

pub type Queue {
  // Each scheduler has its own lane, so that passing over its placeholders is one step.
  pub readonly lanes: Map<SchedulerId, Deque<Entry>> = Map(),
  pub readonly silent: Set<SchedulerId> = Set(),
  arrivals: Int = 0,
}
  claim every scheduler, lane in @lanes {
    lane.size > 0 and every entry in lane.items() { entry.placeholder.scheduler == scheduler }
  }

pub fn Queue.new() -> Queue { Queue {} }

// Says whether there's a placeholder from a scheduler that isn't silent.
pub spec fn Queue.has_ready(self) -> Bool {
  any scheduler, _ in @lanes { not @silent.has(scheduler) }
}

pub spec fn Queue.has(self, placeholder: Placeholder) -> Bool {
  @lanes.get(placeholder.scheduler) is some(lane)
    and any entry in lane.items() { entry.placeholder == placeholder }
}

pub fn Queue.push(edit self, placeholder: Placeholder) {
  claim @has(placeholder)
  claim every other: Placeholder {
    if (old self).has(other) { @has(other) }
  }

  claim identical(@silent, old @silent)

  entry = Entry { arrival: @arrivals, placeholder }
  @lanes.get_or_insert(placeholder.scheduler, Deque()).push_back(entry)
  @arrivals += 1
}

pub fn Queue.mark_silent(edit self, scheduler: SchedulerId) { @silent.add(scheduler) }

pub fn Queue.mark_heard(edit self, scheduler: SchedulerId) { @silent.swap_remove(scheduler) }

// Removes the oldest placeholder whose scheduler isn't silent.
pub fn Queue.pop(edit self) -> Placeholder? {
  claim identical(@silent, old @silent)
  claim match result {
    some(placeholder) => not @silent.has(placeholder.scheduler)
    none => not @has_ready()
  }

  // No other placeholder is dropped.
  claim every other: Placeholder {
    if (old self).has(other) { @has(other) or result == other }
  }

  scheduler = try @oldest_ready_lane()
  edit lane = @lanes[scheduler]
  entry = lane.pop_front() else panic("a lane is never empty")
  if lane.is_empty() { @lanes.swap_remove(scheduler) }
  entry.placeholder
}

fn Queue.oldest_ready_lane(self) -> SchedulerId? {
  claim match result {
    some(scheduler) => @lanes.has(scheduler) and not @silent.has(scheduler)
    none => not @has_ready()
  }

  var oldest: SchedulerId? = none, oldest_arrival = 0
  for scheduler, lane in @lanes {
    if (oldest is none or lane[0].arrival < oldest_arrival) and not @silent.has(scheduler) {
      oldest = scheduler
      oldest_arrival = lane[0].arrival
    }
  }

  oldest
}
