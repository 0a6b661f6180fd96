// Counts the placeholders that are waiting their turn in a limited queue. The queue's own length
// won't do, since a canceled placeholder stays there until it's reached.
import ./cluster { SchedulerId }
import ./count { Count }

pub type Room {
  pub readonly limit: Count,  // This many may wait for each of the worker's slots.
  pub readonly taken: Size = 0,
  shares: Map<SchedulerId, Size> = Map(),
}

pub fn Room.new(limit: Count) -> Room { Room { limit } }

pub fn Room.taken_by(self, scheduler: SchedulerId) -> Size { @shares.get(scheduler) else 0 }

pub fn Room.enter(edit self, scheduler: SchedulerId) {
  @taken += 1
  @shares.get_or_insert(scheduler, 0) += 1
}

pub fn Room.leave(edit self, scheduler: SchedulerId) {
  @taken -= 1
  @shares[scheduler] -= 1
}
