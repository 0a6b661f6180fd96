// A simulated clock and a faulty network. Messages and alarms are both events on one agenda.
import random { Rng }

// At 100%, no message would ever arrive.
pub type Loss = F64 where 0.0 <= it < 100.0, "must be at least 0 and less than 100"
pub type Percent = F64 where 0.0 <= it <= 100.0, "must be from 0 to 100"
pub type Span = Duration where it >= 0s, "can't be negative"

pub data Faults {
  delay: Span,          // Every message takes at least this long,
  jitter: Span,         // and up to this much longer, so that messages overtake each other.
  loss: Loss,           // This share of messages never arrives,
  duplicates: Percent,  // and this share of the rest arrives twice.
}

pub fn Faults.slowest_round_trip(self) -> Duration { (@delay + @jitter) * 2 }

pub fn Faults.mean_round_trip(self) -> Duration { @delay * 2 + @jitter }

pub data Traffic { sent: Int = 0, lost: Int = 0, duplicated: Int = 0 }

// A sum of Durations stops here, so any later time would be wrong.
const end_of_time = Duration.from_seconds(Int.max_value())

pub data ClockOverflow {}

// `order` makes the events of one instant happen in the order that they were added, except that
// postponed ones go first. The event is boxed because the agenda moves its entries so often.
type Entry<E> { time: Duration, order: Int, event: Box<E> }

fn is_earlier<E>(a: Entry<E>, b: Entry<E>) -> Bool { (a.time, a.order) < (b.time, b.order) }

pub type Network<E> {
  faults: Faults,
  rng: Rng,
  agenda: Heap<Entry<E>> = Heap(),
  added: Int = 0,
  pub readonly now: Duration = 0s,
  pub readonly traffic: Traffic = Traffic {},
}
  claim is_heap(@agenda.items(), is_earlier)

  // The clock never passes an event that has yet to happen, and never goes back.
  claim every entry in @agenda.items() { entry.time >= @now }
  claim every method { @now >= old @now }

// Says whether the clock is within a run's time limit, if it has one.
pub spec fn Network.is_within(self, until: Duration?) -> Bool {
  if until is some(last) { @now <= last } else { true }
}

// Says whether everything that's due within a run's time limit has happened.
pub spec fn Network.is_over(self, until: Duration?) -> Bool {
  every entry in @agenda.items() { until is some(last) and entry.time > last }
}

pub fn Network.new<E>(faults: Faults, take rng: Rng) -> Network<E> { Network { faults, rng } }

// Makes an event happen after a while, without fail.
pub fn Network.schedule(edit self, after: Duration, take event: E) {
  require after >= 0s

  @agenda.push(Entry { time: @now + after, order: @added, event: Box.of(event) }, is_earlier)
  @added += 1
}

// Puts off a paused node's own event until it resumes. If it never does, the event never happens.
// It was due before anything that's new by then, so it stays ahead of that.
pub fn Network.postpone(edit self, resumes: Duration?, take event: E) {
  require if resumes is some(time) { time >= @now }

  time = resumes else return
  @agenda.push(Entry { time, order: Int.min_value() + @added, event: Box.of(event) }, is_earlier)
  @added += 1
}

// Sends a message, whose arrival is this event. Returns how many copies of it will arrive.
pub fn Network.send<E: Copy>(edit self, event: E) -> ignorable Int {
  from event

  @traffic.sent += 1
  if @rng.chance(@faults.loss / 100.0) {
    @traffic.lost += 1
    return 0
  }

  copies = if @rng.chance(@faults.duplicates / 100.0) { 2 } else { 1 }
  @traffic.duplicated += copies - 1
  for _ in 0..copies {
    jitter = @rng.between(0, @faults.jitter.micros()) * 1us
    @schedule(@faults.delay + jitter, event)
  }

  copies
}

// Moves the clock to the next event and returns it, unless there's none by `until`.
pub fn Network.next(edit self, until: Duration?) -> E? {
  claim if (old self).is_within(until) { @is_within(until) }
  claim if succeeds { (result is none) == (old self).is_over(until) }
  claim if succeeds and result is none { @is_over(until) }

  time = (try @agenda.peek()).time
  if until is some(last) and time > last { return none }
  if time >= end_of_time { fail ClockOverflow {} }
  @now = time
  (try @agenda.pop(is_earlier)).event.value
}
