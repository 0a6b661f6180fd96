// The times when a scheduler does nothing and hears nothing.

// A silence includes its start and not its end. With no end, the scheduler is gone for good.
pub data Silence { start: Duration, end: Duration? }

fn Silence.is_over_at(self, now: Duration) -> Bool { @end is some(end) and end <= now }

fn Silence.ends_before(self, time: Duration) -> Bool { @end is some(end) and end < time }

pub spec fn Silence.covers(self, now: Duration) -> Bool {
  @start <= now and if @end is some(end) { now < end }
}

pub spec fn is_silent(silences: [Silence], now: Duration) -> Bool {
  any silence in silences { silence.covers(now) }
}

// One scheduler's silences, in order. None touches the next, so it's really back when one ends.
pub type Silences { pub readonly merged: List<Silence> }
  claim every later in 0..@merged.size {
    every earlier in 0..later {
      @merged[earlier].start <= @merged[later].start
        and @merged[earlier].ends_before(@merged[later].start)
    }
  }

// Joins the silences that touch or overlap.
pub fn Silences.new(written: [Silence]) -> Silences {
  claim every now: Duration { is_silent(result.merged, now) == is_silent(written, now) }

  in_order = written.sorted_by(silence => silence.start)
  var merged = List<Silence>()
  for done, next in in_order {
    invariant every now: Duration { is_silent(merged, now) == is_silent(in_order[..done], now) }
    invariant every silence in merged {
      every at in done..in_order.size { silence.start <= in_order[at].start }
    }

    if edit merged.last() is some(last) and not last.ends_before(next.start) {
      last.end = if (last.end, next.end) is (some(a), some(b)) { max(a, b) } else { none }
    } else {
      merged.push(next)
    }
  }

  Silences { merged }
}

// Returns the silence that the scheduler is in at this time.
pub fn Silences.at(self, now: Duration) -> Silence? {
  claim (result is not none) == is_silent(@merged, now)

  // It ends exactly when the scheduler is next awake.
  claim if result is some(silence) {
    (if silence.end is some(end) { now < end and not is_silent(@merged, end) })
      and every later: Duration {
        if now <= later and not silence.is_over_at(later) { is_silent(@merged, later) }
      }
  }

  // This is asked at each of a scheduler's events, so it has to be quick however many there are.
  begun = @merged.partition_point(silence => silence.start <= now)
  latest = try @merged[..begun].last()
  if latest.is_over_at(now) { none } else { latest }
}
