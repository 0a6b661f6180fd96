// The callbacks to one scheduler that a worker gave up together, when a wait ran out. The worker
// reports each with `gave_up`, and this tracks which of those reports the scheduler has `noted`.
// There can be one for each slot, so nothing here searches through them.
import ./cluster { SchedulerId }
import ./protocol { Placeholder }

// The schedulers that a worker is passing over, which are those that have yet to note a report.
// A full worker goes through the keys often, and the boxes keep those close together.
pub type PassedOver = Map<SchedulerId, Box<GiveUps>>

pub type GiveUps {
  pub readonly oldest_first: List<Placeholder>,
  pub readonly unnoted: Set<Placeholder>,
  noted: Set<Placeholder> = Set(),
  first_unnoted: Size = 0,
}
  claim every placeholder in @unnoted { @oldest_first.has(placeholder) }
  claim every placeholder: Placeholder {
    @noted.has(placeholder) == (@oldest_first.has(placeholder) and not @unnoted.has(placeholder))
  }

  claim @first_unnoted <= @oldest_first.size
  claim every at in 0..@first_unnoted { not @unnoted.has(@oldest_first[at]) }
  claim if @oldest_first.get(@first_unnoted) is some(first) { @unnoted.has(first) }

pub fn GiveUps.new(take oldest_first: List<Placeholder>) -> GiveUps {
  claim result.oldest_first == oldest_first
  claim every placeholder: Placeholder {
    result.unnoted.has(placeholder) == oldest_first.has(placeholder)
  }

  GiveUps { unnoted: Set.of(oldest_first), oldest_first }
}

// Says whether a placeholder is one of these, even if its report has been noted.
pub fn GiveUps.has(self, placeholder: Placeholder) -> Bool {
  claim result == @oldest_first.has(placeholder)

  @unnoted.has(placeholder) or @noted.has(placeholder)
}

// Returns the oldest whose report hasn't been noted.
pub fn GiveUps.oldest_unnoted(self) -> Placeholder? {
  claim result == @oldest_first.first_where(placeholder => @unnoted.has(placeholder))

  @oldest_first.get(@first_unnoted)
}

// Records that a report has been noted.
pub fn GiveUps.note(edit self, placeholder: Placeholder) {
  claim @oldest_first == old @oldest_first
  claim every other: Placeholder {
    @unnoted.has(other) == (other != placeholder and (old @unnoted).has(other))
  }

  if @unnoted.swap_remove(placeholder) { @noted.add(placeholder) }
  while @oldest_first.get(@first_unnoted) is some(first) and not @unnoted.has(first) {
    @first_unnoted += 1
  }
}
