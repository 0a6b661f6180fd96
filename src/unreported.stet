// The callbacks that a worker gave up together, for as long as their scheduler may not know. There
// can be one for each slot, so nothing here searches through them.
import ./protocol { Placeholder }

pub type Unreported {
  pub readonly oldest_first: List<Placeholder>,
  pub readonly unanswered: Set<Placeholder>,
  answered: Set<Placeholder> = Set(),
  first_unanswered: Size = 0,
}
  claim every placeholder in @unanswered { @oldest_first.has(placeholder) }
  claim every placeholder: Placeholder {
    @answered.has(placeholder)
      == (@oldest_first.has(placeholder) and not @unanswered.has(placeholder))
  }

  claim @first_unanswered <= @oldest_first.size
  claim every at in 0..@first_unanswered { not @unanswered.has(@oldest_first[at]) }
  claim if @oldest_first.get(@first_unanswered) is some(first) { @unanswered.has(first) }

pub fn Unreported.new(take oldest_first: List<Placeholder>) -> Unreported {
  claim result.oldest_first == oldest_first
  claim every placeholder: Placeholder {
    result.unanswered.has(placeholder) == oldest_first.has(placeholder)
  }

  Unreported { unanswered: Set.of(oldest_first), oldest_first }
}

// Says whether a placeholder is one of these, even if its report has been answered.
pub fn Unreported.has(self, placeholder: Placeholder) -> Bool {
  claim result == @oldest_first.has(placeholder)

  @unanswered.has(placeholder) or @answered.has(placeholder)
}

// Returns the oldest whose report hasn't been answered.
pub fn Unreported.oldest(self) -> Placeholder? {
  claim result == @oldest_first.first_where(placeholder => @unanswered.has(placeholder))

  @oldest_first.get(@first_unanswered)
}

// Records that a report has been answered.
pub fn Unreported.settle(edit self, placeholder: Placeholder) {
  claim @oldest_first == old @oldest_first
  claim every other: Placeholder {
    @unanswered.has(other) == (other != placeholder and (old @unanswered).has(other))
  }

  if @unanswered.swap_remove(placeholder) { @answered.add(placeholder) }
  while @oldest_first.get(@first_unanswered) is some(first) and not @unanswered.has(first) {
    @first_unanswered += 1
  }
}
