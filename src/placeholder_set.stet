// An exact set of placeholders. Those with the same scheduler and worker, and with nearby jobs and
// numbers, share a block, where each takes two bytes.
import ./protocol { Placeholder }

// Larger blocks would be shared more, but adding to the middle of a full one would be slow.
const jobs_per_block = 16
const numbers_per_block = 2048

pub type PlaceholderSet {
  // A block's key is the first placeholder that it could hold.
  blocks: Map<Placeholder, List<u16>> = Map(),
}
  claim every _, offsets in @blocks { offsets.is_sorted() }

pub fn PlaceholderSet.new() -> PlaceholderSet { PlaceholderSet {} }

// Returns the key of a placeholder's block, and its offset there.
fn locate(placeholder: Placeholder) -> (Placeholder, u16) {
  row = placeholder.number.floor_mod(numbers_per_block)
  column = placeholder.job.floor_mod(jobs_per_block)
  block = Placeholder {
    ..placeholder,
    job: placeholder.job - column,
    number: placeholder.number - row,
  }

  (block, u16(row * jobs_per_block + column))
}

// Finds where an offset is, or where it belongs.
fn position_of(offset: u16, offsets: [u16]) -> Int {
  // Placeholders often come in order, and then there's no need to search.
  if offsets.last() is some(last) and last < offset { return offsets.size }
  offsets.partition_point(other => other < offset)
}

pub spec fn PlaceholderSet.includes(self, placeholder: Placeholder) -> Bool {
  (block, offset) = locate(placeholder)
  @blocks.get(block) is some(offsets) and offsets.has(offset)
}

pub fn PlaceholderSet.has(self, placeholder: Placeholder) -> Bool {
  claim result == @includes(placeholder)

  (block, offset) = locate(placeholder)
  @blocks.get(block) is some(offsets) and offsets.get(position_of(offset, offsets)) == offset
}

pub fn PlaceholderSet.add(edit self, placeholder: Placeholder) {
  claim every other: Placeholder {
    @includes(other) == (other == placeholder or (old self).includes(other))
  }

  (block, offset) = locate(placeholder)
  edit offsets = @blocks.get_or_insert(block, [])
  at = position_of(offset, offsets)
  if offsets.get(at) != offset { offsets.insert(at, offset) }
}
