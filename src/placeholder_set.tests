type Id = Int where 0 <= it <= 1
type Edge = Int where 0 <= it <= 4

// Its job and number are near the edges of blocks, and its ids are few, so that they often clash.
data Drawn { scheduler: Id, worker: Id, job: Edge, number: Edge }

fn near_edge(edge: Edge, per_block: Int) -> Int {
  [0, 1, per_block - 1, per_block, per_block + 1][edge]
}

fn Drawn.placeholder(self) -> Placeholder {
  job = near_edge(@job, jobs_per_block)
  number = near_edge(@number, numbers_per_block)
  Placeholder { scheduler: @scheduler, job, number, worker: @worker }
}

test "matches a plain set, whatever order its members come in" (drawn: List<Drawn>) {
  placeholders = drawn.map(one => one.placeholder())
  var set = PlaceholderSet(), plain = Set<Placeholder>()
  for placeholder in placeholders {
    set.add(placeholder)
    plain.add(placeholder)
    expect placeholders.all(other => set.has(other) == plain.has(other))
  }

  expect set.blocks.values().sum(offsets => offsets.size) == plain.size
}
