import ./cluster { Cluster, Machine }
import ./samples { Few, Kind }

data Line { count: Few, slots: Few, kind: Kind }

// A seed's run depends on which worker has which number of slot.
test "eligible slots are numbered as in a plain list of them" (lines: List<Line>, needs: Kind) {
  var cluster = Cluster(), owners = List<WorkerId>(), next_id = 0
  for line in lines {
    cluster.add_workers(line.count, Machine { slots: line.slots, labels: line.kind.labels })
    for _ in 0..line.count {
      if line.kind.meets(needs) { owners.grow_by(line.slots, next_id) }
      next_id += 1
    }
  }

  eligible = cluster.eligible(needs.labels) else {
    expect owners.is_empty()
    return
  }

  expect List.filled_by(eligible.slots, slot => eligible.owner_of(slot)) == owners
  for worker in -1..=next_id { expect eligible.has(worker) == owners.has(worker) }
}
