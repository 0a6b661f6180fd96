import random
import ./samples { Few, Kind, ids_of }

fn mixed() -> Cluster {
  kinds: List<Labels> = [[], ["gpu"], ["ssd"], ["ssd", "gpu"]]
  var cluster = Cluster()
  for labels in kinds { cluster.add_workers(1, Machine { slots: 1, labels }) }
  cluster
}

test "a worker is eligible if it has every label that's needed" {
  expect mixed().eligible([]).map(ids_of) == [0, 1, 2, 3]
  expect mixed().eligible(["gpu"]).map(ids_of) == [1, 3]
  expect mixed().eligible(["gpu", "ssd"]).map(ids_of) == [3]
  expect mixed().eligible(["gpu", "tape"]) is none
  expect Cluster().eligible([]) is none
}

test "a sample is spread as evenly as it can be" (seed: u8, count: u8) {
  eligible = mixed().eligible(["ssd"]) else panic("two workers have that label")
  var rng = random.new(seed)
  picked = eligible.sample(Int(count), edit rng)
  for worker in [2, 3] {
    expect count / 2 <= picked.count(each_picked => each_picked == worker) <= count / 2 + count % 2
  }
}

test "every eligible worker is as likely to be sampled as any other" {
  everyone = mixed().eligible([]) else panic("any worker will do")
  var rng = random.new(1), counts = [0; 4]
  for _ in 0..2000 {
    for worker in everyone.sample(2, edit rng) { counts[worker] += 1 }
  }

  expect counts.all(count => 900 < count < 1100)
}

// Workers 1, 2 and 4 are eligible, with 3, 1 and 4 slots.
fn uneven() -> Eligible {
  var cluster = Cluster()
  for (slots, label) in [(9, "ssd"), (3, "gpu"), (1, "gpu"), (2, "ssd"), (4, "gpu")] {
    cluster.add_workers(1, Machine { slots, labels: [label] })
  }

  cluster.eligible(["gpu"]) else panic("three workers have that label")
}

test "each round of a sample has every eligible slot once" (seed: u8, count: u8) {
  var rng = random.new(seed)
  for round in uneven().sample(Int(count), edit rng).chunks(8) {
    for worker, slots in [0, 3, 1, 0, 4] { expect round.count(picked => picked == worker) <= slots }
  }
}

test "a single draw is even over the eligible slots" {
  eligible = uneven()
  var rng = random.new(1), counts = [0; 5]
  for _ in 0..8000 { counts[eligible.sample(1, edit rng)[0]] += 1 }
  for worker, slots in [0, 3, 1, 0, 4] { expect (counts[worker] - slots * 1000).abs() < 150 }
}

// A seed's run on one-slot workers has to stay what it was when they were drawn by Rng.sample.
test "numbers are drawn just as from a list of them" (seed: u8, a: u8, b: u8) {
  (count, limit) = (Int(min(a, b)), Int(max(a, b)))
  var rng = random.new(seed), other = random.new(seed)
  expect draw_different(count, limit, edit rng) == other.sample(numbers_below(limit), count)
  expect rng.next() == other.next()
}

data Line { count: Few, slots: Few, kind: Kind }

// A seed's run depends on which worker has which number of slot.
test "eligible slots are numbered as in a plain list of them" (lines: List<Line>, needs: Kind) {
  var cluster = Cluster(), owners = List<WorkerId>(), next_id = 0
  for line in lines {
    cluster.add_workers(line.count, Machine { slots: line.slots, labels: line.kind.labels })
    for _ in 0..line.count {
      if line.kind.meets(needs) { owners.grow_by(line.slots, next_id) }
      next_id += 1
    }
  }

  eligible = cluster.eligible(needs.labels) else {
    expect owners.is_empty()
    return
  }

  expect List.filled_by(eligible.slots, slot => eligible.owner_of(slot)) == owners
  for worker in -1..=next_id { expect eligible.has(worker) == owners.has(worker) }
}
