import ./cluster { Cluster, Machine, mixed }

test "a sample is spread as evenly as it can be" (seed: u8, count: u8) {
  eligible = mixed().eligible(["ssd"]) else panic("two workers have that label")
  var rng = random.new(seed)
  picked = sample(eligible, Int(count), edit rng)
  for worker in [2, 3] {
    expect count / 2 <= picked.count(each_picked => each_picked == worker) <= count / 2 + count % 2
  }
}

test "every eligible worker is as likely to be sampled as any other" {
  everyone = mixed().eligible([]) else panic("any worker will do")
  var rng = random.new(1), counts = [0; 4]
  for _ in 0..2000 {
    for worker in sample(everyone, 2, edit rng) { counts[worker] += 1 }
  }

  expect counts.all(count => 900 < count < 1100)
}

// Workers 1, 2 and 4 are eligible, with 3, 1 and 4 slots.
fn uneven() -> Eligible {
  var cluster = Cluster()
  for (slots, label) in [(9, "ssd"), (3, "gpu"), (1, "gpu"), (2, "ssd"), (4, "gpu")] {
    cluster.add_workers(1, Machine { slots, labels: [label] })
  }

  cluster.eligible(["gpu"]) else panic("three workers have that label")
}

test "each round of a sample has every eligible slot once" (seed: u8, count: u8) {
  var rng = random.new(seed)
  for round in sample(uneven(), Int(count), edit rng).chunks(8) {
    for worker, slots in [0, 3, 1, 0, 4] { expect round.count(picked => picked == worker) <= slots }
  }
}

test "a single draw is even over the eligible slots" {
  eligible = uneven()
  var rng = random.new(1), counts = [0; 5]
  for _ in 0..8000 { counts[sample(eligible, 1, edit rng)[0]] += 1 }
  for worker, slots in [0, 3, 1, 0, 4] { expect (counts[worker] - slots * 1000).abs() < 150 }
}

// A seed's run depends on these numbers, and on how much of its stream they use up.
test "numbers are drawn just as from a list of them" (seed: u8, a: u8, b: u8) {
  (count, limit) = (Int(min(a, b)), Int(max(a, b)))
  var rng = random.new(seed), other = random.new(seed)
  numbers = List.filled_by(limit, number => number)
  expect draw_different(count, limit, edit rng) == other.sample(numbers, count)
  expect rng.next() == other.next()
}
