import random

fn mixed() -> Cluster {
  kinds: List<Labels> = [[], ["gpu"], ["ssd"], ["ssd", "gpu"]]
  var cluster = Cluster()
  for labels in kinds { cluster.add_workers(1, Machine { slots: 1, labels }) }
  cluster
}

test "a worker is eligible if it has every label that's needed" {
  expect mixed().eligible([])?.ids == [0, 1, 2, 3]
  expect mixed().eligible(["gpu"])?.ids == [1, 3]
  expect mixed().eligible(["gpu", "ssd"])?.ids == [3]
  expect mixed().eligible(["gpu", "tape"]) is none
  expect Cluster().eligible([]) is none
}

test "a sample is spread as evenly as it can be" (seed: u8, count: u8) {
  eligible = mixed().eligible(["ssd"]) else panic("two workers have that label")
  var rng = random.new(seed)
  picked = eligible.sample(Int(count), edit rng)
  for worker in [2, 3] {
    expect count / 2 <= picked.count(each_picked => each_picked == worker) <= count / 2 + count % 2
  }
}

test "every eligible worker is as likely to be sampled as any other" {
  everyone = mixed().eligible([]) else panic("any worker will do")
  var rng = random.new(1), counts = [0; 4]
  for _ in 0..2000 {
    for worker in everyone.sample(2, edit rng) { counts[worker] += 1 }
  }

  expect counts.all(count => 900 < count < 1100)
}
