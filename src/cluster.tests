import ./samples { ids_of }

pub fn mixed() -> Cluster {
  kinds: List<Labels> = [[], ["gpu"], ["ssd"], ["ssd", "gpu"]]
  var cluster = Cluster()
  for labels in kinds { cluster.add_workers(1, Machine { slots: 1, labels }) }
  cluster
}

test "a worker is eligible if it has every label that's needed" {
  expect mixed().eligible([]).map(ids_of) == [0, 1, 2, 3]
  expect mixed().eligible(["gpu"]).map(ids_of) == [1, 3]
  expect mixed().eligible(["gpu", "ssd"]).map(ids_of) == [3]
  expect mixed().eligible(["gpu", "tape"]) is none
  expect Cluster().eligible([]) is none
}
