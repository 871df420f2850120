test "the first zones get the machines that are left over" {
  cluster = Cluster { zones: 3, size: 11 }
  expect [0, 1, 2].map(zone => cluster.size_of_zone(zone)) == [4, 4, 3]
  expect [0, 1, 2].map(zone => cluster.survivors(zone)) == [7, 7, 8]
  expect cluster.survivors(none) == 11
  expect cluster.evened().size == 12
}

test "more zones make it cheaper to spare one" {
  expect [2, 3, 4, 6].map(zones => sparing_a_zone(7, zones).size) == [14, 11, 10, 9]
  expect sparing_a_zone(1, 6).size == 2
}
