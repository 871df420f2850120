import ./resources { Resources }

test "which solitary copies get a gap doesn't depend on their services' rows" {
  (pair, single) = each((0, 1), (1, 0))
  need = Resources { cpu: 1, memory: 1 }
  copies = [pair, pair, single].map(service => Replica {
    service,
    need,
    is_extra: false,
    is_solitary: true,
  })

  // The pair needs both machines, so the single copy would spoil that by taking the small one.
  var machines: List<Machine> = [Machine(need), Machine(Resources { cpu: 2, memory: 2 })]
  expect fill_gaps(edit machines, Cluster { zones: 1, size: 2 }, none, copies).is_empty()
}
