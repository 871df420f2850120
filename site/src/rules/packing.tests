import ./fixtures { copies, cpu_on_each }

const room = Resources { cpu: 4000, memory: 8000 }

test "a good proposal is followed, and a machine can be filled exactly" {
  all = copies(2, 3000, 1) + copies(2, 1000, 1)
  expect cpu_on_each(pack(all, room, [0, 1, 1, 0]).machines) == [[3000, 1000], [3000, 1000]]
}

test "a proposal that would overfill either resource costs a machine instead" {
  all = copies(1, 3000, 1) + copies(1, 1001, 5000) + copies(1, 1, 3001)
  expect cpu_on_each(pack(all, room, [0, 0, 0]).machines) == [[3000], [1001], [1]]
}

test "no copies need no machines" { expect pack([], room, []).machines.is_empty() }
