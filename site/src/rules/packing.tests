const room = Resources { cpu: 4000, memory: 8000 }

fn replica(cpu: Int, memory: Int) -> Replica {
  Replica { service: 0, need: Resources { cpu, memory }, is_extra: false }
}

fn cpu_on_each(packing: Packing) -> List<List<Int>> {
  packing.machines.map(machine => machine.replicas.map(it => Int(it.need.cpu)))
}

test "a good proposal is followed, and a machine can be filled exactly" {
  all = [replica(3000, 1), replica(3000, 1), replica(1000, 1), replica(1000, 1)]
  expect cpu_on_each(pack(all, room, [0, 1, 1, 0])) == [[3000, 1000], [3000, 1000]]
}

test "a proposal that would overfill either resource costs a machine instead" {
  all = [replica(3000, 1), replica(1001, 5000), replica(1, 3001)]
  expect cpu_on_each(pack(all, room, [0, 0, 0])) == [[3000], [1001], [1]]
}

test "no copies need no machines" { expect pack([], room, []).machines.is_empty() }
