import ./cluster { Cluster }
import ./fixtures { copies, outages_of }
import ./packing { pack_in_order }
import ./workload { Replica }

const size = Resources { cpu: 10, memory: 40 }
const room = Resources { cpu: 9, memory: 38 }

fn usage_with(all: [Replica], needs: [Need], resource: Resource) -> Usage {
  machine_usage(pack_in_order(all, room).machines[0], size, needs, resource)
}

test "full processors strand memory, and what's left of them is an offcut" {
  api = Resources { cpu: 4, memory: 3 }
  all = copies(1, api.cpu, api.memory) + copies(1, api.cpu, api.memory, is_extra: true)
  expect usage_with(all, [api], :memory) == Usage { overhead: 2, own: 3, extra: 3, stranded: 32 }
  expect usage_with(all, [api], :cpu) == Usage { overhead: 1, own: 4, extra: 4, offcut: 1 }
}

test "full memory strands processors" {
  cache = Resources { cpu: 1, memory: 19 }
  expect usage_with(copies(2, cache.cpu, cache.memory), [cache], :cpu)
    == Usage { overhead: 1, own: 2, stranded: 7 }
}

test "what a small service could still use isn't stranded, and the rest is" {
  (api, agent) = (Resources { cpu: 4, memory: 3 }, Resources { cpu: 1, memory: 5 })
  expect usage_with(copies(2, api.cpu, api.memory), [api, agent], :memory)
    == Usage { overhead: 2, own: 6, free: 5, stranded: 27 }
}

test "an empty machine is spare and not stranded, and a lost one is all down" {
  api = Resources { cpu: 4, memory: 3 }
  packed = pack_in_order(copies(2, api.cpu, api.memory), room)
  down = outages_of(packed, Cluster { zones: 3, size: 3 }).layouts[0]
  expect cluster_usage(down, size, [api], :memory)
    == Usage { overhead: 4, own: 6, stranded: 32, spare: 38, down: 40 }
}
