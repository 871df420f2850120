// The services, copies and plans that tests start from. The page's steps are in ../helpers.tests.
import ./cluster { Cluster }
import ./layout { Outages, arrange_as_packed }
import ./machine { Machine }
import ./packing { Packing }
import ./plan { Plan, Requirements, recommend }
import ./resources { Need, Overhead, Resources }
import ./workload { Replica, Service }

// The needs are in thousandths. As on the page, it surges and has no setting on unless it's told
// to.
pub fn service(
  name: Str,
  copies: Int,
  cpu: Int,
  memory: Int,
  surges: Bool = true,
  must_stay_up: Int = 0,
  is_one_to_a_machine: Bool = false,
) -> Service {
  need = Resources { cpu, memory }
  Service { id: 0, name, copies, need, surges, must_stay_up, is_one_to_a_machine }
}

pub fn copies(count: Int, cpu: Int, memory: Int, is_extra: Bool = false) -> List<Replica> {
  List.filled(count, Replica { service: 0, need: Resources { cpu, memory }, is_extra })
}

pub const no_overhead = Overhead { fixed: Resources { cpu: 0, memory: 0 }, share: 0 }

pub const planned_size = Resources { cpu: 8000, memory: 32_000 }

// The overhead leaves 7 cores and 30 GiB of `planned_size`.
pub fn requiring(services: [Service]) -> Requirements {
  overhead = Overhead { fixed: Resources { cpu: 1000, memory: 2000 }, share: 0 }
  Requirements { services, overhead, surge: 25, zones: 3, has_even_zones: false }
}

pub fn plan_for(requirements: Requirements, size: Resources = planned_size) -> Plan {
  :planned(plan) = recommend(requirements, size) else panic("a copy is too large")
  plan
}

// For a test to draw needs that fit in that, in tenths of a core and in whole GiB.
pub type Cpu = Int where 1 <= it <= 70
pub type Memory = Int where 1 <= it <= 30

pub fn drawn_service(count: Int, cpu: Cpu, memory: Memory) -> Service {
  service("x", count, cpu * 100, memory * 1000)
}

// Any need is scaled into the machine, since one that's too large would skip the search.
pub fn scaled_service(count: Int, need: Need, size: Need) -> Service {
  service("x", count, 1 + need.cpu % size.cpu, 1 + need.memory % size.memory)
}

pub fn outages_of(packing: Packing, cluster: Cluster) -> Outages {
  arrange_as_packed(packing, cluster).lose_each_zone(packing)
}

pub fn cpu_on_each(machines: [Machine]) -> List<List<Int>> {
  machines.map(machine => machine.replicas.map(it => Int(it.need.cpu)))
}
