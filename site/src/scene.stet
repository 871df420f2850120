// Arranges a layout for drawing: machines into racks, and each machine's copies into batches.
import ./rules/layout { Layout }
import ./rules/machine { Machine }
import ./rules/resources { Resource, Resources }
import ./rules/usage { Usage, cluster_usage, machine_usage, stranded_on }
import ./rules/workload { Replica, Service, needs_of }
import ./words

// In a larger cluster than this, a zone's machines that carry the same load are drawn as one.
pub const most_drawn_singly = 36

// `all_up` is the layout from before any zone was lost, and `size` is a machine's before overhead.
pub data Scene { layout: Layout, all_up: Layout, size: Resources, services: List<Service> }

// Copies of one service, which are either all extra or all not.
pub data Batch { key replica: Replica, count: Int }

// One drawn machine, which stands for `count` of them. The first of those is at `position`.
pub data Unit { key position: Size, count: Int, has_taken_over: Bool, batches: List<Batch> }

pub fn Scene.usage(self, machine: Machine, resource: Resource) -> Usage {
  claim result.total() == @size.of(resource)
  claim result.stranded == stranded_on(machine, @services.map(it => it.need), resource)

  machine_usage(machine, @size, needs_of(@services), resource)
}

pub fn Scene.total_usage(self, resource: Resource) -> Usage {
  spec needs = @services.map(it => it.need)
  claim result.total() == @layout.cluster.size * @size.of(resource)
  claim result.stranded == @layout.machines.sum(it => stranded_on(it, needs, resource))

  cluster_usage(@layout, @size, needs_of(@services), resource)
}

// Such as "B3", for the third machine in the second zone.
pub fn Scene.name_of(self, position: Size) -> Text {
  cluster = @layout.cluster
  "{words.zone_letter(cluster.zone_of(position))}{position / cluster.zones + 1}"
}

pub fn Scene.rack(self, zone: Size) -> List<Unit> {
  var units = List<Unit>()
  for position, machine in @layout.machines {
    if @layout.cluster.zone_of(position) != zone { continue }
    has_taken_over = machine.replicas.size > @all_up.machines[position].replicas.size
    units.push(Unit { position, count: 1, has_taken_over, batches: batches_of(machine.replicas) })
  }

  if @layout.cluster.size > most_drawn_singly { merge_alike(units) } else { units }
}

fn merge_alike(units: [Unit]) -> List<Unit> {
  var merged = Map<(Bool, List<Batch>), Unit>()
  for unit in units {
    look = (unit.has_taken_over, copy unit.batches)
    merged.get_or_insert(look, Unit { ..unit, count: 0 }).count += 1
  }

  merged.values()
}

// The own copies come first, in the order of their services, and then the extra ones.
pub fn batches_of(replicas: [Replica]) -> List<Batch> {
  claim every batch in result { batch.count == replicas.count(it => it == batch.replica) }
  claim every replica in replicas { result.any(batch => batch.replica == replica) }
  claim result.sum(batch => batch.count) == replicas.size

  var counts = Map<Replica, Int>()
  for done, replica in replicas {
    invariant every other: Replica {
      (counts.get(other) else 0) == replicas[..done].count(it => it == other)
    }

    counts.get_or_insert(replica, 0) += 1
  }

  batches = counts.map((replica, count) => Batch { replica, count })
  batches.sorted_by(batch => (batch.replica.is_extra, batch.replica.service))
}
