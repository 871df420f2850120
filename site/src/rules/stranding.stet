// Finds the capacity in a machine's gap that no further copies could ever use.
import ./resources { Amount, Need, Resource, Resources }

// The most of `resource` that further copies could take from a gap before the other resource runs
// out. It goes by the service that wants the most of the one for each unit of the other.
pub fn reach(gap: Resources, needs: [Need], resource: Resource) -> Amount {
  claim result <= gap.of(resource)
  claim every need in needs {
    if need.fits_in(gap) { result >= reach_of(need, gap, resource) }
  }

  claim result == 0 or any need in needs {
    need.fits_in(gap) and result == reach_of(need, gap, resource)
  }

  // It's no more than one of the services could take, if part of a copy could go in the gap too.
  claim result == 0 or any need in needs {
    need.cpu <= gap.cpu and need.memory <= gap.memory and match resource {
      :cpu => result * need.memory <= gap.memory * need.cpu
      :memory => result * need.cpu <= gap.cpu * need.memory
    }
  }

  var most: Amount = 0
  for need in needs {
    if need.fits_in(gap) { most = max(most, reach_of(need, gap, resource)) }
  }

  most
}

fn reach_of(need: Need, gap: Resources, resource: Resource) -> Amount {
  other = resource.other()
  min(gap.of(resource), gap.of(other) * need.of(resource) / need.of(other))
}

// Whatever further copies are put in the gap, they leave everything beyond its reach unused. So
// the page never calls capacity stranded if the services could use it.
pub proof fn nothing_is_used_beyond_reach(
  gap: Resources,
  needs: [Need],
  more: [Need],
  resource: Resource,
) {
  require every need in more { needs.has(need) }
  require more.sum(it => it.cpu) <= gap.cpu and more.sum(it => it.memory) <= gap.memory
  claim more.sum(it => it.of(resource)) <= reach(gap, needs, resource)

  most = reach(gap, needs, resource)
  other = resource.other()
  prove more.sum(it => it.of(resource)) <= gap.of(resource)
  prove more.sum(it => it.of(other)) <= gap.of(other)
  if most < gap.of(resource) and not more.is_empty() {
    prove every need in more { need.fits_in(gap) }

    // Each copy takes less of the resource for its share of the other than `most + 1` would allow,
    // and so do all of them together.
    prove every need in more {
      gap.of(other) * need.of(resource) < (most + 1) * need.of(other)
    }

    ratios_add_up(more, resource, gap.of(other), most + 1)
  }
}

proof fn ratios_add_up(more: [Need], resource: Resource, a: Int, b: Int) {
  require every need in more { a * need.of(resource) < b * need.of(resource.other()) }
  claim a * more.sum(it => it.of(resource)) + more.size
    <= b * more.sum(it => it.of(resource.other()))

  if not more.is_empty() { ratios_add_up(more[..more.size - 1], resource, a, b) }
}
