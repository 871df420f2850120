// Finds the capacity in a machine's gap that no further copies could ever use.
import ./resources { Amount, Need, Resource, Resources }

part proofs/stranding

// The most of `resource` that further copies could take from a gap before the other resource runs
// out. It goes by the service that wants the most of the one for each unit of the other.
pub fn reach(gap: Resources, needs: [Need], resource: Resource) -> Amount {
  claim result <= gap.of(resource)
  claim every need in needs {
    if need.fits_in(gap) { result >= reach_of(need, gap, resource) }
  }

  claim result == 0 or any need in needs {
    need.fits_in(gap) and result == reach_of(need, gap, resource)
  }

  // It's no more than one of the services could take, if part of a copy could go in the gap too.
  claim result == 0 or any need in needs {
    need.cpu <= gap.cpu and need.memory <= gap.memory and match resource {
      :cpu => result * need.memory <= gap.memory * need.cpu
      :memory => result * need.cpu <= gap.cpu * need.memory
    }
  }

  var most: Amount = 0
  for need in needs {
    if need.fits_in(gap) { most = max(most, reach_of(need, gap, resource)) }
  }

  most
}

fn reach_of(need: Need, gap: Resources, resource: Resource) -> Amount {
  other = resource.other()
  min(gap.of(resource), gap.of(other) * need.of(resource) / need.of(other))
}
