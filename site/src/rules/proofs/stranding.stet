// The lemmas about what further copies could use of a gap.
part of stranding

// Whatever further copies are put in the gap, they leave everything beyond its reach unused. So
// the page never calls capacity stranded if the services could use it.
pub proof fn nothing_is_used_beyond_reach(
  gap: Resources,
  needs: [Need],
  more: [Need],
  resource: Resource,
) {
  require every need in more { needs.has(need) }
  require more.sum(it => it.cpu) <= gap.cpu and more.sum(it => it.memory) <= gap.memory
  claim more.sum(it => it.of(resource)) <= reach(gap, needs, resource)

  most = reach(gap, needs, resource)
  other = resource.other()

  // The copies fit in the gap by both resources.
  prove more.sum(it => it.of(resource)) <= gap.of(resource)
  prove more.sum(it => it.of(other)) <= gap.of(other)
  if most < gap.of(resource) and not more.is_empty() {
    prove every need in more { need.fits_in(gap) }

    // Each copy takes less of the resource for its share of the other than `most + 1` would allow,
    // and so do all of them together.
    prove every need in more {
      gap.of(other) * need.of(resource) < (most + 1) * need.of(other)
    }

    ratios_add_up(more, resource, gap.of(other), most + 1)
  }
}

proof fn ratios_add_up(more: [Need], resource: Resource, a: Int, b: Int) {
  require every need in more { a * need.of(resource) < b * need.of(resource.other()) }
  claim a * more.sum(it => it.of(resource)) + more.size
    <= b * more.sum(it => it.of(resource.other()))

  if not more.is_empty() { ratios_add_up(more[..more.size - 1], resource, a, b) }
}
