// The lemma about what's left when the extra copies are taken out.
part of layout

// Loads that move whole during an update still do without their extra copies.
pub proof fn loads_still_move_whole(
  after: Layout,
  before: Layout,
  own_after: Layout,
  own_before: Layout,
) {
  require is_without_extras(own_after, after) and is_without_extras(own_before, before)
  claim if moves_loads_whole(after, before) { moves_loads_whole(own_after, own_before) }
}
