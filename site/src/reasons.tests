import ./rules/fixtures { plan_for, requiring, service }
import ./rules/plan { Requirements }

test "a packing that may not be the tightest is never called that" {
  // Twelve kinds of copy in their hundreds are more than the search can settle.
  services =
    List.filled_by(12, i => service("x", 500 - i, 150 + i * 113 % 900, 700 + i * 1777 % 5000))
  loose = plan_for(requiring(services))
  expect loose.packing.at_least < loose.packing.machines.size
  expect tightness(loose).ends_with(
    "might find a tighter one, but none with fewer than {loose.packing.at_least.with_commas()}."
  )
}

test "an update with no surge says that it starts no copies" {
  in_place = plan_for(Requirements { ..requiring([service("api", 10, 2500, 1000)]), surge: 0 })
  expect surge_reason(in_place) == "Every service is updated in place, with no extra copies."
}
