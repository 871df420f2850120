// How the promises in this folder speak of what the page draws.
import ../layout { Outages }
import ../moments { outages_between, outages_in_update }
import ../working { Working }

// Whether the page draws `during` for an update, on that count of machines.
pub spec fn is_drawn_in_update(working: Working, during: Outages) -> Bool {
  size = during.cluster.size
  outages_in_update(working, size) returns _ and outages_in_update(working, size) == during
}

// The same, and whether it draws `between` for that count between updates.
pub spec fn are_drawn(working: Working, during: Outages, between: Outages) -> Bool {
  is_drawn_in_update(working, during)
    and outages_between(working, during) returns _
    and outages_between(working, during) == between
}

// So a promise that requires either of those covers every count.
pub proof fn every_drawing_is_covered(working: Working, size: Size) {
  claim if outages_in_update(working, size) returns during {
    is_drawn_in_update(working, during)
      and if outages_between(working, during) returns between {
        are_drawn(working, during, between)
      }
  }
}
