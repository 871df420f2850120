// The situation that the drawn machines are put in. None of it changes the recommendation.
import ./answers
import ./rules/cluster { Cluster }
import ./sheet

pub var is_updating = true

var zone_picked: Size? = none
var count_tried: Size? = none

// A zone that has been taken away can't be the one that's down.
pub live lost: Size? = if @zone_picked is some(zone) and zone < sheet.requirements.zones {
  zone
} else {
  none
}

// A count of one size of machine means nothing for another.
task forget_count {
  restart on answers.chosen.offer.size

  @count_tried = none
}

pub fn cluster_in_place_of(recommended: Cluster) -> Cluster {
  Cluster { ..recommended, size: @count_tried else recommended.size }
}

pub fn lose(zone: Size?) { @zone_picked = zone }

pub fn set_updating(is_on: Bool) { @is_updating = is_on }

// Coming back to the recommended count goes back to following it.
pub fn try_count(count: Size, recommended: Size) {
  @count_tried = if count == recommended { none } else { count }
}

pub fn start_over() {
  (@is_updating, @zone_picked, @count_tried) = (true, none, none)
}
