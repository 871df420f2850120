// The order of the rows changes no count on the page. rules/order.tests tries drawn clusters.
import test_tabs { BrowserTab }
import ../helpers {
  choose, cost_shown, count_shown, open_link, saving_shown, shop_with, steps_shown,
}
import ../rules/fixtures { service }
import ../rules/workload { Service }

with test_tabs

// Opens the services in the order that's given, or in reverse.
fn open_either_way(services: [Service]) -> BrowserTab {
  var inputs = shop_with(services)
  if each(false, true) { inputs.requirements.services.reverse() }
  open_link(inputs)
}

test "the order of the rows doesn't change the count, or promise a saving" {
  tab = open_either_way([
    service("", 2, 1000, 12_000),
    service("", 11, 2000, 1000),
    service("", 7, 100, 2000, surges: false),
    service("", 4, 500, 4000),
    service("", 4, 1500, 2000),
    service("", 2, 500, 1000, surges: false),
  ])

  choose(tab, "Zones", "4")
  expect steps_shown(tab) == ["5", "5", "5", "6", "8"]
  expect count_shown(tab) == ["8 machines"] and cost_shown(tab) == "$2,240"
  expect saving_shown(tab) == ["This one"]
}

test "the order of the rows doesn't change the count that keeps copies apart" {
  tab = open_either_way([
    service("", 2, 3000, 6000, must_stay_up: 1),
    service("", 12, 250, 500),
    service("", 1, 3000, 4000, is_one_to_a_machine: true),
    service("", 11, 2500, 8000),
    service("", 7, 2000, 8000),
  ])

  expect steps_shown(tab) == ["7", "8", "8", "10", "15", "15"]
  expect count_shown(tab) == ["15 machines"] and cost_shown(tab) == "$4,200"
}
