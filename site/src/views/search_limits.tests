// The clusters behind "Limits" in README.md, whose counts are higher than they need to be. If a
// better search lowers one, bring README.md up to date too.
import test_tabs { css }
import ../helpers { count_shown, open_link, open_services, shop_with }
import ../rules/fixtures { service }

with test_tabs

test "a nearly perfect fit is missed by almost an eighth, and the page gives the bound" {
  set_time_limit(120s)

  // Each line fills its machines evenly: 18, 19, 9 and 18 of them. So 64 would do, and 96 in all.
  rows = [
    [(162, 219, 466), (324, 204, 1322), (252, 121, 100)],
    [(247, 223, 107), (133, 268, 600), (285, 170, 1586)],
    [(63, 95, 3325), (171, 35, 64), (18, 3006, 2450)],
    [(270, 163, 70), (198, 98, 763), (288, 238, 1246)],
  ]

  tab = open_services(
    rows.flat_map(line => line.map(it => service("", it.0, it.1, it.2, surges: false)))
  )
  expect count_shown(tab) == ["107 machines"]
  expect tab.texts(css(".tightness")) == [
    "The update's packing uses 71 machines. A longer search might find a tighter one, but none with fewer than 64.",
  ]
}

test "a count of about 20 can be one high, and the smaller one is then called resilient" {
  set_time_limit(120s)

  tab = open_services([
    service("", 10, 100, 4000, surges: false, must_stay_up: 4),
    service("", 2, 4000, 2000),
    service("", 1, 2000, 6000),
    service("", 7, 1000, 3000, is_one_to_a_machine: true),
    service("", 5, 1500, 8000),
    service("", 7, 4000, 6000),
    service("", 1, 500, 3000),
    service("", 10, 500, 4000),
    service("", 7, 750, 12_000),
    service("", 4, 500, 3000),
  ])

  expect count_shown(tab) == ["21 machines"] and tab.has_text(css(".tightness"), "none below 20.")
  tab.type("Machines to try", "20")
  expect tab.texts(css(".trial b")) == ["Resilient on 20 machines."]
}

test "in two even zones, such a count can be two high" {
  set_time_limit(120s)

  var inputs = shop_with([
    service("", 6, 1000, 12_000, is_one_to_a_machine: true),
    service("", 5, 2000, 4000),
    service("", 2, 250, 6000),
    service("", 2, 1000, 3000, surges: false),
    service("", 5, 2500, 2000, surges: false),
    service("", 7, 500, 3000, surges: false),
    service("", 10, 250, 500, surges: false),
    service("", 5, 1000, 2000, surges: false),
    service("", 1, 100, 6000, surges: false),
    service("", 4, 1500, 8000, surges: false),
  ])

  (inputs.requirements.zones, inputs.requirements.has_even_zones) = (2, true)
  tab = open_link(inputs)
  expect count_shown(tab) == ["18 machines"]
  tab.type("Machines to try", "16")
  expect tab.texts(css(".trial b")) == ["Resilient on 16 machines."]
}
