// The drawing between updates, and how an update starts from it.

import test_tabs { BrowserTab, css, open_tab }
import ../helpers {
  batches, choose, count_shown, fit_shown, keep_only_api, lose, open_services, pick_tab,
  steps_shown,
}
import ../rules/fixtures { service }

with test_tabs

// On each of the four tabs, the end of an update takes away its extra copies and moves no other.
// The counts are by service.
fn expect_only_extras_to_go(tab: BrowserTab, own: [Int], extra: [Int]) {
  for title in ["All up", "A down", "B down", "C down"] {
    pick_tab(tab, title)
    during = batches(tab)
    for id, count in extra { expect tab.count(css(".cpu .service-{id}.extra i")) == count }

    tab.click("During an update")
    expect batches(tab) == during.filter(batch => not batch.contains("(extra)"))
    for id, count in own { expect tab.count(css(".cpu .service-{id} i")) == count }
    tab.click("During an update")
  }
}

// Leaves 4 copies of a, with 2.5 cores and 3 GiB, and 3 of b, with 2 cores and 16 GiB, on Memory 8.
fn open_a_and_b() -> BrowserTab {
  tab = open_services([service("a", 4, 2500, 3000), service("b", 3, 2000, 16_000)])
  choose(tab, "Kind", "Memory")
  tab
}

test "an update that needs every gap can start from the drawing between updates" {
  set_time_limit(120s)

  tab = open_a_and_b()
  expect count_shown(tab) == ["5 machines"] and tab.texts(css(".step small")).last() == "$1,880"
  expect steps_shown(tab) == ["2", "3", "3", "3", "5"]
  expect_only_extras_to_go(tab, [4, 3], [1, 1])
}

test "the shop's update moves no copy, at the recommended count or a larger one" {
  set_time_limit(120s)

  tab = open_tab("/")
  tab.type("Machines to try", each("12", "14"))
  expect_only_extras_to_go(tab, [6, 8, 4, 4], [2, 2, 1, 0])
}

test "the shop keeps most of its copies up on the same machines, and its update moves none" {
  set_time_limit(120s)

  tab = open_tab("/")
  for (name, count) in [("web", 4), ("api", 5), ("search", 2), ("cache", 2)] {
    tab.type("Must stay up for {name}", "{count}")
  }

  expect count_shown(tab) == ["12 machines"] and tab.count(css(".resilience.success")) == 1
  expect steps_shown(tab) == ["5", "6", "7", "8", "12", "12"]
  tab.type("Machines to try", each("12", "14"))
  expect_only_extras_to_go(tab, [6, 8, 4, 4], [2, 2, 1, 0])
}

test "the figures between updates are those of the copies that are drawn" {
  tab = open_a_and_b()
  tab.click("During an update")

  // Of 59.8 GiB each, A1 and B1 use 35 and 22, and have no cores for another copy. C1 has one a,
  // and its other 4.85 cores could reach 38.8 of its other 56.8 GiB.
  expect tab.texts(css(".total.memory li")) == [
    "System overhead 21",
    "Running copies 60",
    "Stranded 80.6",
    "Free 38.8",
    "Spare machines 119.6",
  ]
}

test "a machine that held only extra copies is empty between updates, and takes nothing over" {
  tab = open_tab("/")
  keep_only_api(tab)

  // C2 and A3 have the three extra copies. When zone A is down, B4 takes over A3's.
  lose(tab, "A")
  expect tab.texts(css(".taken-over b")) == ["B3", "B4", "C3"]
  expect tab.count(css(".machine.spare")) == 0
  tab.click("During an update")
  expect tab.texts(css(".machine.spare b")) == ["B4", "C2"]
  expect tab.texts(css(".taken-over b")) == ["B3", "C3"]
}

test "losing the only zone between updates leaves out just the services' own copies" {
  tab = open_tab("/")
  choose(tab, "Zones", "1")
  lose(tab, "A")
  tab.click("During an update")
  expect fit_shown(tab) == [
    "There isn't room for every copy on the 0 machines running. This packing leaves out 22 of 22 copies:",
  ]
}

test "a smaller count is drawn with the tight packing between updates" {
  set_time_limit(120s)

  tab = open_tab("/")
  tab.click("During an update")
  tab.type("Machines to try", "7")
  expect fit_shown(tab) == ["All 22 copies fit on the 7 machines running."]

  tab.type("Machines to try", "11")
  for (title, running) in [("All up", 11), ("A down", 7), ("B down", 7), ("C down", 8)] {
    pick_tab(tab, title)
    expect fit_shown(tab) == ["All 22 copies fit on the {running} machines running."]
    expect tab.texts(css(".trial b")) == ["Not resilient on 11 machines."]
  }
}

test "an update can start from every tab of a smaller count that's called resilient" {
  set_time_limit(120s)

  tab = open_a_and_b()
  tab.click("Keep every zone the same size")
  tab.type("Machines to try", "5")
  expect count_shown(tab) == ["6 machines"]
  expect tab.texts(css(".trial b")) == ["Resilient on 5 machines."]
  expect_only_extras_to_go(tab, [4, 3], [1, 1])
  expect tab.texts(css(".trial b")) == ["Resilient on 5 machines."]
}

test "the drawing between updates follows the inputs as a count stops being resilient" {
  tab = open_a_and_b()
  tab.click("During an update")
  tab.click("Keep every zone the same size")
  tab.type("Machines to try", "5")
  choose(tab, "Zones", "2")
  expect tab.texts(css(".trial b")) == ["Not resilient on 5 machines."]
  tab.click("Remove b")
  expect fit_shown(tab) == ["All 4 copies fit on the 5 machines running."]
}

test "on a count that isn't resilient, a tab may fit in an update and not between updates" {
  set_time_limit(120s)

  tab = open_services([
    service("", 3, 1000, 6000, surges: false, must_stay_up: 2, is_one_to_a_machine: true),
    service("", 7, 500, 4000, surges: false, must_stay_up: 4, is_one_to_a_machine: true),
    service("", 12, 3000, 500, surges: false, must_stay_up: 8),
    service("", 9, 4000, 16_000, surges: false, must_stay_up: 1),
    service("", 3, 4000, 4000),
  ])

  expect count_shown(tab) == ["23 machines"]
  tab.type("Machines to try", "22")
  lose(tab, "B")
  expect fit_shown(tab) == ["All 35 copies fit on the 15 machines running."]
  tab.click("During an update")
  expect fit_shown(tab)[0].contains("leaves out 1 of 34 copies")
}
