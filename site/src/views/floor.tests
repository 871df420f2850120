import test_tabs { BrowserTab, css, open_tab }
import ../helpers {
  choose, cost_shown, count_shown, fit_shown, keep_only_api, lose, only_the_update, open_link,
  open_services, pick_tab, shop_with, steps_shown,
}
import ../rules/fixtures { no_overhead, service }
import ../rules/plan { Requirements }
import ../rules/workload { Service }

with test_tabs

// What each part of one of a machine's bars says that it is, and how wide it's drawn.
fn parts(tab: BrowserTab, machine: Str, resource: Str) -> List<Text> {
  bar = "[data-machine={machine}] .{resource} .bar"
  List.filled_by(tab.count(css("{bar} > *")), i => {
    part = css("{bar} > :nth-child({i + 1})")
    "{tab.attribute(part, "data-tip") else ""}, {tab.attribute(part, "style") else ""}"
  })
}

test "a machine with full processors shows its stranded memory, to scale" {
  tab = open_tab("/")
  keep_only_api(tab)
  expect tab.texts(css(".rack h3"))
    == ["Zone A 4 machines", "Zone B 4 machines", "Zone C 3 machines"]
  expect tab.texts(css("[data-machine=A1] .note")) == ["21.4 GiB stranded"]
  expect parts(tab, "A1", "cpu") == [
    "System overhead: 0.65 cores, width: 8.125%;",
    "2 × api: 5 cores, width: 62.5%;",
    "Too small for any copy: 2.35 cores, width: 29.375%;",
  ]
  expect parts(tab, "A1", "memory") == [
    "System overhead: 2.6 GiB, width: 8.125%;",
    "2 × api: 8 GiB, width: 25%;",
    "Stranded: 21.4 GiB, width: 66.875%;",
  ]

  // Each of the 13 copies is drawn once, and 4 of the 11 machines are empty.
  expect tab.count(css(".cpu .batch i")) == 13 and tab.count(css(".cpu .batch.extra i")) == 3
  expect tab.count(css(".machine.spare")) == 4
}

test "a machine with full memory shows its stranded cores, and explains them" {
  tab = open_tab("/")
  for name in ["web", "api", "search"] { tab.click("Remove {name}") }
  expect tab.texts(css("[data-machine=B1] .note")) == ["6.85 cores stranded"]
  expect tab.count(css(".batch.service-3")) == 8

  tab.click(css("[data-machine=B1]"))
  expect tab.texts(css(".details li span")) == [
    "System overhead", "0.65 cores", "2.6 GiB",
    "1 × cache", "0.5 cores", "20 GiB",
    "Left over", "6.85 cores", "9.4 GiB",
    "In all", "8 cores", "32 GiB",
  ]
  expect tab.texts(css(".details p"))
    == ["The memory runs out first, so no further copies could use 6.85 cores of its processors."]
}

test "a large cluster draws machines with the same load as one" {
  tab = open_tab("/")
  keep_only_api(tab)

  // 400 copies fill 200 machines, 100 extra ones fill 50, and 125 more machines are spare.
  tab.type("Copies of api", "400")
  expect tab.texts(css("[aria-label='Zone A'] .alike")) == ["×67", "×17", "×41"]
  expect tab.texts(css("[aria-label='Zone C'] .alike")) == ["×66", "×17", "×42"]
}

test "the largest cluster that can be entered is drawn" {
  set_time_limit(120s)

  // Each of 12 × 1,000 copies needs a machine, and two zones double that.
  var largest = shop_with(List.filled(12, service("", 500, 4000, 1000)))
  largest.requirements = Requirements { ..largest.requirements, surge: 100, zones: 2 }
  tab = open_link(largest)
  expect count_shown(tab) == ["24,000 machines"]
  expect fit_shown(tab) == ["All 12,000 copies fit on the 24,000 machines running."]
  expect tab.count(css(".machine")) == 2 * (12 * 2 + 1)

  // With half as many there's no spare, so each lost copy has to look for a gap.
  tab.type("Machines to try", "12000")
  lose(tab, "B")
  expect fit_shown(tab) == [
    "There isn't room for every copy on the 6,000 machines running. This packing leaves out 6,000 of 12,000 copies:",
  ]

  // There's just a machine for each own copy.
  pick_tab(tab, "All up")
  tab.type("Machines to try", "6000")
  expect tab.count(css(".waiting")) == 12 and tab.is_visible(only_the_update)
}

test "the largest cluster is drawn with both settings on for every service" {
  set_time_limit(120s)

  // Each of 12 × 1,000 copies needs a machine anyway. Losing one of six zones leaves 12,000.
  kept_apart = service("", 500, 4000, 1000, must_stay_up: 416, is_one_to_a_machine: true)
  var largest = shop_with(List.filled(12, kept_apart))
  largest.requirements = Requirements { ..largest.requirements, surge: 100, zones: 6 }
  tab = open_link(largest)
  expect count_shown(tab) == ["14,400 machines"] and tab.count(css(".resilience.success")) == 1
  lose(tab, "A")
  expect fit_shown(tab) == ["All 12,000 copies fit on the 12,000 machines running."]
  expect tab.count(css(".stayed-up li")) == 12 and tab.count(css(".stayed-up .marked")) == 0
}

test "a service keeps its color in the legend when another is removed" {
  tab = open_tab("/")
  tab.click("Remove web")
  expect [1, 2, 3].flat_map(id => tab.texts(css(".legend li:has(.service-{id})")))
    == ["api", "search", "cache"]
}

// Each machine has room for one cache of 0.5 cores, and one search of 4 GiB.
fn open_first_machine(search_cores: Str, cache_gib: Str) -> BrowserTab {
  tab = open_tab("/")
  for name in ["web", "api"] { tab.click("Remove {name}") }
  tab.type("Cores for search", search_cores)
  tab.type("GiB for search", "4")
  tab.type("GiB for cache", cache_gib)
  tab.click(css("[data-machine=A1]"))
  tab
}

test "a machine that strands both resources doesn't say that each runs out first" {
  // Its 0.85 cores would do for a cache, and its 5.4 GiB for a search.
  tab = open_first_machine("6", "20")
  expect tab.texts(css("[data-machine=A1] .note")) == ["0.85 cores, 5.4 GiB stranded"]
  expect tab.texts(css(".details p")) == [
    "Some services are short of processors here and the rest of memory, so no further copies could use 0.85 cores or 5.4 GiB.",
  ]
}

test "whatever a machine strands has one explanation, which gives every amount" {
  set_time_limit(120s)

  // These strand both resources, either one, and neither.
  tab = open_first_machine(each("6", "6.8"), each("20", "25"))
  amounts = tab.texts(css("[data-machine=A1] .note"))
    .flat_map(note => note.replace(" stranded", "").split_text(", ").list().map(it => "{it}"))
  explanations = tab.texts(css(".details p"))
  expect explanations.size == min(amounts.size, 1)
  expect amounts.all(amount => explanations[0].contains(" {amount}"))
}

// Such as "A1 has 2 × api: 4 cores", for each batch of copies that's drawn.
fn batches(tab: BrowserTab) -> List<Text> {
  tab.texts(css(".machine:not(.down) .plate b")).flat_map(machine => {
    found = parts(tab, machine, "cpu").filter(part => part.contains(" × "))
    found.map(part => "{machine} has {part.cut(',').0}")
  })
}

// On each of the four tabs, the end of an update takes away its extra copies and moves no other.
// The counts are by service.
fn expect_only_extras_to_go(tab: BrowserTab, running: [Int], extra: [Int]) {
  for title in ["All up", "A down", "B down", "C down"] {
    pick_tab(tab, title)
    during = batches(tab)
    for id, count in extra { expect tab.count(css(".cpu .service-{id}.extra i")) == count }

    tab.click("During an update")
    expect batches(tab) == during.filter(batch => not batch.contains("(extra)"))
    for id, count in running { expect tab.count(css(".cpu .service-{id} i")) == count }
    tab.click("During an update")
  }
}

// Leaves 4 copies of a, with 2.5 cores and 3 GiB, and 3 of b, with 2 cores and 16 GiB, on Memory 8.
fn open_a_and_b() -> BrowserTab {
  tab = open_services([service("a", 4, 2500, 3000), service("b", 3, 2000, 16_000)])
  choose(tab, "Kind", "Memory")
  tab
}

test "an update that needs every gap can start from the drawing between updates" {
  set_time_limit(120s)

  tab = open_a_and_b()
  expect count_shown(tab) == ["5 machines"] and tab.texts(css(".step small")).last() == "$1,880"
  expect steps_shown(tab) == ["2", "3", "3", "3", "5"]
  expect_only_extras_to_go(tab, [4, 3], [1, 1])
}

test "the shop's update moves no copy, at the recommended count or a larger one" {
  set_time_limit(120s)

  tab = open_tab("/")
  tab.type("Machines to try", each("12", "14"))
  expect_only_extras_to_go(tab, [6, 8, 4, 4], [2, 2, 1, 0])
}

test "the shop keeps most of its copies up on the same machines, and its update moves none" {
  set_time_limit(120s)

  tab = open_tab("/")
  for (name, count) in [("web", 4), ("api", 5), ("search", 2), ("cache", 2)] {
    tab.type("Must stay up for {name}", "{count}")
  }

  expect count_shown(tab) == ["12 machines"] and tab.count(css(".resilience.success")) == 1
  expect steps_shown(tab) == ["5", "6", "7", "8", "12", "12"]
  tab.type("Machines to try", each("12", "14"))
  expect_only_extras_to_go(tab, [6, 8, 4, 4], [2, 2, 1, 0])
}

test "the figures between updates are those of the copies that are drawn" {
  tab = open_a_and_b()
  tab.click("During an update")

  // Of 59.8 GiB each, A1 and B1 use 35 and 22, and have no cores for another copy. C1 has one a,
  // and its other 4.85 cores could reach 38.8 of its other 56.8 GiB.
  expect tab.texts(css(".total.memory li")) == [
    "System overhead 21",
    "Running copies 60",
    "Stranded 80.6",
    "Free 38.8",
    "Spare machines 119.6",
  ]
}

test "a machine that held only extra copies is empty between updates, and takes nothing over" {
  tab = open_tab("/")
  keep_only_api(tab)

  // C2 and A3 have the three extra copies. When zone A is down, B4 takes over A3's.
  lose(tab, "A")
  expect tab.texts(css(".taken-over b")) == ["B3", "B4", "C3"]
  expect tab.count(css(".machine.spare")) == 0
  tab.click("During an update")
  expect tab.texts(css(".machine.spare b")) == ["B4", "C2"]
  expect tab.texts(css(".taken-over b")) == ["B3", "C3"]
}

test "losing the only zone between updates leaves out just the services' own copies" {
  tab = open_tab("/")
  choose(tab, "Zones", "1")
  lose(tab, "A")
  tab.click("During an update")
  expect fit_shown(tab) == [
    "There isn't room for every copy on the 0 machines running. This packing leaves out 22 of 22 copies:",
  ]
}

test "a smaller count is drawn with the tight packing between updates" {
  set_time_limit(120s)

  tab = open_tab("/")
  tab.click("During an update")
  tab.type("Machines to try", "7")
  expect fit_shown(tab) == ["All 22 copies fit on the 7 machines running."]

  tab.type("Machines to try", "11")
  for (title, running) in [("All up", 11), ("A down", 7), ("B down", 7), ("C down", 8)] {
    pick_tab(tab, title)
    expect fit_shown(tab) == ["All 22 copies fit on the {running} machines running."]
    expect tab.texts(css(".trial b")) == ["Not resilient on 11 machines."]
  }
}

// Opens the services on General 8, with 3 zones, no overhead and a surge of 100%.
fn open_doubling(services: [Service]) -> BrowserTab {
  var inputs = shop_with(services)
  inputs.requirements = Requirements { ..inputs.requirements, overhead: no_overhead, surge: 100 }
  open_link(inputs)
}

// Such as "A1 has 2 × api", for each batch of copies that's drawn.
fn placed(tab: BrowserTab) -> List<Text> { batches(tab).map(it => "{it.cut(':').0}") }

// The copies that are listed as left out, and any sentence that follows them.
fn left_out(tab: BrowserTab) -> List<Text> { tab.texts(css(".waiting, .waiting + p")) }

test "a lost zone's own copy gets a gap before its extra one" {
  tab = open_doubling([
    service("big", 1, 4000, 1000),
    service("small", 3, 1000, 1000, surges: false),
  ])
  tab.type("Machines to try", "2")
  expect placed(tab) == ["A1 has 1 × big", "A1 has 1 × big (extra)", "B1 has 3 × small"]
  expect left_out(tab).is_empty()

  lose(tab, "A")
  expect placed(tab) == ["B1 has 1 × big", "B1 has 3 × small"]
  expect left_out(tab) == ["1 × big (extra)", only_the_update]
}

test "a spare machine takes a lost zone's own copies, and not a whole load with an extra one" {
  tab = open_doubling([
    service("big", 1, 4000, 1000),
    service("mid", 4, 3500, 1000, surges: false),
    service("small", 2, 2000, 1000, surges: false),
  ])
  expect count_shown(tab) == ["6 machines"]
  tab.type("Machines to try", "5")
  expect placed(tab) == [
    "A1 has 1 × big",
    "A1 has 1 × big (extra)",
    "A2 has 2 × small",
    "B1 has 2 × mid",
    "C1 has 2 × mid",
  ]
  expect tab.texts(css(".machine.spare b")) == ["B2"] and left_out(tab).is_empty()

  lose(tab, "A")
  expect placed(tab) == ["B1 has 2 × mid", "B2 has 1 × big", "B2 has 2 × small", "C1 has 2 × mid"]
  expect left_out(tab) == ["1 × big (extra)", only_the_update]
}

test "an extra copy that's running outside the lost zone isn't stopped to make room" {
  tab = open_doubling([
    service("big", 1, 4000, 1000),
    service("small", 3, 1000, 1000, surges: false),
  ])
  tab.type("Machines to try", "2")
  lose(tab, "B")
  expect placed(tab) == ["A1 has 1 × big", "A1 has 1 × big (extra)"]
  expect left_out(tab) == ["3 × small"]
}

test "with all zones up, the shop on 7 machines leaves out only extra copies" {
  tab = open_tab("/")
  expect count_shown(tab) == ["12 machines"] and cost_shown(tab) == "$3,360"
  expect not tab.is_visible(only_the_update)
  tab.type("Machines to try", "7")
  expect tab.texts(css(".trial b")) == ["Not resilient on 7 machines."]
  expect [0, 1, 2, 3].map(id => tab.count(css(".cpu .service-{id}:not(.extra) i"))) == [6, 8, 4, 4]
  expect left_out(tab)
    == ["1 × web (extra)", "1 × api (extra)", "1 × search (extra)", only_the_update]
  expect tab.is_visible(only_the_update)

  tab.click("During an update")
  expect not tab.is_visible(only_the_update)
}

test "one machine has the own copies, and then whichever extra ones still fit" {
  tab = open_doubling([
    service("big", 1, 4000, 1000),
    service("small", 3, 1000, 1000, surges: false),
  ])
  expect count_shown(tab) == ["3 machines"]
  tab.type("Machines to try", "1")
  expect placed(tab) == ["A1 has 1 × big", "A1 has 3 × small"]
  expect left_out(tab) == ["1 × big (extra)", only_the_update]

  lose(tab, "A")
  expect left_out(tab) == ["1 × big", "3 × small", "1 × big (extra)"]

  pick_tab(tab, "All up")
  tab.click("Surge small in updates")
  expect placed(tab) == ["A1 has 1 × big", "A1 has 3 × small", "A1 has 1 × small (extra)"]
  expect left_out(tab) == ["1 × big (extra)", "2 × small (extra)", only_the_update]
}

test "an extra copy doesn't get a machine that own copies could share" {
  tab = open_doubling([
    service("big", 1, 6000, 1000),
    service("small", 2, 4000, 1000, surges: false),
  ])
  expect count_shown(tab) == ["5 machines"]
  tab.type("Machines to try", "2")
  expect placed(tab) == ["A1 has 1 × big", "B1 has 2 × small"]
  expect left_out(tab) == ["1 × big (extra)", only_the_update]
}

test "a service that's one to a machine has its own copies placed first" {
  small = service("small", 2, 1000, 1000, is_one_to_a_machine: true)
  tab = open_doubling([service("big", 1, 4000, 1000), small])
  expect count_shown(tab) == ["6 machines"]
  tab.type("Machines to try", "2")
  expect placed(tab)
    == ["A1 has 1 × big", "A1 has 1 × small", "B1 has 1 × small", "B1 has 1 × big (extra)"]
  expect left_out(tab) == ["2 × small (extra)", only_the_update]

  tab.type("Machines to try", "1")
  expect placed(tab) == ["A1 has 1 × big", "A1 has 1 × small"]
  expect left_out(tab) == ["1 × small", "1 × big (extra)", "2 × small (extra)"]
}

test "an update can start from every tab of a smaller count that's called resilient" {
  set_time_limit(120s)

  tab = open_a_and_b()
  tab.click("Keep every zone the same size")
  tab.type("Machines to try", "5")
  expect count_shown(tab) == ["6 machines"]
  expect tab.texts(css(".trial b")) == ["Resilient on 5 machines."]
  expect_only_extras_to_go(tab, [4, 3], [1, 1])
  expect tab.texts(css(".trial b")) == ["Resilient on 5 machines."]
}

test "the drawing between updates follows the inputs as a count stops being resilient" {
  tab = open_a_and_b()
  tab.click("During an update")
  tab.click("Keep every zone the same size")
  tab.type("Machines to try", "5")
  choose(tab, "Zones", "2")
  expect tab.texts(css(".trial b")) == ["Not resilient on 5 machines."]
  tab.click("Remove b")
  expect fit_shown(tab) == ["All 4 copies fit on the 5 machines running."]
}
