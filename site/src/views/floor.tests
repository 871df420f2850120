import test_tabs { BrowserTab, css, open_tab }
import ../helpers {
  count_shown, fit_shown, keep_only_api, lose, only_the_update, open_link, open_services, parts,
  pick_tab, shop_with,
}
import ../rules/fixtures { service }
import ../rules/plan { Requirements }

with test_tabs

test "a machine with full processors shows its stranded memory, to scale" {
  tab = open_tab("/")
  keep_only_api(tab)
  expect tab.texts(css(".rack h3"))
    == ["Zone A 4 machines", "Zone B 4 machines", "Zone C 3 machines"]
  expect tab.texts(css("[data-machine=A1] .note")) == ["21.4 GiB stranded"]
  expect parts(tab, "A1", "cpu") == [
    "System overhead: 0.65 cores, width: 8.125%;",
    "2 × api: 5 cores, width: 62.5%;",
    "Too small for any copy: 2.35 cores, width: 29.375%;",
  ]
  expect parts(tab, "A1", "memory") == [
    "System overhead: 2.6 GiB, width: 8.125%;",
    "2 × api: 8 GiB, width: 25%;",
    "Stranded: 21.4 GiB, width: 66.875%;",
  ]

  // Each of the 13 copies is drawn once, and 4 of the 11 machines are empty.
  expect tab.count(css(".cpu .batch i")) == 13 and tab.count(css(".cpu .batch.extra i")) == 3
  expect tab.count(css(".machine.spare")) == 4
}

test "a machine with full memory shows its stranded cores, and explains them" {
  tab = open_tab("/")
  for name in ["web", "api", "search"] { tab.click("Remove {name}") }
  expect tab.texts(css("[data-machine=B1] .note")) == ["6.85 cores stranded"]
  expect tab.count(css(".batch.service-3")) == 8

  tab.click(css("[data-machine=B1]"))
  expect tab.texts(css(".details li span")) == [
    "System overhead", "0.65 cores", "2.6 GiB",
    "1 × cache", "0.5 cores", "20 GiB",
    "Left over", "6.85 cores", "9.4 GiB",
    "In all", "8 cores", "32 GiB",
  ]
  expect tab.texts(css(".details p"))
    == ["The memory runs out first, so no further copies could use 6.85 cores of its processors."]
}

test "a large cluster draws machines with the same load as one" {
  tab = open_tab("/")
  keep_only_api(tab)

  // 400 copies fill 200 machines, 100 extra ones fill 50, and 125 more machines are spare.
  tab.type("Copies of api", "400")
  expect tab.texts(css("[aria-label='Zone A'] .alike")) == ["×67", "×17", "×41"]
  expect tab.texts(css("[aria-label='Zone C'] .alike")) == ["×66", "×17", "×42"]
}

test "the sums of machines that are drawn as one say how many they stand for" {
  tab = open_services([service("api", 400, 2500, 4000)])
  expect count_shown(tab) == ["375 machines"]
  tab.click(css("[data-machine=A1]"))
  expect tab.texts(css(".details h3")) == ["Machine A1, and 66 more like it"]
  expect tab.texts(css(".details li span")) == [
    "System overhead", "0.65 cores", "2.6 GiB",
    "2 × api", "5 cores", "8 GiB",
    "Left over", "2.35 cores", "21.4 GiB",
    "In all", "8 cores", "32 GiB",
  ]
}

test "the largest cluster that can be entered is drawn" {
  set_time_limit(120s)

  // Each of 12 × 1,000 copies needs a machine, and two zones double that.
  var largest = shop_with(List.filled(12, service("", 500, 4000, 1000)))
  largest.requirements = Requirements { ..largest.requirements, surge: 100, zones: 2 }
  tab = open_link(largest)
  expect count_shown(tab) == ["24,000 machines"]
  expect fit_shown(tab) == ["All 12,000 copies fit on the 24,000 machines running."]
  expect tab.count(css(".machine")) == 2 * (12 * 2 + 1)

  // With half as many there's no spare, so each lost copy has to look for a gap.
  tab.type("Machines to try", "12000")
  lose(tab, "B")
  expect fit_shown(tab) == [
    "There isn't room for every copy on the 6,000 machines running. This packing leaves out 6,000 of 12,000 copies:",
  ]

  // There's just a machine for each own copy.
  pick_tab(tab, "All up")
  tab.type("Machines to try", "6000")
  expect tab.count(css(".waiting")) == 12 and tab.is_visible(only_the_update)
}

test "the largest cluster is drawn with both settings on for every service" {
  set_time_limit(120s)

  // Each of 12 × 1,000 copies needs a machine anyway. Losing one of six zones leaves 12,000.
  kept_apart = service("", 500, 4000, 1000, must_stay_up: 416, is_one_to_a_machine: true)
  var largest = shop_with(List.filled(12, kept_apart))
  largest.requirements = Requirements { ..largest.requirements, surge: 100, zones: 6 }
  tab = open_link(largest)
  expect count_shown(tab) == ["14,400 machines"] and tab.count(css(".resilience.success")) == 1
  lose(tab, "A")
  expect fit_shown(tab) == ["All 12,000 copies fit on the 12,000 machines running."]
  expect tab.count(css(".stayed-up li")) == 12 and tab.count(css(".stayed-up .marked")) == 0
}

test "a service keeps its color in the legend when another is removed" {
  tab = open_tab("/")
  tab.click("Remove web")
  expect [1, 2, 3].flat_map(id => tab.texts(css(".legend li:has(.service-{id})")))
    == ["api", "search", "cache"]
}

// Each machine has room for one cache of 0.5 cores, and one search of 4 GiB.
fn open_first_machine(search_cores: Str, cache_gib: Str) -> BrowserTab {
  tab = open_tab("/")
  for name in ["web", "api"] { tab.click("Remove {name}") }
  tab.type("Cores for search", search_cores)
  tab.type("GiB for search", "4")
  tab.type("GiB for cache", cache_gib)
  tab.click(css("[data-machine=A1]"))
  tab
}

test "a machine that strands both resources doesn't say that each runs out first" {
  // Its 0.85 cores would do for a cache, and its 5.4 GiB for a search.
  tab = open_first_machine("6", "20")
  expect tab.texts(css("[data-machine=A1] .note")) == ["0.85 cores, 5.4 GiB stranded"]
  expect tab.texts(css(".details p")) == [
    "Some services are short of processors here and the rest of memory, so no further copies could use 0.85 cores or 5.4 GiB.",
  ]
}

test "whatever a machine strands has one explanation, which gives every amount" {
  set_time_limit(120s)

  // These strand both resources, either one, and neither.
  tab = open_first_machine(each("6", "6.8"), each("20", "25"))
  amounts = tab.texts(css("[data-machine=A1] .note"))
    .flat_map(note => note.replace(" stranded", "").split_text(", ").list().map(it => "{it}"))
  explanations = tab.texts(css(".details p"))
  expect explanations.size == min(amounts.size, 1)
  expect amounts.all(amount => explanations[0].contains(" {amount}"))
}
