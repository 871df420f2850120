// On a count that's too small, the services' own copies get a place before an update's extra ones.
import test_tabs { BrowserTab, css, open_tab }
import ../helpers {
  batches, cost_shown, count_shown, fit_shown, lose, only_the_update, open_link, pick_tab,
  shop_with,
}
import ../rules/fixtures { no_overhead, service }
import ../rules/plan { Requirements }
import ../rules/workload { Service }

with test_tabs

// Opens the services on General 8, with 3 zones, no overhead and a surge of 100%.
fn open_doubling(services: [Service]) -> BrowserTab {
  var inputs = shop_with(services)
  inputs.requirements = Requirements { ..inputs.requirements, overhead: no_overhead, surge: 100 }
  open_link(inputs)
}

// Such as "A1 has 2 × api", for each batch of copies that's drawn.
fn placed(tab: BrowserTab) -> List<Text> { batches(tab).map(it => "{it.cut(':').0}") }

// The copies that are listed as left out, and any sentence that follows them.
fn left_out(tab: BrowserTab) -> List<Text> { tab.texts(css(".waiting, .waiting + p")) }

test "a lost zone's own copy gets a gap before its extra one" {
  tab = open_doubling([
    service("big", 1, 4000, 1000),
    service("small", 3, 1000, 1000, surges: false),
  ])
  tab.type("Machines to try", "2")
  expect placed(tab) == ["A1 has 1 × big", "A1 has 1 × big (extra)", "B1 has 3 × small"]
  expect left_out(tab).is_empty()

  lose(tab, "A")
  expect placed(tab) == ["B1 has 1 × big", "B1 has 3 × small"]
  expect left_out(tab) == ["1 × big (extra)", only_the_update]
}

test "a spare machine takes a lost zone's own copies, and not a whole load with an extra one" {
  tab = open_doubling([
    service("big", 1, 4000, 1000),
    service("mid", 4, 3500, 1000, surges: false),
    service("small", 2, 2000, 1000, surges: false),
  ])
  expect count_shown(tab) == ["6 machines"]
  tab.type("Machines to try", "5")
  expect placed(tab) == [
    "A1 has 1 × big",
    "A1 has 1 × big (extra)",
    "A2 has 2 × small",
    "B1 has 2 × mid",
    "C1 has 2 × mid",
  ]
  expect tab.texts(css(".machine.spare b")) == ["B2"] and left_out(tab).is_empty()

  lose(tab, "A")
  expect placed(tab) == ["B1 has 2 × mid", "B2 has 1 × big", "B2 has 2 × small", "C1 has 2 × mid"]
  expect left_out(tab) == ["1 × big (extra)", only_the_update]
}

test "an extra copy that's running outside the lost zone isn't stopped to make room" {
  tab = open_doubling([
    service("big", 1, 4000, 1000),
    service("small", 3, 1000, 1000, surges: false),
  ])
  tab.type("Machines to try", "2")
  lose(tab, "B")
  expect placed(tab) == ["A1 has 1 × big", "A1 has 1 × big (extra)"]
  expect left_out(tab) == ["3 × small"]
}

test "with all zones up, the shop on 7 machines leaves out only extra copies" {
  tab = open_tab("/")
  expect count_shown(tab) == ["12 machines"] and cost_shown(tab) == "$3,360"
  expect not tab.is_visible(only_the_update)
  tab.type("Machines to try", "7")
  expect tab.texts(css(".trial b")) == ["Not resilient on 7 machines."]
  expect [0, 1, 2, 3].map(id => tab.count(css(".cpu .service-{id}:not(.extra) i"))) == [6, 8, 4, 4]
  expect left_out(tab)
    == ["1 × web (extra)", "1 × api (extra)", "1 × search (extra)", only_the_update]
  expect tab.is_visible(only_the_update)

  tab.click("During an update")
  expect not tab.is_visible(only_the_update)
}

test "one machine has the own copies, and then whichever extra ones still fit" {
  tab = open_doubling([
    service("big", 1, 4000, 1000),
    service("small", 3, 1000, 1000, surges: false),
  ])
  expect count_shown(tab) == ["3 machines"]
  tab.type("Machines to try", "1")
  expect placed(tab) == ["A1 has 1 × big", "A1 has 3 × small"]
  expect left_out(tab) == ["1 × big (extra)", only_the_update]

  lose(tab, "A")
  expect left_out(tab) == ["1 × big", "3 × small", "1 × big (extra)"]

  pick_tab(tab, "All up")
  tab.click("Surge small in updates")
  expect placed(tab) == ["A1 has 1 × big", "A1 has 3 × small", "A1 has 1 × small (extra)"]
  expect left_out(tab) == ["1 × big (extra)", "2 × small (extra)", only_the_update]
}

test "an extra copy doesn't get a machine that own copies could share" {
  tab = open_doubling([
    service("big", 1, 6000, 1000),
    service("small", 2, 4000, 1000, surges: false),
  ])
  expect count_shown(tab) == ["5 machines"]
  tab.type("Machines to try", "2")
  expect placed(tab) == ["A1 has 1 × big", "B1 has 2 × small"]
  expect left_out(tab) == ["1 × big (extra)", only_the_update]
}

test "a service that's one to a machine has its own copies placed first" {
  small = service("small", 2, 1000, 1000, is_one_to_a_machine: true)
  tab = open_doubling([service("big", 1, 4000, 1000), small])
  expect count_shown(tab) == ["6 machines"]
  tab.type("Machines to try", "2")
  expect placed(tab)
    == ["A1 has 1 × big", "A1 has 1 × small", "B1 has 1 × small", "B1 has 1 × big (extra)"]
  expect left_out(tab) == ["2 × small (extra)", only_the_update]

  tab.type("Machines to try", "1")
  expect placed(tab) == ["A1 has 1 × big", "A1 has 1 × small"]
  expect left_out(tab) == ["1 × small", "1 × big (extra)", "2 × small (extra)"]
}

test "the shop on 10 machines keeps its extra copies with C down, and leaves own ones out" {
  tab = open_tab("/")
  tab.type("Machines to try", "10")
  lose(tab, "C")
  expect left_out(tab) == ["1 × web", "3 × api"] and not tab.is_visible(only_the_update)
  expect tab.count(css(".cpu .batch.extra i")) == 5

  tab.click("During an update")
  expect fit_shown(tab) == ["All 22 copies fit on the 7 machines running."]
}
