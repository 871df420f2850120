import test_tabs { BrowserTab, css, open_tab }
import ../helpers {
  choose, count_shown, fit_shown, keep_only_api, lose, only_the_update, open_four_kept_up,
  open_services,
}
import ../rules/fixtures { service }

with test_tabs

const yes = "Fits:"
const maybe = "Might fit:"
const no = "Doesn't fit:"
const too_few = "Too few stay up:"

// How each tab is marked, starting with "All up".
fn marks(tab: BrowserTab) -> List<Text> {
  List.filled_by(tab.count(css("[role=tab]")), i => {
    tab.attribute(css("[role=tab]:nth-child({i + 1}) .mark"), "aria-label") else ""
  })
}

test "with any zone down, every copy is drawn in the other zones" {
  tab = open_tab("/")
  expect marks(tab) == [yes, yes, yes, yes]

  // The 8 loaded machines are dealt to the zones in turn.
  for (zone, loaded) in [("A", 3), ("B", 3), ("C", 2)] {
    lose(tab, zone)
    expect fit_shown(tab) == ["All 27 copies fit on the 8 machines running."]
    expect tab.texts(css(".rack.down h3")) == ["Zone {zone} 4 machines"]
    expect tab.count(css(".rack.down .batch")) == 0 and tab.count(css(".taken-over")) == loaded
    expect [0, 1, 2, 3].map(id => tab.count(css(".cpu .service-{id} i"))) == [8, 10, 5, 4]
  }
}

test "one machine fewer survives only the loss of the smaller zones" {
  tab = open_tab("/")
  keep_only_api(tab)
  tab.click("One machine fewer")
  expect marks(tab) == [yes, no, yes, yes]
  expect tab.texts(css(".trial p"))
    == ["Not resilient on 10 machines. In an update, copies are left out if zone A is down."]
  expect count_shown(tab) == ["11 machines"]

  lose(tab, "A")
  expect fit_shown(tab) == [
    "There isn't room for every copy on the 6 machines running. This packing leaves out 1 of 13 copies:",
    only_the_update,
  ]
  expect tab.texts(css(".waiting")) == ["1 × api (extra)"]

  // Between updates it would fit, but that doesn't make it resilient.
  tab.click("During an update")
  expect fit_shown(tab) == ["All 10 copies fit on the 6 machines running."]
  expect marks(tab) == [yes, yes, yes, yes]
  expect tab.texts(css(".trial b")) == ["Not resilient on 10 machines."]

  tab.click("Back to 11")
  expect tab.value("Machines to try") == "11" and tab.count(css(".trial")) == 0
}

test "with too few machines, a healthy one keeps its copy and takes another in its gap" {
  tab = open_tab("/")
  keep_only_api(tab)

  // A3 has the last extra copy and room for one more. B1 and B2 have two each, and B3 is the spare.
  tab.type("Machines to try", "8")
  lose(tab, "B")
  expect fit_shown(tab) == [
    "There isn't room for every copy on the 5 machines running. This packing leaves out 3 of 13 copies:",
  ]
  expect tab.texts(css(".waiting")) == ["3 × api"]
  expect tab.texts(css(".taken-over b")) == ["A3"]
  expect tab.count(css("[data-machine=A3] .cpu i")) == 2
  expect tab.count(css("[data-machine=A3] .cpu .extra i")) == 1
}

test "a count that a tighter packing might fit isn't said to fail" {
  set_time_limit(120s)

  // An update's 19 copies need 34.5 cores, so at least 5 machines, and the search packs them on 6.
  rows = [(3, 1000, 4000), (4, 3000, 3000), (2, 2250, 1000), (5, 1250, 13_000)]
  tab = open_services(rows.map(row => service("", row.0, row.1, row.2)))
  expect count_shown(tab) == ["9 machines"]
  expect tab.texts(css(".tightness")) == [
    "The update's packing uses 6 machines. A longer search might find a tighter one, but none with fewer than 5.",
  ]

  // Zones of 3 + 3 + 2 leave 5 machines or 6.
  tab.click("One machine fewer")
  expect marks(tab) == [yes, maybe, maybe, yes]
  expect tab.texts(css(".trial p")) == [
    "Not shown to be resilient on 8 machines. In an update, this packing leaves copies out if zone A or B is down, but a tighter one might not.",
  ]

  // The spare takes A1's load, and the gap on C2 has room for one of A2's three copies.
  lose(tab, "A")
  expect fit_shown(tab) == [
    "This packing leaves out 2 of 19 copies, but a tighter one might fit them all on the 5 machines running:",
    only_the_update,
  ]

  // Zones of 3 + 2 + 2 leave 4 machines or 5, and only the 4 are known to be too few.
  tab.click("One machine fewer")
  expect marks(tab) == [yes, no, maybe, maybe]
  expect tab.texts(css(".trial p"))
    == ["Not resilient on 7 machines. In an update, copies are left out if zone A is down."]

  // Between updates the 14 copies take 4 machines, and are judged by a bound of their own.
  tab.click("During an update")
  expect marks(tab) == [yes, yes, yes, yes]
  tab.type("Machines to try", "5")
  expect marks(tab) == [yes, no, no, yes]
}

test "a count that's being tried outlasts a change of services, but not of size" {
  tab = open_tab("/")
  tab.type("Machines to try", "13")
  expect tab.texts(css(".trial b")) == ["Resilient on 13 machines."]
  tab.type("Copies of cache", "9")
  expect tab.texts(css(".trial b")) == ["Not resilient on 13 machines."]
  choose(tab, "Cores", "32")
  expect tab.count(css(".trial")) == 0
}

test "taking away the zone that's down brings the others back up" {
  tab = open_tab("/")
  lose(tab, "C")
  choose(tab, "Zones", "1")
  expect tab.texts(css("[role=tab][aria-selected=true]")) == ["All up"]
  expect marks(tab) == [yes, no]
  lose(tab, "A")
  expect fit_shown(tab) == [
    "There isn't room for every copy on the 0 machines running. This packing leaves out 27 of 27 copies:",
  ]
}

test "bringing back a zone that was down draws it as down" {
  tab = open_tab("/")
  lose(tab, "C")
  choose(tab, "Zones", "2")
  choose(tab, "Zones", "4")
  expect tab.texts(css(".rack.down h3")) == ["Zone C 3 machines"]
}

test "the page doesn't say that there's no room for copies that another packing holds" {
  // Seven machines hold all but two searches: three with a cache, a search and a web, one with a
  // cache and 2 api, two with 3 api and a web, and one with 2 api and 3 web.
  tab = open_tab("/")
  tab.type("Machines to try", "7")
  expect fit_shown(tab) == [
    "There isn't room for every copy on the 7 machines running. This packing leaves out 3 of 27 copies:",
    only_the_update,
  ]
}

// Whether they can all fit is proved of every packing. How many don't is known only of this one.
test "at any count and with any zone down, the number left out is given as this packing's" {
  set_time_limit(120s)

  tab = open_tab("/")
  if each([none, some("A"), some("C")]) is some(zone) { lose(tab, zone) }
  for count in 1..=12 {
    tab.type("Machines to try", "{count}")
    left_out = tab.texts(css(".waiting")).sum(it => it.cut(' ').0.to_int() else panic("no count"))
    counting = fit_shown(tab)[0].split_text(". ").list().filter(it => it.contains(" of 27"))
    expect counting.size == min(left_out, 1)
    expect counting.all(it => it.starts_with("This packing leaves out {left_out} of 27"))
  }
}

test "a smaller count leaves a solitary copy out, and a larger one keeps both settings" {
  set_time_limit(120s)

  tab = open_four_kept_up()
  tab.click("One to a machine for etcd")
  tab.type("Machines to try", "4")
  expect marks(tab) == [yes, no, yes, yes]
  expect tab.texts(css(".trial p"))
    == ["Not resilient on 4 machines. In an update, copies are left out if zone A is down."]

  lose(tab, "A")
  expect tab.texts(css(".waiting")) == ["1 × etcd"]
  expect tab.is_visible("No machine may have two copies of etcd.")
  expect tab.count(css(".cpu .service-0")) == 2 and tab.count(css(".cpu .service-0 i")) == 2

  tab.type("Machines to try", "7")
  expect tab.texts(css(".trial b")) == ["Resilient on 7 machines."]
  expect marks(tab) == [yes, yes, yes, yes]

  // Even zones take 6 machines, but 5 are still enough.
  tab.click("Keep every zone the same size")
  tab.type("Machines to try", "5")
  expect count_shown(tab) == ["6 machines"]
  expect tab.texts(css(".trial b")) == ["Resilient on 5 machines."]
}

test "a tab is marked if too few stay up, and a count isn't ruled out for one layout's sake" {
  set_time_limit(120s)

  // Two zones have an a, and b can't share a machine with one.
  a = service("a", 3, 2000, 1000, surges: false, must_stay_up: 1)
  tab = open_services([a, service("b", 1, 6000, 1000, surges: false)])
  tab.type("Machines to try", "3")
  expect tab.texts(css(".trial b")) == ["Not shown to be resilient on 3 machines."]

  tab.click("Remove b")
  tab.type("Must stay up for a", "2")
  tab.type("Machines to try", "2")
  expect marks(tab) == [yes, too_few, yes, yes]
}

test "a tried count names the service that its layout keeps too few of" {
  a = service("a", 3, 2000, 1000, surges: false, must_stay_up: 1)
  tab = open_services([a, service("b", 1, 6000, 1000, surges: false)])
  expect count_shown(tab) == ["4 machines"]
  tab.type("Machines to try", "3")
  expect tab.texts(css(".trial p")) == [
    "Not shown to be resilient on 3 machines. Every copy fits with any one zone down, even in an update. You asked for 1 of a to stay up, but this layout keeps 0.",
  ]
}
