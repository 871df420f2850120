import test_tabs { BrowserTab, css, open_tab }
import ../helpers { choose, count_shown, keep_only_api, lose }

with test_tabs

// Whether each tab is marked as fitting, starting with "All up".
fn marks(tab: BrowserTab) -> List<Bool> {
  List.filled_by(tab.count(css("[role=tab]")), i => {
    tab.attribute(css("[role=tab]:nth-child({i + 1}) .mark"), "aria-label") == "Fits:"
  })
}

fn fit(tab: BrowserTab) -> List<Text> { tab.texts(css(".fit p")) }

test "with any zone down, every copy is drawn in the other zones" {
  tab = open_tab("/")
  expect marks(tab) == [true, true, true, true]

  // The 8 loaded machines are dealt to the zones in turn.
  for (zone, loaded) in [("A", 3), ("B", 3), ("C", 2)] {
    lose(tab, zone)
    expect fit(tab) == ["All 27 copies fit on the 8 machines running."]
    expect tab.texts(css(".rack.down h3")) == ["Zone {zone} 4 machines"]
    expect tab.count(css(".rack.down .batch")) == 0 and tab.count(css(".taken-over")) == loaded
    expect [0, 1, 2, 3].map(id => tab.count(css(".cpu .service-{id} i"))) == [8, 10, 5, 4]
  }
}

test "one machine fewer survives only the loss of the smaller zones" {
  tab = open_tab("/")
  keep_only_api(tab)
  tab.click("One machine fewer")
  expect marks(tab) == [true, false, true, true]
  expect tab.texts(css(".trial p"))
    == ["Not resilient on 10 machines. In an update, copies are left out if zone A is down."]
  expect count_shown(tab) == ["11 machines"]

  lose(tab, "A")
  expect fit(tab) == ["No room for 1 of 13 copies on the 6 machines running:"]
  expect tab.texts(css(".waiting")) == ["1 × api (extra)"]

  // Between updates it would fit, but that doesn't make it resilient.
  tab.click("During an update")
  expect fit(tab) == ["All 10 copies fit on the 6 machines running."]
  expect marks(tab) == [true, true, true, true]
  expect tab.texts(css(".trial b")) == ["Not resilient on 10 machines."]

  tab.click("Back to 11")
  expect tab.value("Machines to try") == "11" and tab.count(css(".trial")) == 0
}

test "with too few machines, a healthy one keeps its copy and takes another in its gap" {
  tab = open_tab("/")
  keep_only_api(tab)

  // A3 has the last extra copy and room for one more. B1 and B2 have two each, and B3 is the spare.
  tab.type("Machines to try", "8")
  lose(tab, "B")
  expect fit(tab) == ["No room for 3 of 13 copies on the 5 machines running:"]
  expect tab.texts(css(".waiting")) == ["3 × api"]
  expect tab.texts(css(".taken-over b")) == ["A3"]
  expect tab.count(css("[data-machine=A3] .cpu i")) == 2
  expect tab.count(css("[data-machine=A3] .cpu .extra i")) == 1
}

test "a count that's being tried outlasts a change of services, but not of size" {
  tab = open_tab("/")
  tab.type("Machines to try", "13")
  expect tab.texts(css(".trial b")) == ["Resilient on 13 machines."]
  tab.type("Copies of cache", "9")
  expect tab.texts(css(".trial b")) == ["Not resilient on 13 machines."]
  choose(tab, "Cores", "32")
  expect tab.count(css(".trial")) == 0
}

test "taking away the zone that's down brings the others back up" {
  tab = open_tab("/")
  lose(tab, "C")
  choose(tab, "Zones", "1")
  expect tab.texts(css("[role=tab][aria-selected=true]")) == ["All up"]
  expect marks(tab) == [true, false]
  lose(tab, "A")
  expect fit(tab) == ["No room for 27 of 27 copies on the 0 machines running:"]
}

test "bringing back a zone that was down draws it as down" {
  tab = open_tab("/")
  lose(tab, "C")
  choose(tab, "Zones", "2")
  choose(tab, "Zones", "4")
  expect tab.texts(css(".rack.down h3")) == ["Zone C 3 machines"]
}
