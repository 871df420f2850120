import test_tabs { BrowserTab, css }
import ../helpers {
  choose, cost_shown, count_shown, lose, open_four_kept_up, open_services, stayed_up,
}
import ../rules/fixtures { service }

with test_tabs

fn is_resilient(tab: BrowserTab) -> Bool {
  verdict = tab.texts(css(".resilience"))[0]
  expect verdict.starts_with("Resilient: ") or verdict.starts_with("Not resilient: ")
  verdict.starts_with("Resilient: ")
}

fn named(tab: BrowserTab) -> List<Text> { tab.texts(css(".too-much li")) }

fn says_no_size_is_resilient(tab: BrowserTab) -> Bool {
  tab.has_text(css(".sizes"), "No size is resilient")
}

test "asking for too much gets a count that keeps the most up, and names each service" {
  set_time_limit(120s)

  tab = open_four_kept_up()
  expect is_resilient(tab) and named(tab).is_empty() and not says_no_size_is_resilient(tab)

  choose(tab, "Zones", "2")
  expect count_shown(tab) == ["4 machines"] and cost_shown(tab) == "$2,240"
  expect not is_resilient(tab) and says_no_size_is_resilient(tab)
  expect named(tab) == [
    "You asked for 2 of etcd to stay up, but with 3 copies in 2 zones, at most 1 can.",
    "You asked for 2 of postgres to stay up, but with 3 copies in 2 zones, at most 1 can.",
    "You asked for 4 of api to stay up, but with 6 copies in 2 zones, at most 3 can.",
    "You asked for 2 of ingress to stay up, but with 3 copies in 2 zones, at most 1 can.",
  ]

  for zone in ["A", "B"] {
    lose(tab, zone)
    counts = stayed_up(tab).map(it => it.cut(' ').0.to_int() else panic("no count"))
    for position, most in [1, 1, 3, 1] { expect counts[position] >= most }
    expect stayed_up(tab)[2] == "3 of 6 api you asked for 4"
    expect tab.count(css(".stayed-up .marked")) == counts.count(it => it == 1) + 1
  }

  choose(tab, "Zones", "1")
  tab.click("One to a machine for etcd")
  expect count_shown(tab) == ["3 machines"] and not is_resilient(tab)
  expect named(tab)[0]
    == "You asked for 2 of etcd to stay up, but with 3 copies in 1 zone, none can."
}

test "three small copies need a third zone only when two must stay up" {
  set_time_limit(120s)

  tab = open_services([service("a", 3, 1000, 1000, surges: false)])
  for (asked, count) in [("0", "2 machines"), ("1", "2 machines"), ("2", "3 machines")] {
    tab.type("Must stay up for a", asked)
    expect count_shown(tab) == [count] and is_resilient(tab)
  }

  tab.type("Machines to try", "2")
  expect tab.texts(css(".trial p")) == [
    "Not resilient on 2 machines. Every copy fits with any one zone down, even in an update. You asked for 2 of a to stay up, but with 3 copies in 2 zones, at most 1 can.",
  ]

  tab.type("Must stay up for a", "3")
  expect count_shown(tab) == ["3 machines"] and not is_resilient(tab)
  expect named(tab)
    == ["You asked for 3 of a to stay up, but with 3 copies in 3 zones, at most 2 can."]
  tab.type("Machines to try", "9")
  expect tab.texts(css(".trial b")) == ["Not resilient on 9 machines."]
}

test "an update's extra copies don't count toward those that must stay up" {
  tab = open_services([service("a", 2, 1000, 1000, must_stay_up: 2)])
  tab.type("Surge in percent", "100")
  expect count_shown(tab) == ["2 machines"] and not is_resilient(tab)
  expect named(tab)
    == ["You asked for 2 of a to stay up, but with 2 copies in 3 zones, at most 1 can."]
}
