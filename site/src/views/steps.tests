import test_tabs { BrowserTab, css, open_tab }
import ../helpers {
  choose, copy_link, cost_shown, count_shown, fit_shown, keep_only_api, lose, open_four_kept_up,
  open_services, stayed_up, steps_shown, widths,
}
import ../rules/fixtures { service }
import ../rules/workload { Service }

with test_tabs

test "the working for the shop gives each step's reason, count and cost" {
  tab = open_tab("/")
  expect steps_shown(tab) == ["5", "6", "7", "8", "12"]
  expect tab.texts(css(".step small")) == ["$1,400", "$1,680", "$1,960", "$2,240", "$3,360"]
  expect tab.texts(css(".step p")) == [
    "The copies need 40 cores and 148 GiB. That's 5 by processors and 4.63 by memory.",
    "Each machine has 7.35 cores and 29.4 GiB left. That's 5.45 by processors and 5.04 by memory.",
    "A copy can't be split between machines, so some gaps go unused.",
    "Updating every service at once starts 5 extra copies.",
    "Zones of 4 + 4 + 4 leave 8 machines when the largest is down.",
  ]
  expect tab.count(css(".step:last-child .stair i")) == 12
  expect tab.count(css(".step:last-child .stair .new i")) == 4
  expect tab.is_visible("The update's packing uses 8 machines, and no packing could use fewer.")
}

test "even zones add a step, and a single zone has none for its loss" {
  tab = open_tab("/")
  keep_only_api(tab)
  tab.click("Keep every zone the same size")
  expect tab.texts(css(".step .added")) == ["", "+0", "+1", "+2", "+4", "+1"]
  expect tab.is_visible("Zones of 4 + 4 + 3 leave 7 machines when the largest is down.")
  expect tab.is_visible("Each zone gets 4 machines.")
  choose(tab, "Zones", "1")
  expect tab.texts(css(".step h3")).last() == "Roll out an update"
}

test "trying a step's count shows what it does and doesn't hold" {
  tab = open_tab("/")
  tab.click("Try the count from “Pack whole copies”")
  expect tab.is_focused(css("#floor")) and tab.count(css(".machine")) == 7
  expect tab.has_text(css(".fit"), "There isn't room for every copy")
  tab.click("During an update")
  expect fit_shown(tab) == ["All 22 copies fit on the 7 machines running."]
}

test "each stair is drawn to the scale of the final count" {
  tab = open_tab("/")
  expect widths(tab, ".step:nth-child(2) .stair") == ["41.667%", "8.333%"]
  expect widths(tab, ".step:last-child .stair") == ["66.667%", "33.333%"]
}

fn last_reason(tab: BrowserTab) -> Text { tab.texts(css(".step:last-child p"))[0] }

test "one copy needs two machines, however many zones there are" {
  tab = open_services([service("a", 1, 1000, 1000, surges: false)])
  choose(tab, "Zones", "6")
  expect count_shown(tab) == ["2 machines"] and cost_shown(tab) == "$560"
  expect tab.texts(css(".resilience"))
    == ["Resilient: every copy fits with any one of the 6 zones down"]
  expect last_reason(tab)
    == "Zones of 1 + 1 + 0 + 0 + 0 + 0 leave 1 machine when the largest is down."

  lose(tab, "A")
  expect fit_shown(tab) == ["The one copy fits on the 1 machine running."]
}

test "three machines keep the four services up, with a share of each on every one" {
  set_time_limit(120s)

  tab = open_four_kept_up()
  expect count_shown(tab) == ["3 machines"] and cost_shown(tab) == "$1,680"
  expect tab.texts(css(".resilience"))
    == ["Resilient: every copy fits with any one of the 3 zones down, and enough stay up"]
  expect steps_shown(tab) == ["2", "2", "2", "2", "3", "3"]
  expect tab.texts(css(".step h3")).last() == "Keep copies apart"
  expect last_reason(tab)
    == "The same machines can be laid out so that no zone has too many copies of etcd, postgres, api or ingress."

  for machine in ["A1", "B1", "C1"] {
    own = [0, 1, 2, 3].map(
      id => tab.count(css("[data-machine={machine}] .cpu .service-{id}:not(.extra) i"))
    )
    expect own == [1, 1, 2, 1]
  }

  for zone in ["A", "B", "C"] {
    lose(tab, zone)
    expect stayed_up(tab) == ["2 of 3 etcd", "2 of 3 postgres", "4 of 6 api", "2 of 3 ingress"]
    expect tab.count(css(".stayed-up .marked")) == 0 and tab.count(css(".cpu .batch i")) == 18
    expect fit_shown(tab) == ["All 18 copies fit on the 2 machines running."]
  }
}

test "one to a machine takes a running machine for each copy, extra ones included" {
  set_time_limit(120s)

  tab = open_four_kept_up()
  tab.click("One to a machine for etcd")
  copied = copy_link(tab)
  tab.reload()
  for shown in [tab, open_tab(copied, browser: "phone")] {
    expect count_shown(shown) == ["5 machines"] and cost_shown(shown) == "$2,800"
    expect steps_shown(shown) == ["2", "2", "2", "2", "3", "5"]
  }

  expect last_reason(tab)
    == "With one to a machine, the 3 copies of etcd need 3 machines running with any zone down."
  expect tab.is_visible(
    "With copies kept apart, it takes 5 machines, and no layout could use fewer."
  )

  tab.click("Keep every zone the same size")
  expect steps_shown(tab) == ["2", "2", "2", "2", "3", "3", "6"]
  expect last_reason(tab).ends_with("with any zone down. The zones stay even.")
  expect tab.is_visible("Each zone gets 1 machine.")
  expect tab.is_visible(
    "With copies kept apart in even zones, it takes 6 machines, and no layout could use fewer."
  )

  tab.click("Keep every zone the same size")
  tab.click("One to a machine for ingress")
  expect count_shown(tab) == ["6 machines"]
  expect last_reason(tab)
    == "With one to a machine, the 4 copies of ingress in an update need 4 machines running with any zone down."
}

test "a copy that can't share with those that are spread needs spare machines to restart on" {
  tab = open_services([
    service("a", 3, 2000, 1000, surges: false),
    service("b", 1, 6000, 1000, surges: false),
  ])
  expect count_shown(tab) == ["3 machines"]
  tab.type("Must stay up for a", "2")
  expect count_shown(tab) == ["5 machines"] and cost_shown(tab) == "$1,400"
  expect steps_shown(tab) == ["2", "2", "2", "2", "3", "5"]
  expect last_reason(tab)
    == "The copies pack less tightly when no zone has too many copies of a, and a lost zone's still need somewhere to restart."

  // It's the fewest, but the page's bound doesn't show that.
  expect tab.is_visible(
    "With copies kept apart, it takes 5 machines. A longer search might find a smaller count, but none below 3."
  )
}

test "the last step says when it's zones that are needed, and when nothing can be kept up" {
  tab = open_services([service("a", 3, 1000, 1000, surges: false)])
  tab.type("Must stay up for a", "2")
  expect last_reason(tab) == "Keeping 2 of a up takes machines in 3 zones."
  tab.type("Copies of a", "1")
  expect last_reason(tab) == "No layout could keep up any of the copies that you asked for."
  expect tab.texts(css(".step .added")).last() == "+0"
}

test "an update with no extra copies adds no machine" {
  services = [
    service("web", 15, 500, 3000),
    service("api", 4, 1000, 2000),
    service("search", 9, 500, 12_000),
    service("cache", 4, 2500, 2000),
  ]

  // Either no service surges, or they all do and the surge is 0%.
  surges = each(false, true)
  tab = open_services(services.map(it => Service { ..it, surges }))
  if surges { tab.type("Surge in percent", "0") }
  choose(tab, "Zones", "2")
  expect steps_shown(tab) == ["6", "6", "6", "6", "12"]
  expect count_shown(tab) == ["12 machines"] and cost_shown(tab) == "$3,360"
  expect tab.is_visible("Every service is updated in place, with no extra copies.")
}
