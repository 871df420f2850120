import json
import test_tabs { css, open_tab }
import ../changes { Change }
import ../helpers { choose, count_shown, open_example, open_saved, saved_text }

with test_tabs

test "looking at an example doesn't cost someone their own cluster" {
  tab = open_tab("/")
  tab.type("Name of service 1", "billing")
  open_example(tab, "A platform of ten services")
  tab.reload()
  expect tab.value("Name of service 1") == "billing"
}

// One change to each thing that can be entered.
const own_changes: List<Change> = [
  :add_service, :remove_service(1), :service(0, :name("billing")), :service(0, :copies(7)),
  :service(0, :cpu(900)), :service(0, :memory(900)), :service(0, :surges(false)), :model(:custom),
  :zones(2), :even_zones(true), :surge(10), :overhead_cpu(0), :overhead_memory(0),
  :overhead_share(0), :custom_cpu(9000), :custom_memory(9000), :custom_price(1), :per_core(1),
  :per_gib(1),
]

test "whatever someone has entered stays saved until they agree to replace it" {
  set_time_limit(120s)

  turn = each(0..own_changes.size)
  var mine = Example.shop.inputs()
  changes.apply(edit mine, own_changes[turn])
  tab = open_saved(mine)
  open_example(tab, Example.all[turn % Example.all.size].title)
  tab.press("escape")
  expect saved_text(tab) == json.encode(mine)
}

test "an example replaces someone's own cluster once they agree, and that can be undone" {
  tab = open_tab("/")
  choose(tab, "Zones", "1")
  open_example(tab, "Copies of just over half a machine")
  tab.click("Replace")
  expect count_shown(tab) == ["11 machines"]
  tab.click("Undo")
  expect count_shown(tab) == ["8 machines"]
}

test "an example is drawn at its own count, and opening it can be undone" {
  tab = open_tab("/")
  tab.click("One machine fewer")

  // Each of the monolith's 6 + 2 copies needs its own machine, and 3 + 3 + 3 + 2 always leave 8.
  open_example(tab, "Copies of just over half a machine")
  expect count_shown(tab) == ["11 machines"] and tab.count(css(".rack")) == 4
  tab.click("Undo")
  expect count_shown(tab) == ["12 machines"] and tab.count(css(".trial")) == 0
}
