import test_tabs { BrowserTab, css, open_tab, wait }
import ../helpers { Source, copy_link, cost_shown, count_shown, open_text }
import ../examples { Example }

with test_tabs

fn settings_of(tab: BrowserTab, name: Str) -> (Text, Bool) {
  (tab.value("Must stay up for {name}"), tab.is_checked("One to a machine for {name}"))
}

test "both settings start off, in a new service and in every example" {
  tab = open_tab("/")
  tab.click("Add a service")
  expect settings_of(tab, "service 5") == ("0", false)
  for service in Example.all.flat_map(it => it.inputs().requirements.services) {
    expect service.must_stay_up == 0 and not service.is_one_to_a_machine
  }
}

test "undo, saving and links keep both settings" {
  set_time_limit(120s)

  tab = open_tab("/")
  tab.type("Must stay up for api", "5")
  tab.click("One to a machine for api")
  tab.click("Undo")
  expect settings_of(tab, "api") == ("5", false)
  tab.click("Undo")
  expect settings_of(tab, "api") == ("0", false)
  for _ in 0..2 { tab.click("Redo") }
  tab.reload()
  expect settings_of(tab, "api") == ("5", true) and settings_of(tab, "web") == ("0", false)

  other = open_tab(copy_link(tab), browser: "phone")
  expect settings_of(other, "api") == ("5", true)
}

test "a bad number to stay up is refused, and an empty field is 0" {
  set_time_limit(120s)

  tab = open_tab("/")
  tab.type("Must stay up for web", "4")
  tab.focus("Copies of api")
  tab.type("Must stay up for web", each("-1", "1.5", "501"))
  wait(1s)
  expect tab.texts(css(".advice"))
    == ["Must stay up for web: Enter a whole number from 0 to 500. Still using 4."]

  tab.type("Must stay up for web", "")
  wait(1s)
  expect tab.value("Must stay up for web") == "" and tab.count(css(".advice")) == 0
  tab.reload()
  expect tab.value("Must stay up for web") == "0"
}

// The shop, as the page wrote it before it had these settings.
const older_shop = `{"requirements":{"services":[{"id":0,"name":"web","copies":6,"need":{"cpu":1000,"memory":2000},"surges":true},{"id":1,"name":"api","copies":8,"need":{"cpu":2000,"memory":4000},"surges":true},{"id":2,"name":"search","copies":4,"need":{"cpu":4000,"memory":6000},"surges":true},{"id":3,"name":"cache","copies":4,"need":{"cpu":500,"memory":20000},"surges":false}],"overhead":{"fixed":{"cpu":250,"memory":1000},"share":5},"surge":25,"zones":3,"has_even_zones":false},"catalog":{"stet_version":2,"per_core":2300,"per_gib":300,"custom_size":{"cpu":24000,"memory":96000}},"model":{"listed":["general",8]}}`

test "an older link or save opens with no setting on" {
  source = each(Source.all)
  tab = open_text(older_shop, source)
  expect tab.is_visible("Back to mine") == (source == :link)
  expect tab.count("OK") == 0
  expect count_shown(tab) == ["12 machines"] and cost_shown(tab) == "$3,360"
  for name in ["web", "api", "search", "cache"] { expect settings_of(tab, name) == ("0", false) }
}
