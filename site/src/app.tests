import test_tabs { BrowserTab, css, open_tab, wait }
import ./examples { Example }
import ./helpers {
  choose, cost_shown, count_shown, fit_shown, keep_only_api, lose, open_example, open_link,
  saving_shown, steps_shown, window_widths,
}
import ./rules/catalog { Catalog }
import ./rules/resources { Resources }

with test_tabs

// The shop needs 40 cores, which is 5 machines of 8. In an update, its web, api and search copies
// need 48 whole cores. Memory leaves 5 of those beside each of the 4 caches, and other machines
// hold 7, so that's 8 machines, and 12 over three zones. One costs 8 × $23 + 32 × $3 = $280.
test "the first screen answers for the shop" {
  tab = open_tab("/")
  expect count_shown(tab) == ["12 machines"]
  expect tab.texts(css(".verdict div:not(.saving) > dd")) == ["5 machines", "$3,360"]
  expect tab.is_visible("General 8, with 8 cores and 32 GiB each")
  expect tab.is_visible("Resilient: every copy fits with any one of the 3 zones down")
}

test "the example under “Size a cluster” in README.md works as it's shown" {
  tab = open_tab("/")
  open_example(tab, "Start with no services")
  tab.click("Add a service")
  tab.type("Name of service 1", "api")
  tab.type("Copies of api", "10")
  (cores, gib) = each(("2.5", "4"), ("2500m", "4096Mi"))
  tab.type("Cores for api", cores)
  tab.type("GiB for api", gib)
  expect count_shown(tab) == ["11 machines"] and cost_shown(tab) == "$3,080"
  expect steps_shown(tab) == ["4", "4", "5", "7", "11"]

  tab.click(css("[data-machine=A1]"))
  expect tab.has_text(css(".details p"), "no further copies could use 21.4 GiB of its memory")
  tab.press("escape")
  lose(tab, "A")
  expect fit_shown(tab) == ["All 13 copies fit on the 7 machines running."]

  tab.click("One machine fewer")
  expect tab.texts(css(".trial b")) == ["Not resilient on 10 machines."]
  expect tab.texts(css(".waiting")) == ["1 × api (extra)"]
  expect saving_shown(tab) == ["Compute 4 saves $760"]
}

test "the count follows each field of a service" {
  tab = open_tab("/")
  keep_only_api(tab)
  expect count_shown(tab) == ["11 machines"]
  expect tab.value("Cores for api") == "2500m"
  tab.click("Surge api in updates")
  expect count_shown(tab) == ["8 machines"]
  expect tab.value("Cores for api") == "2.5"
  tab.type("GiB for api", "15")
  expect count_shown(tab) == ["15 machines"]
}

test "a mistyped number stays in its field, and the page says which number it's using" {
  tab = open_tab("/")
  tab.type("Copies of web", "2.5")
  expect tab.count(css(".advice")) == 0
  tab.focus("Copies of api")
  wait(1s)
  expect tab.value("Copies of web") == "2.5"
  expect tab.texts(css(".advice"))
    == ["Copies of web: Enter a whole number from 1 to 500. Still using 6."]
  expect count_shown(tab) == ["12 machines"]
  tab.press_in("Copies of web", "escape")
  expect tab.value("Copies of web") == "6" and tab.count(css(".advice")) == 0
}

test "copies that are too large are named, and no count is given" {
  tab = open_tab("/")
  tab.type("Cores for web", "7.351")
  tab.type("Cores for api", "7.35")
  tab.type("GiB for cache", "600")
  expect count_shown(tab).is_empty()
  expect tab.has_text(css(".too-large"), "the overhead leaves 7.35 cores and 29.4 GiB on each.")
  expect tab.texts(css(".too-large li")) == [
    "One copy of web needs 7.351 cores.",
    "One copy of cache needs 600 GiB. It's too large for every size of machine.",
  ]
}

test "overhead that takes the whole machine leaves every copy too large for every size" {
  tab = open_tab("/")
  tab.type("Overhead in percent", "100")
  expect count_shown(tab).is_empty()
  expect tab.has_text(css(".too-large"), "the overhead leaves 0 cores and 0 GiB on each.")
  expect tab.texts(css(".too-large li strong")) == ["web", "api", "search", "cache"]
  expect tab.texts(css(".too-large li"))
    .all(it => it.ends_with("too large for every size of machine."))
  expect tab.texts(css(".misfit")) == List.filled(18, Text("Too small for web and 3 more"))

  tab.resize(360, 740)
  expect tab.texts(css(".peek")) == ["A copy is too large for this size"]
}

test "services can all be removed, and added up to the limit" {
  tab = open_tab("/")
  for name in ["web", "api", "search", "cache"] { tab.click("Remove {name}") }
  expect tab.is_visible("Add a service to see how many machines it needs.")
  tab.click("Add a service")
  expect tab.is_focused("Name of service 1")
  expect count_shown(tab) == ["2 machines"]
  for _ in 0..11 { tab.click("Add a service") }
  expect tab.is_disabled("Add a service") and tab.is_visible("12 services is the limit.")
}

test "the count follows the zones, and one zone is never called resilient" {
  tab = open_tab("/")
  keep_only_api(tab)
  tab.click("Keep every zone the same size")
  expect count_shown(tab) == ["12 machines"]
  choose(tab, "Zones", "2")
  expect count_shown(tab) == ["14 machines"]
  choose(tab, "Zones", "1")
  expect count_shown(tab) == ["7 machines"]
  expect tab.texts(css(".resilience"))
    == ["Not resilient: with only one zone, losing it stops everything"]
}

test "the count follows the overhead and the surge" {
  tab = open_tab("/")
  keep_only_api(tab)

  // With 7.6 cores, three copies fit on a machine, so 13 take 5.
  tab.type("Overhead in cores", "0")
  expect count_shown(tab) == ["8 machines"]
  tab.type("Overhead in percent", "10")
  tab.type("Overhead in GiB", "2")
  expect tab.has_text(css(".inputs"), "which leaves 7.2 cores and 26.8 GiB for copies.")
  tab.type("Surge in percent", "100")
  expect count_shown(tab) == ["15 machines"]
}

test "the cost follows the size and the prices" {
  tab = open_tab("/")
  keep_only_api(tab)

  // Five copies fit on 16 cores, so 13 take 3 machines, and 5 over three zones.
  choose(tab, "Cores", "16")
  choose(tab, "Kind", "Compute")
  tab.type("Price of a core", "20")
  tab.type("Price of a GiB", "2.51")
  expect tab.is_visible("Compute 16, with 16 cores and 32 GiB each")
  expect tab.texts(css(".verdict div:not(.saving) > dd")) == ["2 machines", "$2,001.60"]

  choose(tab, "Kind", "Custom")
  tab.type("Custom cores", "40")
  tab.type("Custom GiB", "64")
  tab.type("Custom price a month", "1000")
  expect tab.is_visible("Custom, with 40 cores and 64 GiB each")
  expect tab.texts(css(".verdict div:not(.saving) > dd")) == ["1 machine", "$2,000"]
}

test "the page fits a phone, and keeps the count in sight of the inputs" {
  tab = open_tab("/")
  tab.resize(360, 740)
  choose(tab, "Zones", "6")
  expect not tab.overflows_horizontally(css("html"))
  expect tab.texts(css(".peek")) == ["10 machines, $2,800 a month"]
  expect tab.bounding_box(css(".peek")).y < 740.0
}

test "nothing that someone clicks or types makes the page panic" {
  set_time_limit(120s)

  open_tab("/").run_random_steps(80)
}

test "no name is long enough to push anything out of sight" {
  set_time_limit(120s)

  // The field takes 40 characters, and a link may have more.
  var inputs = Example.shop.inputs()
  name = "W".repeat(each(40, 200))
  for edit service in inputs.requirements.services { service.name = name }

  // The verdict, the working and the drawing all name a service that has these settings.
  inputs.requirements.services[0].must_stay_up = 500
  inputs.requirements.services[0].is_one_to_a_machine = true
  inputs.model = :listed(:general, each(2, 8))
  tab = open_link(inputs)
  if tab.count("One machine fewer") == 1 {
    tab.type("Machines to try", "3")
    lose(tab, "A")
  }

  for width in window_widths {
    tab.resize(width, 800)
    for part in ["html", ".inputs", ".floor, .too-large", ".sizes div:has(> table)"] {
      expect not tab.overflows_horizontally(css(part))
    }
  }
}

test "a price with cents, and a quarter of a core on a phone, can be read in their fields" {
  tab = open_tab("/")
  tab.type("Price of a core", "23.37")
  tab.type("Cores for web", "0.25")
  expect not tab.overflows_horizontally("Price of a core")
  tab.resize(360, 740)
  expect not tab.overflows_horizontally("Cores for web")
}

test "every field shows the whole of a number with all its decimal places, at any width" {
  set_time_limit(120s)

  var inputs = Example.shop.inputs()
  amounts = Resources { cpu: 20_125, memory: 20_125 }
  inputs.requirements.services[0].need = amounts
  inputs.requirements.services[0].copies = 500
  inputs.requirements.services[0].must_stay_up = 500
  inputs.requirements.overhead.fixed = amounts
  inputs.catalog = Catalog {
    per_core: 123_45,
    per_gib: 123_45,
    custom_size: Resources { cpu: 191_875, memory: 767_875 },
    custom_price: 12_345_67,
  }

  inputs.model = :custom
  tab = open_link(inputs)
  tab.type("Machines to try", "30000")
  for width in window_widths + [450, 961] {
    tab.resize(width, 800)
    expect not tab.overflows_horizontally(css("input[inputmode]"))
  }
}

fn is_under_the_count(tab: BrowserTab) -> Bool {
  (focused, count) = (tab.bounding_box(css(":focus")), tab.bounding_box(css(".peek")))
  focused.y < count.y + count.height and count.y < focused.y + focused.height
}

test "the floating count doesn't cover a field that's reached by Tab" {
  tab = open_tab("/")
  tab.resize(800, 600)
  tab.press_in("Keep every zone the same size", "tab")
  expect tab.is_focused("Overhead in cores") and not is_under_the_count(tab)
}

test "Tab reaches each of the inputs in plain sight, whatever the window's size" {
  set_time_limit(120s)

  tab = open_tab("/")
  (width, height) = each((360, 740), (640, 400), (800, 600))
  tab.resize(width, height)
  tab.focus("Name of service 1")
  while not tab.is_focused(css(".peek")) {
    expect not is_under_the_count(tab)
    tab.press("tab")
  }
}

test "the keyboard can find out what Surge means" {
  tab = open_tab("/")
  tab.press_in("GiB for web", "tab")
  wait(1s)
  expect tab.is_visible("Starts new copies before the old ones stop, in a rolling update")
}

// A machine's own tips are in the sums that its button opens, and the totals' are listed below
// them.
test "every other tooltip is on a control, which the keyboard can reach" {
  tab = open_tab("/")
  expect tab.count(css("[data-tip]:is(button, input)")) > 0
  expect tab.count(css("[data-tip]:not(button, input, button.machine *, .total *)")) == 0
}
