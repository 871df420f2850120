import test_tabs { BrowserTab, css, open_tab }
import ../examples { Example }
import ../helpers {
  choose, count_shown, keep_only_api, open_example, open_four_kept_up, open_four_services,
  open_services, saving_shown, widths, window_widths,
}
import ../rules/fixtures { service }

with test_tabs

fn row(tab: BrowserTab, number: Int) -> List<Text> {
  tab.texts(css(".sizes tbody tr:nth-child({number}) > *"))
}

test "the sizes are listed from the cheapest, and those that are too small come last" {
  set_time_limit(120s)

  tab = open_tab("/")
  keep_only_api(tab)
  expect tab.count(css(".sizes tbody tr")) == 18

  // Compute 4 holds one copy, so 13 + 7 machines cost $116 each.
  expect row(tab, 1) == ["Compute 4 Cheapest", "20", "$2,320", "4", "8", "0", "0"]
  expect tab.texts(css(".sizes tr:has([aria-current=true]) > *"))
    == ["General 8", "11", "$3,080", "8", "32", "0", "146.04"]
  expect row(tab, 18) == ["Memory 2", "–", "Too small for api", "2", "16", "–", "–"]

  // Compute 16 holds five copies, so 5 machines cost $464 each, which is a tie.
  expect tab.texts(css(".sizes tr:has(.badge) button")) == ["Compute 4", "Compute 16"]
  tab.click("Compute 16")
  expect count_shown(tab) == ["5 machines"]
  expect saving_shown(tab) == ["This one"]
}

test "sorted by machines, the sizes that are too small still come last" {
  tab = open_tab("/")
  tab.click(css(".sizes th button", text: "Machines"))
  expect tab.texts(css(".sizes tbody tr > :nth-child(2)")).join(" ")
    == "2 2 3 3 3 5 6 6 9 12 12 – – – – – – –"
}

test "the recommendation points to a cheaper size" {
  tab = open_tab("/")
  keep_only_api(tab)
  expect saving_shown(tab) == ["Compute 4 saves $760"]
  tab.click(css(".saving button"))
  expect count_shown(tab) == ["20 machines"]
}

test "a copy that's too large leads to a size that it fits, if there is one" {
  tab = open_tab("/")
  tab.type("GiB for cache", "400")
  tab.click("Use Memory 64, the cheapest size that fits")
  expect count_shown(tab) == ["6 machines"]
  tab.type("GiB for cache", "500")
  expect tab.count(css(".too-large")) == 1 and tab.count(css(".too-large button")) == 0
  expect tab.count(css(".misfit")) == 18
  expect tab.texts(css(".misfit")).first() == "Too small for api and 2 more"
}

test "the custom size is compared once it has been priced" {
  tab = open_tab("/")
  expect tab.count(css(".sizes button", text: "Custom")) == 0
  choose(tab, "Kind", "Custom")
  tab.type("Custom price a month", "600")
  choose(tab, "Kind", "General")

  // An update needs 50 cores, which is 3 machines of 22.55, and 5 over three zones.
  expect saving_shown(tab) == ["Custom saves $360"]
}

test "a size's cost is drawn to the scale of the highest" {
  // The shop costs $3,360 on its own size, and $6,016 on two of Memory 64.
  expect widths(open_tab("/"), ".sizes tr:has([aria-current=true]) .track") == ["55.851%"]
}

test "no column is cut off, whatever the window's width" {
  tab = open_tab("/")
  for width in window_widths {
    tab.resize(width, 800)
    expect tab.bounding_box(css(".sizes table")).width
      <= tab.bounding_box(css(".sizes > div")).width
  }
}

test "the chosen size's row has the same stranded figures as the drawing" {
  tab = open_tab("/")
  open_example(tab, each(Example.shop, :encoding, :caching, :platform).title)
  cells = tab.texts(css(".sizes tr:has([aria-current=true]) > *"))
  expect tab.texts(css(".total h3 strong")) == ["{cells[6]} GiB", "{cells[5]} cores"]
}

test "a long name doesn't push the costs out of the table" {
  tab = open_tab("/")
  tab.resize(360, 800)
  tab.type("Name of service 2", "payments_reconciliation_worker_EU_WEST_1")
  expect tab.bounding_box(css(".sizes table")).width <= tab.bounding_box(css(".sizes > div")).width
}

fn row_of(tab: BrowserTab, size: Str) -> List<Text> {
  row = tab.texts(css(".sizes tbody tr .row-link")).find(size) else panic("no such size")
  tab.texts(css(".sizes tbody tr:nth-child({row + 1}) > *"))[1..3]
}

test "the size table and the cheapest size follow the settings" {
  set_time_limit(120s)

  expect row_of(open_four_services(), "Compute 32") == ["2", "$1,856"]
  tab = open_four_kept_up()
  expect row_of(tab, "Compute 32") == ["3", "$2,784"]

  // With the settings, the drawing isn't the tight packing's, and the table's figures follow it.
  tab.click("One to a machine for etcd")
  cells = tab.texts(css(".sizes tr:has([aria-current=true]) > *"))
  expect cells[1..3] == ["5", "$2,800"]
  expect tab.texts(css(".total h3 strong")) == ["{cells[6]} GiB", "{cells[5]} cores"]

  // Compute 4 holds all three copies for $116, and Compute 2 holds one for $58, on five machines.
  small = open_services([service("a", 3, 1000, 1000, surges: false)])
  expect saving_shown(small) == ["Compute 4 saves $328"]
  small.type("Must stay up for a", "2")
  expect saving_shown(small) == ["Compute 2 saves $550"]
}

test "on a wide screen, “Too small for…” keeps to one line, and only a very long name is cut" {
  set_time_limit(120s)

  tab = open_tab("/")
  (name, is_whole) = each(("api", true), ("notifications", true), ("W".repeat(40), false))
  tab.type("Name of service 2", name)
  for width in [1180, 1265, 1280, 1366, 1440, 1920] {
    tab.resize(width, 800)
    for row in 12..=18 {
      expect tab.bounding_box(css(".sizes tbody tr:nth-child({row}) .misfit")).height < 25.0
    }

    expect tab.overflows_horizontally(css(".misfit span")) == (not is_whole and width < 1920)
    expect not tab.overflows_horizontally(css(".sizes div:has(> table)"))
  }
}
