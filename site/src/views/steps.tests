import test_tabs { css, open_tab }
import ../helpers { choose, keep_only_api, widths }

with test_tabs

test "the working for the shop gives each step's reason, count and cost" {
  tab = open_tab("/")
  expect tab.texts(css(".step strong")) == ["5", "6", "7", "8", "12"]
  expect tab.texts(css(".step small")) == ["$1,400", "$1,680", "$1,960", "$2,240", "$3,360"]
  expect tab.texts(css(".step p")) == [
    "The copies need 40 cores and 148 GiB. That's 5 by processors and 4.63 by memory.",
    "Each machine has 7.35 cores and 29.4 GiB left. That's 5.45 by processors and 5.04 by memory.",
    "A copy can't be split between machines, so some gaps go unused.",
    "Updating every service at once starts 5 extra copies.",
    "Zones of 4 + 4 + 4 leave 8 machines when the largest is down.",
  ]
  expect tab.count(css(".step:last-child .stair i")) == 12
  expect tab.count(css(".step:last-child .stair .new i")) == 4
  expect tab.is_visible("The update's packing uses 8 machines, and no packing could use fewer.")
}

test "even zones add a step, and a single zone has none for its loss" {
  tab = open_tab("/")
  keep_only_api(tab)
  tab.click("Keep every zone the same size")
  expect tab.texts(css(".step .added")) == ["", "+0", "+1", "+2", "+4", "+1"]
  expect tab.is_visible("Zones of 4 + 4 + 3 leave 7 machines when the largest is down.")
  expect tab.is_visible("Each zone gets 4 machines.")
  choose(tab, "Zones", "1")
  expect tab.texts(css(".step h3")).last() == "Roll out an update"
}

test "trying a step's count shows what it does and doesn't hold" {
  tab = open_tab("/")
  tab.click("Try the count from “Pack whole copies”")
  expect tab.is_focused(css("#floor")) and tab.count(css(".machine")) == 7
  expect tab.has_text(css(".fit"), "There isn't room for every copy")
  tab.click("During an update")
  expect tab.texts(css(".fit p")) == ["All 22 copies fit on the 7 machines running."]
}

test "each stair is drawn to the scale of the final count" {
  tab = open_tab("/")
  expect widths(tab, ".step:nth-child(2) .stair") == ["41.667%", "8.333%"]
  expect widths(tab, ".step:last-child .stair") == ["66.667%", "33.333%"]
}
