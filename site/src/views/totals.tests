import test_tabs { css, open_tab }
import ../helpers { keep_only_api, lose, widths }

with test_tabs

test "the totals account for all the memory and cores of the cluster that's drawn" {
  tab = open_tab("/")
  keep_only_api(tab)

  // Six machines hold two copies and strand 21.4 GiB. The seventh holds one, and has 4.85 cores
  // left, which at 4 GiB for each 2.5 could reach 7.76 of its 25.4 GiB.
  expect tab.texts(css(".total h3"))
    == ["146.04 GiB of 352 stranded by full processors", "0 cores of 88 stranded by full memory"]
  expect tab.texts(css(".total.memory li")) == [
    "System overhead 28.6",
    "Running copies 40",
    "Extra copies for updates 12",
    "Stranded 146.04",
    "Free 7.76",
    "Spare machines 117.6",
  ]

  lose(tab, "C")
  expect tab.texts(css(".total.cpu li")) == [
    "System overhead 5.2",
    "Running copies 25",
    "Extra copies for updates 7.5",
    "Too small for any copy 14.1",
    "Free 4.85",
    "Spare machines 7.35",
    "Down 24",
  ]
}

test "the bar of totals is drawn to scale" {
  tab = open_tab("/")

  // Of the shop's 96 cores: 7.8 overhead, 40 own, 10 extra, 7.4 stranded, 1.4 offcuts, 29.4
  // spare.
  expect widths(tab, ".total.cpu .bar")
    == ["8.125%", "41.667%", "10.417%", "7.708%", "1.458%", "30.625%"]
}
