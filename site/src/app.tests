import test_tabs { css, open_tab }

with test_tabs

// The shop needs 40 cores, which is 5 machines of 8. In an update, its web, api and search copies
// need 48 whole cores. Memory leaves 5 of those beside each of the 4 caches, and other machines
// hold 7, so that's 8 machines, and 12 over three zones. One costs 8 × $23 + 32 × $3 = $280.
test "the first screen answers for the shop" {
  tab = open_tab("/")
  expect tab.texts(css(".verdict h2")) == ["12 machines"]
  expect tab.texts(css(".verdict dd")) == ["5 machines", "$3,360"]
  expect tab.is_visible("General 8, with 8 cores and 32 GiB each")
  expect tab.is_visible("Resilient: every copy fits with any one of the 3 zones down")
}
