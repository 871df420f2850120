import test_tabs { BrowserTab, css, open_tab }
import ../helpers { choose, count_shown }

with test_tabs

const price_field = "Custom price a month"

fn cost(tab: BrowserTab) -> Text { tab.texts(css(".verdict dd"))[1] }

fn saving(tab: BrowserTab) -> Text { tab.texts(css(".saving dd"))[0] }

// The cost in the custom size's row, if it has one.
fn custom_cost(tab: BrowserTab) -> Text? {
  row = try tab.texts(css(".sizes tbody button")).find("Custom")
  tab.texts(css(".sizes tbody tr:nth-child({row + 1}) .cost b")).first()
}

fn look_at_custom_and_double_the_prices() -> BrowserTab {
  tab = open_tab("/")
  choose(tab, "Kind", "Custom")
  choose(tab, "Kind", "General")
  tab.type("Price of a core", "46")
  tab.type("Price of a GiB", "6")
  tab
}

fn expect_only_listed_sizes(tab: BrowserTab) {
  expect count_shown(tab) == ["12 machines"] and cost(tab) == "$6,720"
  expect tab.is_visible("General 8, with 8 cores and 32 GiB each")
  expect saving(tab) == "This one"
  expect tab.count(css(".sizes tbody tr")) == 18 and custom_cost(tab) is none
}

test "a custom size that was only looked at isn't recommended" {
  expect_only_listed_sizes(look_at_custom_and_double_the_prices())
}

test "the custom size stays in the comparison for as long as it has a price" {
  set_time_limit(120s)

  tab = look_at_custom_and_double_the_prices()
  choose(tab, "Kind", "Custom")
  expect count_shown(tab) == ["5 machines"] and cost(tab) == "$8,400"
  expect saving(tab) == "General 8 saves $1,680" and tab.value(price_field) == ""

  tab.type(price_field, "840")
  choose(tab, "Kind", "General")
  expect custom_cost(tab) == "$4,200" and saving(tab) == "Custom saves $2,520"
  tab.reload()
  expect custom_cost(tab) == "$4,200" and saving(tab) == "Custom saves $2,520"

  choose(tab, "Kind", "Custom")
  tab.type(price_field, "")
  choose(tab, "Kind", "General")
  expect_only_listed_sizes(tab)
}

test "a custom size with no price is priced by its cores and GiB, rounded up to a cent" {
  tab = open_tab("/")
  for name in ["api", "search", "cache"] { tab.click("Remove {name}") }
  tab.type("Copies of web", "1")
  tab.type("GiB for web", "1")
  tab.click("Surge web in updates")
  choose(tab, "Zones", "1")
  choose(tab, "Kind", "Custom")
  tab.type("Custom cores", "2.5")
  tab.type("Custom GiB", "7.001")

  // That's $57.50 + $21.003.
  expect count_shown(tab) == ["1 machine"] and cost(tab) == "$78.51"
}
