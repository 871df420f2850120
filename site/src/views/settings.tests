import test_tabs { BrowserTab, css, open_tab }
import ../entry { Entry }
import ../examples { Example }
import ../helpers { choose, count_shown }
import ../link
import ../rules/catalog { Cents }
import ../words

with test_tabs

const price_field = "Custom price a month"

fn cost(tab: BrowserTab) -> Text { tab.texts(css(".verdict dd"))[1] }

fn saving(tab: BrowserTab) -> Text { tab.texts(css(".saving dd"))[0] }

// The cost in the custom size's row, if it has one.
fn custom_cost(tab: BrowserTab) -> Text? {
  row = try tab.texts(css(".sizes tbody button")).find("Custom")
  tab.texts(css(".sizes tbody tr:nth-child({row + 1}) .cost b")).first()
}

fn look_at_custom_and_double_the_prices() -> BrowserTab {
  tab = open_tab("/")
  choose(tab, "Kind", "Custom")
  choose(tab, "Kind", "General")
  tab.type("Price of a core", "46")
  tab.type("Price of a GiB", "6")
  tab
}

fn expect_only_listed_sizes(tab: BrowserTab) {
  expect count_shown(tab) == ["12 machines"] and cost(tab) == "$6,720"
  expect tab.is_visible("General 8, with 8 cores and 32 GiB each")
  expect saving(tab) == "This one"
  expect tab.count(css(".sizes tbody tr")) == 18 and custom_cost(tab) is none
}

test "a custom size that was only looked at isn't recommended" {
  expect_only_listed_sizes(look_at_custom_and_double_the_prices())
}

test "the custom size stays in the comparison for as long as it has a price" {
  set_time_limit(120s)

  tab = look_at_custom_and_double_the_prices()
  choose(tab, "Kind", "Custom")
  expect count_shown(tab) == ["5 machines"] and cost(tab) == "$8,400"
  expect saving(tab) == "General 8 saves $1,680" and tab.value(price_field) == ""

  tab.type(price_field, "840")
  choose(tab, "Kind", "General")
  expect custom_cost(tab) == "$4,200" and saving(tab) == "Custom saves $2,520"
  tab.reload()
  expect custom_cost(tab) == "$4,200" and saving(tab) == "Custom saves $2,520"

  choose(tab, "Kind", "Custom")
  tab.type(price_field, "")
  choose(tab, "Kind", "General")
  expect_only_listed_sizes(tab)
}

test "a custom size with no price is priced by its cores and GiB, rounded up to a cent" {
  tab = open_tab("/")
  for name in ["api", "search", "cache"] { tab.click("Remove {name}") }
  tab.type("Copies of web", "1")
  tab.type("GiB for web", "1")
  tab.click("Surge web in updates")
  choose(tab, "Zones", "1")
  choose(tab, "Kind", "Custom")
  tab.type("Custom cores", "2.5")
  tab.type("Custom GiB", "7.001")

  // That's $57.50 + $21.003.
  expect count_shown(tab) == ["1 machine"] and cost(tab) == "$78.51"
}

type Action =
  | pick_custom
  | pick_listed
  | price_custom(Cents?)
  | resize_custom
  | price_core(Cents)
  | price_gib(Cents)
  | undo
  | reload

// What someone has entered, going by their actions alone.
data Entered {
  per_core: Int = 23_00,
  per_gib: Int = 3_00,
  custom: Int? = none,
  is_custom: Bool = false,
  is_resized: Bool = false,
}

fn dollars(cents: Int) -> Text { "{cents / 100}.{(cents % 100).zero_pad(2)}" }

fn expect_prices_to_follow(tab: BrowserTab, entered: Entered) {
  rows = tab.texts(css(".sizes tbody tr > *"))
    .chunks(7)
    .map(row => row.map(cell => cell.replace(",", "")))
  expect rows.size == if entered.is_custom or entered.custom is not none { 19 } else { 18 }
  for row in rows {
    (cpu, memory) =
      (Entry.cores.read(row[3]) else panic("no cores"), Entry.gib.read(row[4]) else panic("no GiB"))
    by_parts = (cpu * entered.per_core + memory * entered.per_gib + 999) / 1000
    price = if row[0].starts_with("Custom") { entered.custom else by_parts } else { by_parts }
    expect row[2] == words.money((row[1].to_int() else panic("no count")) * price).replace(",", "")
  }
}

test "whatever someone does, each price was entered for its size or follows from those shown" (
  actions: List<Action>,
) {
  set_time_limit(120s)

  // One small service fits every size, and is quick to pack.
  var inputs = Example.shop.inputs()
  inputs.requirements.services.truncate(1)
  tab = open_tab("/#{link.fragment_for(inputs)}")
  var entered = Entered {}, earlier = List<Entered>()

  // A price or a size can only be typed while Custom is picked.
  steps = actions[..min(actions.size, 6)].flat_map(action => {
    if action is :price_custom(_) | :resize_custom {
      [Action.pick_custom, action]
    } else {
      [action]
    }
  })

  for step in steps {
    before = entered
    match step {
      :pick_custom | :pick_listed => {
        entered.is_custom = step == :pick_custom
        choose(tab, "Kind", if entered.is_custom { "Custom" } else { "General" })
      }
      :price_custom(price) => {
        entered.custom = price.map(it => Int(it))
        tab.type(price_field, price.map(it => dollars(it)) else "")
      }
      :resize_custom => {
        entered.is_resized = true
        tab.type("Custom GiB", "7.001")
      }
      :price_core(price) => {
        entered.per_core = price
        tab.type("Price of a core", dollars(price))
      }
      :price_gib(price) => {
        entered.per_gib = price
        tab.type("Price of a GiB", dollars(price))
      }
      :undo => if earlier.pop() is some(last) {
        entered = copy last
        tab.click("Undo")
      }
      :reload => {
        earlier.clear()
        tab.reload()
      }
    }

    if step != :undo and entered != before { earlier.push(before) }
    tab.focus("Copies of web")
    expect_prices_to_follow(tab, entered)
  }
}
