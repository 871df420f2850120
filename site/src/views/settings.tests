import random
import test_tabs { BrowserTab, css, open_tab, wait }
import ../helpers {
  Source, choose, copy_link, cost_shown, count_shown, open_link, open_text, saving_shown,
}
import ../entry { Entry }
import ../examples { Example }
import ../rules/catalog { Cents }
import ../words

with test_tabs

const price_field = "Custom price a month"

// The cost in the custom size's row, if it has one.
fn custom_cost(tab: BrowserTab) -> Text? {
  row = try tab.texts(css(".sizes tbody button")).find("Custom")
  tab.texts(css(".sizes tbody tr:nth-child({row + 1}) .cost b")).first()
}

fn look_at_custom_and_double_the_prices() -> BrowserTab {
  tab = open_tab("/")
  choose(tab, "Kind", "Custom")
  choose(tab, "Kind", "General")
  tab.type("Price of a core", "46")
  tab.type("Price of a GiB", "6")
  tab
}

fn expect_only_listed_sizes(tab: BrowserTab) {
  expect count_shown(tab) == ["12 machines"] and cost_shown(tab) == "$6,720"
  expect tab.is_visible("General 8, with 8 cores and 32 GiB each")
  expect saving_shown(tab) == ["This one"]
  expect tab.count(css(".sizes tbody tr")) == 18 and custom_cost(tab) is none
}

test "a custom size that was only looked at isn't recommended" {
  expect_only_listed_sizes(look_at_custom_and_double_the_prices())
}

test "the custom size stays in the comparison for as long as it has a price" {
  set_time_limit(120s)

  tab = look_at_custom_and_double_the_prices()
  choose(tab, "Kind", "Custom")
  expect count_shown(tab) == ["5 machines"] and cost_shown(tab) == "$8,400"
  expect saving_shown(tab) == ["General 8 saves $1,680"] and tab.value(price_field) == ""

  tab.type(price_field, "840")
  choose(tab, "Kind", "General")
  expect custom_cost(tab) == "$4,200" and saving_shown(tab) == ["Custom saves $2,520"]
  tab.reload()
  expect custom_cost(tab) == "$4,200" and saving_shown(tab) == ["Custom saves $2,520"]

  choose(tab, "Kind", "Custom")
  tab.type(price_field, "")
  choose(tab, "Kind", "General")
  expect_only_listed_sizes(tab)
}

test "a custom size with no price is priced by its cores and GiB, rounded up to a cent" {
  tab = open_tab("/")
  for name in ["api", "search", "cache"] { tab.click("Remove {name}") }
  tab.type("Copies of web", "1")
  tab.type("GiB for web", "1")
  tab.click("Surge web in updates")
  choose(tab, "Zones", "1")
  choose(tab, "Kind", "Custom")
  tab.type("Custom cores", "2.5")
  tab.type("Custom GiB", "7.001")

  // That's $57.50 + $21.003.
  expect count_shown(tab) == ["1 machine"] and cost_shown(tab) == "$78.51"
}

test "the page gives the custom price that's in use, where it comes from and how to take it out" {
  tab = look_at_custom_and_double_the_prices()
  choose(tab, "Kind", "Custom")
  expect tab.texts(css(".custom-price")) == [
    "With no price entered, it costs $1,680 a machine, at $46 a core and $6 a GiB. It's in the comparison only while it's picked.",
  ]

  tab.type(price_field, "0")
  expect cost_shown(tab) == "$0"
    and tab.texts(css(".custom-price")) == [
      "It stays in the comparison at this price. To take it out, empty the price and pick another size.",
    ]
}

test "a mistyped or abandoned custom price goes back to what it was, even if that's none" {
  tab = open_tab("/")
  choose(tab, "Kind", "Custom")
  tab.type(price_field, "1,200")
  wait(1s)
  expect tab.has_text(css(".advice"), "Still using 840.")
  tab.press("escape")
  expect tab.value(price_field) == "" and tab.has_text(css(".custom-price"), "no price entered")

  tab.type(price_field, "600")
  tab.focus("Custom GiB")
  tab.type(price_field, " ")
  wait(1s)
  expect cost_shown(tab) == "$4,200" and tab.count(css(".advice")) == 0
  tab.press("escape")
  expect tab.value(price_field) == "600" and cost_shown(tab) == "$3,000"
}

test "no other price can be left empty" {
  tab = open_tab("/")
  tab.type("Price of a core", "")
  wait(1s)
  expect tab.has_text(css(".advice"), "Still using 23.") and cost_shown(tab) == "$3,360"
}

// At the starting prices, the custom size's cores and GiB come to $840 too.
test "undo, a reload and a link all keep whether a price was entered" {
  set_time_limit(120s)

  (typed, other) = each(("840", ""), ("", "840"))
  tab = open_tab("/")
  choose(tab, "Kind", "Custom")
  tab.type(price_field, other)
  tab.focus("Custom GiB")
  tab.type(price_field, typed)
  tab.click("Undo")
  expect tab.value(price_field) == other
  tab.click("Redo")
  tab.reload()
  expect tab.value(price_field) == typed

  friend = open_tab(copy_link(tab), browser: "friend")
  expect friend.value(price_field) == typed and cost_shown(friend) == "$4,200"
}

// The shop at $46 a core and $6 a GiB, as it was written when the custom size always had a price.
const first_version = `{"requirements":{"services":[{"id":0,"name":"web","copies":6,"need":{"cpu":1000,"memory":2000},"surges":true},{"id":1,"name":"api","copies":8,"need":{"cpu":2000,"memory":4000},"surges":true},{"id":2,"name":"search","copies":4,"need":{"cpu":4000,"memory":6000},"surges":true},{"id":3,"name":"cache","copies":4,"need":{"cpu":500,"memory":20000},"surges":false}],"overhead":{"fixed":{"cpu":250,"memory":1000},"share":5},"surge":25,"zones":3,"has_even_zones":false},"catalog":{"per_core":4600,"per_gib":600,"custom_size":{"cpu":24000,"memory":96000},"custom_price":84000,"has_custom":true},"model":{"listed":["general",8]}}`

test "in an older link or save, a custom size that was compared has its price entered" {
  tab = open_text(first_version, each(Source.all))
  expect cost_shown(tab) == "$6,720" and custom_cost(tab) == "$4,200"
  choose(tab, "Kind", "Custom")
  expect tab.value(price_field) == "840"
}

test "in an older link or save, a custom size that was never picked has no price" {
  text = first_version.replace(`"has_custom":true`, `"has_custom":false`)
  tab = open_text(text, each(Source.all))
  expect_only_listed_sizes(tab)
  choose(tab, "Kind", "Custom")
  expect tab.value(price_field) == ""
}

type Action =
  | pick_custom
  | pick_listed
  | price_custom(Cents?)
  | resize_custom
  | price_core(Cents)
  | price_gib(Cents)
  | undo
  | reload

// What someone has entered, going by their actions alone.
data Entered {
  per_core: Int = 23_00,
  per_gib: Int = 3_00,
  custom: Int? = none,
  is_custom: Bool = false,
  is_resized: Bool = false,
}

fn dollars(cents: Int) -> Text { "{cents / 100}.{(cents % 100).zero_pad(2)}" }

fn expect_prices_to_follow(tab: BrowserTab, entered: Entered) {
  rows = tab.texts(css(".sizes tbody tr > *"))
    .chunks(7)
    .map(row => row.map(cell => cell.replace(",", "")))
  expect rows.size == if entered.is_custom or entered.custom is not none { 19 } else { 18 }
  for row in rows {
    (cpu, memory) =
      (Entry.cores.read(row[3]) else panic("no cores"), Entry.gib.read(row[4]) else panic("no GiB"))
    by_parts = (cpu * entered.per_core + memory * entered.per_gib + 999) / 1000
    price = if row[0].starts_with("Custom") { entered.custom else by_parts } else { by_parts }
    expect row[2] == words.money((row[1].to_int() else panic("no count")) * price).replace(",", "")
  }
}

test "whatever someone does, each price was entered for its size or follows from those shown" {
  set_time_limit(120s)

  // A page is too slow for hundreds of runs, so each of a few has every action, in a drawn order.
  var rng = random.new(each(0..8))
  var actions: List<Action> = [
    :pick_custom, :pick_listed, :pick_listed, :price_custom(rng.below(1000_00)), :price_custom(0),
    :price_custom(none), :resize_custom, :price_core(rng.below(100_00)),
    :price_gib(rng.below(100_00)), :undo, :undo, :reload,
  ]

  rng.shuffle(edit actions)

  // One small service fits every size, and is quick to pack.
  var inputs = Example.shop.inputs()
  inputs.requirements.services.truncate(1)
  tab = open_link(inputs)
  var entered = Entered {}, earlier = List<Entered>()

  // A price or a size can only be typed while Custom is picked.
  steps = actions.flat_map(action => {
    if action is :price_custom(_) | :resize_custom {
      [Action.pick_custom, action]
    } else {
      [action]
    }
  })

  for step in steps {
    before = entered
    match step {
      :pick_custom | :pick_listed => {
        entered.is_custom = step == :pick_custom
        choose(tab, "Kind", if entered.is_custom { "Custom" } else { "General" })
      }
      :price_custom(price) => {
        entered.custom = price.map(it => Int(it))
        tab.type(price_field, price.map(it => dollars(it)) else "")
      }
      :resize_custom => {
        entered.is_resized = true
        tab.type("Custom GiB", "7.001")
      }
      :price_core(price) => {
        entered.per_core = price
        tab.type("Price of a core", dollars(price))
      }
      :price_gib(price) => {
        entered.per_gib = price
        tab.type("Price of a GiB", dollars(price))
      }
      :undo => if earlier.pop() is some(last) {
        entered = copy last
        tab.click("Undo")
      }
      :reload => {
        earlier.clear()
        tab.reload()
      }
    }

    if step != :undo and entered != before { earlier.push(before) }
    tab.focus("Copies of web")
    expect_prices_to_follow(tab, entered)
  }
}
