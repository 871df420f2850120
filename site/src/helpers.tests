// Steps that the page tests share: opening a cluster, acting on it, and reading the page back.
import codec
import json
import test_tabs { BrowserTab, css, open_blank_tab, open_tab }
import ./examples { Example }
import ./inputs { Inputs }
import ./link
import ./rules/catalog { Cores }
import ./rules/fixtures { service }
import ./rules/workload { Service }

// These services on a General size, with the rest of the shop's inputs. Their ids follow the rows.
pub fn shop_with(services: [Service], cores: Cores = 8) -> Inputs {
  var inputs = Example.shop.inputs()
  inputs.requirements.services = List.filled_by(services.size, id => Service { ..services[id], id })
  inputs.model = :listed(:general, cores)
  inputs
}

pub fn link_to(inputs: Inputs) -> Text { "/#{link.fragment_for(inputs)}" }

pub fn open_link(inputs: Inputs) -> BrowserTab { open_tab(link_to(inputs)) }

pub fn open_services(services: [Service], cores: Cores = 8) -> BrowserTab {
  open_link(shop_with(services, cores: cores))
}

// Opens the page with these inputs as the person's own.
pub fn open_saved(inputs: Inputs) -> BrowserTab { open_text(json.encode(inputs), :save) }

pub type Source = link | save

// Opens a cluster as an older page wrote it.
pub fn open_text(text: Str, source: Source) -> BrowserTab {
  if source == :link { return open_tab("/#cluster={codec.base64_url(text)}") }
  tab = open_blank_tab()
  save_text(tab, text)
  tab.visit("/")
  tab
}

// A page that's open hears this as another tab's change.
pub fn save_text(tab: BrowserTab, text: Str) { tab.store(:local, "cluster", text) }

pub fn saved_text(tab: BrowserTab) -> Text {
  tab.stored(:local, "cluster") else panic("nothing was saved")
}

// Presses "Copy link", and gives an address that any tab can open.
pub fn copy_link(tab: BrowserTab) -> Text {
  tab.click("Copy link")
  address = tab.copied() else panic("nothing was copied")
  "/#{address.cut('#').1 else panic("the link has no inputs")}"
}

// Someone whose own cluster is 8 machines in one zone opens a link to one of 16 in two.
pub fn open_a_friends_link() -> BrowserTab {
  friend = open_tab("/", browser: "friend")
  choose(friend, "Zones", "2")
  address = copy_link(friend)
  expect friend.is_visible("Copied a link to this cluster.")

  tab = open_tab("/")
  choose(tab, "Zones", "1")
  tab.visit(address)
  expect count_shown(tab) == ["16 machines"] and tab.is_disabled("Undo")
  tab
}

pub fn open_four_services() -> BrowserTab {
  four = [
    service("etcd", 3, 1000, 4000, surges: false),
    service("postgres", 3, 2000, 8000, surges: false),
    service("api", 6, 1000, 2000),
    service("ingress", 3, 500, 500),
  ]

  open_services(four, cores: 16)
}

// The four services, with 2 etcd, 2 postgres, 4 api and 2 ingress to stay up.
pub fn open_four_kept_up() -> BrowserTab {
  tab = open_four_services()
  for (name, count) in [("etcd", 2), ("postgres", 2), ("api", 4), ("ingress", 2)] {
    tab.type("Must stay up for {name}", "{count}")
  }

  tab
}

// Leaves only api, with 10 copies of 2.5 cores and 4 GiB. Two fit on a machine, so with the
// update's 3 extra copies they take 7 machines, and 11 over three zones.
pub fn keep_only_api(tab: BrowserTab) {
  for name in ["web", "search", "cache"] { tab.click("Remove {name}") }
  tab.type("Copies of api", "10")
  tab.type("Cores for api", "2500m")
}

pub fn open_example(tab: BrowserTab, title: Str) {
  tab.click("Examples")
  tab.click(title)
}

pub fn choose(tab: BrowserTab, setting: Str, option: Str) {
  tab.click(css("[role=group][aria-label={setting}] button", text: option))
}

pub fn pick_tab(tab: BrowserTab, title: Str) { tab.click(css("[role=tab]", text: title)) }

// Takes a zone down in the drawing.
pub fn lose(tab: BrowserTab, zone: Str) { pick_tab(tab, "{zone} down") }

pub const window_widths: List<Int> = [360, 600, 830, 1050, 1280, 1400]

pub const only_the_update =
  "Every service has all of its own copies, so only the update has to wait."

pub fn count_shown(tab: BrowserTab) -> List<Text> { tab.texts(css(".verdict h2")) }

pub fn cost_shown(tab: BrowserTab) -> Text { tab.texts(css(".verdict div:not(.saving) > dd"))[1] }

pub fn steps_shown(tab: BrowserTab) -> List<Text> { tab.texts(css(".step strong")) }

pub fn stayed_up(tab: BrowserTab) -> List<Text> { tab.texts(css(".stayed-up li")) }

pub fn saving_shown(tab: BrowserTab) -> List<Text> { tab.texts(css(".saving dd")) }

// What's said above the drawing about the copies that fit.
pub fn fit_shown(tab: BrowserTab) -> List<Text> { tab.texts(css(".fit p")) }

// The widths that the children of an element are drawn at.
pub fn widths(tab: BrowserTab, parent: Str) -> List<Text> {
  List.filled_by(tab.count(css("{parent} > *")), i => {
    style = tab.attribute(css("{parent} > :nth-child({i + 1})"), "style") else ""
    style.replace("width: ", "").replace(";", "")
  })
}

// What each part of one of a machine's bars says that it is, and how wide it's drawn.
pub fn parts(tab: BrowserTab, machine: Str, resource: Str) -> List<Text> {
  bar = "[data-machine={machine}] .{resource} .bar"
  List.filled_by(tab.count(css("{bar} > *")), i => {
    part = css("{bar} > :nth-child({i + 1})")
    "{tab.attribute(part, "data-tip") else ""}, {tab.attribute(part, "style") else ""}"
  })
}

// Such as "A1 has 2 × api: 4 cores", for each batch of copies that's drawn.
pub fn batches(tab: BrowserTab) -> List<Text> {
  tab.texts(css(".machine:not(.down) .plate b")).flat_map(machine => {
    found = parts(tab, machine, "cpu").filter(part => part.contains(" × "))
    found.map(part => "{machine} has {part.cut(',').0}")
  })
}
