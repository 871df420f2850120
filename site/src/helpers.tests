// Steps that the page tests share.
import test_tabs { BrowserTab, css, open_tab }
import ./examples { Example }
import ./link
import ./rules/catalog { Cores }
import ./rules/resources { Resources }
import ./rules/workload { Service }

pub const only_the_update =
  "Every service has all of its own copies, so only the update has to wait."

pub fn count_shown(tab: BrowserTab) -> List<Text> { tab.texts(css(".verdict h2")) }

// Leaves only api, with 10 copies of 2.5 cores and 4 GiB. Two fit on a machine, so with the
// update's 3 extra copies they take 7 machines, and 11 over three zones.
pub fn keep_only_api(tab: BrowserTab) {
  for name in ["web", "search", "cache"] { tab.click("Remove {name}") }
  tab.type("Copies of api", "10")
  tab.type("Cores for api", "2500m")
}

pub fn choose(tab: BrowserTab, setting: Str, option: Str) {
  tab.click(css("[role=group][aria-label={setting}] button", text: option))
}

// Takes a zone down in the drawing.
pub fn lose(tab: BrowserTab, zone: Str) { tab.click(css("[role=tab]", text: "{zone} down")) }

pub fn open_example(tab: BrowserTab, title: Str) {
  tab.click("Examples")
  tab.click(title)
}

// The widths that the children of an element are drawn at.
pub fn widths(tab: BrowserTab, parent: Str) -> List<Text> {
  List.filled_by(tab.count(css("{parent} > *")), i => {
    style = tab.attribute(css("{parent} > :nth-child({i + 1})"), "style") else ""
    style.replace("width: ", "").replace(";", "")
  })
}

// A service that's updated in place.
pub fn service(id: Int, name: Str, copies: Int, cpu: Int, memory: Int) -> Service {
  Service { id, name, copies, need: Resources { cpu, memory }, surges: false }
}

// Opens these services on a General size, with the rest of the shop's inputs.
pub fn open_services(services: [Service], cores: Cores) -> BrowserTab {
  var inputs = Example.shop.inputs()
  inputs.requirements.services = services
  inputs.model = :listed(:general, cores)
  open_tab("/#{link.fragment_for(inputs)}")
}

pub fn open_four_services() -> BrowserTab {
  four = [
    service(0, "etcd", 3, 1000, 4000),
    service(1, "postgres", 3, 2000, 8000),
    Service { ..service(2, "api", 6, 1000, 2000), surges: true },
    Service { ..service(3, "ingress", 3, 500, 500), surges: true },
  ]

  open_services(four, 16)
}

// The four services, with 2 etcd, 2 postgres, 4 api and 2 ingress to stay up.
pub fn open_four_kept_up() -> BrowserTab {
  tab = open_four_services()
  for (name, count) in [("etcd", 2), ("postgres", 2), ("api", 4), ("ingress", 2)] {
    tab.type("Must stay up for {name}", "{count}")
  }

  tab
}

pub fn steps_shown(tab: BrowserTab) -> List<Text> { tab.texts(css(".step strong")) }

pub fn cost_shown(tab: BrowserTab) -> Text { tab.texts(css(".verdict div:not(.saving) > dd"))[1] }

pub fn stayed_up(tab: BrowserTab) -> List<Text> { tab.texts(css(".stayed-up li")) }
