// Steps that the page tests share.
import test_tabs { BrowserTab, css }

pub fn count_shown(tab: BrowserTab) -> List<Text> { tab.texts(css(".verdict h2")) }

// Leaves only api, with 10 copies of 2.5 cores and 4 GiB. Two fit on a machine, so with the
// update's 3 extra copies they take 7 machines, and 11 over three zones.
pub fn keep_only_api(tab: BrowserTab) {
  for name in ["web", "search", "cache"] { tab.click("Remove {name}") }
  tab.type("Copies of api", "10")
  tab.type("Cores for api", "2500m")
}

pub fn choose(tab: BrowserTab, setting: Str, option: Str) {
  tab.click(css("[role=group][aria-label={setting}] button", text: option))
}

// Takes a zone down in the drawing.
pub fn lose(tab: BrowserTab, zone: Str) { tab.click(css("[role=tab]", text: "{zone} down")) }

pub fn open_example(tab: BrowserTab, title: Str) {
  tab.click("Examples")
  tab.click(title)
}

// The widths that the children of an element are drawn at.
pub fn widths(tab: BrowserTab, parent: Str) -> List<Text> {
  List.filled_by(tab.count(css("{parent} > *")), i => {
    style = tab.attribute(css("{parent} > :nth-child({i + 1})"), "style") else ""
    style.replace("width: ", "").replace(";", "")
  })
}
