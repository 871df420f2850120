// Undo and Redo, of one's own cluster and of a link's.
import json
import random
import test_tabs { BrowserTab, css, open_tab, wait }
import ./examples { Example }
import ./helpers {
  choose, copy_link, count_shown, link_to, open_a_friends_link, open_example, open_saved, save_text,
  saved_text, shop_with,
}
import ./rules/fixtures { service }

with test_tabs

test "each visit to a field, and each click, is one step to undo" {
  tab = open_tab("/")
  expect tab.is_disabled("Undo")
  tab.type("Copies of web", "120")
  tab.type("Copies of api", "15")
  tab.click("Remove search")

  tab.click("Undo")
  expect tab.value("Copies of search") == "4" and tab.value("Copies of api") == "15"
  tab.click("Undo")
  expect tab.value("Copies of api") == "8" and tab.value("Copies of web") == "120"
  tab.click("Undo")
  expect tab.value("Copies of web") == "6" and tab.is_disabled("Undo")
  tab.click("Redo")
  expect tab.value("Copies of web") == "120"
}

test "an edit that's abandoned leaves nothing to undo" {
  tab = open_tab("/")
  tab.type("Copies of web", "25")
  expect not tab.is_disabled("Undo")
  tab.press("escape")
  choose(tab, "Zones", "3")
  expect tab.value("Copies of web") == "6" and tab.is_disabled("Undo")
}

test "undoing replaces a mistyped number" {
  tab = open_tab("/")
  tab.type("Copies of web", "7")
  tab.focus("Copies of api")
  tab.type("Copies of web", "x")
  wait(1s)
  expect tab.count(css(".advice")) == 1
  tab.click("Undo")
  expect tab.value("Copies of web") == "6" and tab.count(css(".advice")) == 0
}

test "another tab's change shows here, and can't be undone from here" {
  (first, second) = (open_tab("/"), open_tab("/"))
  first.click("Remove web")
  choose(second, "Zones", "1")
  expect first.has_text(css(".resilience"), "Not resilient") and first.is_disabled("Undo")
}

test "a replaced cluster can be brought back after hundreds of later steps" {
  set_time_limit(120s)

  tab = open_tab("/")
  tab.type("Name of service 1", "mine")
  open_example(tab, Example.blank.title)
  tab.click("Replace")
  for _ in 0..250 { tab.click("Keep every zone the same size") }
  for _ in 0..=250 { tab.click("Undo") }
  expect tab.value("Name of service 1") == "mine"
}

test "a shared cluster can be saved, and that can be undone" {
  tab = open_a_friends_link()
  tab.click("Save it in place of mine")
  expect not tab.is_visible("Back to mine")
  expect count_shown(open_tab("/")) == ["16 machines"]
  tab.click("Undo")
  expect count_shown(tab) == ["8 machines"]
}

fn first_name(tab: BrowserTab) -> Text { tab.value("Name of service 1") }

// Saves the shop with its web renamed to mine, and gives a link to the shop as it was.
fn link_the_shop_and_rename(tab: BrowserTab) -> Text {
  address = copy_link(tab)
  tab.type("Name of service 1", "mine")
  address
}

test "saving a link over someone's own cluster can be undone after the browser's Back" {
  set_time_limit(120s)

  tab = open_tab(link_the_shop_and_rename(open_tab("/")))
  tab.click("Save it in place of mine")
  tab.back()
  expect tab.count(css(".shared")) == 1 and not tab.screen().contains("untouched")
  if each(true, false) { tab.click("Back to mine") } else { tab.forward() }
  expect first_name(tab) == "web"
  tab.click("Undo")
  expect first_name(tab) == "mine"
  tab.reload()
  expect first_name(tab) == "mine"
}

fn replace_mine_and_change_a_link() -> BrowserTab {
  tab = open_tab("/")
  address = link_the_shop_and_rename(tab)
  open_example(tab, Example.encoding.title)
  tab.click("Replace")
  tab.visit(address)
  expect tab.is_disabled("Undo")
  tab.type("Copies of web", "7")
  expect not tab.is_disabled("Undo")
  tab
}

test "an example's Replace can be undone and redone after a visit to a link" {
  tab = replace_mine_and_change_a_link()
  tab.click("Back to mine")
  tab.click("Undo")
  expect first_name(tab) == "mine"
  tab.click("Redo")
  expect first_name(tab) == "encoder"
}

test "another tab's change while a link is shown ends the Undo of one's own cluster alone" {
  tab = replace_mine_and_change_a_link()
  open_tab("/").type("Name of service 1", "theirs")
  tab.click("Undo")
  expect tab.value("Copies of web") == "6"
  tab.click("Back to mine")
  expect first_name(tab) == "theirs" and tab.is_disabled("Undo")
}

test "on a link, Replace promises Undo only for as long as the link is shown" {
  tab = open_a_friends_link()
  open_example(tab, Example.encoding.title)
  expect tab.has_text(css("dialog"), "You can undo that until you leave this link or reload")
  tab.click("Replace")
  tab.click("Undo")
  expect count_shown(tab) == ["16 machines"]
}

// The slow model of Undo, as "Saving, links and Undo" in README.md gives it. Each version of a
// cluster is known by the name of its one service, and `at` is the one that's shown.
data Versions { names: List<Text>, at: Size = 0 }

fn Versions.current(self) -> Text { @names[@at] }

fn Versions.add(edit self, name: Str) {
  if name == @current() { return }
  @names.truncate(@at + 1)
  @names.push(name)
  @at += 1
}

// `pages` is the browser's history. It has the name in each link, or none for one's own cluster.
data Visit { own: Versions, linked: Versions? = none, pages: List<Text?>, page: Size = 0 }

fn Visit.shown(self) -> edit Versions {
  if edit @linked is some(versions) { versions } else { @own }
}

fn Visit.go_to(edit self, page: Size) {
  if @linked is some(left) { @pages[@page] = left.current() }
  @page = page
  if @pages[page] != @linked?.current() {
    @linked = @pages[page].map(name => Versions { names: [name] })
  }
}

fn Visit.open(edit self, name: Text?) {
  @pages.truncate(@page + 1)
  @pages.push(name)
  @go_to(@page + 1)
}

fn cluster_named(name: Str) -> Inputs { shop_with([service(name, 1, 100, 100, surges: false)]) }

type Move = rename | undo | redo | open_link | back | forward | back_to_mine | save | other_tab

// A move that isn't on offer is skipped. Any cluster that it makes is given the `fresh` name.
fn make_move(tab: BrowserTab, edit model: Visit, move: Move, fresh: Str) {
  shown = copy model.shown()
  match move {
    :rename => {
      // The focus stays in the field, so the step is still under way at the next move.
      tab.focus("Copy link")
      tab.type("Name of service 1", fresh)
      model.shown().add(fresh)
    }
    :undo if shown.at > 0 => {
      tab.click("Undo")
      model.shown().at -= 1
    }
    :redo if shown.at + 1 < shown.names.size => {
      tab.click("Redo")
      model.shown().at += 1
    }
    :open_link => {
      tab.visit(link_to(cluster_named(fresh)))
      model.open(fresh)
    }
    :back if model.page > 0 => {
      tab.back()
      model.go_to(model.page - 1)
    }
    :forward if model.page + 1 < model.pages.size => {
      tab.forward()
      model.go_to(model.page + 1)
    }
    :back_to_mine if model.linked is not none => {
      tab.click("Back to mine")
      model.open(none)
    }
    :save if model.linked is not none => {
      tab.click("Save it in place of mine")
      model.open(none)
      model.own.add(shown.current())
    }
    :other_tab => {
      save_text(tab, json.encode(cluster_named(fresh)))
      model.own = Versions { names: [fresh] }
    }
    else => {}
  }
}

test "wherever links, Back and Forward lead, Undo and Redo follow the shown cluster's own steps" {
  set_time_limit(120s)

  tab = open_saved(cluster_named("mine"))
  var model = Visit { own: Versions { names: ["mine"] }, pages: [none] }
  var rng = random.new(each(0..8))

  // Another tab's change is the rarest, so that there are steps to lose.
  moves = Move.all + Move.all.filter(it => it != :other_tab) + [Move.rename, :undo, :undo]
  for turn in 0..80 {
    make_move(tab, edit model, moves[rng.below(moves.size)], "{turn}")
    shown = model.shown()
    expect tab.value("Name of service 1") == shown.current()
    expect tab.is_enabled("Undo") == (shown.at > 0)
    expect tab.is_enabled("Redo") == (shown.at + 1 < shown.names.size)
    expect saved_text(tab) == json.encode(cluster_named(model.own.current()))
    expect tab.count(css(".shared")) == (if model.linked is none { 0 } else { 1 })
    expect tab.count(css(".shared"), showing: "untouched") == 0 or model.own.current() == "mine"
  }
}
