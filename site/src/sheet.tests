import json
import random
import test_tabs { BrowserTab, css, open_blank_tab, open_tab, wait }
import ./helpers {
  choose, count_shown, keep_only_api, link_to, lose, open_example, open_saved, save_text,
  saved_text, shop_with,
}
import ./rules/fixtures { service }

with test_tabs

test "the inputs are still there after a reload" {
  tab = open_tab("/")
  keep_only_api(tab)
  tab.type("Name of service 2", "billing")
  tab.reload()
  expect count_shown(tab) == ["11 machines"] and tab.value("Cores for billing") == "2.5"
}

test "saved text that can't be read gives way to the shop" {
  tab = open_tab("/")
  keep_only_api(tab)
  saved = saved_text(tab)
  save_text(tab, saved.replace("2500", "0"))
  tab.reload()
  expect count_shown(tab) == ["12 machines"]
}

test "each visit to a field, and each click, is one step to undo" {
  tab = open_tab("/")
  expect tab.is_disabled("Undo")
  tab.type("Copies of web", "120")
  tab.type("Copies of api", "15")
  tab.click("Remove search")

  tab.click("Undo")
  expect tab.value("Copies of search") == "4" and tab.value("Copies of api") == "15"
  tab.click("Undo")
  expect tab.value("Copies of api") == "8" and tab.value("Copies of web") == "120"
  tab.click("Undo")
  expect tab.value("Copies of web") == "6" and tab.is_disabled("Undo")
  tab.click("Redo")
  expect tab.value("Copies of web") == "120"
}

test "an edit that's abandoned leaves nothing to undo" {
  tab = open_tab("/")
  tab.type("Copies of web", "25")
  expect not tab.is_disabled("Undo")
  tab.press("escape")
  choose(tab, "Zones", "3")
  expect tab.value("Copies of web") == "6" and tab.is_disabled("Undo")
}

test "undoing replaces a mistyped number" {
  tab = open_tab("/")
  tab.type("Copies of web", "7")
  tab.focus("Copies of api")
  tab.type("Copies of web", "x")
  wait(1s)
  expect tab.count(css(".advice")) == 1
  tab.click("Undo")
  expect tab.value("Copies of web") == "6" and tab.count(css(".advice")) == 0
}

test "another tab's change shows here, and can't be undone from here" {
  (first, second) = (open_tab("/"), open_tab("/"))
  first.click("Remove web")
  choose(second, "Zones", "1")
  expect first.has_text(css(".resilience"), "Not resilient") and first.is_disabled("Undo")
}

test "an example is drawn at its own count, and opening it can be undone" {
  tab = open_tab("/")
  tab.click("One machine fewer")

  // Each of the monolith's 6 + 2 copies needs its own machine, and 3 + 3 + 3 + 2 always leave 8.
  open_example(tab, "Copies of just over half a machine")
  expect count_shown(tab) == ["11 machines"] and tab.count(css(".rack")) == 4
  tab.click("Undo")
  expect count_shown(tab) == ["12 machines"] and tab.count(css(".trial")) == 0
}

const unreadable = "Your saved cluster couldn't be read, so this is an example."

fn cut_the_save_short(tab: BrowserTab) {
  saved = saved_text(tab)
  save_text(tab, saved.first_bytes(saved.size - 5))
}

fn open_a_damaged_save() -> BrowserTab {
  tab = open_tab("/")
  tab.type("Copies of web", "40")
  expect count_shown(tab) == ["21 machines"]
  cut_the_save_short(tab)
  tab.reload()
  tab
}

test "the page says that the saved cluster couldn't be read, until something is changed" {
  tab = open_a_damaged_save()
  wait(10m)
  expect count_shown(tab) == ["12 machines"] and tab.is_visible(unreadable)
  tab.type("Copies of web", "7")
  expect not tab.is_visible(unreadable)
  tab.reload()
  expect tab.value("Copies of web") == "7" and not tab.is_visible(unreadable)
}

test "the notice can be dismissed, which doesn't make the example someone's own" {
  tab = open_a_damaged_save()
  tab.click("OK")
  lose(tab, "A")
  expect not tab.is_visible(unreadable)
  tab.reload()
  expect tab.is_visible(unreadable)
}

test "the notice goes at a change, even one that can't be saved" {
  tab = open_a_damaged_save()
  tab.set_storage_full(true)
  tab.type("Copies of web", "40")
  expect count_shown(tab) == ["21 machines"] and not tab.is_visible(unreadable)
}

test "neither a first visit nor a sound link has the notice, even for a moment" {
  tab = open_tab("/")
  expect not tab.is_visible(unreadable)
  save_text(tab, "\{")
  expect tab.is_visible(unreadable)
  tab.visit(link_to(Example.caching.inputs()))
  always(() => not tab.is_visible(unreadable), () => tab.reload())

  tab.click("Save it in place of mine")
  expect not tab.is_visible(unreadable)
  tab.reload()
  expect not tab.is_visible(unreadable)
}

type Harm = intact | cut_short | emptied | over_a_limit | from_a_later_page
type Arrival = reload | other_tab | back_from_a_link | damaged_link

test "however someone comes to their own cluster, it's either shown or said to be unreadable" {
  set_time_limit(120s)

  var mine = Example.shop.inputs()
  mine.requirements.services[0].copies = 40
  (sound, harm) = (json.encode(mine), each(Harm.all))
  saved: Text = match harm {
    :intact => sound
    :cut_short => sound.first_bytes(sound.size / 2)
    :emptied => ""
    :over_a_limit => sound.replace(`"copies":40`, `"copies":501`)
    :from_a_later_page => sound.replace(`"stet_version":2`, `"stet_version":99`)
  }

  arrival = each(Arrival.all)
  tab = if arrival == :other_tab { open_tab("/") } else { open_blank_tab() }
  save_text(tab, saved)
  match arrival {
    :reload => tab.visit("/")
    :other_tab => {}
    :back_from_a_link => {
      tab.visit(link_to(Example.caching.inputs()))
      choose(tab, "Zones", "4")
      expect not tab.is_visible(unreadable)
      tab.click("Back to mine")
    }
    :damaged_link => tab.visit("/#cluster=eyJyZXF1")
  }

  // None of these changes the cluster.
  choose(tab, "Zones", "3")
  tab.type("Copies of api", "x")
  lose(tab, "A")

  is_mine = harm == :intact
  expect count_shown(tab) == [if is_mine { "21 machines" } else { "12 machines" }]
  expect tab.is_visible(unreadable) == not is_mine
  expect tab.screen().contains("this is your own cluster") == (is_mine and arrival == :damaged_link)
  expect saved_text(tab) == saved
}

// The slow model of Undo, from the ticket's words. Each version of a cluster is known by the name
// of its one service, and `at` is the one that's shown.
data Versions { names: List<Text>, at: Size = 0 }

fn Versions.current(self) -> Text { @names[@at] }

fn Versions.add(edit self, name: Str) {
  if name == @current() { return }
  @names.truncate(@at + 1)
  @names.push(name)
  @at += 1
}

// `pages` is the browser's history. It has the name in each link, or none for one's own cluster.
data Visit { own: Versions, linked: Versions? = none, pages: List<Text?>, page: Size = 0 }

fn Visit.shown(self) -> edit Versions {
  if edit @linked is some(versions) { versions } else { @own }
}

fn Visit.go_to(edit self, page: Size) {
  if @linked is some(left) { @pages[@page] = left.current() }
  @page = page
  if @pages[page] != @linked?.current() {
    @linked = @pages[page].map(name => Versions { names: [name] })
  }
}

fn Visit.open(edit self, name: Text?) {
  @pages.truncate(@page + 1)
  @pages.push(name)
  @go_to(@page + 1)
}

fn cluster_named(name: Str) -> Inputs { shop_with([service(name, 1, 100, 100, surges: false)]) }

type Move = rename | undo | redo | open_link | back | forward | back_to_mine | save | other_tab

// A move that isn't on offer is skipped. Any cluster that it makes is given the `fresh` name.
fn make_move(tab: BrowserTab, edit model: Visit, move: Move, fresh: Str) {
  shown = copy model.shown()
  match move {
    :rename => {
      // The focus stays in the field, so the step is still under way at the next move.
      tab.focus("Copy link")
      tab.type("Name of service 1", fresh)
      model.shown().add(fresh)
    }
    :undo if shown.at > 0 => {
      tab.click("Undo")
      model.shown().at -= 1
    }
    :redo if shown.at + 1 < shown.names.size => {
      tab.click("Redo")
      model.shown().at += 1
    }
    :open_link => {
      tab.visit(link_to(cluster_named(fresh)))
      model.open(fresh)
    }
    :back if model.page > 0 => {
      tab.back()
      model.go_to(model.page - 1)
    }
    :forward if model.page + 1 < model.pages.size => {
      tab.forward()
      model.go_to(model.page + 1)
    }
    :back_to_mine if model.linked is not none => {
      tab.click("Back to mine")
      model.open(none)
    }
    :save if model.linked is not none => {
      tab.click("Save it in place of mine")
      model.open(none)
      model.own.add(shown.current())
    }
    :other_tab => {
      save_text(tab, json.encode(cluster_named(fresh)))
      model.own = Versions { names: [fresh] }
    }
    else => {}
  }
}

test "wherever links, Back and Forward lead, Undo and Redo follow the shown cluster's own steps" {
  set_time_limit(120s)

  tab = open_saved(cluster_named("mine"))
  var model = Visit { own: Versions { names: ["mine"] }, pages: [none] }
  var rng = random.new(each(0..8))

  // Another tab's change is the rarest, so that there are steps to lose.
  moves = Move.all + Move.all.filter(it => it != :other_tab) + [Move.rename, :undo, :undo]
  for turn in 0..80 {
    make_move(tab, edit model, moves[rng.below(moves.size)], "{turn}")
    shown = model.shown()
    expect tab.value("Name of service 1") == shown.current()
    expect tab.is_enabled("Undo") == (shown.at > 0)
    expect tab.is_enabled("Redo") == (shown.at + 1 < shown.names.size)
    expect saved_text(tab) == json.encode(cluster_named(model.own.current()))
    expect tab.count(css(".shared")) == (if model.linked is none { 0 } else { 1 })
    expect tab.count(css(".shared"), showing: "untouched") == 0 or model.own.current() == "mine"
  }
}

test "a replaced cluster can be brought back after hundreds of later steps" {
  set_time_limit(120s)

  tab = open_tab("/")
  tab.type("Name of service 1", "mine")
  open_example(tab, Example.blank.title)
  tab.click("Replace")
  for _ in 0..250 { tab.click("Keep every zone the same size") }
  for _ in 0..=250 { tab.click("Undo") }
  expect tab.value("Name of service 1") == "mine"
}
