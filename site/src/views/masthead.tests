import json
import test_tabs { BrowserTab, css, open_tab, wait }
import ../helpers { choose, copy_link, count_shown, link_to, open_example, open_saved, saved_text }
import ../changes { Change }

with test_tabs

// Someone whose own cluster is 8 machines in one zone opens a link to one of 16 in two.
fn open_a_friends_link() -> BrowserTab {
  friend = open_tab("/", browser: "friend")
  choose(friend, "Zones", "2")
  address = copy_link(friend)
  expect friend.is_visible("Copied a link to this cluster.")

  tab = open_tab("/")
  choose(tab, "Zones", "1")
  tab.visit(address)
  expect count_shown(tab) == ["16 machines"] and tab.is_disabled("Undo")
  tab
}

test "a shared cluster can be changed without touching the saved one" {
  tab = open_a_friends_link()
  choose(tab, "Zones", "5")
  expect count_shown(tab) == ["10 machines"]
  tab.click("Back to mine")
  expect count_shown(tab) == ["8 machines"]

  // The only step to undo is their own choice of one zone.
  tab.click("Undo")
  expect count_shown(tab) == ["12 machines"] and tab.is_disabled("Undo")
  tab.click("Redo")
  tab.reload()
  expect count_shown(tab) == ["8 machines"]
}

test "a shared cluster can be saved, and that can be undone" {
  tab = open_a_friends_link()
  tab.click("Save it in place of mine")
  expect not tab.is_visible("Back to mine")
  expect count_shown(open_tab("/")) == ["16 machines"]
  tab.click("Undo")
  expect count_shown(tab) == ["8 machines"]
}

test "a damaged link says so" {
  tab = open_tab("/#cluster=eyJyZXF1")
  wait(1m)
  expect tab.is_visible("That link is damaged, so this is your own cluster.")
  expect count_shown(tab) == ["12 machines"] and tab.count(css(".shared")) == 0
}

test "looking at an example doesn't cost someone their own cluster" {
  tab = open_tab("/")
  tab.type("Name of service 1", "billing")
  open_example(tab, "A platform of ten services")
  tab.reload()
  expect tab.value("Name of service 1") == "billing"
}

// One change to each thing that can be entered.
const own_changes: List<Change> = [
  :add_service, :remove_service(1), :service(0, :name("billing")), :service(0, :copies(7)),
  :service(0, :cpu(900)), :service(0, :memory(900)), :service(0, :surges(false)), :model(:custom),
  :zones(2), :even_zones(true), :surge(10), :overhead_cpu(0), :overhead_memory(0),
  :overhead_share(0), :custom_cpu(9000), :custom_memory(9000), :custom_price(1), :per_core(1),
  :per_gib(1),
]

test "whatever someone has entered stays saved until they agree to replace it" {
  set_time_limit(120s)

  turn = each(0..own_changes.size)
  var mine = Example.shop.inputs()
  changes.apply(edit mine, own_changes[turn])
  tab = open_saved(mine)
  open_example(tab, Example.all[turn % Example.all.size].title)
  tab.press("escape")
  expect saved_text(tab) == json.encode(mine)
}

test "an example replaces someone's own cluster once they agree, and that can be undone" {
  tab = open_tab("/")
  choose(tab, "Zones", "1")
  open_example(tab, "Copies of just over half a machine")
  tab.click("Replace")
  expect count_shown(tab) == ["11 machines"]
  tab.click("Undo")
  expect count_shown(tab) == ["8 machines"]
}

test "changes to a shared cluster outlast a reload" {
  tab = open_a_friends_link()
  tab.type("Copies of web", "60")
  tab.reload()
  expect tab.value("Copies of web") == "60"
}

type Edit = type_copies | remove_service | pick_zones | undo | redo
type Detour = reload | back_and_forward | mine_and_back

test "a shared cluster is as it was left, however someone leaves it and comes back" {
  set_time_limit(120s)

  tab = open_a_friends_link()
  mine = saved_text(tab)
  for change in Edit.all[..each(0..=Edit.all.size)] {
    match change {
      :type_copies => tab.type("Copies of web", "10")
      :remove_service => tab.click("Remove api")
      :pick_zones => choose(tab, "Zones", "4")
      :undo => tab.click("Undo")
      :redo => tab.click("Redo")
    }
  }

  left = copy_link(tab)
  match each(Detour.all) {
    :reload => tab.reload()
    :back_and_forward => {
      tab.back()
      tab.forward()
    }
    :mine_and_back => {
      tab.click("Back to mine")
      tab.back()
    }
  }

  expect copy_link(tab) == left and tab.count(css(".shared")) == 1
  expect saved_text(tab) == mine
}

test "the notice of a damaged link goes when a sound one is opened" {
  tab = open_tab("/#cluster=eyJyZXF1")
  tab.visit(link_to(Example.caching.inputs()))
  expect tab.count(css(".shared")) == 1
  expect not tab.is_visible("That link is damaged, so this is your own cluster.")
}

fn first_name(tab: BrowserTab) -> Text { tab.value("Name of service 1") }

// Saves the shop with its web renamed to mine, and gives a link to the shop as it was.
fn link_the_shop_and_rename(tab: BrowserTab) -> Text {
  address = copy_link(tab)
  tab.type("Name of service 1", "mine")
  address
}

test "saving a link over someone's own cluster can be undone after the browser's Back" {
  set_time_limit(120s)

  tab = open_tab(link_the_shop_and_rename(open_tab("/")))
  tab.click("Save it in place of mine")
  tab.back()
  expect tab.count(css(".shared")) == 1 and not tab.screen().contains("untouched")
  if each(true, false) { tab.click("Back to mine") } else { tab.forward() }
  expect first_name(tab) == "web"
  tab.click("Undo")
  expect first_name(tab) == "mine"
  tab.reload()
  expect first_name(tab) == "mine"
}

fn replace_mine_and_change_a_link() -> BrowserTab {
  tab = open_tab("/")
  address = link_the_shop_and_rename(tab)
  open_example(tab, Example.encoding.title)
  tab.click("Replace")
  tab.visit(address)
  expect tab.is_disabled("Undo")
  tab.type("Copies of web", "7")
  expect not tab.is_disabled("Undo")
  tab
}

test "an example's Replace can be undone and redone after a visit to a link" {
  tab = replace_mine_and_change_a_link()
  tab.click("Back to mine")
  tab.click("Undo")
  expect first_name(tab) == "mine"
  tab.click("Redo")
  expect first_name(tab) == "encoder"
}

test "another tab's change while a link is shown ends the Undo of one's own cluster alone" {
  tab = replace_mine_and_change_a_link()
  open_tab("/").type("Name of service 1", "theirs")
  tab.click("Undo")
  expect tab.value("Copies of web") == "6"
  tab.click("Back to mine")
  expect first_name(tab) == "theirs" and tab.is_disabled("Undo")
}

test "on a link, Replace promises Undo only for as long as the link is shown" {
  tab = open_a_friends_link()
  open_example(tab, Example.encoding.title)
  expect tab.has_text(css("dialog"), "You can undo that until you leave this link or reload")
  tab.click("Replace")
  tab.click("Undo")
  expect count_shown(tab) == ["16 machines"]
}
