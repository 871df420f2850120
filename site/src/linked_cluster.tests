// A cluster that comes in a link.
import test_tabs { css, open_tab, wait }
import ./examples { Example }
import ./helpers { choose, copy_link, count_shown, link_to, open_a_friends_link, saved_text }

with test_tabs

test "a shared cluster can be changed without touching the saved one" {
  tab = open_a_friends_link()
  choose(tab, "Zones", "5")
  expect count_shown(tab) == ["10 machines"]
  tab.click("Back to mine")
  expect count_shown(tab) == ["8 machines"]

  // The only step to undo is their own choice of one zone.
  tab.click("Undo")
  expect count_shown(tab) == ["12 machines"] and tab.is_disabled("Undo")
  tab.click("Redo")
  tab.reload()
  expect count_shown(tab) == ["8 machines"]
}

test "changes to a shared cluster outlast a reload" {
  tab = open_a_friends_link()
  tab.type("Copies of web", "60")
  tab.reload()
  expect tab.value("Copies of web") == "60"
}

type Edit = type_copies | remove_service | pick_zones | undo | redo

type Detour = reload | back_and_forward | mine_and_back

test "a shared cluster is as it was left, however someone leaves it and comes back" {
  set_time_limit(120s)

  tab = open_a_friends_link()
  mine = saved_text(tab)
  for change in Edit.all[..each(0..=Edit.all.size)] {
    match change {
      :type_copies => tab.type("Copies of web", "10")
      :remove_service => tab.click("Remove api")
      :pick_zones => choose(tab, "Zones", "4")
      :undo => tab.click("Undo")
      :redo => tab.click("Redo")
    }
  }

  left = copy_link(tab)
  match each(Detour.all) {
    :reload => tab.reload()
    :back_and_forward => {
      tab.back()
      tab.forward()
    }
    :mine_and_back => {
      tab.click("Back to mine")
      tab.back()
    }
  }

  expect copy_link(tab) == left and tab.count(css(".shared")) == 1
  expect saved_text(tab) == mine
}

test "a damaged link says so" {
  tab = open_tab("/#cluster=eyJyZXF1")
  wait(1m)
  expect tab.is_visible("That link is damaged, so this is your own cluster.")
  expect count_shown(tab) == ["12 machines"] and tab.count(css(".shared")) == 0
}

test "the notice of a damaged link goes when a sound one is opened" {
  tab = open_tab("/#cluster=eyJyZXF1")
  tab.visit(link_to(Example.caching.inputs()))
  expect tab.count(css(".shared")) == 1
  expect not tab.is_visible("That link is damaged, so this is your own cluster.")
}
