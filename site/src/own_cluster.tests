// Saving one's own cluster, and what's said when it can't be read.
import json
import test_tabs { BrowserTab, open_blank_tab, open_tab, wait }
import ./helpers { choose, count_shown, keep_only_api, link_to, lose, save_text, saved_text }

with test_tabs

test "the inputs are still there after a reload" {
  tab = open_tab("/")
  keep_only_api(tab)
  tab.type("Name of service 2", "billing")
  tab.reload()
  expect count_shown(tab) == ["11 machines"] and tab.value("Cores for billing") == "2.5"
}

test "saved text that can't be read gives way to the shop" {
  tab = open_tab("/")
  keep_only_api(tab)
  saved = saved_text(tab)
  save_text(tab, saved.replace("2500", "0"))
  tab.reload()
  expect count_shown(tab) == ["12 machines"]
}

const unreadable = "Your saved cluster couldn't be read, so this is an example."

fn cut_the_save_short(tab: BrowserTab) {
  saved = saved_text(tab)
  save_text(tab, saved.first_bytes(saved.size - 5))
}

fn open_a_damaged_save() -> BrowserTab {
  tab = open_tab("/")
  tab.type("Copies of web", "40")
  expect count_shown(tab) == ["21 machines"]
  cut_the_save_short(tab)
  tab.reload()
  tab
}

test "the page says that the saved cluster couldn't be read, until something is changed" {
  tab = open_a_damaged_save()
  wait(10m)
  expect count_shown(tab) == ["12 machines"] and tab.is_visible(unreadable)
  tab.type("Copies of web", "7")
  expect not tab.is_visible(unreadable)
  tab.reload()
  expect tab.value("Copies of web") == "7" and not tab.is_visible(unreadable)
}

test "the notice can be dismissed, which doesn't make the example someone's own" {
  tab = open_a_damaged_save()
  tab.click("OK")
  lose(tab, "A")
  expect not tab.is_visible(unreadable)
  tab.reload()
  expect tab.is_visible(unreadable)
}

test "the notice goes at a change, even one that can't be saved" {
  tab = open_a_damaged_save()
  tab.set_storage_full(true)
  tab.type("Copies of web", "40")
  expect count_shown(tab) == ["21 machines"] and not tab.is_visible(unreadable)
}

test "neither a first visit nor a sound link has the notice, even for a moment" {
  tab = open_tab("/")
  expect not tab.is_visible(unreadable)
  save_text(tab, "\{")
  expect tab.is_visible(unreadable)
  tab.visit(link_to(Example.caching.inputs()))
  always(() => not tab.is_visible(unreadable), () => tab.reload())

  tab.click("Save it in place of mine")
  expect not tab.is_visible(unreadable)
  tab.reload()
  expect not tab.is_visible(unreadable)
}

type Harm = intact | cut_short | emptied | over_a_limit | from_a_later_page
type Arrival = reload | other_tab | back_from_a_link | damaged_link

test "however someone comes to their own cluster, it's either shown or said to be unreadable" {
  set_time_limit(120s)

  var mine = Example.shop.inputs()
  mine.requirements.services[0].copies = 40
  (sound, harm) = (json.encode(mine), each(Harm.all))
  saved: Text = match harm {
    :intact => sound
    :cut_short => sound.first_bytes(sound.size / 2)
    :emptied => ""
    :over_a_limit => sound.replace(`"copies":40`, `"copies":501`)
    :from_a_later_page => sound.replace(`"stet_version":2`, `"stet_version":99`)
  }

  arrival = each(Arrival.all)
  tab = if arrival == :other_tab { open_tab("/") } else { open_blank_tab() }
  save_text(tab, saved)
  match arrival {
    :reload => tab.visit("/")
    :other_tab => {}
    :back_from_a_link => {
      tab.visit(link_to(Example.caching.inputs()))
      choose(tab, "Zones", "4")
      expect not tab.is_visible(unreadable)
      tab.click("Back to mine")
    }
    :damaged_link => tab.visit("/#cluster=eyJyZXF1")
  }

  // None of these changes the cluster.
  choose(tab, "Zones", "3")
  tab.type("Copies of api", "x")
  lose(tab, "A")

  is_mine = harm == :intact
  expect count_shown(tab) == [if is_mine { "21 machines" } else { "12 machines" }]
  expect tab.is_visible(unreadable) == not is_mine
  expect tab.screen().contains("this is your own cluster") == (is_mine and arrival == :damaged_link)
  expect saved_text(tab) == saved
}
