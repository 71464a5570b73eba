// Saves that are damaged or edited, and when the page says that it couldn't read them.
import test_tabs { BrowserTab, TabStorageArea, css, open_tab, role, wait }
import ../rules/old_saves { won_game }
import ../testing/looking { is_in_view, laptop, phone }
import ../testing/playing { open_saved, open_tale, swap_for, wait_here, what_and_when }
import ../testing/save_text { saved_text }

with test_tabs

const alert = "Your saved games couldn't be read."

// It has to be an alert, for a screen reader to say it.
fn says_unreadable(tab: BrowserTab) -> Bool { tab.texts(role(:alert)).has(alert) }

test "a damaged save is announced until the next move, and kept aside" {
  tab = open_tab("/")
  expect not says_unreadable(tab)
  swap_for(tab, :scooter)
  text = tab.stored(:unsent, "bookmarks") else panic("nothing was saved")
  damaged = text.replace("scooter", "scoter")
  tab.store(:unsent, "bookmarks", damaged, is_heard: false)
  for _ in 0..2 {
    tab.reload()
    expect tab.texts(what_and_when) == ["Day 1, morning", "You have the hoop 1 coin"]
    expect says_unreadable(tab)
  }

  tab.click("Wait here")
  expect not says_unreadable(tab)
  tab.reload()
  expect tab.is_visible("Day 1, noon") and not says_unreadable(tab)
  expect tab.stored(:unsent, "bookmarks.unread") == damaged
}

// The first release saved in :local.
const areas: List<TabStorageArea> = [:unsent, :local]

const short_save =
  `{"open":"coast_road","moves":[["coast_road",[{"swap_for":"scooter"},{"go":"inn"}]]]}`

test "whichever letter of a save is lost, either the game is still there or the page says why not" {
  set_time_limit(480s)
  area = each(areas)
  tab = open_tab("/")
  for at in 0..short_save.size {
    tab.store(area, "bookmarks", "{short_save[..at]}{short_save[at + 1..]}", is_heard: false)
    tab.reload()
    is_kept = tab.texts(what_and_when) == ["Day 1, noon", "You have the scooter 3 coins"]
    expect says_unreadable(tab) == not is_kept
  }
}

test "games whose moves can be read are kept, though the open tale's name can't be found" {
  text = saved_text(:first_frost, volume => won_game(volume)).replace("open", "opne")
  tab = open_saved(text, area: each(areas))
  expect tab.is_visible("Larkrise is yours, on day 4.") and not says_unreadable(tab)
}

test "the damage alert stays until a change is really saved, and the damaged text is never lost" {
  set_time_limit(120s)
  (area, damaged) = (each(areas), each("", "\{nonsense", `{"moves":null}`, `{"mvoes":[]}`))
  (tab, other) = (open_saved(damaged, area: area), open_tab("/"))
  for button in ["Hint", css("#ware-ladder"), "Notebook", "Tales", "Close"] { tab.click(button) }
  expect says_unreadable(tab) and says_unreadable(other)

  tab.set_storage_full(true)
  tab.click("Wait here")
  expect tab.is_visible("Day 1, noon") and says_unreadable(tab)

  tab.set_storage_full(false)
  tab.click("Wait here")
  expect not says_unreadable(tab) and not says_unreadable(other)
  expect tab.stored_keys(area).any(key => tab.stored(area, key) == damaged)

  tab.reload()
  expect tab.is_visible("Day 1, evening") and not says_unreadable(tab)
  tab.set_storage_full(true)
  tab.click("Wait here")
  expect not says_unreadable(tab)
}

test "a damaged save is announced even if the first release's games stand in for it" {
  tab = open_saved(short_save, area: :local)
  expect not says_unreadable(tab)
  tab.store(:unsent, "bookmarks", "\{nonsense", is_heard: false)
  tab.reload()
  expect tab.is_visible("Day 1, noon") and says_unreadable(tab)
}

test "a save in which no tale has been begun isn't damaged" {
  tab = open_tab("/")
  open_tale(tab, :first_frost)
  tab.reload()
  expect tab.texts(css(".prologue h2")) == ["First Frost"] and not says_unreadable(tab)
}

test "the damage alert leaves room for the names and the hint" {
  screen = each(phone, laptop)
  tab = open_saved("\{nonsense")
  tab.resize(screen.width, screen.height)
  tab.click("Hint")
  for part in [".unreadable", ".map", ".roll button", ".magpie", ".roads"] {
    expect is_in_view(tab, screen, part)
  }
}

test "an edited bookmark can't cheat, and a damaged one starts afresh" {
  cheat = `{"moves":[["coast_road",[{"swap_for":"house"},{"go":"larkrise"},{"swap_for":"sock"}]]]}`
  (text, held) = each((cheat, "odd sock"), ("\{nonsense", "hoop"))
  tab = open_saved(text)
  expect tab.texts(what_and_when) == ["Day 1, morning", "You have the {held} 1 coin"]
}

test "a link doesn't hide a damaged save, which is announced until the next move is saved" {
  area = each(areas)
  (number, title) = each((17, "Tale 17"), (1000, "The Road to the Coast"))
  tab = open_tab("/")
  tab.store(area, "bookmarks", "\{nonsense", is_heard: false)
  tab.visit("/?tale={number}")
  wait(10s)
  expect tab.texts(css(".prologue h2")) == [title] and says_unreadable(tab)

  tab.set_storage_full(true)
  wait_here(tab, 1)
  expect tab.is_visible(alert)
  tab.set_storage_full(false)
  wait_here(tab, 1)
  expect not tab.is_visible(alert)
  expect tab.stored_keys(area).any(key => tab.stored(area, key) == "\{nonsense")
}

test "the damage alert that outlasted a link goes when another tab moves" {
  tab = open_saved("\{nonsense")
  tab.visit("/?tale=17")
  other = open_tab("/")
  expect tab.is_visible(alert)
  wait_here(other, 1)
  expect tab.is_visible("Day 1, noon") and not tab.is_visible(alert)
}
