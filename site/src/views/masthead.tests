import test_tabs { BrowserTab, TabStorageArea, css, open_tab, role }
import ../rules/old_saves { won_game }
import ../rules/volumes { named_volumes }
import ../testing/looking { is_in_view, laptop, open_on, phone }
import ../testing/playing {
  open_numbered, open_saved, open_tale, swap_for, wait_here, what_and_when,
}
import ../testing/save_text { saved_text }

with test_tabs

test "the open tale's title shows before and after a move, and changes with the tale" {
  tab = open_tab("/")
  expect tab.texts(css(".tale-title")) == ["The Road to the Coast"]
  swap_for(tab, :scooter)
  expect tab.texts(css(".tale-title")) == ["The Road to the Coast"]
  open_tale(tab, :numbered(17))
  expect tab.texts(css(".tale-title")) == ["Tale 17"]
}

test "the title is in view at the top of the page, with the notebook open" {
  screen = each(phone, laptop)
  tab = open_numbered(9)
  tab.resize(screen.width, screen.height)
  wait_here(tab, 9)
  tab.click("Notebook")
  expect tab.texts(css(".masthead .tale-title")) == ["Tale 9"]
  expect is_in_view(tab, screen, ".tale-title")
}

test "the longest title takes no more room than the shortest" {
  screen = each(phone, laptop)
  longest = named_volumes.max_by(volume => volume.title().size) else panic("there are eight")
  short = open_on(screen, ">green", volume: :numbered(9)).bounding_box(css(".map"))
  tab = open_on(screen, ">green", volume: longest)
  expect is_in_view(tab, screen, ".tale-title") and tab.bounding_box(css(".map")) == short
}

// It has to be an alert, for a screen reader to say it.
fn says_unreadable(tab: BrowserTab) -> Bool {
  tab.texts(role(:alert)).has("Your saved games couldn't be read.")
}

test "a damaged save is announced until the next move, and kept aside" {
  tab = open_tab("/")
  expect not says_unreadable(tab)
  swap_for(tab, :scooter)
  text = tab.stored(:unsent, "bookmarks") else panic("nothing was saved")
  damaged = text.replace("scooter", "scoter")
  tab.store(:unsent, "bookmarks", damaged, is_heard: false)
  for _ in 0..2 {
    tab.reload()
    expect tab.texts(what_and_when) == ["Day 1, morning", "You have the hoop 1 coin"]
    expect says_unreadable(tab)
  }

  tab.click("Wait here")
  expect not says_unreadable(tab)
  tab.reload()
  expect tab.is_visible("Day 1, noon") and not says_unreadable(tab)
  expect tab.stored(:unsent, "bookmarks.unread") == damaged
}

// The first release saved in :local.
const areas: List<TabStorageArea> = [:unsent, :local]

const short_save =
  `{"open":"coast_road","moves":[["coast_road",[{"swap_for":"scooter"},{"go":"inn"}]]]}`

test "whichever letter of a save is lost, either the game is still there or the page says why not" {
  set_time_limit(480s)
  area = each(areas)
  tab = open_tab("/")
  for at in 0..short_save.size {
    tab.store(area, "bookmarks", "{short_save[..at]}{short_save[at + 1..]}", is_heard: false)
    tab.reload()
    is_kept = tab.texts(what_and_when) == ["Day 1, noon", "You have the scooter 3 coins"]
    expect says_unreadable(tab) == not is_kept
  }
}

test "games whose moves can be read are kept, though the open tale's name can't be found" {
  text = saved_text(:first_frost, volume => won_game(volume)).replace("open", "opne")
  tab = open_saved(text, area: each(areas))
  expect tab.is_visible("Larkrise is yours, on day 4.") and not says_unreadable(tab)
}

test "the words stay until a change is really saved, and the damaged text is never lost" {
  set_time_limit(120s)
  (area, damaged) = (each(areas), each("", "\{nonsense", `{"moves":null}`, `{"mvoes":[]}`))
  (tab, other) = (open_saved(damaged, area: area), open_tab("/"))
  for button in ["Hint", css("#ware-ladder"), "Notebook", "Tales", "Close"] { tab.click(button) }
  expect says_unreadable(tab) and says_unreadable(other)

  tab.set_storage_full(true)
  tab.click("Wait here")
  expect tab.is_visible("Day 1, noon") and says_unreadable(tab)

  tab.set_storage_full(false)
  tab.click("Wait here")
  expect not says_unreadable(tab) and not says_unreadable(other)
  expect tab.stored_keys(area).any(key => tab.stored(area, key) == damaged)

  tab.reload()
  expect tab.is_visible("Day 1, evening") and not says_unreadable(tab)
  tab.set_storage_full(true)
  tab.click("Wait here")
  expect not says_unreadable(tab)
}

test "a damaged save is announced even if the first release's games stand in for it" {
  tab = open_saved(short_save, area: :local)
  expect not says_unreadable(tab)
  tab.store(:unsent, "bookmarks", "\{nonsense", is_heard: false)
  tab.reload()
  expect tab.is_visible("Day 1, noon") and says_unreadable(tab)
}

test "a save in which no tale has been begun isn't damaged" {
  tab = open_tab("/")
  open_tale(tab, :first_frost)
  tab.reload()
  expect tab.texts(css(".prologue h2")) == ["First Frost"] and not says_unreadable(tab)
}

test "the words leave room for the names and the hint" {
  screen = each(phone, laptop)
  tab = open_saved("\{nonsense")
  tab.resize(screen.width, screen.height)
  tab.click("Hint")
  for part in [".unreadable", ".map", ".roll button", ".magpie", ".roads"] {
    expect is_in_view(tab, screen, part)
  }
}
