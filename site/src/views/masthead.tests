import test_tabs { BrowserTab, css, open_tab, role }
import ./playing { swap_for }

with test_tabs

const what_and_when = css(".date, .satchel h2")

// It has to be an alert, for a screen reader to say it.
fn says_unreadable(tab: BrowserTab) -> Bool {
  tab.texts(role(:alert)).has("Your saved games couldn't be read.")
}

test "a damaged save is announced until the next move, and kept aside" {
  tab = open_tab("/")
  expect not says_unreadable(tab)
  swap_for(tab, :scooter)
  text = tab.stored(:unsent, "bookmarks") else panic("nothing was saved")
  damaged = text.replace("scooter", "scoter")
  tab.store(:unsent, "bookmarks", damaged, is_heard: false)
  for _ in 0..2 {
    tab.reload()
    expect tab.texts(what_and_when) == ["Day 1, morning", "You have the hoop 1 coin"]
    expect says_unreadable(tab)
  }

  tab.click("Wait here")
  expect not says_unreadable(tab)
  tab.reload()
  expect tab.is_visible("Day 1, noon") and not says_unreadable(tab)
  expect tab.stored(:unsent, "bookmarks.unread") == damaged
}
