// What the browser keeps. Damaged saves are in damage.tests, and sharing is in two_tabs.tests.
import test_tabs { css, open_blank_tab, open_tab }
import ../rules/old_saves { won_game }
import ../testing/playing {
  bring_back_the_hoop, open_tale, read_shelf, swap_for, trade_up_to_the_boat, wait_here,
  what_and_when,
}
import ../testing/save_text { saved_text }

with test_tabs

test "a tale survives a reload" {
  tab = open_tab("/")
  trade_up_to_the_boat(tab)
  tab.reload()
  expect tab.texts(what_and_when) == ["Day 1, evening", "You have the rowing boat 6 coins"]
}

// A browser writes :local to the disk up to a minute late. Only :unsent outlasts being killed.
test "a tale survives a browser that's killed before it has written anything out" {
  tab = open_tab("/")
  trade_up_to_the_boat(tab)
  tab.store(:local, "bookmarks", none, is_heard: false)
  tab.reload()
  expect tab.texts(what_and_when) == ["Day 1, evening", "You have the rowing boat 6 coins"]
}

test "each tale keeps its own place" {
  tab = open_tab("/")
  bring_back_the_hoop(tab)
  swap_for(tab, :house)
  tab.click("Next tale")
  expect tab.texts(css(".errand .need")) == ["amusing"]
  expect tab.value(css(".enquiry select")) == ""
  wait_here(tab, 3)
  expect read_shelf(tab).tales
    == ["The Road to the Coast Won on day 4", "Six Grandchildren At day 2"]
  open_tale(tab, :coast_road)
  expect tab.is_visible("Larkrise is yours, on day 4.")
}

test "the game can be played when nothing can be saved" {
  tab = open_tab("/")
  tab.set_storage_full(true)
  trade_up_to_the_boat(tab)
  expect tab.texts(what_and_when) == ["Day 1, evening", "You have the rowing boat 6 coins"]
}

const all_eight_won: List<Text> = [
  "The Road to the Coast Won on day 4",
  "Six Grandchildren Won on day 3",
  "The Farewell Supper Won on day 3",
  "A Wind off the Sea Won on day 3",
  "The Last Coach Has Gone Won on day 4",
  "Never Go Empty-Handed Won on day 4",
  "The Bare Larder Won on day 3",
  "First Frost Won on day 5",
]

test "games that were saved by the first release are still won, in the same tales" {
  tab = open_blank_tab()
  tab.store(:local, "bookmarks", saved_text(:empty_handed, volume => won_game(volume)))
  tab.visit("/")
  expect tab.texts(css(".tale-title")) == ["Never Go Empty-Handed"]
  expect read_shelf(tab).tales == all_eight_won
}

test "a change to one of the first release's games keeps them all, and lasts" {
  (presses, first): (List<Text>, List<Text>) = each(
    (["Step back"], ["The Road to the Coast At day 4"]),
    (["Tales", "Begin this tale again", "Begin again"], []),
  )
  tab = open_blank_tab()
  tab.store(:local, "bookmarks", saved_text(:coast_road, volume => won_game(volume)))
  tab.visit("/")
  for button in presses { tab.click(button) }
  tab.reload()
  expect read_shelf(tab).tales == first + all_eight_won[1..]
}
