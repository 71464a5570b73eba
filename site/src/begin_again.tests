// "Begin this tale again" on the shelf, and "Try this tale again" after the snow.
import test_tabs { css, open_tab }
import ./rules/old_saves { lost_game, won_game }
import ./testing/playing {
  open_saved, open_tale, read_shelf, swap_for, trade_up_to_the_boat, wait_here, walk_to,
  what_and_when,
}
import ./testing/save_text { saved_text }

with test_tabs

test "beginning again asks first" {
  tab = open_tab("/")
  tab.click("Ask after the pony")
  trade_up_to_the_boat(tab)
  tab.click("Tales")
  tab.click("Begin this tale again")
  tab.click("Cancel")
  expect tab.texts(what_and_when) == ["Day 1, evening", "You have the rowing boat 6 coins"]
  tab.click("Begin this tale again")
  tab.click("Begin again")
  expect tab.texts(what_and_when) == ["Day 1, morning", "You have the hoop 1 coin"]
  expect tab.count(css("dialog")) == 0
  expect tab.value(css(".enquiry select")) == ""
}

test "trying again asks first, and cancelling leaves the game and its closing page" {
  tab = open_tab("/")
  wait_here(tab, 42)
  tab.click("Follow the cheese")
  tab.type("Time", "9")
  before = tab.screen()
  tab.click("Try this tale again")
  expect tab.is_visible("Begin again?")
  expect tab.is_visible("Your moves in “The Road to the Coast” will be forgotten.")
  if each(true, false) { tab.click("Cancel") } else { tab.press("escape") }
  expect tab.screen() == before and tab.is_focused("Try this tale again")
  tab.reload()
  expect tab.is_visible("The snow has come, and you have only the hoop.")
  tab.click("Step back")
  expect tab.is_visible("Day 14, evening")
}

test "trying again after the snow begins the tale afresh, on a yes" {
  tab = open_tab("/")
  open_tale(tab, :first_frost)
  wait_here(tab, 3)
  open_tale(tab, :coast_road)
  wait_here(tab, 42)
  for button in ["Try this tale again", "Begin again"] { tab.click(button) }
  expect tab.texts(what_and_when) == ["Day 1, morning", "You have the hoop 1 coin"]
  expect read_shelf(tab).tales == ["First Frost At day 2"]
}

test "trying again after the snow forgets only that tale" {
  tab = open_tab("/")
  trade_up_to_the_boat(tab)
  open_tale(tab, :sea_wind)
  wait_here(tab, 42)
  expect read_shelf(tab).tales == ["The Road to the Coast At day 1", "A Wind off the Sea Snowed in"]
  for button in ["Try this tale again", "Begin again"] { tab.click(button) }
  tab.reload()
  expect tab.texts(css(".prologue h2")) == ["A Wind off the Sea"]
  expect read_shelf(tab).tales == ["The Road to the Coast At day 1"]
}

test "beginning a numbered tale again forgets only that one, and not if it has moved on" {
  tab = open_tab("/")
  for number in [9, 16] {
    open_tale(tab, :numbered(number))
    wait_here(tab, 1)
  }

  for button in ["Tales", "Begin this tale again"] { tab.click(button) }
  expect tab.is_visible("Your moves in “Tale 16” will be forgotten.")
  wait_here(open_tab("/"), 1)
  tab.click("Begin again")
  expect tab.is_visible("Day 1, evening")
  expect tab.is_visible("This tale had moved on in another tab, so nothing was changed.")

  for button in ["Tales", "Begin this tale again", "Begin again"] { tab.click(button) }
  expect tab.texts(css(".date, .prologue h2")) == ["Day 1, morning", "Tale 16"]
  open_tale(tab, :numbered(9))
  expect tab.is_visible("Day 1, noon")
}

test "beginning again forgets the tale that was asked about, though another tab has moved on" {
  (one, other) = (open_tab("/"), open_tab("/"))
  open_tale(one, :first_frost)
  wait_here(one, 3)
  open_tale(one, :coast_road)
  trade_up_to_the_boat(one)
  one.click("Tales")
  one.click("Begin this tale again")
  expect one.is_visible("Your moves in “The Road to the Coast” will be forgotten.")
  open_tale(other, :first_frost)
  one.click("Begin again")
  expect read_shelf(other).tales == ["First Frost At day 2"]
}

test "beginning again keeps a game that another tab played on while the question was up" {
  (one, other) = (open_tab("/"), open_tab("/"))
  swap_for(one, :scooter)
  for button in ["Tales", "Begin this tale again"] { one.click(button) }
  walk_to(other, :market)
  one.click("Begin again")
  expect one.texts(what_and_when) == ["Day 1, noon", "You have the scooter 3 coins"]
  expect one.is_visible(css(".out-of-date"))
}

test "trying again keeps a game that another tab stepped back in while the question was up" {
  (one, other) = (open_tab("/"), open_tab("/"))
  wait_here(one, 42)
  one.click("Try this tale again")
  other.click("Step back")
  one.click("Begin again")
  expect one.texts(what_and_when) == ["Day 14, evening", "You have the hoop 1 coin"]
  expect one.is_visible("This tale had moved on in another tab, so nothing was changed.")
}

test "trying again after the snow doesn't forget a win that another tab has had since" {
  tab = open_saved(saved_text(:coast_road, lost_game))
  tab.store(:unsent, "bookmarks", saved_text(:coast_road, it => won_game(it)), is_heard: false)
  for button in ["Try this tale again", "Begin again"] { tab.click(button) }
  expect tab.texts(css("#summary")) == ["Larkrise is yours, on day 4."]
}
