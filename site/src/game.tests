import test_tabs { css, open_blank_tab, open_tab }
import ./views/playing { bring_back_the_hoop, swap_for, trade_up_to_the_boat, walk_to }

with test_tabs

const what_and_when = css(".date, .satchel h2")

test "a tale survives a reload" {
  tab = open_tab("/")
  trade_up_to_the_boat(tab)
  tab.reload()
  expect tab.texts(what_and_when) == ["Day 1, evening", "You have the rowing boat 6 coins"]
}

test "a step back undoes one swap or one road, and a refusal isn't a step" {
  tab = open_tab("/")
  expect tab.is_disabled("Step back")
  swap_for(tab, :scooter)
  walk_to(tab, :market)
  swap_for(tab, :pony)
  expect tab.count(css(".refusal")) == 1
  tab.click("Step back")
  expect tab.texts(what_and_when) == ["Day 1, morning", "You have the scooter 3 coins"]
  tab.click("Step back")
  expect tab.texts(what_and_when) == ["Day 1, morning", "You have the hoop 1 coin"]
  expect tab.count(css(".refusal, .outcome")) == 0 and tab.is_disabled("Step back")
}

test "each tale keeps its own place" {
  tab = open_tab("/")
  bring_back_the_hoop(tab)
  swap_for(tab, :house)
  tab.click("Next tale")
  expect tab.texts(css(".errand .need")) == ["amusing"]
  expect tab.value(css(".enquiry select")) == ""
  for _ in 0..3 { tab.click("Wait here") }
  tab.click("Tales")
  expect tab.texts(css(".volume small"))[..3] == ["Won on day 4", "At day 2", "Not begun"]
  tab.click(css("#volume-coast_road"))
  expect tab.is_visible("Larkrise is yours, on day 4.")
}

test "beginning again asks first" {
  tab = open_tab("/")
  trade_up_to_the_boat(tab)
  tab.click("Tales")
  tab.click("Begin this tale again")
  tab.click("Cancel")
  expect tab.texts(what_and_when) == ["Day 1, evening", "You have the rowing boat 6 coins"]
  tab.click("Begin this tale again")
  tab.click("Begin again")
  expect tab.texts(what_and_when) == ["Day 1, morning", "You have the hoop 1 coin"]
  expect tab.count(css("dialog")) == 0
}

test "two tabs play one tale" {
  (one, other) = (open_tab("/"), open_tab("/"))
  swap_for(other, :ladder)
  expect other.count(css(".refusal")) == 1
  swap_for(one, :scooter)
  expect other.count(css(".refusal")) == 0
  walk_to(other, :market)
  expect one.texts(what_and_when) == ["Day 1, noon", "You have the scooter 3 coins"]
}

test "an edited bookmark can't cheat, and a damaged one starts afresh" {
  cheat = `{"moves":[["coast_road",[{"swap_for":"house"},{"go":"larkrise"},{"swap_for":"sock"}]]]}`
  (text, held) = each((cheat, "odd sock"), ("\{nonsense", "hoop"))
  tab = open_blank_tab()
  tab.store(:local, "bookmarks", text)
  tab.visit("/")
  expect tab.texts(what_and_when) == ["Day 1, morning", "You have the {held} 1 coin"]
}

test "the game can be played when nothing can be saved" {
  tab = open_tab("/")
  tab.set_storage_full(true)
  trade_up_to_the_boat(tab)
  expect tab.texts(what_and_when) == ["Day 1, evening", "You have the rowing boat 6 coins"]
}
