// The moves, and stepping back. The hint is tested in magpie.tests, and refusals in refusal.tests.
import test_tabs { css, open_tab }
import ./testing/looking { laptop, open_on, phone }
import ./testing/playing { swap_for, walk_to, what_and_when }

with test_tabs

test "you set out with the hoop" {
  tab = open_tab("/")
  expect tab.texts(css(".satchel h2")) == ["You have the hoop 1 coin"]
  expect tab.texts(css(".satchel .need")) == ["round", "amusing", "long"]
}

test "each road takes a third of a day" {
  tab = open_tab("/")
  expect tab.texts(css(".almanac p")) == ["Day 1, morning", "13 more days before the snow"]
  expect tab.texts(css(".roads button"))
    == ["Market Cross", "The Chapel", "The Orchard", "The Ferry", "The Inn", "Wait here"]
  tab.click("Walk to The Orchard")
  expect tab.texts(css(".roads button")) == ["The Green", "High Fold", "The Mill", "Wait here"]
  tab.click("Wait here")
  tab.click("Walk to The Mill")
  expect tab.texts(css(".almanac p")) == ["Day 2, morning", "12 more days before the snow"]
}

test "a click on the map takes one road towards that place" {
  tab = open_tab("/")
  tab.click(css("#place-green .nameplate"))
  expect tab.is_visible("Day 1, morning")
  tab.click(css("#place-larkrise .nameplate"))
  expect tab.texts(css(".destination.here")) == ["Market Cross"]
  expect tab.is_visible("Day 1, noon")
}

test "a double click makes one swap, or takes one road" {
  tab = open_tab("/")
  tab.double_click(css("#ware-scooter"))
  expect tab.texts(css(".satchel h2")) == ["You have the scooter 3 coins"]
  expect tab.count(css(".refusal")) == 0
  tab.double_click("Walk to Market Cross")
  expect tab.texts(css(".date, .destination.here")) == ["Day 1, noon", "Market Cross"]
}

test "a double click on a wait or a far place is two moves, also with a hint showing" {
  tab = open_on(each(phone, laptop), "scooter")
  tab.click("Hint")
  tab.double_click(each("Wait here", css("#place-larkrise .nameplate")))
  expect tab.is_visible("Day 1, evening")
  tab.click("Step back")
  expect tab.is_visible("Day 1, noon")
}

test "a step back undoes one swap or one road, and a refusal isn't a step" {
  tab = open_tab("/")
  expect tab.is_disabled("Step back")
  swap_for(tab, :scooter)
  walk_to(tab, :market)
  swap_for(tab, :pony)
  expect tab.count(css(".refusal")) == 1
  tab.click("Step back")
  expect tab.texts(what_and_when) == ["Day 1, morning", "You have the scooter 3 coins"]
  tab.click("Step back")
  expect tab.texts(what_and_when) == ["Day 1, morning", "You have the hoop 1 coin"]
  expect tab.count(css(".refusal, .outcome")) == 0 and tab.is_disabled("Step back")
}
