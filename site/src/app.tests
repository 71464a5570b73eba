import test_tabs { css, open_tab, role }
import ./testing/looking { laptop, open_on, phone }
import ./testing/playing { bring_back_the_hoop, open_numbered, swap_for, what_and_when }

with test_tabs

test "each road takes a third of a day" {
  tab = open_tab("/")
  expect tab.texts(css(".almanac p")) == ["Day 1, morning", "13 more days before the snow"]
  expect tab.texts(css(".roads button"))
    == ["Market Cross", "The Chapel", "The Orchard", "The Ferry", "The Inn", "Wait here"]
  tab.click("Walk to The Orchard")
  expect tab.texts(css(".roads button")) == ["The Green", "High Fold", "The Mill", "Wait here"]
  tab.click("Wait here")
  tab.click("Walk to The Mill")
  expect tab.texts(css(".almanac p")) == ["Day 2, morning", "12 more days before the snow"]
}

test "a click on the map takes one road towards that place" {
  tab = open_tab("/")
  tab.click(css("#place-green .nameplate"))
  expect tab.is_visible("Day 1, morning")
  tab.click(css("#place-larkrise .nameplate"))
  expect tab.texts(css(".destination.here")) == ["Market Cross"]
  expect tab.is_visible("Day 1, noon")
}

test "you set out with the hoop" {
  tab = open_tab("/")
  expect tab.texts(css(".satchel h2")) == ["You have the hoop 1 coin"]
  expect tab.texts(css(".satchel .need")) == ["round", "amusing", "long"]
}

test "the prologue shows until the first move, and the rules are always at hand" {
  tab = open_tab("/")
  expect tab.texts(css(".prologue h2")) == ["The Road to the Coast"]
  tab.click("Wait here")
  expect tab.count(css(".prologue")) == 0
  tab.click("Rules")
  expect tab.is_visible("Directions go stale")
  tab.press("escape")
  expect not tab.is_visible("Directions go stale")
}

test "the opening words send you off if nobody here would swap, and the rules explain passing" {
  (number, is_anybody_willing) = each((251, true), (17, false))
  tab = open_numbered(number)
  expect tab.texts(css(".prologue h2")) == ["Tale {number}"]
  expect (tab.count(css(".willing")) > 0) == is_anybody_willing
  expect tab.has_text(css(".prologue"), "Swap your hoop with somebody") == is_anybody_willing
  expect tab.has_text(css(".prologue"), "Nobody here will swap yet") == not is_anybody_willing
  tab.click("Rules")
  expect tab.is_visible("In numbered tales, troubles pass")
}

test "nothing that's clicked at random breaks the page" {
  set_time_limit(120s)
  tab = open_tab(each("/", "/?tale=9"))
  tab.run_random_steps(150)
}

test "the journey and the closing page both fit a phone" {
  tab = open_tab(each("/", "/?tale=251"))
  tab.resize(360, 740)
  expect not tab.overflows_horizontally(css("html"))
  tab.click("Notebook")
  expect not tab.overflows_horizontally(css("html"))
  tab.click(role(:tab, "The Green"))
  bring_back_the_hoop(tab)
  swap_for(tab, :house)
  expect tab.is_visible("Next tale") and not tab.overflows_horizontally(css("html"))
}

test "a double click makes one swap, or takes one road" {
  tab = open_tab("/")
  tab.double_click(css("#ware-scooter"))
  expect tab.texts(css(".satchel h2")) == ["You have the scooter 3 coins"]
  expect tab.count(css(".refusal")) == 0
  tab.double_click("Walk to Market Cross")
  expect tab.texts(css(".date, .destination.here")) == ["Day 1, noon", "Market Cross"]
}

test "a double click on a wait or a far place is two moves, also with a hint showing" {
  tab = open_on(each(phone, laptop), "scooter")
  tab.click("Hint")
  tab.double_click(each("Wait here", css("#place-larkrise .nameplate")))
  expect tab.is_visible("Day 1, evening")
  tab.click("Step back")
  expect tab.is_visible("Day 1, noon")
}

test "the game can be played from the keyboard" {
  tab = open_tab("/")
  tab.press_in(css("#ware-scooter"), "enter")
  expect tab.is_focused(css("#ware-hoop"))
  tab.press_in("Walk to Market Cross", "enter")
  expect tab.texts(what_and_when) == ["Day 1, noon", "You have the scooter 3 coins"]
  expect tab.is_focused(css(".roads"))
}
