import test_tabs { css, open_tab, role }
import ../testing/looking { encloses, laptop, phone }
import ../testing/playing {
  bring_back_the_hoop, open_saved, open_tale, read_shelf, swap_for, wait_here,
}
import ../testing/save_text { saved_text_of }

with test_tabs

const refusal = "There is no such tale. They run from 1 to 999."

test "Tale 251 is won as The Road to the Coast is, and keeps a place of its own" {
  tab = open_tab("/")
  open_tale(tab, :numbered(251))
  bring_back_the_hoop(tab)
  swap_for(tab, :house)
  expect tab.texts(css("#summary")) == ["Larkrise is yours, on day 4."]
  tab.reload()
  expect read_shelf(tab).tales == ["Tale 251 Won on day 4"]
  tab.click("Next tale")
  expect tab.texts(css(".prologue h2")) == ["Tale 252"]
}

test "the shelf refuses any tale number but 1 to 999, and nothing changes" {
  tab = open_tab("/")
  tab.click("Tales")
  is_by_key = each(false, true)
  for text in ["0", "1000", "-3", "1.5", "abc", "", " 017 "] {
    expect tab.stored_keys(:unsent).is_empty()
    tab.type("Tale number", text)
    expect not tab.is_visible(refusal)
    if is_by_key { tab.press_in("Tale number", "enter") } else { tab.click("Open") }
    expect tab.texts(role(:alert)).has(refusal) == (text != " 017 ")
  }

  expect tab.texts(css(".prologue h2")) == ["Tale 17"] and tab.count(css("dialog")) == 0
}

test "a new tale is the lowest with no moves, and those that have moves or are open are listed" {
  tab = open_tab("/")
  expect read_shelf(tab).tales.is_empty()
  open_tale(tab, :numbered(17))
  for title in ["Tale 1", "Tale 2"] {
    wait_here(tab, 1)
    for button in ["Tales", "A new tale"] { tab.click(button) }
    expect tab.texts(css(".prologue h2")) == [title]
  }

  expect read_shelf(tab).tales == ["Tale 1 At day 1", "Tale 2 Not begun", "Tale 17 At day 1"]
  open_tale(tab, :first_frost)
  expect read_shelf(tab).tales == ["Tale 1 At day 1", "Tale 17 At day 1"]

  // A tale whose last move is taken back is new again.
  for button in ["Tales", css("#volume-1"), "Step back", "Tales", css("#volume-17")] {
    tab.click(button)
  }

  expect read_shelf(tab).tales == ["Tale 17 At day 1"]
  for button in ["Tales", "A new tale"] { tab.click(button) }
  expect tab.texts(css(".prologue h2")) == ["Tale 1"]
}

test "there's no new tale once all 999 have moves" {
  set_time_limit(120s)
  volumes = List.filled_by(998, i => Volume.numbered(i + 1))
  tab = open_saved(saved_text_of(volumes, :coast_road, _ => ">green"))
  for button in ["Tales", "A new tale"] { tab.click(button) }
  expect tab.texts(css(".prologue h2")) == ["Tale 999"]
  wait_here(tab, 1)
  tab.click("Tales")
  expect tab.is_disabled("A new tale") and tab.count(css(".volume")) == 1007
}

test "a long shelf opens with its field and buttons in view, and the rules open at their top" {
  screen = each(phone, laptop)
  volumes = List.filled_by(30, i => Volume.numbered(i + 1))
  tab = open_saved(saved_text_of(volumes, :numbered(30), _ => ">green"))
  tab.resize(screen.width, screen.height)
  tab.click("Tales")
  expect tab.is_focused(css("#volume-coast_road"))
  for button in ["Open", "Copy link"] { tab.click(button) }
  controls = tab.bounding_boxes(css(".by-number > *, .shelf footer button"))
  expect controls.size == 7 and controls.all(box => encloses(tab.bounding_box(css(".shelf")), box))
  for button in ["Close", "Rules"] { tab.click(button) }
  expect encloses(tab.bounding_box(css(".how-to-play")), tab.bounding_box(css(".how-to-play h2")))
}
