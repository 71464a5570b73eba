import test_tabs { BrowserTab, css, open_tab, role }
import ./rules/old_saves { lost_game, won_game }
import ./rules/volumes { named_volumes }
import ./testing/games { moves_of }
import ./testing/playing {
  open_saved, open_tale, read_shelf, stored_bookmarks, swap_for, trade_up_to_the_boat, wait_here,
  walk_to, what_and_when,
}
import ./testing/save_text { saved_text, saved_text_of }

with test_tabs

test "a step back undoes one swap or one road, and a refusal isn't a step" {
  tab = open_tab("/")
  expect tab.is_disabled("Step back")
  swap_for(tab, :scooter)
  walk_to(tab, :market)
  swap_for(tab, :pony)
  expect tab.count(css(".refusal")) == 1
  tab.click("Step back")
  expect tab.texts(what_and_when) == ["Day 1, morning", "You have the scooter 3 coins"]
  tab.click("Step back")
  expect tab.texts(what_and_when) == ["Day 1, morning", "You have the hoop 1 coin"]
  expect tab.count(css(".refusal, .outcome")) == 0 and tab.is_disabled("Step back")
}

test "beginning again asks first" {
  tab = open_tab("/")
  tab.click("Ask after the pony")
  trade_up_to_the_boat(tab)
  tab.click("Tales")
  tab.click("Begin this tale again")
  tab.click("Cancel")
  expect tab.texts(what_and_when) == ["Day 1, evening", "You have the rowing boat 6 coins"]
  tab.click("Begin this tale again")
  tab.click("Begin again")
  expect tab.texts(what_and_when) == ["Day 1, morning", "You have the hoop 1 coin"]
  expect tab.count(css("dialog")) == 0
  expect tab.value(css(".enquiry select")) == ""
}

test "two tabs play one tale" {
  (one, other) = (open_tab("/"), open_tab("/"))
  swap_for(other, :ladder)
  expect other.count(css(".refusal")) == 1
  swap_for(one, :scooter)
  expect other.count(css(".refusal")) == 0
  walk_to(other, :market)
  expect one.texts(what_and_when) == ["Day 1, noon", "You have the scooter 3 coins"]
}

test "beginning again forgets the tale that was asked about, though another tab has moved on" {
  (one, other) = (open_tab("/"), open_tab("/"))
  open_tale(one, :first_frost)
  wait_here(one, 3)
  open_tale(one, :coast_road)
  trade_up_to_the_boat(one)
  one.click("Tales")
  one.click("Begin this tale again")
  expect one.is_visible("Your moves in “The Road to the Coast” will be forgotten.")
  open_tale(other, :first_frost)
  one.click("Begin again")
  expect read_shelf(other).tales == ["First Frost At day 2"]
}

test "a tab that slept through a change of tale moves only in the tale that it shows" {
  (button, moves) = each(("Step back", `{"go":"green"}`), ("Wait here", waits(3)))
  tab = open_tab("/")
  wait_here(tab, 2)
  elsewhere = `["first_frost",[` + waits(5) + "]]"
  tab.store(
    :unsent,
    "bookmarks",
    `{"open":"first_frost","moves":[["coast_road",[` + waits(2) + "]],{elsewhere}]}",
    is_heard: false,
  )
  tab.click(button)
  expect tab.stored(:unsent, "bookmarks")
    == `{"open":"coast_road","moves":[["coast_road",[` + moves + "]],{elsewhere}]}"
}

test "trying again after the snow doesn't forget a win that another tab has had since" {
  tab = open_saved(saved_text(:coast_road, lost_game))
  tab.store(:unsent, "bookmarks", saved_text(:coast_road, it => won_game(it)), is_heard: false)
  for button in ["Try this tale again", "Begin again"] { tab.click(button) }
  expect tab.texts(css("#summary")) == ["Larkrise is yours, on day 4."]
}

// Games of the first tale, of which any may be ahead of another, behind it or on a different path.
const rival_games: List<Text> = [
  "", "scooter", "bucket", "scooter >market", Text(won_game(:coast_road)), lost_game(:coast_road),
]

// The presses that make each kind of change to a saved game.
const changes: List<List<Text>> = [
  ["Wait here"],
  [css(".within-reach:is(#ware-scooter, #ware-lantern)")],
  [css("#place-chapel .nameplate")],
  ["Step back"],
  ["Try this tale again", "Begin again"],
  ["Tales", "Begin this tale again", "Begin again"],
]

test "whatever is pressed in a tab that's out of date, the saved game is kept and shown" {
  set_time_limit(120s)
  (stale, actual, presses) = (each(rival_games), each(rival_games), each(changes))
  if stale == actual { return }
  tab = open_saved(saved_text(:coast_road, _ => stale))
  newer = saved_text(:coast_road, _ => actual)
  tab.store(:unsent, "bookmarks", newer, is_heard: false)
  for control in presses {
    if not tab.is_visible(control) or tab.is_disabled(control) { return }
    tab.click(control)
  }

  expect tab.stored(:unsent, "bookmarks") == newer
  standing = css("#summary, .almanac .date, .satchel h2")
  expect tab.texts(standing) == open_tab("/").texts(standing)
}

test "a tab that hears of another game shows just what a new tab would" {
  set_time_limit(120s)
  (before, after) = (each(rival_games), each(rival_games))
  tab = open_saved(saved_text(:coast_road, _ => before))
  tab.store(:unsent, "bookmarks", saved_text(:coast_road, _ => after))
  expect tab.screen() == open_tab("/").screen()
}

test "a tab that was out of date says so until its next move, which is made" {
  tab = open_tab("/")
  tab.click("Wait here")
  tab.store(:unsent, "bookmarks", saved_text(:coast_road, _ => "scooter >market"), is_heard: false)
  button = each("Wait here", "Step back")
  tab.click(button)
  expect tab.texts(css(".out-of-date"))
    == ["This tale had moved on in another tab, so nothing was changed."]
  tab.click(button)
  expect tab.count(css(".out-of-date")) == 0
  expect tab.is_visible(if button == "Step back" { "Day 1, morning" } else { "Day 1, evening" })
}

test "beginning again keeps a game that another tab played on while the question was up" {
  (one, other) = (open_tab("/"), open_tab("/"))
  swap_for(one, :scooter)
  for button in ["Tales", "Begin this tale again"] { one.click(button) }
  walk_to(other, :market)
  one.click("Begin again")
  expect one.texts(what_and_when) == ["Day 1, noon", "You have the scooter 3 coins"]
  expect one.is_visible(css(".out-of-date"))
}

test "trying again asks first, and cancelling leaves the game and its closing page" {
  tab = open_tab("/")
  wait_here(tab, 42)
  tab.click("Follow the cheese")
  tab.type("Time", "9")
  before = tab.screen()
  tab.click("Try this tale again")
  expect tab.is_visible("Begin again?")
  expect tab.is_visible("Your moves in “The Road to the Coast” will be forgotten.")
  if each(true, false) { tab.click("Cancel") } else { tab.press("escape") }
  expect tab.screen() == before and tab.is_focused("Try this tale again")
  tab.reload()
  expect tab.is_visible("The snow has come, and you have only the hoop.")
  tab.click("Step back")
  expect tab.is_visible("Day 14, evening")
}

test "trying again begins the tale afresh once that's accepted" {
  tab = open_tab("/")
  open_tale(tab, :first_frost)
  wait_here(tab, 3)
  open_tale(tab, :coast_road)
  wait_here(tab, 42)
  for button in ["Try this tale again", "Begin again"] { tab.click(button) }
  expect tab.texts(what_and_when) == ["Day 1, morning", "You have the hoop 1 coin"]
  expect read_shelf(tab).tales == ["First Frost At day 2"]
}

test "trying again keeps a game that another tab stepped back in while the question was up" {
  (one, other) = (open_tab("/"), open_tab("/"))
  wait_here(one, 42)
  one.click("Try this tale again")
  other.click("Step back")
  one.click("Begin again")
  expect one.texts(what_and_when) == ["Day 14, evening", "You have the hoop 1 coin"]
  expect one.is_visible("This tale had moved on in another tab, so nothing was changed.")
}

test "trying again after the snow forgets only that tale" {
  tab = open_tab("/")
  trade_up_to_the_boat(tab)
  open_tale(tab, :sea_wind)
  wait_here(tab, 42)
  expect read_shelf(tab).tales == ["The Road to the Coast At day 1", "A Wind off the Sea Snowed in"]
  for button in ["Try this tale again", "Begin again"] { tab.click(button) }
  tab.reload()
  expect tab.texts(css(".prologue h2")) == ["A Wind off the Sea"]
  expect read_shelf(tab).tales == ["The Road to the Coast At day 1"]
}

// All that can be pressed is read off the screen, so a button that's added later is among them.
fn buttons(tab: BrowserTab) -> List<Text> {
  labels = tab.screen().split('[').list()[1..].map(rest => Text(rest.cut(']').0))
  labels
    .filter(label => not label.ends_with(", disabled"))
    .map(label => Text((label.strip_suffix(", on") else label).cut(':').0))
}

test "no single press forgets more than one move" {
  set_time_limit(120s)
  (game, is_at_the_shelf) = each(
    (Text("scooter >market lantern"), false),
    (Text("scooter >market lantern"), true),
    (Text(won_game(:coast_road)), false),
    (lost_game(:coast_road), false),
  )

  // Tale 251 opens as the first tale does, so the same games suit it.
  volumes = named_volumes + [:numbered(251)]
  text = saved_text_of(volumes, each(Volume.coast_road, Volume.numbered(251)), _ => game)
  tab = open_saved(text)
  tab.store(:unsent, "bookmarks.unread", saved_text_of(volumes, :coast_road, _ => ">green"))
  if is_at_the_shelf { tab.click("Tales") }
  expect buttons(tab).has("Bring back earlier games") == is_at_the_shelf
  expect buttons(tab).size >= 10
  for button in buttons(tab) {
    // A tab has the same name as its panel.
    tab.click(if tab.count(role(:tab, button)) == 1 { role(:tab, button) } else { button })
    kept = stored_bookmarks(tab)
    expect volumes.sum(it => kept.moves_in(it).size) >= 9 * moves_of(game).size - 1
    tab.store(:unsent, "bookmarks", text, is_heard: false)
    tab.reload()
    if is_at_the_shelf { tab.click("Tales") }
  }
}

test "the next tale leads from Tale 999 through the eight, and then to Tale 1" {
  tab = open_saved(saved_text(:numbered(999), volume => won_game(volume)))
  for volume in named_volumes {
    tab.click("Next tale")
    expect tab.texts(css(".tale-title")) == [volume.title()]
  }

  tab.click("Next tale")
  expect tab.texts(css(".prologue h2")) == ["Tale 1"]
}

fn waits(count: Size) -> Text { List.filled(count, `{"go":"green"}`).join(",") }
