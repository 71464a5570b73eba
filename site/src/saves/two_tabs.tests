// Tabs that share the saved games. One that "slept" hasn't heard of the other's changes. A question
// that's up meanwhile is tested in begin_again.tests and put_aside.tests.
import test_tabs { css, open_tab }
import ../rules/old_saves { lost_game, won_game }
import ../testing/playing { open_saved, swap_for, wait_here, walk_to, what_and_when }
import ../testing/save_text { saved_text }

with test_tabs

test "two tabs play one tale" {
  (one, other) = (open_tab("/"), open_tab("/"))
  swap_for(other, :ladder)
  expect other.count(css(".refusal")) == 1
  swap_for(one, :scooter)
  expect other.count(css(".refusal")) == 0
  walk_to(other, :market)
  expect one.texts(what_and_when) == ["Day 1, noon", "You have the scooter 3 coins"]
}

fn waits(count: Size) -> Text { List.filled(count, `{"go":"green"}`).join(",") }

test "a tab that slept through a change of tale moves only in the tale that it shows" {
  (button, moves) = each(("Step back", `{"go":"green"}`), ("Wait here", waits(3)))
  tab = open_tab("/")
  wait_here(tab, 2)
  elsewhere = `["first_frost",[` + waits(5) + "]]"
  tab.store(
    :unsent,
    "bookmarks",
    `{"open":"first_frost","moves":[["coast_road",[` + waits(2) + "]],{elsewhere}]}",
    is_heard: false,
  )
  tab.click(button)
  expect tab.stored(:unsent, "bookmarks")
    == `{"open":"coast_road","moves":[["coast_road",[` + moves + "]],{elsewhere}]}"
}

// Games of the first tale, of which any may be ahead of another, behind it or on a different path.
const rival_games: List<Text> = [
  "", "scooter", "bucket", "scooter >market", Text(won_game(:coast_road)), lost_game(:coast_road),
]

// The presses that make each kind of change to a saved game.
const changes: List<List<Text>> = [
  ["Wait here"],
  [css(".within-reach:is(#ware-scooter, #ware-lantern)")],
  [css("#place-chapel .nameplate")],
  ["Step back"],
  ["Try this tale again", "Begin again"],
  ["Tales", "Begin this tale again", "Begin again"],
]

test "whatever is pressed in a tab that's out of date, the saved game is kept and shown" {
  set_time_limit(120s)
  (stale, actual, presses) = (each(rival_games), each(rival_games), each(changes))
  if stale == actual { return }
  tab = open_saved(saved_text(:coast_road, _ => stale))
  newer = saved_text(:coast_road, _ => actual)
  tab.store(:unsent, "bookmarks", newer, is_heard: false)
  for control in presses {
    if not tab.is_visible(control) or tab.is_disabled(control) { return }
    tab.click(control)
  }

  expect tab.stored(:unsent, "bookmarks") == newer
  standing = css("#summary, .almanac .date, .satchel h2")
  expect tab.texts(standing) == open_tab("/").texts(standing)
}

test "a tab that hears of another game shows just what a new tab would" {
  set_time_limit(120s)
  (before, after) = (each(rival_games), each(rival_games))
  tab = open_saved(saved_text(:coast_road, _ => before))
  tab.store(:unsent, "bookmarks", saved_text(:coast_road, _ => after))
  expect tab.screen() == open_tab("/").screen()
}

test "a tab that was out of date says so until its next move, which is made" {
  tab = open_tab("/")
  tab.click("Wait here")
  tab.store(:unsent, "bookmarks", saved_text(:coast_road, _ => "scooter >market"), is_heard: false)
  button = each("Wait here", "Step back")
  tab.click(button)
  expect tab.texts(css(".out-of-date"))
    == ["This tale had moved on in another tab, so nothing was changed."]
  tab.click(button)
  expect tab.count(css(".out-of-date")) == 0
  expect tab.is_visible(if button == "Step back" { "Day 1, morning" } else { "Day 1, evening" })
}
