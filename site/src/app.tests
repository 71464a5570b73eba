// What has to hold of the whole page.
import test_tabs { BrowserTab, css, open_tab, role }
import ./rules/old_saves { lost_game, won_game }
import ./rules/volumes { Volume, named_volumes }
import ./testing/games { crowd_in_last_coach, moves_of }
import ./testing/looking { laptop, open_on }
import ./testing/playing {
  ask_after, bring_back_the_hoop, open_saved, stored_bookmarks, swap_for, walk_to, what_and_when,
}
import ./testing/save_text { saved_text_of }

with test_tabs

test "the first few moves go as README.md says" {
  tab = open_tab("/")
  expect tab.texts(css(".tale-title, .destination.here")) == ["The Road to the Coast", "The Green"]
  expect tab.has_text(css("#villager-parson"), "the archangel has no halo")
  swap_for(tab, :scooter)
  expect tab.is_visible("Parson Quill balanced the hoop over the archangel's head.")
  walk_to(tab, :market)
  expect tab.is_visible("Day 1, noon")
  swap_for(tab, :lantern)
  expect tab.is_visible("Wren overtook the ram on the scooter.")
  ask_after(tab, :cow)
  expect tab.is_visible("Marl had the cow at the Forge yesterday noon, says Hetty.")
  tab.click("Hint")
  expect tab.texts(css(".magpie")) == ["The magpie says, “Swap with Tibbs for the cheese.”"]
}

test "nothing that's clicked at random breaks the page" {
  set_time_limit(120s)
  tab = open_tab(each("/", "/?tale=9"))
  tab.run_random_steps(150)
}

test "the journey and the closing page both fit a phone" {
  tab = open_tab(each("/", "/?tale=251"))
  tab.resize(360, 740)
  expect not tab.overflows_horizontally(css("html"))
  tab.click("Notebook")
  expect not tab.overflows_horizontally(css("html"))
  tab.click(role(:tab, "The Green"))
  bring_back_the_hoop(tab)
  swap_for(tab, :house)
  expect tab.is_visible("Next tale") and not tab.overflows_horizontally(css("html"))
}

// Each part that has words to show, which mustn't spill out of it.
const journey_parts =
  ".masthead, .tools button, .errand, .uses, .roll, .villager, .ware, .roads button"

const notebook_parts = ".leaf, .notebook, .notebook :is(td, th), .had, .unmet li"

test "from 320 wide up, nothing in the journey or the notebook spills over or scrolls sideways" {
  set_time_limit(240s)

  // The crowd has the wheelbarrow, which is the longest word, and by the end of the tour you've met
  // everybody.
  (volume, game) = each(
    (Volume.coast_road, Text("")),
    (Volume.last_coach, Text(crowd_in_last_coach)),
    (Volume.coast_road, lost_game(:coast_road).words().list()[..40].join(" ")),
    (Volume.numbered(9), lost_game(:numbered(9)).words().list()[..40].join(" ")),
  )
  tab = open_on(laptop, game, volume: volume)
  ask_after(tab, :barrow)
  for parts in [journey_parts, notebook_parts] {
    if parts == notebook_parts { tab.click("Notebook") }
    for width in [320, 340, 360, 375, 390, 599, 600, 999, 1000] {
      tab.resize(width, 640)
      expect not tab.overflows_horizontally(css("html, {parts}"))
    }
  }
}

test "the game can be played from the keyboard" {
  tab = open_tab("/")
  tab.press_in(css("#ware-scooter"), "enter")
  expect tab.is_focused(css("#ware-hoop"))
  tab.press_in("Walk to Market Cross", "enter")
  expect tab.texts(what_and_when) == ["Day 1, noon", "You have the scooter 3 coins"]
  expect tab.is_focused(css(".roads"))
}

// All that can be pressed is read off the screen, so a button that's added later is among them.
fn buttons(tab: BrowserTab) -> List<Text> {
  labels = tab.screen().split('[').list()[1..].map(rest => Text(rest.cut(']').0))
  labels
    .filter(label => not label.ends_with(", disabled"))
    .map(label => Text((label.strip_suffix(", on") else label).cut(':').0))
}

test "no single press forgets more than one move" {
  set_time_limit(120s)
  (game, is_at_the_shelf) = each(
    (Text("scooter >market lantern"), false),
    (Text("scooter >market lantern"), true),
    (Text(won_game(:coast_road)), false),
    (lost_game(:coast_road), false),
  )

  // Tale 251 opens as the first tale does, so the same games suit it.
  volumes = named_volumes + [:numbered(251)]
  text = saved_text_of(volumes, each(Volume.coast_road, Volume.numbered(251)), _ => game)
  tab = open_saved(text)
  tab.store(:unsent, "bookmarks.unread", saved_text_of(volumes, :coast_road, _ => ">green"))
  if is_at_the_shelf { tab.click("Tales") }
  expect buttons(tab).has("Bring back earlier games") == is_at_the_shelf
  expect buttons(tab).size >= 10
  for button in buttons(tab) {
    // A tab has the same name as its panel.
    tab.click(if tab.count(role(:tab, button)) == 1 { role(:tab, button) } else { button })
    kept = stored_bookmarks(tab)
    expect volumes.sum(it => kept.moves_in(it).size) >= 9 * moves_of(game).size - 1
    tab.store(:unsent, "bookmarks", text, is_heard: false)
    tab.reload()
    if is_at_the_shelf { tab.click("Tales") }
  }
}
