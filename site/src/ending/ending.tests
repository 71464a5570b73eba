import test_tabs { BrowserTab, css, open_tab, wait }
import ../art/atlas { point_of }
import ../rules/old_saves { lost_game, won_game }
import ../rules/people { Person }
import ../rules/places { Place }
import ../rules/scene { Scene }
import ../rules/volumes { Volume, named_volumes }
import ../testing/games { replayed }
import ../testing/playing { bring_back_the_hoop, open_saved, swap_for, wait_here }
import ../testing/save_text { saved_text }
import ./loom { lane_y }

with test_tabs

fn win() -> BrowserTab {
  tab = open_tab("/")
  bring_back_the_hoop(tab)
  swap_for(tab, :house)
  tab
}

fn hoop_thread(tab: BrowserTab) -> List<Text> { thread(tab, :hoop) }

// Where a thing's thread starts, and then where each of its curves ends.
fn thread(tab: BrowserTab, thing: Thing) -> List<Text> {
  path = tab.attribute(css("#thread-{thing.name}"), "d") else panic("there's no thread")
  path.replace("M", "").split('C').list().map(curve => {
    [.., x, y] = curve.words().list() else panic("a curve ends at a point")
    "{x} {y}"
  })
}

test "the summary counts your swaps and the villagers'" {
  tab = win()
  expect tab.texts(css(".summary h2, .tally")) == [
    "Larkrise is yours, on day 4.",
    "You made 10 swaps, and the villagers made 11 behind your back.",
  ]
  expect tab.texts(css(".ladder li")).join(", ")
    == "hoop, scooter, lantern, cheese, rowing boat, gold watch, tall clock, bicycle, rope, hoop, house"
}

test "the summary of a lost game says what you're left with, and counts a single swap" {
  tab = open_tab("/")
  swap_for(tab, :scooter)
  wait_here(tab, 42)
  expect tab.texts(css(".summary h2, .tally")) == [
    "The snow has come, and you have only the scooter.",
    "You made 1 swap, and the villagers made 23 behind your back.",
  ]
}

test "the hoop is followed through every hand, and down every road" {
  tab = win()
  expect tab.texts(css(".itinerary li")) == [
    "Day 1, morning, on the Green You gave it to Parson Quill for the scooter. Parson Quill balanced the hoop over the archangel's head.",
    "Day 1, noon, in the Orchard Parson Quill gave it to Odo for the anvil. Odo stopped the barrel with the hoop, to the fury of the wasps.",
    "Day 1, evening, on the Green Odo gave it to Hetty for the pumpkin. Hetty drew round the hoop, and made the squire a perfect wheel.",
    "Day 2, morning, at the Inn Hetty gave it to Zuzu for the fiddle. Zuzu crossed the wire holding the hoop, to gasps.",
    "Day 3, morning, at the Ferry Zuzu gave it to you for the rope.",
    "Day 4, morning, at Larkrise You gave it to Widow Thorne for the house. Widow Thorne bowled the hoop down the hill towards the sea, and never looked back.",
  ]
  expect tab.texts(css("#follow-hoop small")) == ["6"]
  expect tab.texts(css(".mark-green")) == ["1", "3"]
  expect tab.attribute(css(".mark-orchard"), "transform") == "translate(141 295)"

  // These are the Green, the Orchard, the Green, the Inn, the Ferry, the Green, the Cross and
  // Larkrise.
  expect hoop_thread(tab).join(", ")
    == "490 355, 185 325, 490 355, 640 585, 385 585, 490 355, 725 315, 865 150"
}

test "the closing page can follow any thing, even one that was never swapped" {
  tab = win()
  expect tab.count(css(".token")) == 27
  tab.click("Follow the cheese")
  expect tab.texts(css(".itinerary p")) == ["It began with Tibbs."]
  expect tab.texts(css(".swap-mark")) == ["1", "2", "3", "4"]
  expect tab.attribute(css(".map .thread.followed"), "d")
    == tab.attribute(css("#thread-cheese"), "d")
  tab.click(css("#token-cow"))
  expect tab.texts(css(".itinerary p, .itinerary li"))
    == ["It stayed with Marl from first to last."]
}

test "the replay starts from the first morning, and stops when the slider is moved" {
  tab = win()
  tab.click("Replay")
  expect hoop_thread(tab) == ["490 355"]

  // The house is the second of two things at Larkrise, and the hoop the first of five on the Green.
  expect tab.attribute(css("#token-house"), "style") == "translate: 885px 190px;"
  expect tab.attribute(css("#token-hoop"), "style") == "translate: 410px 395px;"
  wait(1s)
  expect tab.texts(css(".date")) == ["Day 1, noon"]
  expect hoop_thread(tab) == ["490 355", "185 325"]
  tab.type("Time", "9")
  wait(5s)
  expect tab.texts(css(".date")) == ["Day 2, morning"]
  expect tab.texts(css(".swap-mark")) == ["1", "2", "3", "4"]
  tab.click("Replay")
  wait(20s)
  expect tab.texts(css(".date")) == ["Day 4, morning"] and tab.is_visible("Replay")
}

test "the key that starts the replay pauses it" {
  tab = win()
  tab.press_in("Replay", "enter")
  wait(1s)
  tab.press("enter")
  wait(5s)
  expect tab.texts(css(".date")) == ["Day 1, noon"]
}

test "each button of the closing page's map and picker keeps the focus, however long its work takes" {
  set_time_limit(120s)
  tab = open_saved(saved_text(:coast_road, volume => won_game(volume)))
  (part, buttons) = each((".thread-map", 1), (".picker", 27))
  expect tab.count(css("{part} button")) == buttons
  for nth in 1..=buttons {
    button = css("{part} button:nth-of-type({nth})")
    tab.press_in(button, "enter")
    expect tab.is_focused(button)
    wait(10s)
    expect tab.is_focused(button)
  }
}

test "the closing page shows the end of a lost game that takes the place of a won one" {
  tab = win()
  tab.store(:unsent, "bookmarks", saved_text(:coast_road, lost_game))
  expect tab.texts(css("#summary, .date"))
    == ["The snow has come, and you have only the scooter.", "Day 15, morning"]
}

test "the snow ends a tale that's taken too long" {
  tab = open_tab("/")
  wait_here(tab, 41)
  expect tab.texts(css(".almanac p")) == ["Day 14, evening", "Snow tonight"]
  tab.click("Wait here")
  expect tab.texts(css(".summary h2")) == ["The snow has come, and you have only the hoop."]
  expect tab.texts(css(".itinerary p")) == ["It stayed with you from first to last."]
}

test "the tapestry puts each of the hoop's swaps in its new owner's lane" {
  tab = win()
  expect tab.count(css(".strand")) == 27
  expect tab.texts(css(".day-line")) == ["Day 1", "2", "3", "4"]

  // These are hands of the parson, Odo, Hetty, Zuzu, you and the widow.
  lanes = [10, 6, 3, 21, 0, 26].map(hand => " {lane_y(hand)})")
  for i, lane in lanes {
    expect tab.attribute(css(".knot:nth-of-type({i + 1})"), "transform")?.ends_with(lane) == true
  }

  // The house began in the last lane, and ends in yours.
  expect tab.attribute(css("#strand-house > g:first-of-type"), "transform") == "translate(173 694)"
  expect tab.attribute(css("#strand-house > g:last-child"), "transform") == "translate(1257 44)"

  tab.click(css("#strand-watch > g:last-child"))
  expect tab.texts(css(".itinerary h3")) == ["The travels of the gold watch"]
  expect tab.texts(css(".knot")) == ["1", "2"]
}

fn called(person: Person) -> Text {
  if person == :you { "you" } else { person.called }
}

// How each line of a thing's itinerary begins, worked out from its owner in each scene.
fn legs(scenes: [Scene], thing: Thing) -> List<Text> {
  var lines = List<Text>()
  for i in 1..scenes.size {
    (before, after) = (scenes[i - 1], scenes[i])
    (from, to) = (before.owner_of(thing), after.owner_of(thing))
    if from == to { continue }
    price =
      before.things_of(to).first_where(it => after.owner_of(it) == from) else panic("it's a swap")
    when = "Day {after.turn / 3 - 1}, {["morning", "noon", "evening"][after.turn % 3]}"
    lines.push(
      "{when}, {after.place_of(to).within} {from.called} gave it to {called(to)} for the {price.label}."
    )
  }

  lines
}

// A thread keeps up to 13 units from the middle of the road.
fn place_by(point: Str) -> Place? {
  [x, y] = point.words().list().filter_map(word => word.to_int()) else return none
  Place.all.first_where(
    place => (point_of(place).x - x).abs() <= 13 and (point_of(place).y - y).abs() <= 13
  )
}

fn check_travels(tab: BrowserTab, scenes: [Scene], thing: Thing) {
  tab.click(css("#follow-{thing.name}"))
  (shown, expected) = (tab.texts(css(".itinerary li")), legs(scenes, thing))
  expect shown.size == expected.size
  for i, line in shown { expect line.first_bytes(expected[i].size) == expected[i] }
  expect tab.count(css(".swap-mark")) == expected.size and tab.count(css(".knot")) == expected.size

  (first, last) = (scenes[0], scenes[scenes.size - 1])
  owner = called(first.owner_of(thing))
  expect tab.texts(css(".itinerary p")) == [
    if expected.is_empty() {
      "It stayed with {owner} from first to last."
    } else {
      "It began with {owner}."
    },
  ]

  var places = List<Place?>()
  for scene in scenes {
    place = some(scene.place_of(scene.owner_of(thing)))
    if places.is_empty() or places[places.size - 1] != place { places.push(place) }
  }

  expect thread(tab, thing).map(point => place_by(point)) == places
  expect tab.attribute(css("#strand-{thing.name} > g:first-of-type"), "transform")
    == "translate(173 {lane_y(first.hands.holding(thing))})"
  expect tab.attribute(css("#strand-{thing.name} > g:last-child"), "transform")
    == "translate(1257 {lane_y(last.hands.holding(thing))})"
}

test "the closing page follows all 27 things, whether the tale was won or lost" {
  set_time_limit(120s)
  (volume, game) = each(
    (Volume.first_frost, Text(won_game(:first_frost))),
    (Volume.farewell_supper, lost_game(:farewell_supper)),
    (Volume.numbered(9), lost_game(:numbered(9))),
  )
  tab = open_saved(saved_text(volume, _ => game))

  // You set out on turn 6.
  scenes = replayed(volume, game).scenes.filter(scene => scene.turn >= 6)
  for thing in Thing.all { check_travels(tab, scenes, thing) }
}

test "the next tale leads from Tale 999 through the eight, and then to Tale 1" {
  tab = open_saved(saved_text(:numbered(999), volume => won_game(volume)))
  for volume in named_volumes {
    tab.click("Next tale")
    expect tab.texts(css(".tale-title")) == [volume.title()]
  }

  tab.click("Next tale")
  expect tab.texts(css(".prologue h2")) == ["Tale 1"]
}
