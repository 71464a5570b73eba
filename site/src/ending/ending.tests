import test_tabs { BrowserTab, css, open_tab, wait }
import ../views/playing { bring_back_the_hoop, swap_for }
import ./loom { lane_y }

with test_tabs

fn win() -> BrowserTab {
  tab = open_tab("/")
  bring_back_the_hoop(tab)
  swap_for(tab, :house)
  tab
}

// Where the hoop's thread starts, and then where each of its curves ends.
fn hoop_thread(tab: BrowserTab) -> List<Text> {
  path = tab.attribute(css("#thread-hoop"), "d") else panic("there's no thread")
  path.replace("M", "").split('C').list().map(curve => {
    [.., x, y] = curve.words().list() else panic("a curve ends at a point")
    "{x} {y}"
  })
}

test "the summary counts your swaps and the villagers'" {
  tab = win()
  expect tab.texts(css(".summary h2, .tally")) == [
    "Larkrise is yours, on day 4.",
    "You made 10 swaps, and the villagers made 11 behind your back.",
  ]
  expect tab.texts(css(".ladder li")).join(", ")
    == "hoop, scooter, lantern, cheese, rowing boat, gold watch, tall clock, bicycle, rope, hoop, house"
}

test "the hoop is followed through every hand, and down every road" {
  tab = win()
  expect tab.texts(css(".itinerary li")) == [
    "Day 1, morning, on the Green You gave it to Parson Quill for the scooter. Parson Quill balanced the hoop over the archangel's head.",
    "Day 1, noon, in the Orchard Parson Quill gave it to Odo for the anvil. Odo stopped the barrel with the hoop, to the fury of the wasps.",
    "Day 1, evening, on the Green Odo gave it to Hetty for the pumpkin. Hetty drew round the hoop, and made the squire a perfect wheel.",
    "Day 2, morning, at the Inn Hetty gave it to Zuzu for the fiddle. Zuzu crossed the wire holding the hoop, to gasps.",
    "Day 3, morning, at the Ferry Zuzu gave it to you for the rope.",
    "Day 4, morning, at Larkrise You gave it to Widow Thorne for the house. Widow Thorne bowled the hoop down the hill towards the sea, and never looked back.",
  ]
  expect tab.texts(css("#follow-hoop small")) == ["6"]
  expect tab.texts(css(".mark-green")) == ["1", "3"]
  expect tab.attribute(css(".mark-orchard"), "transform") == "translate(141 295)"

  // These are the Green, the Orchard, the Green, the Inn, the Ferry, the Green, the Cross and
  // Larkrise.
  expect hoop_thread(tab).join(", ")
    == "490 355, 185 325, 490 355, 640 585, 385 585, 490 355, 725 315, 865 150"
}

test "any other thing can be followed, even one that was never swapped" {
  tab = win()
  expect tab.count(css(".token")) == 27
  tab.click("Follow the cheese")
  expect tab.texts(css(".itinerary p")) == ["It began with Tibbs."]
  expect tab.texts(css(".swap-mark")) == ["1", "2", "3", "4"]
  expect tab.attribute(css(".map .thread.followed"), "d")
    == tab.attribute(css("#thread-cheese"), "d")
  tab.click(css("#token-cow"))
  expect tab.texts(css(".itinerary p, .itinerary li"))
    == ["It stayed with Marl from first to last."]
}

test "the replay starts from the first morning, and stops when the slider is moved" {
  tab = win()
  tab.click("Replay")
  expect hoop_thread(tab) == ["490 355"]

  // The house is the second of two things at Larkrise, and the hoop the first of five on the Green.
  expect tab.attribute(css("#token-house"), "style") == "translate: 885px 190px;"
  expect tab.attribute(css("#token-hoop"), "style") == "translate: 410px 395px;"
  wait(1s)
  expect tab.texts(css(".date")) == ["Day 1, noon"]
  expect hoop_thread(tab) == ["490 355", "185 325"]
  tab.type("Time", "9")
  wait(5s)
  expect tab.texts(css(".date")) == ["Day 2, morning"]
  expect tab.texts(css(".swap-mark")) == ["1", "2", "3", "4"]
  tab.click("Replay")
  wait(20s)
  expect tab.texts(css(".date")) == ["Day 4, morning"] and tab.is_visible("Replay")
}

test "the snow ends a tale that's taken too long" {
  tab = open_tab("/")
  for _ in 0..41 { tab.click("Wait here") }
  expect tab.texts(css(".almanac p")) == ["Day 14, evening", "Snow tonight"]
  tab.click("Wait here")
  expect tab.texts(css(".summary h2")) == ["The snow has come, and you have only the hoop."]
  expect tab.texts(css(".itinerary p")) == ["It stayed with you from first to last."]
}

test "the tapestry puts each of the hoop's swaps in its new owner's lane" {
  tab = win()
  expect tab.count(css(".strand")) == 27
  expect tab.texts(css(".day-line")) == ["Day 1", "2", "3", "4"]

  // These are hands of the parson, Odo, Hetty, Zuzu, you and the widow.
  lanes = [10, 6, 3, 21, 0, 26].map(hand => " {lane_y(hand)})")
  for i, lane in lanes {
    expect tab.attribute(css(".knot:nth-of-type({i + 1})"), "transform")?.ends_with(lane) == true
  }

  // The house began in the last lane, and ends in yours.
  expect tab.attribute(css("#strand-house > g:first-of-type"), "transform") == "translate(173 694)"
  expect tab.attribute(css("#strand-house > g:last-child"), "transform") == "translate(1257 44)"

  tab.click(css("#strand-watch > g:last-child"))
  expect tab.texts(css(".itinerary h3")) == ["The travels of the gold watch"]
  expect tab.texts(css(".knot")) == ["1", "2"]
}
