import test_tabs { BrowserTab, css, open_tab }
import ../rules/old_saves { sample_volumes }
import ../rules/things { Thing }
import ../rules/volumes { Volume }
import ../testing/games { crowd_in_last_coach, four_at_the_cross }
import ../testing/looking {
  Screen, count_in_view, is_in_view, laptop, open_by_touch, open_on, phone,
}
import ../testing/playing { open_saved, open_tale, swap_for, wait_here }
import ../testing/save_text { saved_text }

with test_tabs

fn hint(tab: BrowserTab) -> Text {
  tab.click("Hint")
  tab.texts(css(".magpie i")).join("").replace("“", "").replace(".”", "")
}

fn follow_the_magpie(tab: BrowserTab) {
  for _ in 0..40 {
    if tab.is_visible(css(".closing")) { break }
    words = hint(tab)
    if words.cut_text(" for the ") is (_, some(label)) {
      swap_for(
        tab,
        Thing.all.first_where(thing => thing.label == label) else panic("no such thing"),
      )
    } else {
      tab.click(words.replace(" a while", ""))
    }
  }
}

test "doing what the magpie says wins the house" {
  set_time_limit(120s)
  tab = open_tab("/")
  open_tale(tab, each(sample_volumes))
  follow_the_magpie(tab)
  expect tab.is_visible("Next tale")
}

test "a hint goes once you move, and the next is for where you are" {
  tab = open_tab("/")
  expect hint(tab) == "Swap with Parson Quill for the scooter"
  swap_for(tab, :scooter)
  expect tab.count(css(".magpie")) == 0
  expect hint(tab) == "Walk to Market Cross"
  tab.click("Step back")
  expect hint(tab) == "Swap with Parson Quill for the scooter"
}

test "the magpie says to wait, when the next move is to stay where you are" {
  tab = open_saved(saved_text(:coast_road, _ => "scooter >market lantern cheese"))
  expect hint(tab) == "Wait here a while"
}

test "the magpie says so when it finds no way" {
  tab = open_tab("/")
  wait_here(tab, 41)
  expect hint(tab) == "I can't see a way to the house from here. You might step back a little"
}

test "the magpie doesn't give up on day 3 of a tale that can still be won" {
  set_time_limit(120s)
  game = ">market >green >ferry >inn goose >ferry >green sock >chapel >larkrise"
  tab = open_saved(saved_text(:farewell_supper, _ => game))
  expect not hint(tab).starts_with("I can't see")
  follow_the_magpie(tab)
  expect tab.is_visible("Next tale")
}

test "a move that the magpie didn't suggest gets a fresh route, which wins" {
  set_time_limit(120s)
  tab = open_tab("/")
  expect hint(tab) == "Swap with Parson Quill for the scooter"
  tab.click(each("Walk to The Ferry", "Wait here", css("#ware-bucket")))
  follow_the_magpie(tab)
  expect tab.is_visible("Next tale")
}

test "a hint and a refusal stay behind when you leave a game, however you leave it" {
  (tab, other) = (open_tab("/"), open_tab("/"))
  swap_for(tab, :scooter)
  expect hint(tab) == "Walk to Market Cross"
  swap_for(tab, :sock)
  expect tab.count(css(".magpie, .refusal")) == 2
  fresh_hint = match each("open", "begin again", "step back", "another tab") {
    "open" => {
      open_tale(tab, :first_frost)
      "Walk to The Orchard"
    }
    "begin again" => {
      for button in ["Tales", "Begin this tale again", "Begin again"] { tab.click(button) }
      "Swap with Parson Quill for the scooter"
    }
    "step back" => {
      tab.click("Step back")
      "Swap with Parson Quill for the scooter"
    }
    else => {
      other.click("Step back")
      "Swap with Parson Quill for the scooter"
    }
  }

  expect tab.count(css(".magpie, .refusal")) == 0
  expect hint(tab) == fresh_hint
}

test "the hint's route is dropped if the game moved on while its tab slept" {
  set_time_limit(120s)
  tab = open_tab("/")
  expect hint(tab) == "Swap with Parson Quill for the scooter"
  elsewhere = saved_text(:coast_road, volume => if volume == :coast_road { ">ferry" } else { "" })
  tab.store(:unsent, "bookmarks", elsewhere, is_heard: false)
  swap_for(tab, :scooter)
  expect tab.texts(css(".destination.here")) == ["The Ferry"]
  follow_the_magpie(tab)
  expect tab.is_visible("Next tale")
}

fn covers_any(tab: BrowserTab, selector: Str) -> Bool {
  magpie = tab.bounding_box(css(".magpie"))
  tab.bounding_boxes(css(selector)).any(box => box.overlaps(magpie))
}

test "on a phone, the first hint covers none of the ten places" {
  tab = open_on(phone, "")
  expect hint(tab) == "Swap with Parson Quill for the scooter"
  expect tab.count(css(".destination")) == 10
  expect is_in_view(tab, phone, ".magpie") and not covers_any(tab, ".destination")
}

test "on a laptop, the hint at Market Cross covers no place, nor the hoop's pin" {
  tab = open_on(laptop, four_at_the_cross)
  tab.click("Ask after the hoop")
  expect hint(tab) == "Swap with Tibbs for the tall clock"
  expect tab.is_visible(css("#pin-green"))
  expect is_in_view(tab, laptop, ".magpie") and not covers_any(tab, ".destination, .pin")
}

// Every place, person and pin is on the map, wherever they go.
test "whatever it says, the hint is in view, covers nothing, and moves neither map nor roads" {
  set_time_limit(120s)
  screen = each(phone, laptop)
  (volume, game) = each(
    (Volume.six_grandchildren, Text("")),
    (Volume.coast_road, Text("scooter >market lantern cheese")),
    (Volume.coast_road, Text("scooter >market lantern cheese >market boat")),
    (Volume.coast_road, " >green".repeat(41)),
    (Volume.last_coach, Text(crowd_in_last_coach)),
  )
  tab = open_on(screen, game, volume: volume)
  before = tab.bounding_boxes(css(".map, .roads button"))
  tab.click("Hint")
  expect is_in_view(tab, screen, ".magpie")
  expect not covers_any(tab, ".map, .villager, .prologue, .errand, .satchel, button, select")
  expect tab.bounding_boxes(css(".map, .roads button")) == before
}

test "the hint stays in view when you go down to the last card" {
  screen = each(phone, laptop)
  tab = open_on(screen, four_at_the_cross)
  for button in ["Hint", "Dr Finch"] { tab.click(button) }
  expect is_in_view(tab, screen, ".magpie")
}

test "in a window that's too short for it and the map, the hint is still above the roads" {
  tab = open_tab("/")
  tab.resize(390, 600)
  tab.click("Hint")
  magpie = tab.bounding_box(css(".magpie"))
  expect 0.0 <= magpie.y and magpie.y + magpie.height <= tab.bounding_box(css(".roads")).y
}

test "on a short phone, the first hint leaves the names and the roads in view" {
  set_time_limit(120s)
  short_phone = Screen(390, 664)
  tab = open_by_touch(short_phone, "/")
  tab.tap("Hint")
  expect tab.has_text(css(".magpie"), "Swap with Parson Quill for the scooter.")
  for part in [".magpie", "#roll-parson", "#roll-teacher", ".roads"] {
    expect is_in_view(tab, short_phone, part)
  }

  tab.tap(css("#roll-parson"))
  expect is_in_view(tab, short_phone, "#ware-ladder, #ware-scooter")
}

test "under an alert, Tale 154's first hint leaves the map and all six names in view" {
  set_time_limit(120s)
  tab = open_by_touch(phone, "/?tale=154")
  tab.visit("/?tale=1000")
  tab.tap("Hint")
  expect tab.has_text(css(".magpie"), "Swap with Dr Finch for the kite.")
  expect tab.count(css(".roll button")) == 6
  for part in [".masthead", ".bad-link", ".magpie", ".map", ".roll button"] {
    expect is_in_view(tab, phone, part)
  }
}

// Phones, tablets and laptops, and both sides of each width at which the layout changes.
const screens: List<Screen> = [
  Screen(360, 640),
  Screen(390, 664),
  phone,
  Screen(430, 932),
  Screen(599, 640),
  Screen(599, 800),
  Screen(600, 640),
  Screen(600, 800),
  Screen(768, 1024),
  Screen(999, 640),
  Screen(999, 800),
  Screen(1000, 640),
  laptop,
]

type Alerts = no_alert | bad_link | bad_link_and_damage | out_of_date

fn open_with_alerts(alerts: Alerts, volume: Volume, game: Str) -> BrowserTab {
  text = saved_text(volume, _ => game)
  tab = open_saved(if alerts == :out_of_date { saved_text(volume, _ => ">inn") } else { text })
  if alerts == :out_of_date {
    tab.store(:unsent, "bookmarks", text, is_heard: false)
    tab.click("Step back")
  } else if alerts == :bad_link_and_damage {
    tab.store(:local, "bookmarks", text, is_heard: false)
    tab.store(:unsent, "bookmarks", "\{nonsense", is_heard: false)
  }

  if alerts is :bad_link | :bad_link_and_damage { tab.visit("/?tale=1000") }
  expect tab.count(css(".bad-link, .unreadable, .out-of-date")) == [0, 1, 2, 1][Int(alerts)]
  tab
}

// How many of the names show at this size, and how many of the roads.
fn count_names_and_roads(tab: BrowserTab, screen: Screen) -> (Size, Size) {
  tab.resize(screen.width, screen.height)
  (count_in_view(tab, screen, ".roll > *"), count_in_view(tab, screen, ".roads button"))
}

test "on any screen and under any alert, the hint is in view, and hides no name, road or place" {
  set_time_limit(240s)
  (volume, game) = each(
    (Volume.numbered(154), Text("")),
    (Volume.coast_road, Text(four_at_the_cross)),
    (Volume.coast_road, " >green".repeat(41)),
    (Volume.last_coach, Text(crowd_in_last_coach)),
  )
  tab = open_with_alerts(each(Alerts.all), volume, game)
  before = screens.map(screen => count_names_and_roads(tab, screen))
  tab.click("Hint")
  for nth, screen in screens {
    (names, roads) = count_names_and_roads(tab, screen)
    expect names >= before[nth].0 and roads >= before[nth].1
    expect is_in_view(tab, screen, ".magpie") and tab.bounding_box(css(".masthead")).y == 0.0
    expect not covers_any(tab, ".map, .roll, .masthead, .bad-link, .unreadable, .out-of-date")
  }
}
