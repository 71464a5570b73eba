import test_tabs { BrowserTab, css, open_tab, role }
import ../rules/old_saves { lost_game, won_game }
import ../rules/tale { Tale }
import ../rules/volumes { Volume }
import ../testing/games { crowd_in_last_coach, four_at_the_cross }
import ../testing/looking { Screen, encloses, laptop, open_on, phone }
import ../testing/onlooker { ago, passes, play_through }
import ../testing/playing { ask_after, open_numbered, open_saved, swap_for, wait_here, walk_to }
import ../testing/save_text { saved_text }

with test_tabs

test "the notebook has what you saw, and not what has happened since" {
  tab = open_tab("/")
  swap_for(tab, :scooter)
  walk_to(tab, :market)
  tab.click("Notebook")

  // In the Orchard, the parson has already given the hoop for an anvil.
  expect tab.texts(css("tbody tr", showing: "Parson Quill")) == [
    "Parson Quill is in the Orchard met this morning has swapped since ladder 4 coins hoop 1 coin",
  ]
  expect tab.texts(css("tbody tr", showing: "Miss Pym"))
    == ["Miss Pym is in the Orchard met this morning long odd sock 1 coin bucket 2 coins"]
  expect tab.texts(css(".strangers")) == ["You have 3 people still to meet."]
  tab.click("Wait here")
  expect tab.count(css(".notebook")) == 0 and tab.is_visible(css("#villager-baker"))
}

fn names(tab: BrowserTab) -> Text { tab.texts(css("tbody .who b")).join(", ") }

test "the notebook begins with those that you met last, and ends with those still to meet" {
  tab = open_saved(saved_text(:coast_road, _ => four_at_the_cross))
  tab.click("Notebook")
  expect names(tab)
    == "Dolly, Tibbs, Jory, Dr Finch, Widow Thorne, Hetty, Wren, Zuzu, Parson Quill, Miss Pym, Bram, Odo"
  expect tab.texts(css(".strangers, .unmet li"))
    == ["You have 1 person still to meet.", "Marl is at the Inn"]
}

test "the notebook sorts by name, by each person's dearer thing, and by need" {
  tab = open_saved(saved_text(:coast_road, _ => four_at_the_cross))
  for button in ["Notebook", "Who"] { tab.click(button) }
  expect names(tab)
    == "Bram, Dolly, Dr Finch, Hetty, Jory, Miss Pym, Odo, Parson Quill, Tibbs, Widow Thorne, Wren, Zuzu"
  tab.click("Who")
  expect names(tab)
    == "Zuzu, Wren, Widow Thorne, Tibbs, Parson Quill, Odo, Miss Pym, Jory, Hetty, Dr Finch, Dolly, Bram"

  tab.click("Had")
  prices = tab.texts(css("tbody .price")).filter_map(price => price.cut(' ').0.to_int())
  dearer = prices.chunks(2).map(pair => max(pair[0], pair[1]))
  expect dearer.size == 12 and dearer == dearer.sorted()
  expect names(tab).starts_with("Miss Pym") and names(tab).ends_with("Widow Thorne")

  tab.click("Needs")
  expect names(tab).starts_with("Jory, Widow Thorne, Miss Pym, Dolly, Tibbs, Dr Finch")
  expect tab.count(css("tbody .need")) == 6
  expect tab.count(css("tbody tr:nth-of-type(n + 7) .need")) == 0
}

test "the keyboard can find somebody that you haven't met" {
  tab = open_tab("/")
  swap_for(tab, :scooter)
  walk_to(tab, :market)
  expect tab.attribute(css("#walker-rower"), "data-tip") == "Marl, the ferrywoman. You haven't met."
  tab.press_in("Notebook", "enter")
  expect tab.texts(css(".leaf"))[0].contains("Marl is at the Mill")
}

test "the map marks who would take your thing, and who has just swapped" {
  tab = open_tab("/")
  expect tab.count(css("#walker-parson .needs-round.met")) == 1
  swap_for(tab, :scooter)
  expect tab.count(css("#walker-parson .bubble")) == 0
  expect tab.count(css("#walker-teacher .needs-long:not(.met)")) == 1
  expect tab.count(css(".bargaining")) == 0

  walk_to(tab, :market)
  expect tab.count(css(".bargaining")) == 4
  for name in ["miller", "rower", "parson", "presser"] {
    expect tab.count(css("#walker-{name} .bargaining")) == 1
  }

  expect tab.attribute(css("#walker-teacher"), "data-tip")
    == "Miss Pym, the schoolmistress. Had the odd sock and the bucket this morning, and needs something long."
  expect tab.attribute(css("#walker-rower"), "data-tip") == "Marl, the ferrywoman. You haven't met."
}

test "people stand on the map where they are" {
  tab = open_tab("/")
  swap_for(tab, :scooter)
  walk_to(tab, :market)

  // Dolly is alone at the Inn, which is at 640, 585. You're the first of five at Market Cross.
  expect tab.attribute(css("#walker-landlady"), "style") == "translate: 640px 632px;"
  expect tab.attribute(css("#walker-you"), "style") == "translate: 644px 362px;"
}

fn noted_need(tab: BrowserTab, person: Person) -> List<Text> {
  row = tab.texts(css("tbody .who b")).find(Text(person.called)) else return []
  tab.texts(css("tbody tr:nth-of-type({row + 1}) > :nth-child(2)"))
}

test "once the trouble that you saw has passed, the notebook says so, and the map gives no need" {
  tab = open_numbered(9)
  wait_here(tab, 8)
  tab.click("Notebook")
  expect noted_need(tab, :parson) == ["amusing Passes on day 4, morning"]
  expect noted_need(tab, :presser) == ["heavy Passes on day 4, morning"]
  expect tab.count(css(":is(#walker-parson, #walker-presser) .bubble")) == 2

  wait_here(tab, 1)
  tab.click("Notebook")
  expect noted_need(tab, :parson) == ["trouble has passed"]
    and noted_need(tab, :presser) == ["trouble has passed"]
  expect tab.count(css(":is(#walker-parson, #walker-presser) :is(.bubble, .bargaining)")) == 0
  expect tab.texts(css("tbody tr", showing: "Parson Quill"))[0]
    .ends_with("trouble has passed gold watch 7 coins tin whistle 1 coin")
  expect noted_need(tab, :miller) == ["hollow Passes on day 5, noon"]
  expect noted_need(tab, :doctor) == ["has swapped since"]
}

test "the notebook fits its panel, and nothing in it scrolls sideways" {
  set_time_limit(120s)
  screen = each(phone, laptop)

  // By the end of the tour you've met everybody, so it has the longest names and things.
  game = each(" >green".repeat(9), lost_game(:numbered(9)).words().list()[..40].join(" "))
  tab = open_on(screen, game, volume: :numbered(9))
  tab.click("Notebook")
  expect not tab.overflows_horizontally(css("html, .leaf, .notebook"))
  (panel, notebook) = (tab.bounding_box(css(".leaf")), tab.bounding_box(css(".notebook")))
  expect panel.x <= notebook.x and notebook.x + notebook.width <= panel.x + panel.width
}

const narrow_phones: List<Screen> = [Screen(375, 667), Screen(360, 640), Screen(320, 568)]

fn fits_sideways(tab: BrowserTab, screen: Screen) -> Bool {
  not tab.overflows_horizontally(css("html, .leaf, .notebook"))
    and tab.bounding_boxes(css(".tools button")).all(box => box.x + box.width <= F64(screen.width))
}

test "on a narrow phone, the notebook shows the widow's things and Dolly's, with their prices" {
  set_time_limit(120s)
  screen = each(narrow_phones)
  (volume, game, name, row_ends) = each(
    (
      Volume.coast_road,
      Text(four_at_the_cross),
      "Widow Thorne",
      "rowing boat 6 coins house 12 coins",
    ),
    (
      Volume.numbered(9),
      " >green".repeat(9),
      "Dolly",
      "Passes on day 6, evening cheese 4 coins scooter 3 coins",
    ),
  )
  tab = open_on(screen, game, volume: volume)
  tab.click("Notebook")
  expect tab.texts(css("tbody tr", showing: name))[0].ends_with(row_ends)
  expect fits_sideways(tab, screen)
  notebook = tab.bounding_box(css(".notebook"))
  expect tab.bounding_boxes(css(".notebook .price")).all(box => encloses(notebook, box))
}

// Each part that has words to show, which mustn't spill out of it.
const journey_parts =
  ".masthead, .tools button, .errand, .uses, .roll, .villager, .ware, .roads button"

const notebook_parts = ".leaf, .notebook, .notebook :is(td, th), .had, .unmet li"

test "from 320 wide up, nothing in the journey or the notebook spills over or scrolls sideways" {
  set_time_limit(240s)

  // The crowd has the wheelbarrow, which is the longest word, and by the end of the tour you've met
  // everybody.
  (volume, game) = each(
    (Volume.coast_road, Text("")),
    (Volume.last_coach, Text(crowd_in_last_coach)),
    (Volume.coast_road, lost_game(:coast_road).words().list()[..40].join(" ")),
    (Volume.numbered(9), lost_game(:numbered(9)).words().list()[..40].join(" ")),
  )
  tab = open_on(laptop, game, volume: volume)
  ask_after(tab, :barrow)
  for parts in [journey_parts, notebook_parts] {
    if parts == notebook_parts { tab.click("Notebook") }
    for width in [320, 340, 360, 375, 390, 599, 600, 999, 1000] {
      tab.resize(width, 640)
      expect not tab.overflows_horizontally(css("html, {parts}"))
    }
  }
}

// The moment at which you were last with them.
fn last_met(scenes: [Scene], person: Person) -> Int? {
  var met: Int? = none
  for moment, scene in scenes {
    if scene.place_of(person) == scene.place_of(:you) { met = moment }
  }

  met
}

// Their row in the notebook, and their tooltip on the map.
fn entry(tale: Tale, person: Person) -> (Text, Text)? {
  met = try last_met(tale.scenes, person)
  (then, now) = (tale.scenes[met], tale.now())
  (things, when) = (then.things_of(person), ago(then.turn, now.turn))
  has_swapped = tale.scenes[met..].any(scene => things.any(it => scene.owner_of(it) != person))

  // A trouble that passes is replaced by another, or by itself with a later end.
  has_passed =
    then.passing_of(person) is not none and now.passing_of(person) != then.passing_of(person)
  until = then.passing_of(person).map(turn => " {passes(turn)}") else ""
  (cell, remark) = match then.trouble_of(person)?.need {
    _ if has_swapped => (Text("has swapped since"), Text(", but has swapped since"))
    _ if has_passed => ("trouble has passed", ", and a trouble that has passed")
    none => ("was content", "")
    some(:keepsake) => ("her hoop", ", and needs the hoop")
    some(need) => ("{need.name}{until}", ", and needs something {need.name}")
  }

  had = things.map(it => "{it.label} {Int(it.price).with_noun("coin", "coins")}").join(" ")
  some(
    (
      "{person.called} is {now.place_of(person).within} met {when} {cell} {had}",
      "Had the {things[0].label} and the {things[1].label} {when}{remark}.",
    )
  )
}

test "all through a long tale, the notebook and the map recall your last meeting with each person" {
  set_time_limit(120s)
  volume = each(Volume.coast_road, Volume.first_frost, Volume.numbered(9), Volume.numbered(999))
  for game in [Text(won_game(volume)), lost_game(volume)] {
    _ = play_through(volume, game, (tab, tale) => {
      tab.click("Notebook")
      expect tab.texts(css("tbody tr")).sorted()
        == villagers.filter_map(person => entry(tale, person).map(it => it.0)).sorted()
      expect tab.texts(css(".unmet b"))
        == villagers.filter(person => entry(tale, person) is none).map(it => Text(it.called))
      notebook = tab.texts(css(".leaf"))[0]
      for person in villagers {
        recalled = entry(tale, person).map(it => it.1) else "You haven't met."
        expect tab.attribute(css("#walker-{person.name}"), "data-tip")
          == "{person.called}, the {person.calling}. {recalled}"

        // A badge is there just when a need is recalled, and it's the need that they have now.
        badge = "#walker-{person.name} .bubble"
        expect tab.count(css(badge)) == if recalled.contains(", and needs ") { 1 } else { 0 }
        need = tale.now().need_of(person)?.name else "nothing"
        expect tab.count(css("{badge}:not(.needs-{need})")) == 0

        // Whoever a mouse can find on the map, met or not, a keyboard can find in the notebook.
        expect notebook.contains("{person.called} is {tale.now().place_of(person).within}")
      }

      tab.click(role(:tab, tale.now().place_of(:you).label))
    })
  }
}
