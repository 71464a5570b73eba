import test_tabs { BrowserTab, css, open_tab, role }
import ../rules/old_saves { lost_game, won_game }
import ../rules/volumes { Volume }
import ../testing/games { four_at_the_cross }
import ../testing/looking { Screen, encloses, laptop, open_on, phone }
import ../testing/onlooker { play_through, recall }
import ../testing/playing { open_numbered, open_saved, swap_for, wait_here, walk_to }
import ../testing/save_text { saved_text }

with test_tabs

test "the notebook has what you saw, and not what has happened since" {
  tab = open_tab("/")
  swap_for(tab, :scooter)
  walk_to(tab, :market)
  tab.click("Notebook")

  // In the Orchard, the parson has already given the hoop for an anvil.
  expect tab.texts(css("tbody tr", showing: "Parson Quill")) == [
    "Parson Quill is in the Orchard met this morning has swapped since ladder 4 coins hoop 1 coin",
  ]
  expect tab.texts(css("tbody tr", showing: "Miss Pym"))
    == ["Miss Pym is in the Orchard met this morning long odd sock 1 coin bucket 2 coins"]
  expect tab.texts(css(".strangers")) == ["You have 3 people still to meet."]
  tab.click("Wait here")
  expect tab.count(css(".notebook")) == 0 and tab.is_visible(css("#villager-baker"))
}

fn names(tab: BrowserTab) -> Text { tab.texts(css("tbody .who b")).join(", ") }

test "the notebook begins with those that you met last, and ends with those still to meet" {
  tab = open_saved(saved_text(:coast_road, _ => four_at_the_cross))
  tab.click("Notebook")
  expect names(tab)
    == "Dolly, Tibbs, Jory, Dr Finch, Widow Thorne, Hetty, Wren, Zuzu, Parson Quill, Miss Pym, Bram, Odo"
  expect tab.texts(css(".strangers, .unmet li"))
    == ["You have 1 person still to meet.", "Marl is at the Inn"]
}

test "the notebook sorts by name, by each person's dearer thing, and by need" {
  tab = open_saved(saved_text(:coast_road, _ => four_at_the_cross))
  for button in ["Notebook", "Who"] { tab.click(button) }
  expect names(tab)
    == "Bram, Dolly, Dr Finch, Hetty, Jory, Miss Pym, Odo, Parson Quill, Tibbs, Widow Thorne, Wren, Zuzu"
  tab.click("Who")
  expect names(tab)
    == "Zuzu, Wren, Widow Thorne, Tibbs, Parson Quill, Odo, Miss Pym, Jory, Hetty, Dr Finch, Dolly, Bram"

  tab.click("Had")
  prices = tab.texts(css("tbody .price")).filter_map(price => price.cut(' ').0.to_int())
  dearer = prices.chunks(2).map(pair => max(pair[0], pair[1]))
  expect dearer.size == 12 and dearer == dearer.sorted()
  expect names(tab).starts_with("Miss Pym") and names(tab).ends_with("Widow Thorne")

  tab.click("Needs")
  expect names(tab).starts_with("Jory, Widow Thorne, Miss Pym, Dolly, Tibbs, Dr Finch")
  expect tab.count(css("tbody .need")) == 6
  expect tab.count(css("tbody tr:nth-of-type(n + 7) .need")) == 0
}

test "the keyboard can find somebody that you haven't met" {
  tab = open_tab("/")
  swap_for(tab, :scooter)
  walk_to(tab, :market)
  expect tab.attribute(css("#walker-rower"), "data-tip") == "Marl, the ferrywoman. You haven't met."
  tab.press_in("Notebook", "enter")
  expect tab.texts(css(".leaf"))[0].contains("Marl is at the Mill")
}

fn noted_need(tab: BrowserTab, person: Person) -> List<Text> {
  row = tab.texts(css("tbody .who b")).find(Text(person.called)) else return []
  tab.texts(css("tbody tr:nth-of-type({row + 1}) > :nth-child(2)"))
}

test "once the trouble that you saw has passed, the notebook says so" {
  tab = open_numbered(9)
  wait_here(tab, 8)
  tab.click("Notebook")
  expect noted_need(tab, :parson) == ["amusing Passes on day 4, morning"]
  expect noted_need(tab, :presser) == ["heavy Passes on day 4, morning"]

  wait_here(tab, 1)
  tab.click("Notebook")
  expect noted_need(tab, :parson) == ["trouble has passed"]
    and noted_need(tab, :presser) == ["trouble has passed"]
  expect tab.texts(css("tbody tr", showing: "Parson Quill"))[0]
    .ends_with("trouble has passed gold watch 7 coins tin whistle 1 coin")
  expect noted_need(tab, :miller) == ["hollow Passes on day 5, noon"]
  expect noted_need(tab, :doctor) == ["has swapped since"]
}

test "the notebook fits its panel, and nothing in it scrolls sideways" {
  set_time_limit(120s)
  screen = each(phone, laptop)

  // By the end of the tour you've met everybody, so it has the longest names and things.
  game = each(" >green".repeat(9), lost_game(:numbered(9)).words().list()[..40].join(" "))
  tab = open_on(screen, game, volume: :numbered(9))
  tab.click("Notebook")
  expect not tab.overflows_horizontally(css("html, .leaf, .notebook"))
  (panel, notebook) = (tab.bounding_box(css(".leaf")), tab.bounding_box(css(".notebook")))
  expect panel.x <= notebook.x and notebook.x + notebook.width <= panel.x + panel.width
}

const narrow_phones: List<Screen> = [Screen(375, 667), Screen(360, 640), Screen(320, 568)]

fn fits_sideways(tab: BrowserTab, screen: Screen) -> Bool {
  not tab.overflows_horizontally(css("html, .leaf, .notebook"))
    and tab.bounding_boxes(css(".tools button")).all(box => box.x + box.width <= F64(screen.width))
}

test "on a narrow phone, the notebook shows the widow's things and Dolly's, with their prices" {
  set_time_limit(120s)
  screen = each(narrow_phones)
  (volume, game, name, row_ends) = each(
    (
      Volume.coast_road,
      Text(four_at_the_cross),
      "Widow Thorne",
      "rowing boat 6 coins house 12 coins",
    ),
    (
      Volume.numbered(9),
      " >green".repeat(9),
      "Dolly",
      "Passes on day 6, evening cheese 4 coins scooter 3 coins",
    ),
  )
  tab = open_on(screen, game, volume: volume)
  tab.click("Notebook")
  expect tab.texts(css("tbody tr", showing: name))[0].ends_with(row_ends)
  expect fits_sideways(tab, screen)
  notebook = tab.bounding_box(css(".notebook"))
  expect tab.bounding_boxes(css(".notebook .price")).all(box => encloses(notebook, box))
}

test "all through a long tale, the notebook recalls your last meeting with each person" {
  set_time_limit(120s)
  volume = each(Volume.coast_road, Volume.first_frost, Volume.numbered(9), Volume.numbered(999))
  for game in [Text(won_game(volume)), lost_game(volume)] {
    _ = play_through(volume, game, (tab, tale) => {
      tab.click("Notebook")
      expect tab.texts(css("tbody tr")).sorted()
        == villagers.filter_map(person => recall(tale, person).map(it => it.row)).sorted()
      expect tab.texts(css(".unmet b"))
        == villagers.filter(person => recall(tale, person) is none).map(it => Text(it.called))
      notebook = tab.texts(css(".leaf"))[0]
      for person in villagers {
        // Whoever a mouse can find on the map, met or not, a keyboard can find in the notebook.
        expect notebook.contains("{person.called} is {tale.now().place_of(person).within}")
      }

      tab.click(role(:tab, tale.now().place_of(:you).label))
    })
  }
}
