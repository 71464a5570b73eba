import test_tabs { css }
import ../rules/volumes { Volume, named_volumes }
import ../testing/games { crowd_in_last_coach, four_at_the_cross, replayed }
import ../testing/looking { Screen, are_both_in_panel, is_in_view, laptop, open_on, phone }
import ../testing/playing { swap_for }

with test_tabs

const names = css(".roll button")

test "on a phone, the first morning names the two people who would swap" {
  tab = open_on(phone, "")
  expect tab.texts(names) == ["Parson Quill would swap", "Miss Pym would swap"]
  expect is_in_view(tab, phone, ".roll button")
  tab.click("Miss Pym would swap")
  expect are_both_in_panel(tab, phone, "#ware-sock, #ware-bucket")
  expect tab.is_disabled("Step back")
  swap_for(tab, :scooter)
  expect tab.texts(names) == ["Parson Quill", "Miss Pym"]
}

test "all four at Market Cross are named, and the last can be reached from the notebook" {
  screen = each(phone, laptop)
  tab = open_on(screen, four_at_the_cross)
  expect tab.texts(names) == ["Dolly", "Tibbs would swap", "Jory", "Dr Finch"]
  expect is_in_view(tab, screen, ".roll button")
  tab.click("Notebook")
  tab.click("Dr Finch")
  expect are_both_in_panel(tab, screen, "#ware-rope, #ware-goose")
}

fn check_every_name(screen: Screen, volume: Volume, game: Str) {
  tab = open_on(screen, game, volume: volume)
  company = replayed(volume, game).now().company()

  // The hint takes room too.
  tab.click("Hint")
  expect tab.count(names) == company.size and is_in_view(tab, screen, ".roll button")
  for person in company {
    tab.click(css("#roll-{person.name}"))
    expect are_both_in_panel(tab, screen, "#villager-{person.name} .ware")
  }

  for person in company.reversed() {
    if Int(person) % 2 == 0 { tab.click("Notebook") }
    tab.press_in(css("#roll-{person.name}"), "enter")
    expect are_both_in_panel(tab, screen, "#villager-{person.name} .ware")
  }
}

test "on every named first morning, each name is in view, and leads to that person's things" {
  set_time_limit(120s)
  check_every_name(each(phone, laptop), each(named_volumes), "")
}

test "on the most crowded numbered first morning, each name is in view, and leads to their things" {
  set_time_limit(120s)
  expect replayed(:numbered(154), "").now().company().size == 6
  check_every_name(each(phone, laptop), :numbered(154), "")
}

test "in a crowd, each name is in view, and leads to that person's things" {
  set_time_limit(120s)
  expect replayed(:last_coach, crowd_in_last_coach).now().company().size == 9
  check_every_name(each(phone, laptop), :last_coach, crowd_in_last_coach)
}

test "if nobody is here, the page says so where the names were" {
  screen = each(phone, laptop)
  tab = open_on(screen, ">green >green >green")
  expect tab.texts(css(".roll")) == ["Nobody is here."] and is_in_view(tab, screen, ".roll")
  empty = tab.bounding_box(css(".roll"))
  tab.click("Step back")
  full = tab.bounding_box(css(".roll"))
  expect tab.count(names) > 0 and (full.x, full.y) == (empty.x, empty.y)
}

test "choosing a name isn't a move, and leaves a hint and a refusal as they were" {
  tab = open_on(each(phone, laptop), four_at_the_cross)
  tab.click("Hint")
  swap_for(tab, :quilt)
  expect tab.count(css(".magpie, .refusal")) == 2
  before = (tab.screen(), tab.stored(:unsent, "bookmarks"))
  tab.click("Dolly")
  tab.press_in("Jory", "space")
  tab.double_click("Tibbs would swap")
  expect (tab.screen(), tab.stored(:unsent, "bookmarks")) == before
}

test "the keyboard goes on from a name to that person's things" {
  tab = open_on(each(phone, laptop), four_at_the_cross)
  tab.click("Notebook")
  tab.press_in("Dr Finch", "enter")
  tab.press("tab")
  expect tab.is_focused(css("#ware-rope"))
}
