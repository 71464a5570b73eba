import test_tabs { BrowserTab, css, open_tab }
import ../rules/volumes { Volume }
import ../testing/games { crowd_in_last_coach, four_at_the_cross, replayed }
import ../testing/looking { Screen, are_both_in_panel, laptop, open_on, phone }
import ../testing/playing { ask_after, bring_back_the_hoop, swap_for, what_and_when }

with test_tabs

test "an offer that's too low is refused, and costs nothing" {
  tab = open_tab("/")
  tab.click(css("#ware-ladder"))
  expect tab.texts(css("#villager-parson .refusal"))
    == ["“It would help, but my ladder is worth more than that.”"]
  expect tab.texts(css(".satchel h2")) == ["You have the hoop 1 coin"]
  expect tab.is_visible("Day 1, morning")
  tab.click(css("#ware-scooter"))
  expect tab.count(css(".refusal")) == 0
}

test "the widow won't give anything but the house for the hoop" {
  tab = open_tab("/")
  bring_back_the_hoop(tab)
  swap_for(tab, :boat)
  expect tab.texts(css("#villager-widow .refusal"))
    == ["“I need the rowing boat where I'm going. It's the house that I can spare.”"]
  expect tab.texts(what_and_when) == ["Day 4, morning", "You have the hoop 1 coin"]
}

type Press = click | enter | double_click

fn offer(tab: BrowserTab, ware: Str, press: Press) {
  match press {
    :click => tab.click(css(ware))
    :enter => tab.press_in(css(ware), "enter")
    :double_click => tab.double_click(css(ware))
  }
}

test "Dr Finch's answer and his goose are both in view, and being refused isn't a move" {
  set_time_limit(120s)
  screen = each(laptop, phone, Screen(360, 640))
  tab = open_on(screen, four_at_the_cross)
  if each(false, true) { tab.click("Hint") }
  tab.click("Dr Finch")
  offer(tab, "#ware-goose", each(Press.all))
  expect tab.texts(css(".refusal")) == ["“And what good would the gold watch do me?”"]
  expect are_both_in_panel(tab, screen, ".refusal, #ware-goose")
  expect tab.texts(what_and_when) == ["Day 2, noon", "You have the gold watch 7 coins"]
}

const screens: List<Screen> = [Screen(320, 568), phone, Screen(667, 375), Screen(1000, 640), laptop]

test "every refusal and the thing that was asked for are in view, and nothing is saved" {
  set_time_limit(240s)
  screen = each(screens)
  (volume, game) = each((Volume.numbered(154), ""), (Volume.last_coach, crowd_in_last_coach))
  tab = open_on(screen, game, volume: volume)

  // Directions make each card longer, and they and a hint leave less room for it.
  if each(false, true) {
    ask_after(tab, :hoop)
    tab.click("Hint")
  }

  (now, before) = (replayed(volume, game).now(), tab.stored(:unsent, "bookmarks"))
  for nth, person in now.company() {
    thing = now.things_of(person)
        .last_where(it => tab.count(css("#ware-{it.name}.within-reach")) == 0)
      else continue
    offer(tab, "#ware-{thing.name}", Press.all[nth % Press.all.size])
    expect are_both_in_panel(tab, screen, ".refusal, #ware-{thing.name}")
  }

  expect tab.count(css(".refusal")) == 1 and tab.stored(:unsent, "bookmarks") == before
}

test "the same refusal comes back into view if you scroll away and ask again" {
  set_time_limit(120s)
  screen = each(screens)
  tab = open_on(screen, four_at_the_cross)
  tab.click("Hint")
  offer(tab, "#ware-quilt", :enter)
  tab.scroll_by(css("#ware-quilt"), 0.0, each(-2000.0, 2000.0))
  tab.press("enter")
  expect are_both_in_panel(tab, screen, ".refusal, #ware-quilt")
}

// The first click scrolls the page, so the second lands on whatever has come to the same spot.
test "a double click on the edge of a thing that just shows above the roads isn't a move" {
  set_time_limit(120s)
  screen = each(phone, Screen(360, 640), Screen(768, 1024))
  tab = open_on(screen, four_at_the_cross)
  (goose, roads) = (tab.bounding_box(css("#ware-goose")), tab.bounding_box(css(".roads")))
  tab.scroll_by(css(".map"), 0.0, goose.y - roads.y + 4.0)
  tab.point_at(css("#ware-goose"), goose.width / 2.0, 2.0)
  tab.double_click(css("#ware-goose"))
  expect tab.is_visible("Day 2, noon") and are_both_in_panel(tab, screen, ".refusal, #ware-goose")
}
