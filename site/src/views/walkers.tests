import test_tabs { css, open_tab, wait }
import ../rules/people { Person }
import ../rules/volumes { Volume }
import ../testing/games { crowd_in_last_coach, four_at_the_cross }
import ../testing/looking { is_in_view, laptop, open_by_touch, open_on, phone }

with test_tabs

const words = css(".recollection")

fn face_of(person: Person) -> Text { css("#walker-{person.name} > .inked") }

test "a tap on the widow's face says who she is, and a tap on Larkrise still walks" {
  set_time_limit(120s)
  tab = open_by_touch(phone, "/")
  tab.tap(face_of(:widow))
  expect tab.texts(css(".date")) == ["Day 1, morning"] and tab.is_disabled("Step back")
  expect tab.texts(words) == ["Widow Thorne, the lady of Larkrise. You haven't met."]
  expect is_in_view(tab, phone, ".recollection")
  tab.tap(css("#place-larkrise .nameplate"))
  expect tab.count(words) == 0
  expect tab.texts(css(".date, .destination.here")) == ["Day 1, noon", "Market Cross"]
}

test "a click on Parson Quill's face says what you remember of him" {
  set_time_limit(120s)
  tab = open_on(laptop, four_at_the_cross)
  tab.click(face_of(:parson))
  expect tab.texts(css(".date, .destination.here")) == ["Day 2, noon", "Market Cross"]
  expect tab.texts(words) == [
    "Parson Quill, the preacher. Had the ladder and the hoop yesterday morning, but has swapped since.",
  ]
}

test "every face and badge gives its tooltip's words, wholly in view, and none is a move" {
  set_time_limit(240s)
  (screen, volume, game) = each(
    (phone, Volume.coast_road, four_at_the_cross),
    (laptop, Volume.last_coach, crowd_in_last_coach),
  )
  tab = open_on(screen, game, volume: volume)
  before = tab.stored(:unsent, "bookmarks")
  for person in Person.all {
    tip = tab.attribute(css("#walker-{person.name}"), "data-tip") else panic("it has no tooltip")
    for part in [face_of(person), css("#walker-{person.name} .bubble")] {
      if tab.count(part) == 0 { continue }
      tab.click(part)
      expect tab.stored(:unsent, "bookmarks") == before
      expect tab.texts(words) == [tip] and is_in_view(tab, screen, ".recollection")
      tab.click(css("h1"))
      expect tab.count(words) == 0
    }
  }
}

test "the words go at a move, however it's made, or at a press elsewhere" {
  set_time_limit(120s)
  (tab, other) = (open_on(laptop, "scooter"), open_tab("/"))
  for way in ["another tab", "Wait here", "Step back", "Hint", "escape", "enter"] {
    tab.click(face_of(:widow))
    expect tab.count(words) == 1
    match way {
      "another tab" => other.click("Wait here")
      "escape" => tab.press("escape")
      "enter" => tab.press_in("Rules", "enter")
      else => tab.click(way)
    }

    expect tab.count(words) == 0
  }

  expect tab.has_text(css(".how-to-play"), "Tap or click a face, or its badge")
}

test "the words stay for the same face and for themselves, and give way to another face's" {
  set_time_limit(120s)
  tab = open_on(laptop, "")
  for button in ["Hint", css("#ware-ladder")] { tab.click(button) }
  tab.double_click(face_of(:widow))
  tab.click(words)
  tab.hover(face_of(:widow))
  wait(1s)
  expect tab.texts(css(".floating-panel"))
    == ["Widow Thorne, the lady of Larkrise. You haven't met."]
  tab.click(face_of(:rower))
  expect tab.texts(css(".floating-panel")) == ["Marl, the ferrywoman. You haven't met."]
  expect tab.is_disabled("Step back") and tab.count(css(".magpie, .refusal")) == 2

  // Resting the mouse on a face still works too.
  tab.click(css("h1"))
  tab.hover(face_of(:widow))
  wait(1s)
  expect tab.texts(css(".floating-panel"))
    == ["Widow Thorne, the lady of Larkrise. You haven't met."]
}
