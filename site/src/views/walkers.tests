import test_tabs { css, open_tab, wait }
import ../rules/old_saves { lost_game, won_game }
import ../rules/people { Person, villagers }
import ../rules/volumes { Volume }
import ../testing/games { crowd_in_last_coach, four_at_the_cross }
import ../testing/looking { is_in_view, laptop, open_by_touch, open_on, phone }
import ../testing/onlooker { play_through, recall }
import ../testing/playing { open_numbered, swap_for, wait_here, walk_to }

with test_tabs

test "people stand on the map where they are" {
  tab = open_tab("/")
  swap_for(tab, :scooter)
  walk_to(tab, :market)

  // Dolly is alone at the Inn, which is at 640, 585. You're the first of five at Market Cross.
  expect tab.attribute(css("#walker-landlady"), "style") == "translate: 640px 632px;"
  expect tab.attribute(css("#walker-you"), "style") == "translate: 644px 362px;"
}

test "the map marks who would take your thing, and who has just swapped" {
  tab = open_tab("/")
  expect tab.count(css("#walker-parson .needs-round.met")) == 1
  swap_for(tab, :scooter)
  expect tab.count(css("#walker-parson .bubble")) == 0
  expect tab.count(css("#walker-teacher .needs-long:not(.met)")) == 1
  expect tab.count(css(".bargaining")) == 0

  walk_to(tab, :market)
  expect tab.count(css(".bargaining")) == 4
  for name in ["miller", "rower", "parson", "presser"] {
    expect tab.count(css("#walker-{name} .bargaining")) == 1
  }

  expect tab.attribute(css("#walker-teacher"), "data-tip")
    == "Miss Pym, the schoolmistress. Had the odd sock and the bucket this morning, and needs something long."
  expect tab.attribute(css("#walker-rower"), "data-tip") == "Marl, the ferrywoman. You haven't met."
}

test "once the trouble that you saw has passed, the map gives no need, and marks no swap" {
  tab = open_numbered(9)
  wait_here(tab, 8)
  expect tab.count(css(":is(#walker-parson, #walker-presser) .bubble")) == 2
  wait_here(tab, 1)
  expect tab.count(css(":is(#walker-parson, #walker-presser) :is(.bubble, .bargaining)")) == 0
}

test "all through a long tale, the map's tooltips and badges recall your last meetings" {
  set_time_limit(120s)
  volume = each(Volume.coast_road, Volume.first_frost, Volume.numbered(9), Volume.numbered(999))
  for game in [Text(won_game(volume)), lost_game(volume)] {
    _ = play_through(volume, game, (tab, tale) => {
      for person in villagers {
        recalled = recall(tale, person).map(it => it.tooltip) else "You haven't met."
        expect tab.attribute(css("#walker-{person.name}"), "data-tip")
          == "{person.called}, the {person.calling}. {recalled}"

        // A badge is there just when a need is recalled, and it's the need that they have now.
        badge = "#walker-{person.name} .bubble"
        expect tab.count(css(badge)) == if recalled.contains(", and needs ") { 1 } else { 0 }
        need = tale.now().need_of(person)?.name else "nothing"
        expect tab.count(css("{badge}:not(.needs-{need})")) == 0
      }
    })
  }
}

const words = css(".recollection")

fn face_of(person: Person) -> Text { css("#walker-{person.name} > .inked") }

test "a tap on the widow's face says who she is, and a tap on Larkrise still walks" {
  set_time_limit(120s)
  tab = open_by_touch(phone, "/")
  tab.tap(face_of(:widow))
  expect tab.texts(css(".date")) == ["Day 1, morning"] and tab.is_disabled("Step back")
  expect tab.texts(words) == ["Widow Thorne, the lady of Larkrise. You haven't met."]
  expect is_in_view(tab, phone, ".recollection")
  tab.tap(css("#place-larkrise .nameplate"))
  expect tab.count(words) == 0
  expect tab.texts(css(".date, .destination.here")) == ["Day 1, noon", "Market Cross"]
}

test "a click on Parson Quill's face says what you remember of him" {
  set_time_limit(120s)
  tab = open_on(laptop, four_at_the_cross)
  tab.click(face_of(:parson))
  expect tab.texts(css(".date, .destination.here")) == ["Day 2, noon", "Market Cross"]
  expect tab.texts(words) == [
    "Parson Quill, the preacher. Had the ladder and the hoop yesterday morning, but has swapped since.",
  ]
}

test "every face and badge gives its tooltip's words, wholly in view, and none is a move" {
  set_time_limit(240s)
  (screen, volume, game) = each(
    (phone, Volume.coast_road, four_at_the_cross),
    (laptop, Volume.last_coach, crowd_in_last_coach),
  )
  tab = open_on(screen, game, volume: volume)
  before = tab.stored(:unsent, "bookmarks")
  for person in Person.all {
    tip = tab.attribute(css("#walker-{person.name}"), "data-tip") else panic("it has no tooltip")
    for part in [face_of(person), css("#walker-{person.name} .bubble")] {
      if tab.count(part) == 0 { continue }
      tab.click(part)
      expect tab.stored(:unsent, "bookmarks") == before
      expect tab.texts(words) == [tip] and is_in_view(tab, screen, ".recollection")
      tab.click(css("h1"))
      expect tab.count(words) == 0
    }
  }
}

test "a pressed face's words go at a move, however it's made, or at a press elsewhere" {
  set_time_limit(120s)
  (tab, other) = (open_on(laptop, "scooter"), open_tab("/"))
  for way in ["another tab", "Wait here", "Step back", "Hint", "escape", "enter"] {
    tab.click(face_of(:widow))
    expect tab.count(words) == 1
    match way {
      "another tab" => other.click("Wait here")
      "escape" => tab.press("escape")
      "enter" => tab.press_in("Rules", "enter")
      else => tab.click(way)
    }

    expect tab.count(words) == 0
  }

  expect tab.has_text(css(".how-to-play"), "Tap or click a face, or its badge")
}

test "a face's words stay if they or that face are pressed, and give way to another face's" {
  set_time_limit(120s)
  tab = open_on(laptop, "")
  for button in ["Hint", css("#ware-ladder")] { tab.click(button) }
  tab.double_click(face_of(:widow))
  tab.click(words)
  tab.hover(face_of(:widow))
  wait(1s)
  expect tab.texts(css(".floating-panel"))
    == ["Widow Thorne, the lady of Larkrise. You haven't met."]
  tab.click(face_of(:rower))
  expect tab.texts(css(".floating-panel")) == ["Marl, the ferrywoman. You haven't met."]
  expect tab.is_disabled("Step back") and tab.count(css(".magpie, .refusal")) == 2

  // Resting the mouse on a face still works too.
  tab.click(css("h1"))
  tab.hover(face_of(:widow))
  wait(1s)
  expect tab.texts(css(".floating-panel"))
    == ["Widow Thorne, the lady of Larkrise. You haven't met."]
}
