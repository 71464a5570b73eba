import test_tabs { BrowserTab, css, open_blank_tab }
import ./looking { four_at_the_cross, is_in_view, open_on }

with test_tabs

const words = css(".recollection")

fn face_of(person: Person) -> Text { css("#walker-{person.name} > .inked") }

test "a tap on the widow's face says who she is, and a tap on Larkrise still walks" {
  set_time_limit(120s)
  tab = open_blank_tab()
  tab.add_touch_screen()
  tab.resize(390, 800)
  tab.visit("/")
  tab.tap(face_of(:widow))
  expect tab.texts(css(".date")) == ["Day 1, morning"] and tab.is_disabled("Step back")
  expect tab.texts(words) == ["Widow Thorne, the lady of Larkrise. You haven't met."]
  expect is_in_view(tab, :phone, ".recollection")
  tab.tap(css("#place-larkrise .nameplate"))
  expect tab.count(words) == 0
  expect tab.texts(css(".date, .destination.here")) == ["Day 1, noon", "Market Cross"]
}

test "a click on Parson Quill's face says what you remember of him" {
  set_time_limit(120s)
  tab = open_on(:laptop, four_at_the_cross)
  tab.click(face_of(:parson))
  expect tab.texts(css(".date, .destination.here")) == ["Day 2, noon", "Market Cross"]
  expect tab.texts(words) == [
    "Parson Quill, the preacher. Had the ladder and the hoop yesterday morning, but has swapped since.",
  ]
}
