import test_tabs { BrowserTab, css, open_tab }
import ../rules/shelf { Volume }
import ../rules/things { Thing }
import ./playing { swap_for }

with test_tabs

fn hint(tab: BrowserTab) -> Text {
  tab.click("Hint")
  tab.texts(css(".magpie i")).join("").replace("“", "").replace(".”", "")
}

test "doing what the magpie says wins the house" {
  tab = open_tab("/")
  tab.click("Tales")
  tab.click(css("#volume-{each(Volume.coast_road, Volume.first_frost).name}"))
  for _ in 0..40 {
    if tab.is_visible(css(".closing")) { break }
    words = hint(tab)
    if words.cut_text(" for the ") is (_, some(label)) {
      swap_for(
        tab,
        Thing.all.first_where(thing => thing.label == label) else panic("no such thing"),
      )
    } else {
      tab.click(words.replace(" a while", ""))
    }
  }

  expect tab.is_visible("Next tale")
}

test "a hint goes once you move, and the next is for where you are" {
  tab = open_tab("/")
  expect hint(tab) == "Swap with Parson Quill for the scooter"
  swap_for(tab, :scooter)
  expect tab.count(css(".magpie")) == 0
  expect hint(tab) == "Walk to Market Cross"
  tab.click("Step back")
  expect hint(tab) == "Swap with Parson Quill for the scooter"
}

test "the magpie says so when it finds no way" {
  tab = open_tab("/")
  for _ in 0..41 { tab.click("Wait here") }
  expect hint(tab) == "I can't see a way to the house from here. You might step back a little"
}
