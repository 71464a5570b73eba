import test_tabs { BrowserTab, css }
import ./looking { Screen, encloses, four_at_the_cross, is_in_view, open_on }
import ./playing { swap_for }

with test_tabs

const names = css(".roll button")

// On a wide screen, the panel cuts off whatever has scrolled out of it.
fn are_wares_in_view(tab: BrowserTab, screen: Screen, selector: Str) -> Bool {
  panel = tab.bounding_box(css(".leaf"))
  is_in_view(tab, screen, selector)
    and tab.bounding_boxes(css(selector)).count(box => encloses(panel, box)) == 2
}

test "on a phone, the first morning names the two people who would swap" {
  tab = open_on(:phone, "")
  expect tab.texts(names) == ["Parson Quill would swap", "Miss Pym would swap"]
  expect is_in_view(tab, :phone, ".roll button")
  tab.click("Miss Pym would swap")
  expect are_wares_in_view(tab, :phone, "#ware-sock, #ware-bucket")
  expect tab.is_disabled("Step back")
  swap_for(tab, :scooter)
  expect tab.texts(names) == ["Parson Quill", "Miss Pym"]
}

test "all four at Market Cross are named, and the last can be reached from the notebook" {
  screen = each(Screen.all)
  tab = open_on(screen, four_at_the_cross)
  expect tab.texts(names) == ["Dolly", "Tibbs would swap", "Jory", "Dr Finch"]
  expect is_in_view(tab, screen, ".roll button")
  tab.click("Notebook")
  tab.click("Dr Finch")
  expect are_wares_in_view(tab, screen, "#ware-rope, #ware-goose")
}
