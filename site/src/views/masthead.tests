import test_tabs { css, open_tab }
import ../rules/volumes { named_volumes }
import ../testing/looking { is_in_view, laptop, open_on, phone }
import ../testing/playing { open_numbered, open_tale, swap_for, wait_here }

with test_tabs

test "the open tale's title shows before and after a move, and changes with the tale" {
  tab = open_tab("/")
  expect tab.texts(css(".tale-title")) == ["The Road to the Coast"]
  swap_for(tab, :scooter)
  expect tab.texts(css(".tale-title")) == ["The Road to the Coast"]
  open_tale(tab, :numbered(17))
  expect tab.texts(css(".tale-title")) == ["Tale 17"]
}

test "the title is in view at the top of the page, with the notebook open" {
  screen = each(phone, laptop)
  tab = open_numbered(9)
  tab.resize(screen.width, screen.height)
  wait_here(tab, 9)
  tab.click("Notebook")
  expect tab.texts(css(".masthead .tale-title")) == ["Tale 9"]
  expect is_in_view(tab, screen, ".tale-title")
}

test "the longest title takes no more room than the shortest" {
  screen = each(phone, laptop)
  longest = named_volumes.max_by(volume => volume.title().size) else panic("there are eight")
  short = open_on(screen, ">green", volume: :numbered(9)).bounding_box(css(".map"))
  tab = open_on(screen, ">green", volume: longest)
  expect is_in_view(tab, screen, ".tale-title") and tab.bounding_box(css(".map")) == short
}
