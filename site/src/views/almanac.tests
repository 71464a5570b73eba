import test_tabs { css, open_tab }
import ../testing/playing { wait_here }

with test_tabs

test "the forecast counts down to the snow, and turns red with two days to go" {
  tab = open_tab("/")
  wait_here(tab, 32)
  expect tab.texts(css(".forecast:not(.soon)")) == ["3 more days before the snow"]
  wait_here(tab, 1)
  expect tab.texts(css(".forecast.soon")) == ["2 more days before the snow"]
  wait_here(tab, 3)
  expect tab.texts(css(".forecast.soon")) == ["1 more day before the snow"]
}
