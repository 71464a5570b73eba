import test_tabs { BrowserTab, css }
import ./looking { Viewport, four_at_the_cross, open_at, shows_in_panel }

with test_tabs

type Press = click | enter | double_click

fn offer(tab: BrowserTab, ware: Str, press: Press) {
  match press {
    :click => tab.click(css(ware))
    :enter => tab.press_in(css(ware), "enter")
    :double_click => tab.double_click(css(ware))
  }
}

test "Dr Finch's answer and his goose are both in view, and being refused isn't a move" {
  set_time_limit(120s)
  viewport: Viewport = each((1366, 768), (390, 800), (360, 640))
  tab = open_at(viewport, four_at_the_cross)
  if each(false, true) { tab.click("Hint") }
  tab.click("Dr Finch")
  offer(tab, "#ware-goose", each(Press.all))
  expect tab.texts(css(".refusal")) == ["“And what good would the gold watch do me?”"]
  expect shows_in_panel(tab, viewport, ".refusal, #ware-goose")
  expect tab.texts(css(".date, .satchel h2")) == ["Day 2, noon", "You have the gold watch 7 coins"]
}
