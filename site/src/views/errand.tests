import test_tabs { css, open_tab }
import ../testing/playing { please_the_widow, swap_for, trade_up_to_the_boat }

with test_tabs

test "the errand lists what would do, and each can be asked after" {
  tab = open_tab("/")
  expect tab.texts(css(".errand .chip")) == ["bicycle", "rowing boat", "pony"]
  tab.click("Ask after the rowing boat")
  expect tab.value(css(".enquiry select")) == "boat"
  expect tab.texts(css(".hearsay"))
    == ["Tibbs had the rowing boat at Market Cross yesterday noon, says Dolly."]
  trade_up_to_the_boat(tab)
  expect tab.texts(css(".wanted")) == ["Take your rowing boat to Larkrise."]
}

test "solving the widow's trouble makes her want the hoop" {
  tab = open_tab("/")
  please_the_widow(tab)
  expect tab.texts(css(".outcome"))
    == ["Widow Thorne tried the rowing boat round the duck pond, and began to pack. But now…"]
  expect tab.texts(css(".errand .chip")) == ["hoop"]
  swap_for(tab, :house)
  expect tab.texts(css(".refusal")) == ["“And what good would the gold watch do me?”"]
}
