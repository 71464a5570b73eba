import test_tabs { css, open_tab }
import ../testing/playing { open_numbered }

with test_tabs

test "the prologue shows until the first move, and the rules are always at hand" {
  tab = open_tab("/")
  expect tab.texts(css(".prologue h2")) == ["The Road to the Coast"]
  tab.click("Wait here")
  expect tab.count(css(".prologue")) == 0
  tab.click("Rules")
  expect tab.is_visible("Directions go stale")
  tab.press("escape")
  expect not tab.is_visible("Directions go stale")
}

test "the opening words send you off if nobody here would swap, and the rules explain passing" {
  (number, is_anybody_willing) = each((251, true), (17, false))
  tab = open_numbered(number)
  expect tab.texts(css(".prologue h2")) == ["Tale {number}"]
  expect (tab.count(css(".willing")) > 0) == is_anybody_willing
  expect tab.has_text(css(".prologue"), "Swap your hoop with somebody") == is_anybody_willing
  expect tab.has_text(css(".prologue"), "Nobody here will swap yet") == not is_anybody_willing
  tab.click("Rules")
  expect tab.is_visible("In numbered tales, troubles pass")
}
