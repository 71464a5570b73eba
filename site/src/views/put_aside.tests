import test_tabs { BrowserTab, css, open_tab }
import ../rules/old_saves { saved_text_of, won_game }
import ./playing { open_saved, swap_for }

with test_tabs

const offer = "Bring back earlier games"
const question = css("dialog.confirm")

// A release from before the numbered tales couldn't read this.
fn won_and_tale_17() -> Text {
  saved_text_of([:coast_road, :numbered(17)], :numbered(17), volume => {
    if volume == :coast_road { won_game(volume) } else { ">green" }
  })
}

// Opens the shelf after a rollback, in which two of the named tales were played.
fn open_after_rollback() -> BrowserTab {
  tab = open_saved(saved_text_of([:coast_road, :first_frost], :coast_road, volume => {
    " >green".repeat(if volume == :coast_road { 1 } else { 3 })
  }))

  tab.store(:unsent, "bookmarks.unread", won_and_tale_17(), is_heard: false)
  tab.reload()
  tab.click("Tales")
  tab
}

fn begun(tab: BrowserTab) -> List<Text> {
  tab.texts(css(".volume")).filter(text => not text.ends_with("Not begun"))
}

const all_three: List<Text> = [
  "The Road to the Coast Won on day 4",
  "First Frost At day 2",
  "Tale 17 At day 1",
]

test "games that an earlier release put aside are brought back, after a question" {
  tab = open_after_rollback()
  tab.click(offer)
  expect tab.is_visible("Your present moves in “The Road to the Coast” will be forgotten.")
  expect not tab.has_text(question, "First Frost") and not tab.has_text(question, "Tale 17")
  tab.click("Cancel")
  expect tab.is_visible("Day 1, noon") and tab.is_visible(offer)

  for button in [offer, "Bring back"] { tab.click(button) }
  expect begun(tab) == all_three and not tab.is_visible(offer)
  tab.reload()
  expect tab.is_visible("Larkrise is yours, on day 4.")
  tab.click("Tales")
  expect begun(tab) == all_three and not tab.is_visible(offer)
}

test "there's no button for nothing, or for text that can't be read, which is kept" {
  tab = open_tab("/")
  tab.click("Tales")
  expect not tab.is_visible(offer)
  tab.click("Close")
  swap_for(tab, :scooter)
  text = tab.stored(:unsent, "bookmarks") else panic("nothing was saved")
  damaged = text[..text.size - 10]
  tab.store(:unsent, "bookmarks", damaged, is_heard: false)
  tab.reload()
  expect tab.is_visible("Your saved games couldn't be read.")
  for button in ["Wait here", "Tales"] { tab.click(button) }
  expect not tab.is_visible(offer) and tab.stored(:unsent, "bookmarks.unread") == damaged
}
