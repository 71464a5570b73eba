import json
import test_tabs { BrowserTab, css, open_tab }
import ../rules/bookmarks { Bookmarks }
import ../rules/old_saves { moves_of, saved_text_of, won_game }
import ../rules/shelf { Volume }
import ./playing { open_saved, swap_for }

with test_tabs

const offer = "Bring back earlier games"
const question = css("dialog.confirm")

// A release from before the numbered tales couldn't read this.
fn won_and_tale_17() -> Text {
  saved_text_of([:coast_road, :numbered(17)], :numbered(17), volume => {
    if volume == :coast_road { won_game(volume) } else { ">green" }
  })
}

// Opens the shelf after a rollback, in which two of the named tales were played.
fn open_after_rollback() -> BrowserTab {
  tab = open_saved(saved_text_of([:coast_road, :first_frost], :coast_road, volume => {
    " >green".repeat(if volume == :coast_road { 1 } else { 3 })
  }))

  tab.store(:unsent, "bookmarks.unread", won_and_tale_17(), is_heard: false)
  tab.reload()
  tab.click("Tales")
  tab
}

fn begun(tab: BrowserTab) -> List<Text> {
  tab.texts(css(".volume")).filter(text => not text.ends_with("Not begun"))
}

const all_three: List<Text> = [
  "The Road to the Coast Won on day 4",
  "First Frost At day 2",
  "Tale 17 At day 1",
]

test "games that an earlier release put aside are brought back, after a question" {
  tab = open_after_rollback()
  tab.click(offer)
  expect tab.is_visible("Your present moves in “The Road to the Coast” will be forgotten.")
  expect not tab.has_text(question, "First Frost") and not tab.has_text(question, "Tale 17")
  tab.click("Cancel")
  expect tab.is_visible("Day 1, noon") and tab.is_visible(offer)

  for button in [offer, "Bring back"] { tab.click(button) }
  expect begun(tab) == all_three and not tab.is_visible(offer)
  tab.reload()
  expect tab.is_visible("Larkrise is yours, on day 4.")
  tab.click("Tales")
  expect begun(tab) == all_three and not tab.is_visible(offer)
}

test "there's no button for nothing, or for text that can't be read, which is kept" {
  tab = open_tab("/")
  tab.click("Tales")
  expect not tab.is_visible(offer)
  tab.click("Close")
  swap_for(tab, :scooter)
  text = tab.stored(:unsent, "bookmarks") else panic("nothing was saved")
  damaged = text[..text.size - 10]
  tab.store(:unsent, "bookmarks", damaged, is_heard: false)
  tab.reload()
  expect tab.is_visible("Your saved games couldn't be read.")
  for button in ["Wait here", "Tales"] { tab.click(button) }
  expect not tab.is_visible(offer) and tab.stored(:unsent, "bookmarks.unread") == damaged
}

const volumes: List<Volume> = [:coast_road, :first_frost, :numbered(17), :numbered(251)]

// Any of these may be ahead of another, behind it or on a different path.
const games: List<Text> = ["", ">green", ">green >inn", ">market", "scooter >market", ""]

// Which tale is open, and which game each has.
data Save { open: u8, picks: [u8; 4], is_cut_short: Bool }
type Saves = List<Save> where it.size <= 3

fn Save.game_in(self, volume: Volume) -> Text {
  games[@picks[volumes.find(volume) else panic("it's not drawn")] % games.size]
}

fn Save.whole_text(self) -> Text {
  saved_text_of(volumes, volumes[@open % volumes.size], volume => @game_in(volume))
}

fn Save.text(self) -> Text {
  whole = @whole_text()
  if @is_cut_short { whole[..whole.size - 10] } else { whole }
}

// Each text that's put aside gets a key of its own.
fn key_of(nth: Size) -> Text {
  if nth == 0 { "bookmarks.unread" } else { "bookmarks.unread.{nth + 1}" }
}

fn all_stored(tab: BrowserTab) -> List<(Text, Text?)> {
  tab.stored_keys(:unsent).map(key => (key, tab.stored(:unsent, key)))
}

fn saved(tab: BrowserTab) -> Bookmarks {
  json.decode<Bookmarks>(tab.stored(:unsent, "bookmarks") else panic("the save has gone"))
}

test "whatever was put aside comes back whole, and the question names just the tales that lose moves" (
  present: Save,
  put_aside: Saves,
) {
  set_time_limit(240s)
  tab = open_saved(present.whole_text())
  for nth, save in put_aside { tab.store(:unsent, key_of(nth), save.text()) }
  tab.click("Tales")
  readable = put_aside.filter(save => not save.is_cut_short)
  is_offered = readable.any(save => volumes.any(volume => save.game_in(volume) != ""))
  expect tab.is_visible(offer) == is_offered
  if not is_offered { return }

  before = all_stored(tab)
  for button in [offer, "Cancel", offer] { tab.click(button) }
  expect all_stored(tab) == before
  asked = tab.texts(question)[0]
  tab.click("Bring back")
  expect not tab.is_visible(offer) and saved(tab).open == volumes[present.open % volumes.size]
  for volume in volumes {
    (had, has) = (moves_of(present.game_in(volume)), saved(tab).moves_in(volume))
    earlier = readable.map(save => moves_of(save.game_in(volume))).filter(it => not it.is_empty())
    expect if earlier.is_empty() { has == had } else { earlier.has(has) }
    is_any_lost = (earlier + [had]).any(moves => not has.starts_with(moves))
    expect asked.contains("“{volume.title()}”") == is_any_lost
  }

  for nth, save in put_aside {
    if save.is_cut_short { expect tab.stored(:unsent, key_of(nth)) == save.text() }
  }
}
