import test_tabs { BrowserTab, css, open_tab }
import ../rules/old_saves { won_game }
import ../rules/volumes { Volume }
import ../testing/games { moves_of }
import ../testing/playing {
  ask_after, open_saved, open_tale, read_shelf, stored_bookmarks, swap_for,
}
import ../testing/save_text { saved_text_of }

with test_tabs

const offer = "Bring back earlier games"
const question = css("dialog.confirm")

// A release from before the numbered tales couldn't read this.
fn won_and_tale_17() -> Text {
  saved_text_of([:coast_road, :numbered(17)], :numbered(17), volume => {
    if volume == :coast_road { won_game(volume) } else { ">green" }
  })
}

// Opens the shelf after a rollback, in which two of the named tales were played.
fn open_after_rollback() -> BrowserTab {
  tab = open_saved(saved_text_of([:coast_road, :first_frost], :coast_road, volume => {
    " >green".repeat(if volume == :coast_road { 1 } else { 3 })
  }))

  tab.store(:unsent, "bookmarks.unread", won_and_tale_17(), is_heard: false)
  tab.reload()
  tab.click("Tales")
  tab
}

const all_three: List<Text> = [
  "The Road to the Coast Won on day 4",
  "First Frost At day 2",
  "Tale 17 At day 1",
]

test "games that an earlier release put aside are brought back, after a question" {
  tab = open_after_rollback()
  tab.click(offer)
  expect tab.is_visible("Your present moves in “The Road to the Coast” will be forgotten.")
  expect not tab.has_text(question, "First Frost") and not tab.has_text(question, "Tale 17")
  tab.click("Cancel")
  expect tab.is_visible("Day 1, noon") and tab.is_visible(offer)

  for button in [offer, "Bring back"] { tab.click(button) }
  expect read_shelf(tab).tales == all_three and not tab.is_visible(offer)
  tab.reload()
  expect tab.is_visible("Larkrise is yours, on day 4.")
  tab.click("Tales")
  expect read_shelf(tab).tales == all_three and not tab.is_visible(offer)
}

test "when the open tale's game is brought back, its hint goes, and you go on asking after a thing" {
  tab = open_saved(saved_text_of([:coast_road], :coast_road, _ => ">inn"))
  tab.store(:unsent, key_of(0), saved_text_of([:coast_road], :coast_road, _ => "scooter >market"))
  ask_after(tab, :cow)
  expect tab.texts(css(".hearsay")) == ["Marl had the cow at the Ferry this morning, says Dolly."]
  tab.click("Hint")
  expect tab.is_visible(css(".magpie"))
  for button in ["Tales", offer, "Bring back", "Close"] { tab.click(button) }
  expect tab.texts(css(".satchel h2")) == ["You have the scooter 3 coins"]
  expect tab.count(css(".magpie")) == 0
  expect tab.texts(css(".hearsay")) == ["Marl had the cow at the Forge yesterday noon, says Hetty."]
}

test "the shelf doesn't offer to bring back nothing, or text that can't be read, which is kept" {
  tab = open_tab("/")
  tab.click("Tales")
  expect not tab.is_visible(offer)
  tab.click("Close")
  swap_for(tab, :scooter)
  text = tab.stored(:unsent, "bookmarks") else panic("nothing was saved")
  damaged = text[..text.size - 10]
  tab.store(:unsent, "bookmarks", damaged, is_heard: false)
  tab.reload()
  expect tab.is_visible("Your saved games couldn't be read.")
  for button in ["Wait here", "Tales"] { tab.click(button) }
  expect not tab.is_visible(offer) and tab.stored(:unsent, "bookmarks.unread") == damaged
}

test "the question about put-aside games names every tale that loses moves, or says that none does" {
  (present, second, words) = each(
    ("", "", "None of your present moves will be forgotten."),
    (">green", "", "None of your present moves will be forgotten."),
    (
      ">inn",
      "",
      "Your present moves in “A Wind off the Sea”, “First Frost” and “Tale 17” will be forgotten.",
    ),
    (
      "",
      ">inn",
      "None of your present moves will be forgotten. More than one game of “First Frost” was put aside, and only the one that got furthest will be kept.",
    ),
  )
  three: List<Volume> = [:sea_wind, :first_frost, :numbered(17)]
  tab = open_saved(saved_text_of(three, :coast_road, _ => present))
  tab.store(:unsent, key_of(0), saved_text_of(three, :coast_road, _ => ">green >green"))
  for nth in 1..3 {
    tab.store(:unsent, key_of(nth), saved_text_of([:first_frost], :numbered(1), _ => second))
  }

  for button in ["Tales", offer] { tab.click(button) }
  expect tab.is_visible(words)
}

test "games that are brought back stay put aside until they're really saved" {
  tab = open_after_rollback()
  tab.set_storage_full(true)
  for _ in 0..2 {
    for button in [offer, "Bring back"] { tab.click(button) }
    expect tab.stored(:unsent, "bookmarks.unread") == won_and_tale_17()
  }

  tab.set_storage_full(false)
  for button in [offer, "Bring back"] { tab.click(button) }
  tab.reload()
  tab.click("Tales")
  expect read_shelf(tab).tales == all_three and not tab.is_visible(offer)
}

test "games are brought back over a damaged save, which is put aside in its turn" {
  tab = open_saved("\{nonsense")
  tab.store(:unsent, "bookmarks.unread", won_and_tale_17())
  for button in ["Tales", offer, "Bring back"] { tab.click(button) }
  expect read_shelf(tab).tales == [all_three[0], all_three[2]] and not tab.is_visible(offer)
  expect tab.stored(:unsent, key_of(1)) == "\{nonsense"
}

test "bringing games back doesn't forget a tale that another tab begins while the question is up" {
  (tab, other) = (open_after_rollback(), open_tab("/"))
  tab.click(offer)
  open_tale(other, :numbered(17))
  other.click("Walk to The Inn")
  before = all_stored(tab)
  tab.click("Bring back")
  expect all_stored(tab) == before and tab.count(css("dialog")) == 0
  expect tab.is_visible("This tale had moved on in another tab, so nothing was changed.")
  for button in ["Tales", offer] { tab.click(button) }
  expect tab.has_text(question, "“The Road to the Coast” and “Tale 17”")
}

test "a tale that wasn't put aside keeps a move that's made while the question is up" {
  (tab, other) = (open_after_rollback(), open_tab("/"))
  tab.click(offer)
  open_tale(other, :sea_wind)
  for button in ["Wait here", "Tales"] { other.click(button) }
  expect other.is_visible(offer)
  tab.click("Bring back")
  expect read_shelf(other).tales.size == 4 and not other.is_visible(offer)
  expect tab.texts(css(".tale-title")) == ["A Wind off the Sea"]
}

test "text that's put aside while the question is up is left for another question" {
  tab = open_after_rollback()
  tab.click(offer)
  (key, newer) = (key_of(each(0, 1)), saved_text_of([:numbered(18)], :coast_road, _ => ">inn"))
  tab.store(:unsent, key, newer)
  tab.click("Bring back")
  expect tab.stored(:unsent, key) == newer and tab.is_visible(offer)
}

test "the keyboard keeps its place on the shelf once games have been brought back" {
  tab = open_after_rollback()
  for button in [offer, "Bring back"] { tab.press_in(button, "enter") }
  expect tab.is_focused(css("#volume-coast_road"))
}

const drawn_volumes: List<Volume> = [:coast_road, :first_frost, :numbered(17), :numbered(251)]

// Any of these may be ahead of another, behind it or on a different path.
const drawn_games: List<Text> = ["", ">green", ">green >inn", ">market", "scooter >market", ""]

// Which tale is open, and which game each has.
data Save { open: u8, picks: [u8; 4], is_cut_short: Bool }
type Saves = List<Save> where it.size <= 3

fn Save.game_in(self, volume: Volume) -> Text {
  drawn_games[@picks[drawn_volumes.find(volume) else panic("it's not drawn")] % drawn_games.size]
}

fn Save.whole_text(self) -> Text {
  saved_text_of(
    drawn_volumes,
    drawn_volumes[@open % drawn_volumes.size],
    volume => @game_in(volume),
  )
}

fn Save.text(self) -> Text {
  whole = @whole_text()
  if @is_cut_short { whole[..whole.size - 10] } else { whole }
}

// Each text that's put aside gets a key of its own.
fn key_of(nth: Size) -> Text {
  if nth == 0 { "bookmarks.unread" } else { "bookmarks.unread.{nth + 1}" }
}

fn all_stored(tab: BrowserTab) -> List<(Text, Text?)> {
  tab.stored_keys(:unsent).map(key => (key, tab.stored(:unsent, key)))
}

test "whatever was put aside comes back whole, and the question names just the tales that lose moves" (
  present: Save,
  put_aside: Saves,
) {
  set_time_limit(240s)
  tab = open_saved(present.whole_text())
  for nth, save in put_aside { tab.store(:unsent, key_of(nth), save.text()) }
  tab.click("Tales")
  readable = put_aside.filter(save => not save.is_cut_short)
  is_offered = readable.any(save => drawn_volumes.any(volume => save.game_in(volume) != ""))
  expect tab.is_visible(offer) == is_offered
  if not is_offered { return }

  before = all_stored(tab)
  for button in [offer, "Cancel", offer] { tab.click(button) }
  expect all_stored(tab) == before
  asked = tab.texts(question)[0]
  tab.click("Bring back")
  expect not tab.is_visible(offer)
    and stored_bookmarks(tab).open == drawn_volumes[present.open % drawn_volumes.size]
  for volume in drawn_volumes {
    (had, has) = (moves_of(present.game_in(volume)), stored_bookmarks(tab).moves_in(volume))
    waiting = readable.map(save => moves_of(save.game_in(volume))).filter(it => not it.is_empty())
    expect if waiting.is_empty() { has == had } else { waiting.has(has) }
    is_any_lost = (waiting + [had]).any(moves => not has.starts_with(moves))
    expect asked.contains("“{volume.title()}”") == is_any_lost
  }

  for nth, save in put_aside {
    if save.is_cut_short { expect tab.stored(:unsent, key_of(nth)) == save.text() }
  }
}
