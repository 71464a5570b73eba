// The steps that tests take on the page, and what they read back from it.
import json
import test_tabs { BrowserTab, TabStorageArea, css, open_tab }
import ../rules/bookmarks { Bookmarks }
import ../rules/places { Place }
import ../rules/things { Thing }
import ../rules/volumes { Number, Volume, named_volumes }
import ./save_text { saved_text_of }

pub const what_and_when = css(".date, .satchel h2")

pub fn swap_for(tab: BrowserTab, thing: Thing) { tab.click(css("#ware-{thing.name}")) }
pub fn walk_to(tab: BrowserTab, place: Place) { tab.click("Walk to {place.label}") }

pub fn wait_here(tab: BrowserTab, times: Size) {
  for _ in 0..times { tab.click("Wait here") }
}

pub fn ask_after(tab: BrowserTab, thing: Thing) { tab.type("Ask after", "the {thing.label}") }

// Loads the page with this text as its saved games. The first release saved in :local.
pub fn open_saved(text: Str, area: TabStorageArea = :unsent) -> BrowserTab {
  tab = open_tab("/")
  tab.store(area, "bookmarks", text, is_heard: false)
  tab.reload()
  tab
}

// Loads the page with this tale open, and no moves saved.
pub fn open_numbered(number: Number) -> BrowserTab {
  open_saved(saved_text_of([], :numbered(number), _ => ""))
}

pub fn open_tale(tab: BrowserTab, volume: Volume) {
  tab.click("Tales")
  if volume is :numbered(number) {
    tab.type("Tale number", "{number}")
    tab.click("Open")
  } else {
    tab.click(css("#volume-{volume.name}"))
  }
}

// `open` is the open tale's title. `tales` has what each spine says, as in "Tale 17 At day 2", but
// leaves out the named tales that say "Not begun".
pub data ShelfWords { open: Text, tales: List<Text> }

// Leaves the shelf open or closed, as it found it.
pub fn read_shelf(tab: BrowserTab) -> ShelfWords {
  was_closed = tab.count(css(".shelf")) == 0
  if was_closed { tab.click("Tales") }
  spines = tab.texts(css(".volume"))
  [open] = tab.texts(css(`.volume[aria-current="true"] b`)) else panic("just one tale is open")
  if was_closed { tab.click("Close") }

  // The eight come first.
  for nth, volume in named_volumes { expect spines[nth].starts_with(volume.title()) }
  begun = spines[..8].filter(spine => not spine.ends_with("Not begun"))
  ShelfWords { open, tales: begun + spines[8..] }
}

pub fn stored_bookmarks(tab: BrowserTab) -> Bookmarks {
  json.decode<Bookmarks>(tab.stored(:unsent, "bookmarks") else panic("the save has gone"))
}

// This and the two below play the first tale. It ends at Market Cross, on the evening of day 1.
pub fn trade_up_to_the_boat(tab: BrowserTab) {
  swap_for(tab, :scooter)
  walk_to(tab, :market)
  swap_for(tab, :lantern)
  swap_for(tab, :cheese)
  tab.click("Wait here")
  swap_for(tab, :boat)
}

// Ends at Larkrise, on the morning of day 2.
pub fn please_the_widow(tab: BrowserTab) {
  trade_up_to_the_boat(tab)
  walk_to(tab, :larkrise)
  swap_for(tab, :watch)
}

// Ends at Larkrise, on the morning of day 4.
pub fn bring_back_the_hoop(tab: BrowserTab) {
  please_the_widow(tab)
  walk_to(tab, :market)
  for thing in [Thing.clock, Thing.bicycle, Thing.rope] { swap_for(tab, thing) }
  walk_to(tab, :green)
  walk_to(tab, :ferry)
  swap_for(tab, :hoop)
  for place in [Place.green, Place.market, Place.larkrise] { walk_to(tab, place) }
}
