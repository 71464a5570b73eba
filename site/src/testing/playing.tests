// Plays the first tale through the page, for the tests of its later stages.
import test_tabs { BrowserTab, css, open_tab }
import ../rules/places { Place }
import ../rules/things { Thing }
import ../rules/volumes { Number, Volume }
import ./save_text { saved_text_of }

pub fn swap_for(tab: BrowserTab, thing: Thing) { tab.click(css("#ware-{thing.name}")) }
pub fn walk_to(tab: BrowserTab, place: Place) { tab.click("Walk to {place.label}") }

// Loads the page with this text as its saved games.
pub fn open_saved(text: Str) -> BrowserTab {
  tab = open_tab("/")
  tab.store(:unsent, "bookmarks", text, is_heard: false)
  tab.reload()
  tab
}

// Loads the page with this tale open, and no moves saved.
pub fn open_numbered(number: Number) -> BrowserTab {
  open_saved(saved_text_of([], :numbered(number), _ => ""))
}

pub fn wait_here(tab: BrowserTab, times: Size) {
  for _ in 0..times { tab.click("Wait here") }
}

pub fn open_tale(tab: BrowserTab, volume: Volume) {
  tab.click("Tales")
  if volume is :numbered(number) {
    tab.type("Tale number", "{number}")
    tab.click("Open")
  } else {
    tab.click(css("#volume-{volume.name}"))
  }
}

// Ends at Market Cross, on the evening of day 1.
pub fn trade_up_to_the_boat(tab: BrowserTab) {
  swap_for(tab, :scooter)
  walk_to(tab, :market)
  swap_for(tab, :lantern)
  swap_for(tab, :cheese)
  tab.click("Wait here")
  swap_for(tab, :boat)
}

// Ends at Larkrise, on the morning of day 2.
pub fn please_the_widow(tab: BrowserTab) {
  trade_up_to_the_boat(tab)
  walk_to(tab, :larkrise)
  swap_for(tab, :watch)
}

// Ends at Larkrise, on the morning of day 4.
pub fn bring_back_the_hoop(tab: BrowserTab) {
  please_the_widow(tab)
  walk_to(tab, :market)
  for thing in [Thing.clock, Thing.bicycle, Thing.rope] { swap_for(tab, thing) }
  walk_to(tab, :green)
  walk_to(tab, :ferry)
  swap_for(tab, :hoop)
  for place in [Place.green, Place.market, Place.larkrise] { walk_to(tab, place) }
}
