// What a player can see without scrolling. A test that asks runs in Chromium.
import test_tabs { BoundingBox, BrowserTab, css, open_blank_tab }
import ../rules/volumes { Volume }
import ./playing { open_saved }
import ./save_text { saved_text }

pub data Screen { width: Int, height: Int }

pub fn Screen.new(width: Int, height: Int) -> Screen { Screen { width, height } }

pub const phone: Screen = Screen(390, 800)
pub const laptop: Screen = Screen(1366, 768)

// The game is loaded, since playing it by clicks would scroll the page.
pub fn open_on(screen: Screen, game: Str, volume: Volume = :coast_road) -> BrowserTab {
  tab = open_saved(saved_text(volume, _ => game))
  tab.resize(screen.width, screen.height)
  tab
}

pub fn open_by_touch(screen: Screen, address: Str) -> BrowserTab {
  tab = open_blank_tab()
  tab.add_touch_screen()
  tab.resize(screen.width, screen.height)
  tab.visit(address)
  tab
}

// How many matches are wholly in the window, and clear of the parts that can lie over others. The
// roads and the hint don't cover themselves, or what's in them.
pub fn count_in_view(tab: BrowserTab, screen: Screen, selector: Str) -> Size {
  window = BoundingBox { x: 0.0, y: 0.0, width: F64(screen.width), height: F64(screen.height) }
  above = css(":is(.roads, .magpie):not({selector}, :has(:is({selector})))")
  covers: List<BoundingBox> = if tab.count(above) > 0 { tab.bounding_boxes(above) } else { [] }
  tab.bounding_boxes(css(selector)).count(box => {
    encloses(window, box) and not covers.any(cover => cover.overlaps(box))
  })
}

// Whether every match is in view. The test fails if there's none.
pub fn is_in_view(tab: BrowserTab, screen: Screen, selector: Str) -> Bool {
  count_in_view(tab, screen, selector) == tab.bounding_boxes(css(selector)).size
}

// Whether there are two matches, and both are in view. On a wide screen, the panel also cuts off
// whatever has scrolled out of it.
pub fn are_both_in_panel(tab: BrowserTab, screen: Screen, selector: Str) -> Bool {
  (panel, boxes) = (tab.bounding_box(css(".leaf")), tab.bounding_boxes(css(selector)))
  boxes.size == 2 and boxes.all(box => encloses(panel, box)) and is_in_view(tab, screen, selector)
}

pub fn encloses(outer: BoundingBox, inner: BoundingBox) -> Bool {
  outer.x <= inner.x
    and inner.x + inner.width <= outer.x + outer.width
    and outer.y <= inner.y
    and inner.y + inner.height <= outer.y + outer.height
}
