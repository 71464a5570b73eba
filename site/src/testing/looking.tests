// What a player can see without scrolling. A test that asks runs in Chromium.
import test_tabs { BoundingBox, BrowserTab, css }
import ../rules/volumes { Volume }
import ./playing { open_saved }
import ./save_text { saved_text }

pub table Screen | width: Int | height: Int {
  phone          | 390        | 800
  laptop         | 1366       | 768
}

// Any other screen, by its width and height.
pub type Viewport = (Int, Int)

// The game is loaded, since playing it by clicks would scroll the page.
pub fn open_on(screen: Screen, game: Str, volume: Volume = :coast_road) -> BrowserTab {
  open_at((screen.width, screen.height), game, volume: volume)
}

pub fn open_at(viewport: Viewport, game: Str, volume: Volume = :coast_road) -> BrowserTab {
  tab = open_saved(saved_text(volume, _ => game))
  tab.resize(viewport.0, viewport.1)
  tab
}

// Whether every match is wholly in the window, and clear of the parts that can lie over others.
pub fn is_in_view(tab: BrowserTab, screen: Screen, selector: Str) -> Bool {
  shows_whole(tab, (screen.width, screen.height), selector)
}

pub fn shows_whole(tab: BrowserTab, viewport: Viewport, selector: Str) -> Bool {
  window = BoundingBox { x: 0.0, y: 0.0, width: F64(viewport.0), height: F64(viewport.1) }
  covers = tab.bounding_boxes(css(":is(.roads, .magpie):not({selector})"))
  tab.bounding_boxes(css(selector)).all(box => {
    encloses(window, box) and not covers.any(cover => cover.overlaps(box))
  })
}

// On a wide screen, the panel also cuts off whatever has scrolled out of it.
pub fn shows_in_panel(tab: BrowserTab, viewport: Viewport, selector: Str) -> Bool {
  panel = tab.bounding_box(css(".leaf"))
  shows_whole(tab, viewport, selector)
    and tab.bounding_boxes(css(selector)).all(box => encloses(panel, box))
}

pub fn encloses(outer: BoundingBox, inner: BoundingBox) -> Bool {
  outer.x <= inner.x
    and inner.x + inner.width <= outer.x + outer.width
    and outer.y <= inner.y
    and inner.y + inner.height <= outer.y + outer.height
}
