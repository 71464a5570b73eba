import test_tabs { css, open_blank_tab, open_tab, role, wait }
import ./rules/old_saves { won_game }
import ./rules/volumes { Volume }
import ./testing/playing { ShelfWords, open_numbered, open_saved, open_tale, read_shelf, wait_here }
import ./testing/save_text { saved_text, saved_text_of }

with test_tabs

const refusal = "There is no such tale. They run from 1 to 999."

test "a link opens its tale in another browser, once, and a bad one is refused" {
  sender = open_numbered(17)
  wait_here(sender, 1)
  for button in ["Tales", "Copy link"] { sender.click(button) }
  expect sender.is_visible("Link copied.")
  link = sender.copied() else panic("nothing was copied")
  address = path_of(link)
  expect address == "/?tale=17"

  tab = open_tab("/", browser: "a friend's")
  wait_here(tab, 3)
  tab.visit(address)
  expect tab.texts(css(".date, .prologue h2")) == ["Day 1, morning", "Tale 17"]
  expect tab.texts(css(".destination.here, .villager h3")) == ["The Green", "Dolly innkeeper"]
  expect tab.address() == "/"

  open_tale(tab, :coast_road)
  tab.reload()
  expect tab.is_visible("Day 2, morning") and read_shelf(tab).open == "The Road to the Coast"

  tab.visit("/?tale=1000")
  expect tab.texts(role(:alert)).has(refusal)
  expect tab.is_visible("Day 2, morning") and read_shelf(tab).open == "The Road to the Coast"
}

// What follows the host, in a whole address.
fn path_of(link: Str) -> Text {
  rest = link.cut_text("://").1 else panic("the link has no scheme")
  "/{rest.cut('/').1 else panic("the link has no path")}"
}

test "a link keeps every move, and lasts through a reload" {
  tab = open_saved(saved_text_of([:sea_wind, :numbered(17)], :sea_wind, _ => " >green".repeat(4)))
  tab.visit(each("/?tale=17", "/?from=a+friend&tale=017#top"))
  for _ in 0..2 {
    expect tab.is_visible("Day 2, noon")
    expect read_shelf(tab).open == "Tale 17"
    expect read_shelf(tab).tales == ["A Wind off the Sea At day 2", "Tale 17 At day 2"]
    tab.reload()
  }
}

test "a link carries over the first release's games" {
  tab = open_blank_tab()
  tab.store(:local, "bookmarks", saved_text(:coast_road, volume => won_game(volume)))
  tab.visit("/?tale=17")
  tab.reload()
  expect read_shelf(tab).open == "Tale 17"
    and read_shelf(tab).tales.count(text => text.contains("Won")) == 8
}

test "a bad link saves nothing, and its refusal goes at the next move or reload" {
  tab = open_tab("/?tale={each("0", "-3", "1.5", "abc", "", "coast_road")}")
  expect tab.texts(role(:alert)).has(refusal) and tab.stored_keys(:unsent).is_empty()
  expect tab.texts(css(".prologue h2")) == ["The Road to the Coast"]
  if each(false, true) { tab.reload() } else { wait_here(tab, 1) }
  expect not tab.is_visible(refusal)
}

test "a link opens its tale when nothing can be saved" {
  tab = open_blank_tab()
  tab.set_storage_full(true)
  tab.visit("/?tale=17")
  expect tab.texts(css(".prologue h2")) == ["Tale 17"]
}

test "a link holds when a killed browser's moves come back, but not against a later move" {
  (delay, open, numbered): (Duration, Str, List<Text>) =
    each((100ms, "Tale 17", ["Tale 17 Not begun"]), (1m, "The Road to the Coast", []))
  tab = open_tab("/?tale=17")
  wait(delay)
  tab.store(:unsent, "bookmarks", saved_text_of([:coast_road], :coast_road, _ => ">green"))
  expect read_shelf(tab)
    == ShelfWords { open, tales: ["The Road to the Coast At day 1"] + numbered }
}

test "after a link, the tabs still share whichever tale is chosen" {
  (other, tab) = (open_tab("/"), open_tab("/?tale=17"))
  expect other.texts(css(".prologue h2")) == ["Tale 17"]
  open_tale(other, :first_frost)
  expect tab.texts(css(".prologue h2")) == ["First Frost"]
  _ = open_tab("/?tale=18")
  expect tab.texts(css(".prologue h2")) == ["Tale 18"]
}

test "only a numbered tale has a link, on its shelf and on either closing page" {
  (volume, links) = each((Volume.coast_road, 0), (Volume.numbered(251), 1))
  game = each(Text(won_game(:coast_road)), " >green".repeat(42))
  tab = open_saved(saved_text(volume, _ => game))
  expect tab.is_visible(css(".closing")) and tab.count("Copy link") == links
  if links == 1 {
    tab.click("Copy link")
    expect tab.is_visible("Link copied.") and tab.copied().map(path_of) == "/?tale=251"
  }

  tab.click("Tales")
  expect tab.count(css(".shelf .copy-link")) == links
}
