// Links to numbered tales, which end as in "?tale=17".
import browser
import router
import ./game
import ./rules/volumes { Number, Volume, read_numbered }
import ./saves/saves

const recovery_time = 3s

// Whether the page was opened by a link to a tale that there isn't, and nothing has changed since.
pub var was_refused = false

pub fn forget_refusal() { @was_refused = false }

// A link acts once, so its number is taken out of the address.
task follow_link {
  number = router.query("tale") else return
  router.replace(Href.on_this_site(own_path()) else "/")
  volume = read_numbered(number) else {
    @was_refused = true
    return
  }

  saves.turn_to_holding_damage_alert(volume)
  await stay_through_recovery(volume)
}

// If the browser was killed, its last moves come back a moment after the page opens, along with the
// tale that was open then. Choosing a tale, here or in another tab, changes no moves.
fn stay_through_recovery(volume: Volume) {
  var expected = copy saves.bookmarks
  deadline = Clock.monotonic() + recovery_time
  await until saves.bookmarks != expected
  if saves.bookmarks.open == volume or Clock.monotonic() > deadline { return }
  expected.turn_to(saves.bookmarks.open)
  if saves.bookmarks != expected { game.open(volume) }
}

// Returns whether the browser copied it.
pub fn copy_link(number: Number) -> Bool {
  await Clipboard.write("{window.origin}{own_path()}?tale={number}")
}

fn own_path() -> Text { router.url.cut('#').0.cut('?').0 }
