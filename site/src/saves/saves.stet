// The saved games, which the browser keeps and its tabs share. Every change goes through here.
import storage
import ../game
import ../links
import ../rules/bookmarks { Bookmarks, read_bookmarks }
import ../rules/volumes { Volume }

// The first release saved in :local. Its games stand in until a later release saves.
live first_release_slot = storage.slot(
  "bookmarks",
  Bookmarks(),
  from_text: read_bookmarks,
  on.outside_change: after_any_change(),
)

// Only :unsent keeps the last minute's moves if the browser is killed.
live slot = storage.slot(
  "bookmarks",
  @first_release_slot.value,
  from_text: read_bookmarks,
  area: :unsent,
  on.outside_change: after_any_change(),
)

pub live bookmarks = @slot.value

// Whether the last change is only in this tab's memory, because the browser wouldn't store it.
pub live has_failed = @slot.has_failed

// Whether the last change wasn't made, because the game had moved on in another tab.
pub var was_out_of_date = false

// `make_change` returns false if the game has moved on since the player saw it.
pub fn change(make_change: pure fn(edit Bookmarks) -> Bool) {
  was_up_to_date = @slot.change(make_change)
  after_any_change()
  @was_out_of_date = not was_up_to_date
}

pub fn turn_to(volume: Volume) {
  @slot.change(it => it.turn_to(volume))
  after_any_change()
}

// Whichever tab made the change, what the page last said may no longer be true.
fn after_any_change() {
  @was_out_of_date = false
  release_damage_alert()
  links.forget_refusal()
  game.hush()
}

// The alert shows while the save that's in use can't be read, so it goes once a change has been
// stored. The first release's save is never rewritten, so that counts only while it stands in. A
// link stores a change before the player has seen the alert, so it's then held until the next one.
pub live shows_damage_alert = @slot.is_unreadable
  or (@first_release_slot.is_unreadable and not @is_slot_stored)
  or @is_damage_alert_held

var is_damage_alert_held = false

pub fn turn_to_holding_damage_alert(volume: Volume) {
  was_showing = @shows_damage_alert
  turn_to(volume)
  @is_damage_alert_held = was_showing
}

fn release_damage_alert() {
  if not @has_failed { @is_damage_alert_held = false }
}

// The slot can't say this, since it also holds a change that it failed to store.
var is_slot_stored = look_in_storage()

task watch_storage {
  restart on @slot.found, @slot.has_failed

  @is_slot_stored = look_in_storage()
}

fn look_in_storage() -> Bool { Storage.get(:unsent, "bookmarks") is not none }
