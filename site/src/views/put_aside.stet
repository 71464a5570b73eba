// The shelf's offer to bring back games that an earlier release put aside.
import storage
import ../saves/put_aside
import ../saves/saves

// The page's notice that another tab has moved on is behind the shelf, so the shelf hears of it.
pub view BringBack(on.out_of_date) {
  var is_offered = put_aside.has_games()
  live other_tabs = storage.watch(put_aside.key_prefix, on.outside_change: look_again())

  fn look_again() { @is_offered = put_aside.has_games() }

  fn bring_back() {
    is_agreed = await put_aside.ask_to_bring_back()
    look_again()
    if is_agreed and saves.was_out_of_date { await on.out_of_date() }
    if not @is_offered { Window.focus("volume-coast_road") }
  }

  if @is_offered {
    <button class="bring-back" on.click={await bring_back()}>"Bring back earlier games"</button>
  }
}
