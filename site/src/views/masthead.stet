import icons { Icon }
import ../game
import ../links
import ../saves/saves
import ../words/sentences { no_such_tale }
import ./almanac { Almanac }
import ./magpie { MagpieButton }
import ./shelf { Shelf }
import ./welcome { HowToPlay }

pub view Masthead() {
  var is_choosing = false
  var is_reading_rules = false

  <header class="masthead">
    <hgroup>
      <h1>"A Hoop for a House"</h1>
      <p class="tale-title">{game.open_volume.title()}</p>
    </hgroup>
    if game.tale.ending() is none { <Almanac/> }
    <div class="tools">
      if game.tale.ending() is none { <MagpieButton/> }
      <button class="ghost" disabled={not game.has_begun} on.click={game.step_back()}>
        <Icon name={icons.undo_2}/> "Step back"
      </button>
      <button class="ghost" on.click={@is_choosing = true}>
        <Icon name={icons.book_open}/> "Tales"
      </button>
      <button class="ghost" on.click={@is_reading_rules = true}>
        <Icon name={icons.scroll_text}/> "Rules"
      </button>
    </div>
  </header>
  if saves.shows_damage_alert {
    <p class="unreadable" role="alert">"Your saved games couldn't be read."</p>
  }
  if links.was_refused { <p class="bad-link" role="alert">{no_such_tale}</p> }
  <div role="status">
    if saves.was_out_of_date {
      <p class="out-of-date">"This tale had moved on in another tab, so nothing was changed."</p>
    }
  </div>
  if @is_reading_rules { <HowToPlay on.close={@is_reading_rules = false}/> }
  if @is_choosing { <Shelf on.close={@is_choosing = false}/> }
}
