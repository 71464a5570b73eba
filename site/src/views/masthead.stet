import icons { Icon }
import ../game
import ./almanac { Almanac }
import ./library { Library }
import ./magpie { MagpieButton }

pub view Masthead() {
  var is_choosing = false

  <header class="masthead">
    <h1>"A Hoop for a House"</h1>
    if game.tale.ending() is none {
      <Almanac/>
    } else {
      <p class="forecast">{game.bookmarks.open.title}</p>
    }
    <div class="tools">
      if game.tale.ending() is none { <MagpieButton/> }
      <button class="ghost" disabled={not game.has_begun} on.click={game.step_back()}>
        <Icon name={icons.undo_2}/> "Step back"
      </button>
      <button class="ghost" on.click={@is_choosing = true}>
        <Icon name={icons.book_open}/> "Tales"
      </button>
    </div>
  </header>
  if @is_choosing { <Library on.close={@is_choosing = false}/> }
}
