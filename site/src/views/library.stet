// The shelf of tales, each of which keeps its own place.
import widgets/dialog
import ../art/pictures { Picture }
import ../game
import ../rules/calendar { day_of }
import ../rules/shelf { Volume, named_volumes }

pub view Library(on.close) {
  fn begin_again() {
    if await game.ask_to_begin_again() { await on.close() }
  }

  <dialog.Dialog aria-label="Tales" class="library" on.close={on.close()}>
    <h2>"Tales"</h2>
    <p>
      "Each has the same countryside, with different things in different hands. The last three are the hardest."
    </p>
    <div class="volumes">
      for volume in named_volumes key volume {
        <Spine
          volume={volume}
          on.pick={
            game.open(volume)
            on.close()
          }
        />
      }
    </div>
    <footer>
      <button disabled={not game.has_begun} on.click={await begin_again()}>
        "Begin this tale again"
      </button>
      <button class="primary" on.click={on.close()}>"Close"</button>
    </footer>
  </dialog.Dialog>
}

view Spine(volume: Volume, on.pick) {
  live tale = game.bookmarks.tale_in(volume)
  live day = day_of(@tale.now().turn)

  <button
    id="volume-{volume.name}"
    class="volume"
    aria-current={volume == game.bookmarks.open}
    on.click={on.pick()}
  >
    <Picture thing={@tale.now().your_thing()}/>
    <span>
      <b>{volume.title()}</b> " "
      <small>
        match @tale.ending() {
          some(:housed) => "Won on day {@day}"
          some(:snowed_in) => "Snowed in"
          none => if game.bookmarks.moves_in(volume).is_empty() {
            "Not begun"
          } else {
            "At day {@day}"
          }
        }
      </small>
    </span>
  </button>
}
