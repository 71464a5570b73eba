// The shelf of tales, each of which keeps its own place.
import widgets/dialog
import ../art/pictures { Picture }
import ../game
import ../rules/calendar { day_of }
import ../rules/volumes { Volume, named_volumes, read_numbered }
import ../saves/saves
import ../words/sentences { no_such_tale }
import ./copy_link { CopyLink }
import ./put_aside { BringBack }

pub view Shelf(on.close) {
  fn open(volume: Volume) {
    game.open(volume)
    on.close()
  }

  fn begin_again() {
    if await game.ask_to_begin_again() { await on.close() }
  }

  <dialog.Dialog aria-label="Tales" class="shelf" on.close={on.close()}>
    <h2>"Tales"</h2>
    <p>"Each has the same countryside, with different things in different hands."</p>
    <BringBack on.out_of_date={on.close()}/>
    <NumberForm on.pick={open(value)}/>
    <Spines volumes={named_volumes} on.pick={open(value)}/>
    <Spines
      volumes={saves.bookmarks.numbers_in_play().map(number => Volume.numbered(number))}
      on.pick={open(value)}
    />
    <footer>
      <CopyLink/>
      <button disabled={not game.has_begun} on.click={await begin_again()}>
        "Begin this tale again"
      </button>
      <button class="primary" on.click={on.close()}>"Close"</button>
    </footer>
  </dialog.Dialog>
}

view NumberForm(on.pick: Volume) {
  var typed = ""
  var is_refused = false
  live new_number = saves.bookmarks.first_new_number()

  fn open_typed() {
    if read_numbered(@typed) is some(volume) { on.pick(volume) } else { @is_refused = true }
  }

  <form class="by-number" on.submit={open_typed()}>
    <label>
      "Tale number"
      <input
        inputmode="numeric"
        autocomplete="off"
        value={edit @typed}
        on.input={@is_refused = false}
      />
    </label>
    <button>"Open"</button>
    <button
      type="button"
      disabled={@new_number is none}
      on.click={if @new_number is some(number) { on.pick(:numbered(number)) }}
    >
      "A new tale"
    </button>
    if @is_refused { <p class="refusal" role="alert">{no_such_tale}</p> }
  </form>
}

view Spines(volumes: [Volume], on.pick: Volume) {
  <div class="volumes">
    for volume in volumes key volume { <Spine volume={volume} on.pick={on.pick(volume)}/> }
  </div>
}

view Spine(volume: Volume, on.pick) {
  live tale = saves.bookmarks.tale_in(volume)
  live day = day_of(@tale.now().turn)

  <button
    id={if volume is :numbered(number) { "volume-{number}" } else { "volume-{volume.name}" }}
    class="volume"
    aria-current={volume == game.open_volume}
    // In the field above, the focus would bring up a phone's keyboard.
    autofocus={volume == named_volumes[0]}
    on.click={on.pick()}
  >
    <Picture thing={@tale.now().your_thing()}/>
    <span>
      <b>{volume.title()}</b> " "
      <small>
        match @tale.ending() {
          some(:housed) => "Won on day {@day}"
          some(:snowed_in) => "Snowed in"
          none => if saves.bookmarks.moves_in(volume).is_empty() {
            "Not begun"
          } else {
            "At day {@day}"
          }
        }
      </small>
    </span>
  </button>
}
