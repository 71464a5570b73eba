// The shelf of tales, each of which keeps its own place.
import storage
import widgets/dialog
import ../art/pictures { Picture }
import ../game
import ../rules/calendar { day_of }
import ../rules/volumes { Volume, named_volumes, read_numbered }
import ../saves/put_aside
import ../saves/saves
import ../words/sentences { no_such_tale }
import ./copy_link { CopyLink }

const first_volume: Volume = named_volumes[0]

pub view Shelf(on.close) {
  fn open(volume: Volume) {
    game.open(volume)
    on.close()
  }

  fn begin_again() {
    if await game.ask_to_begin_again() { await on.close() }
  }

  <dialog.Dialog aria-label="Tales" class="shelf" on.close={on.close()}>
    <h2>"Tales"</h2>
    <p>"Each has the same countryside, with different things in different hands."</p>
    <BringBack on.out_of_date={on.close()}/>
    <NumberForm on.pick={open(value)}/>
    <Spines volumes={named_volumes} on.pick={open(value)}/>
    <Spines
      volumes={saves.bookmarks.numbers_in_play().map(number => Volume.numbered(number))}
      on.pick={open(value)}
    />
    <footer>
      <CopyLink/>
      <button disabled={not game.has_begun} on.click={await begin_again()}>
        "Begin this tale again"
      </button>
      <button class="primary" on.click={on.close()}>"Close"</button>
    </footer>
  </dialog.Dialog>
}

// The button is there only while some games are put aside. If they aren't brought back because
// another tab has played on, the page says so behind the shelf, and `on.out_of_date` uncovers that.
view BringBack(on.out_of_date) {
  var is_offered = put_aside.has_games()
  live other_tabs = storage.watch(put_aside.key_prefix, on.outside_change: look_again())

  fn look_again() { @is_offered = put_aside.has_games() }

  fn bring_back() {
    is_agreed = await put_aside.ask_to_bring_back()
    look_again()
    if is_agreed and saves.was_out_of_date { await on.out_of_date() }

    // The focus was on the button, which has gone.
    if not @is_offered { Window.focus(spine_id(first_volume)) }
  }

  if @is_offered {
    <button class="bring-back" on.click={await bring_back()}>"Bring back earlier games"</button>
  }
}

view NumberForm(on.pick: Volume) {
  var typed = ""
  var is_refused = false
  live new_number = saves.bookmarks.first_new_number()

  fn open_typed() {
    if read_numbered(@typed) is some(volume) { on.pick(volume) } else { @is_refused = true }
  }

  <form class="by-number" on.submit={open_typed()}>
    <label>
      "Tale number"
      <input
        inputmode="numeric"
        autocomplete="off"
        value={edit @typed}
        on.input={@is_refused = false}
      />
    </label>
    <button>"Open"</button>
    <button
      type="button"
      disabled={@new_number is none}
      on.click={if @new_number is some(number) { on.pick(:numbered(number)) }}
    >
      "A new tale"
    </button>
    if @is_refused { <p class="refusal" role="alert">{no_such_tale}</p> }
  </form>
}

view Spines(volumes: [Volume], on.pick: Volume) {
  <div class="volumes">
    for volume in volumes key volume { <Spine volume={volume} on.pick={on.pick(volume)}/> }
  </div>
}

fn spine_id(volume: Volume) -> HtmlName {
  if volume is :numbered(number) { "volume-{number}" } else { "volume-{volume.name}" }
}

view Spine(volume: Volume, on.pick) {
  live tale = saves.bookmarks.tale_in(volume)
  live day = day_of(@tale.now().turn)

  <button
    id={spine_id(volume)}
    class="volume"
    aria-current={volume == game.open_volume}
    // In the field above, the focus would bring up a phone's keyboard.
    autofocus={volume == first_volume}
    on.click={on.pick()}
  >
    <Picture thing={@tale.now().your_thing()}/>
    <span>
      <b>{volume.title()}</b> " "
      <small>
        match @tale.ending() {
          some(:housed) => "Won on day {@day}"
          some(:snowed_in) => "Snowed in"
          none => if saves.bookmarks.moves_in(volume).is_empty() {
            "Not begun"
          } else {
            "At day {@day}"
          }
        }
      </small>
    </span>
  </button>
}
