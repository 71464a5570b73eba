// How the tale begins, and how to play it.
import widgets/dialog
import ../game
import ../rules/calendar { days_to_snow }
import ./labels { Need, Price }

pub view Prologue() {
  <section class="prologue">
    <h2>{game.open_volume.title()}</h2>
    <p>
      "You own one hoop, found in a hedge, and have {days_to_snow} days until the snow. "
      "They say that Widow Thorne might part with her house. "
      if game.now.company().any(person => game.now.would_swap_with_you(person)) {
        "Swap your hoop with somebody who needs it, then pick a road, and keep trading up."
      } else {
        "Nobody here will swap yet, so pick a road or wait. Find a taker, and keep trading up."
      }
    </p>
  </section>
}

pub view HowToPlay(on.close) {
  <dialog.Dialog aria-label="How to play" class="how-to-play" on.close={on.close()}>
    <h2>"How to play"</h2>
    <dl>
      <dt>"Troubles make things precious"</dt>
      <dd>
        "People swap only for what helps with their trouble more than anything that they own. "
        "The hoop's price is "
        <Price coins={1}/>
        ", but it's best as something "
        <Need quality={:round} is_met={true}/>
        ", so somebody who needs that values it at "
        <Price coins={3}/>
        ", and will give anything up to that price. "
        "A thing that would only do at a pinch gains one coin instead of two."
      </dd>
      <dt>"Roads take time"</dt>
      <dd>
        "Each road, or a wait, takes a third of a day. Swapping and asking are free. "
        "Whoever is at the end of your road will wait for you."
      </dd>
      <dt>"Everybody else trades too"</dt>
      <dd>
        "On the map, a gold ring marks people who have just swapped behind your back. "
        "A badge shows a need that you know of, and is gold if they'd take what you have. "
        "Tap or click a face, or its badge, to see who it is and what you know of them, which isn't a move."
      </dd>
      <dt>"In numbered tales, troubles pass"</dt>
      <dd>
        "A trouble that no swap has ended passes nine turns, or three days, after it came, even if it came with a thing. "
        "Those that people have when you set out count from day 1, morning. The widow's never pass. "
        "The next comes at once, before anybody walks or trades. That's no swap, and nothing changes hands. "
        "People get the trouble that they've had least often, counting those that passed. "
        "The same one returns at once, for nine turns more, only if no other can come."
      </dd>
      <dd>
        "A person's card says when their trouble passes, or that it lasts until the snow, and the notebook says the same of the one that you saw. "
        "Once that's over, the notebook says “trouble has passed”, or “has swapped since” if they have, and the map gives no need for them until you meet again."
      </dd>
      <dt>"Directions go stale"</dt>
      <dd>
        "Ask after a thing, and each person tells you where they last saw it. It may have moved on since. "
        "If it isn't here, anybody who has swapped it away tells you who took it, where, when and for what."
      </dd>
      <dt>"If you're stuck"</dt>
      <dd>
        "A swap down can open a way up. You can also step back as far as you like, or ask for a hint."
      </dd>
    </dl>
    <footer><button class="primary" on.click={on.close()}>"Close"</button></footer>
  </dialog.Dialog>
}
