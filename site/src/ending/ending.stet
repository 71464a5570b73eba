// The last page of a tale, which follows every thing's travels.
import ../art/pictures { Picture }
import ../game
import ../rules/calendar { day_of }
import ../rules/tale { Ending }
import ../rules/things { Thing }
import ../views/copy_link { CopyLink }
import ../words/sentences { date_of, name_of, outcome, the }
import ./tapestry { Tapestry }
import ./threads { ThreadMap }

pub view ClosingPage(ending: Ending) {
  var followed = Thing.hoop

  <main class="closing">
    <Summary ending={ending}/>
    <ThreadMap followed={edit @followed} is_snowing={ending == :snowed_in}/>
    <section class="following">
      <ThingPicker followed={edit @followed}/>
      <Itinerary thing={@followed}/>
    </section>
    <Tapestry followed={edit @followed}/>
  </main>
}

view Summary(ending: Ending) {
  live yours = game.handovers.filter(it => it.to == :you)
  live others = game.handovers.size / 2 - @yours.size

  <header class="summary">
    <h2 id="summary" tabindex="-1" autofocus>
      match ending {
        :housed => "Larkrise is yours, on day {day_of(game.now.turn)}."
        :snowed_in => "The snow has come, and you have only {the(game.now.your_thing())}."
      }
    </h2>
    <p class="tally">
      "You made {@yours.size.with_noun("swap", "swaps")}, and the villagers made {@others} behind your back."
    </p>
    <div class="onward">
      <CopyLink/>
      match ending {
        :housed => <button class="primary" on.click={game.open(game.open_volume.next())}>
          "Next tale"
        </button>
        :snowed_in => <button class="primary" on.click={_ = await game.ask_to_begin_again()}>
          "Try this tale again"
        </button>
      }
    </div>
    <ol class="ladder" aria-label="What you've had">
      <Rung thing={:hoop}/>
      for handover in @yours key handover.moment { <Rung thing={handover.thing}/> }
    </ol>
  </header>
}

view Rung(thing: Thing) {
  <li data-tip={thing.label}>
    <Picture thing={thing}/> <span class="sr-only">{thing.label}</span>
  </li>
}

view ThingPicker(edit followed: Thing) {
  <div class="picker" role="group" aria-label="The thing to follow">
    for thing in Thing.all {
      swaps = game.handovers.count(it => it.thing == thing)
      <button
        id="follow-{thing.name}"
        aria-label="Follow {the(thing)}"
        aria-pressed={@followed == thing}
        data-tip={thing.label}
        on.click={@followed = thing}
      >
        <Picture thing={thing}/>
        if swaps > 0 { <small>"{swaps}"</small> }
      </button>
    }
  </div>
}

view Itinerary(thing: Thing) {
  live legs = game.handovers.filter(it => it.thing == thing)

  <div class="itinerary">
    <h3>"The travels of {the(thing)}"</h3>
    if @legs.first() is some(first) {
      <p>"It began with {name_of(first.from)}."</p>
    } else {
      <p>"It stayed with {name_of(game.now.owner_of(thing))} from first to last."</p>
    }
    <ol>
      for leg in @legs key leg.moment {
        <li>
          <small>"{date_of(leg.turn)}, {leg.place.within}"</small>
          " {leg.from.called} gave it to {name_of(leg.to)} for {the(leg.price)}."
          if outcome(leg) is some(words) { <i>" {words}"</i> }
        </li>
      }
    </ol>
  </div>
}
