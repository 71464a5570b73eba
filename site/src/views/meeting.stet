// The people who are here, with their troubles and their things.
import ../art/pictures { Picture }
import ../art/portraits { Face }
import ../game
import ../rules/hands { Hand, hands_of, your_hand }
import ../rules/people { Person }
import ../rules/things { Quality }
import ../words/pleas { plea }
import ../words/sentences { name_of, outcome, the, time_since }
import ./directions { Directions }
import ./labels { Need, Passing, Price, Qualities }

pub view Company() {
  if game.now.company().is_empty() {
    <p class="nobody">
      "There's nobody here but the crows. Take a road, or wait for somebody to come by."
    </p>
  }
  for person in game.now.company() { <Villager person={person}/> }
}

// If the whole card won't fit, it's their things that show.
pub fn show_card(person: Person) {
  Window.focus("villager-{person.name}")
  Window.scroll_into_view("villager-{person.name}")
  show_stall(person)
}

// A person's stall has their things, and their answer if they've refused you.
fn show_stall(person: Person) { Window.scroll_into_view("stall-{person.name}") }

view Villager(person: Person) {
  live trouble = game.now.trouble_of(person)

  <article class="villager" id="villager-{person.name}" aria-label={person.called} tabindex="-1">
    <header>
      <Face person={person}/>
      <div>
        <h3>{person.called} " " <small>{person.calling}</small></h3>
        <LatestSwap person={person}/>
        <p class="plea" key={@trouble}>
          if @trouble is some(known) { "“{plea(known)}”" } else { "“That's a weight off my mind.”" }
        </p>
        <Passing turn={game.now.passing_of(person)}/>
      </div>
    </header>
    if @trouble is some(known) { <Appraisal person={person} need={known.need}/> }
    <div class="stall" id="stall-{person.name}">
      <div class="wares">
        for hand in hands_of(person) { <Ware hand={hand}/> }
      </div>
      <div role="status">
        if game.refusal is some(refusal) and refusal.person == person {
          <p class="refusal">"“{refusal.words}”"</p>
        }
      </div>
    </div>
    <Directions speaker={person}/>
  </article>
}

// The swap that they've just made with you, or else the last that they made with anybody.
view LatestSwap(person: Person) {
  <div role="status">
    if game.handovers.last_where(it => it.to == person) is some(latest) {
      if latest.from == :you and latest.turn == game.now.turn {
        <p class="outcome" key={latest.moment}>
          {outcome(latest) else ""}
          if game.now.trouble_of(person) is not none { " But now…" }
        </p>
      } else {
        <p class="gossip">
          "Gave {name_of(latest.from)} {the(latest.price)} for {the(latest.thing)} "
          "{time_since(latest.turn, game.now.turn)}."
        </p>
      }
    }
  </div>
}

// What they need, and what that makes your thing worth to them.
view Appraisal(person: Person, need: Quality) {
  live yours = game.now.your_thing()
  live fit = @yours.fit(need)
  live rival = game.now.things_of(person).first_where(own => own.fit(need).coins >= @fit.coins)

  <p class="appraisal">
    "Needs " <Need quality={need} is_met={@fit != :useless and @rival is none}/> " "
    <span>
      if @fit == :useless {
        "Your {@yours.label} is no help."
      } else if @rival is some(own) {
        "Is making do with {the(own)}."
      } else {
        "Values your {@yours.label} at " <Price coins={@yours.worth_to(need)}/>
      }
    </span>
  </p>
}

// A double click makes one offer, and doesn't go on to ask for your own thing back.
view Ware(hand: Hand) {
  live thing = game.now.hands.at(hand)

  fn offer() {
    game.offer_for(@thing)
    if game.refusal is some(refusal) { show_stall(refusal.person) }
  }

  <button
    id="ware-{@thing.name}"
    class="plain ware"
    class.within-reach={game.now.can_swap(your_hand, hand)}
    on.click={if event.click_count <= 1 { offer() }}
  >
    <Picture thing={@thing}/>
    <span>
      <span class="ware-name">
        <span class="sr-only">"Swap for the "</span> "{@thing.label} " <Price coins={@thing.price}/>
      </span>
      " "
      <Qualities thing={@thing}/>
    </span>
  </button>
}
