// The names of everybody who's here, which fit on the screen when their cards don't.
import ../art/portraits { Face }
import ../game
import ../rules/people { Person }

pub view Roll(on.choose: Person) {
  <div class="roll" role="group" aria-label="Who is here">
    if game.now.company().is_empty() { <p>"Nobody is here."</p> } else { <p>"Here:"</p> }
    for person in game.now.company() {
      is_willing = game.now.would_swap_with_you(person)
      <button
        id="roll-{person.name}"
        class="chip"
        class.willing={is_willing}
        on.click={on.choose(person)}
      >
        <Face person={person}/>
        {person.called}
        if is_willing { " " <b><span class="sr-only">"would "</span> "swap"</b> }
      </button>
    }
  </div>
}
