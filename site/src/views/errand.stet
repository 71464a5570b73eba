// What stands between you and the house.
import ../art/pictures { Picture }
import ../art/portraits { Face }
import ../game
import ./labels { Need }

pub view Errand() {
  if game.now.need_of(:widow) is some(need) {
    <section class="errand" class.homesick={need == :keepsake} key={need} aria-label="Your errand">
      <Face person={:widow}/>
      <div>
        if need == :keepsake {
          <p><b>"Widow Thorne wants the hoop!"</b> " She'll give the house for it."</p>
        } else {
          <p>
            "Widow Thorne will leave Larkrise once she has something "
            <Need quality={need} is_met={false}/>
          </p>
        }
        <p class="wanted">
          if game.now.gifts_for(:widow).has(game.now.your_thing()) {
            <b>"Take your {game.now.your_thing().label} to Larkrise."</b>
          } else {
            "Find "
            for thing in game.now.gifts_for(:widow) {
              <button
                class="chip"
                aria-label="Ask after the {thing.label}"
                aria-pressed={game.sought == thing}
                on.click={game.seek(thing)}
              >
                <Picture thing={thing}/> {thing.label}
              </button>
            }
          }
        </p>
      </div>
    </section>
  }
}
