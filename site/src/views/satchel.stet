// The one thing that you own.
import ../art/pictures { Picture }
import ../game
import ./labels { Need, Price }

pub view Satchel() {
  live thing = game.now.your_thing()

  <section class="satchel" aria-label="What you have">
    <div class="held" key={@thing}><Picture thing={@thing}/></div>
    <div>
      <h2>"You have the {@thing.label} " <Price coins={@thing.price}/></h2>
      <p class="uses">
        <span>"Best as " <Need quality={@thing.best} is_met={true}/></span>
        " "
        <span>
          "or at a pinch " <Need quality={@thing.second} is_met={true}/> " "
          <Need quality={@thing.third} is_met={true}/>
        </span>
      </p>
    </div>
  </section>
}
