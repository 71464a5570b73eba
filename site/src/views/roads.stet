import icons { Icon }
import ../game

pub view Roads() {
  <nav class="roads" aria-label="Roads">
    <Icon name={icons.signpost}/>
    for place in game.here.neighbours() {
      <button aria-label="Walk to {place.label}" on.click={game.play(:go(place))}>
        {place.label}
      </button>
    }
    <button class="ghost" on.click={game.play(:go(game.here))}>"Wait here"</button>
  </nav>
}
