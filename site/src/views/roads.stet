import icons { Icon }
import ../game

pub view Roads() {
  <nav class="roads" aria-label="Roads" tabindex="-1">
    <Icon name={icons.signpost}/>
    for place in game.here.neighbours() {
      <button aria-label="Walk to {place.label}" on.click={game.play(:go(place))}>
        {place.label}
      </button>
    }
    <button on.click={game.play(:go(game.here))}><Icon name={icons.hourglass}/> "Wait here"</button>
  </nav>
}
