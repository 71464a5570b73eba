import icons { Icon }
import ../game

// The second half of a double click is ignored, since by then it would land on some other road.
pub view Roads() {
  <nav class="roads" aria-label="Roads" tabindex="-1">
    <Icon name={icons.signpost}/>
    for place in game.here.neighbours() {
      <button
        aria-label="Walk to {place.label}"
        on.click={if event.click_count <= 1 { game.play(:go(place)) }}
      >
        {place.label}
      </button>
    }
    <button on.click={game.play(:go(game.here))}><Icon name={icons.hourglass}/> "Wait here"</button>
  </nav>
}
