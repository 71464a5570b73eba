// The map, with a thread along every road that each thing was carried down.
import icons { Icon }
import ../art/atlas { Point, crowd_point, map_height, map_width, point_of, road_curve }
import ../art/pictures { Emblem }
import ../art/scenery { Scenery }
import ../game
import ../rules/calendar { first_turn }
import ../rules/places { Place }
import ../rules/scene { Scene }
import ../rules/things { Thing }
import ../rules/travels { places_visited }
import ../views/map { Nameplate }
import ../words/sentences { date_of }

const time_a_turn = 900ms

pub view ThreadMap(edit followed: Thing, is_snowing: Bool) {
  var turn: Int = game.now.turn
  live scenes = game.tale.scenes.filter(scene => first_turn <= scene.turn <= @turn)

  action replay() {
    skip if running

    if @turn >= game.now.turn { @turn = first_turn }
    while @turn < game.now.turn {
      await sleep(time_a_turn)
      @turn += 1
    }
  }

  <figure class="thread-map">
    <svg
      class="map"
      class.snowy={is_snowing and @turn == game.now.turn}
      viewBox="0 0 {map_width} {map_height}"
      role="img"
      aria-label="A map of where every thing was carried"
    >
      <Scenery>
        <rect class="wash" width={map_width} height={map_height}/>
        for thing in Thing.all {
          <Thread id="thread-{thing.name}" thing={thing} d={course(@scenes, thing)}/>
        }
        <FollowedThread thing={@followed} d={course(@scenes, @followed)}/>
      </Scenery>
      for place in Place.all {
        <g transform={point_of(place).as_transform()}><Nameplate place={place}/></g>
      }
      <SwapMarks thing={@followed} until={@turn}/>
      if @scenes.last() is some(scene) {
        for thing in Thing.all {
          <Token
            thing={thing}
            point={resting_point(scene, thing)}
            is_followed={thing == @followed}
            on.pick={@followed = thing}
          />
        }
      }
    </svg>
    <figcaption>
      // It's one button, so that it keeps the focus.
      <button on.click={if replay.running { replay.stop() } else { replay() }}>
        <Icon name={if replay.running { icons.pause } else { icons.play }}/>
        if replay.running { "Pause" } else { "Replay" }
      </button>
      <input
        type="range"
        aria-label="Time"
        min={first_turn}
        max={game.now.turn}
        value={@turn}
        on.input={
          replay.stop()
          @turn = value
        }
      />
      <span class="date">{date_of(@turn)}</span>
    </figcaption>
  </figure>
}

// A thing's thread is the same colour here and in the tapestry.
pub view Thread(thing: Thing, ...path) {
  <path class="thread" stroke="hsl({hue_of(thing)} 55% 45%)" .../>
}

pub view FollowedThread(thing: Thing, d: Str) {
  <path class="casing" d={d}/>
  <path class="thread followed" stroke="hsl({hue_of(thing)} 65% 42%)" d={d}/>
}

// Steps of 137 degrees keep the colours apart, and begin with the hoop's red.
fn hue_of(thing: Thing) -> Int { (8 + 137 * Int(thing)) % 360 }

// Each thread keeps its own distance from the middle of the road, so that they lie side by side.
fn course(scenes: [Scene], thing: Thing) -> Text {
  (across, down) = ((Int(thing) * 7 + 13) % 27 - 13, (Int(thing) * 11 + 13) % 27 - 13)
  points = places_visited(scenes, thing).map(place => point_of(place).moved(across, down))
  start = points.first() else return ""
  var path = "M{start.x} {start.y}"
  for i in 1..points.size { path.add(road_curve(points[i - 1], points[i])) }
  path
}

fn resting_point(scene: Scene, thing: Thing) -> Point {
  place = scene.whereabouts(thing)
  heap = Thing.all.filter(other => scene.whereabouts(other) == place)
  crowd_point(place, heap.find(thing) else panic("a thing is where it is"), heap.size, 40)
}

view Token(thing: Thing, point: Point, is_followed: Bool, on.pick) {
  <g
    id="token-{thing.name}"
    class="token"
    class.followed={is_followed}
    role="presentation"
    data-tip={thing.label}
    style.translate="{point.x}px {point.y}px"
    on.click={on.pick()}
  >
    <circle r="20"/>
    <Emblem thing={thing} size={31.0}/>
  </g>
}

// Numbers the places where the thing changed hands, as its itinerary does.
view SwapMarks(thing: Thing, until: Int) {
  live legs = game.handovers.filter(it => it.thing == thing and it.turn <= until)

  for i, leg in @legs key i {
    earlier_here = @legs[..i].count(it => it.place == leg.place)
    <g
      class="swap-mark mark-{leg.place.name}"
      transform={point_of(leg.place).moved(earlier_here * 29 - 44, -30).as_transform()}
    >
      <circle r="14"/>
      <text y="6">"{i + 1}"</text>
    </g>
  }
}
