// The countryside as it is now. You can see where everybody is, but not what they carry.
import ../art/atlas { Point, crowd_point, map_height, map_width, point_of }
import ../art/portraits { Portrait }
import ../art/scenery { Scenery, road_between }
import ../game
import ../rules/calendar { watch_of }
import ../rules/people { Person }
import ../rules/places { Place }
import ../rules/scene { Scene }
import ./directions { Pin }

pub view CountryMap() {
  <svg
    class="map map-{watch_of(game.now.turn).name}"
    viewBox="0 0 {map_width} {map_height}"
    role="img"
    aria-label="A map of the countryside. You are {game.here.within}."
  >
    <Scenery>
      for place in game.here.neighbours() {
        <path class="open-road" d={road_between(game.here, place)}/>
      }
    </Scenery>
    <rect class="daylight" width={map_width} height={map_height}/>
    for place in Place.all { <Destination place={place}/> }
    for person in Person.all.reversed() { <Walker person={person}/> }
    <Pin/>
  </svg>
}

// A click on a place that's far off takes the first road towards it. For the keyboard, the same
// roads are buttons beside the map.
fn head_for(place: Place) {
  if place != game.here { game.play(:go(game.here.step_toward(place))) }
}

view Destination(place: Place) {
  <g
    id="place-{place.name}"
    class="destination"
    role="presentation"
    class.here={place == game.here}
    class.near={game.here.has_road_to(place)}
    transform={point_of(place).as_transform()}
    on.click={head_for(place)}
  >
    <rect x="-80" y="-90" width="160" height="160" fill="transparent"/>
    <Nameplate place={place}/>
  </g>
}

pub view Nameplate(place: Place) {
  live width = place.label.size * 9 + 26

  <g class="nameplate">
    <rect x={-@width / 2} y="-12" width={@width} height="27" rx="6"/>
    <text y="7">{place.label}</text>
  </g>
}

fn standing_point(scene: Scene, person: Person) -> Point {
  crowd = Person.all.filter(other => scene.are_together(person, other))
  nth = crowd.find(person) else panic("everybody is together with themselves")
  crowd_point(scene.place_of(person), nth, crowd.size, 4, 52)
}

view Walker(person: Person) {
  live point = standing_point(game.now, person)

  <g
    id="walker-{person.name}"
    class="walker"
    role="presentation"
    class.you={person == :you}
    style.translate="{@point.x}px {@point.y}px"
    on.click={head_for(game.now.place_of(person))}
  >
    if person == :you { <circle class="halo" r="28"/> }
    <Portrait person={person}/>
  </g>
}
