// The countryside as it is now. You can see where everybody is, but not what they carry.
import ../art/atlas { map_height, map_width, point_of }
import ../art/scenery { Scenery, road_between }
import ../game
import ../rules/calendar { watch_of }
import ../rules/people { Person }
import ../rules/places { Place }
import ./directions { Pin }
import ./walkers { Recollection, Walker }

pub view CountryMap() {
  <svg
    class="map map-{watch_of(game.now.turn).name}"
    viewBox="0 0 {map_width} {map_height}"
    role="img"
    aria-label="A map of the countryside. You are {game.here.within}."
  >
    <Scenery>
      for place in game.here.neighbours() {
        <path class="open-road" d={road_between(game.here, place)}/>
      }
    </Scenery>
    <rect class="daylight" width={map_width} height={map_height}/>
    for place in Place.all { <Destination place={place}/> }
    for person in Person.all.reversed() { <Walker person={person}/> }
    <Pin/>
  </svg>
  if game.looked_at is some(person) { <Recollection key={person} person={person}/> }
}

// For the keyboard, the same roads are buttons under the map.
view Destination(place: Place) {
  <g
    id="place-{place.name}"
    class="destination"
    role="presentation"
    class.here={place == game.here}
    class.near={game.here.has_road_to(place)}
    transform={point_of(place).as_transform()}
    on.click={game.head_for(place)}
  >
    <rect x="-80" y="-90" width="160" height="160" fill="transparent"/>
    <Nameplate place={place}/>
  </g>
}

pub view Nameplate(place: Place) {
  live width = place.label.size * 9 + 26

  <g class="nameplate">
    <rect x={-@width / 2} y="-12" width={@width} height="27" rx="6"/>
    <text y="7">{place.label}</text>
  </g>
}
