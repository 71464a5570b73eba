// Asking the way to a thing. Once you've named it, everybody that you meet says what they know.
import icons { Icon }
import ../art/atlas { point_of }
import ../art/pictures { Emblem }
import ../game
import ../rules/people { Person }
import ../rules/sightings { last_sighting }
import ../rules/things { Thing }
import ../rules/travels { last_parting }
import ../words/sentences { directions, hearsay, time_since }

const things_by_name: List<Thing> = Thing.all.sorted_by(thing => thing.label)

pub view Enquiry() {
  <div class="enquiry">
    <label>
      "Ask after"
      <select value={game.sought?.name else ""} on.change={game.seek(Thing.from_name(value))}>
        <option value="">"nothing in particular"</option>
        for thing in things_by_name { <option value={thing.name}>"the {thing.label}"</option> }
      </select>
    </label>
    if game.sought is some(thing) {
      <p class="hearsay">{hearsay(game.word_of_sought, thing, game.now.turn)}</p>
    }
  </div>
}

pub view Directions(speaker: Person) {
  if game.sought is some(thing) {
    seen = last_sighting(game.tale.scenes, speaker, thing)
    parting = last_parting(game.tale, speaker, thing)
    <p class="directions">
      <Icon name={icons.map_pin}/> "“{directions(seen, parting, thing, game.now.turn)}”"
    </p>
  }
}

// Marks on the map where the thing was last heard of, which may not be where it is.
pub view Pin() {
  if game.sought is some(thing) and game.word_of_sought is some(seen) {
    <g
      id="pin-{seen.place.name}"
      class="pin"
      key={thing}
      transform={point_of(seen.place).moved(-76, -10).as_transform()}
    >
      <path d="M12 0L-14-18a25 25 0 1 1 26-4z"/>
      <g transform="translate(-3 -41)"><Emblem thing={thing} size={34.0}/></g>
      <text x="14" y="-73">{time_since(seen.turn, game.now.turn)}</text>
    </g>
  }
}
