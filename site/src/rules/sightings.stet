// What people know of where things are. Nobody has a memory that could drift from the truth, since
// each answer is looked up in the scenes that they were present for.
import ./people { Person }
import ./places { Place }
import ./scene { Scene }
import ./things { Thing }

// `moment` is the number of the scene in which it was seen.
pub data Sighting { witness: Person, moment: Size, turn: Size, place: Place, owner: Person }

// People carry their things in plain view of everybody in the same place.
spec fn sees(scene: Scene, witness: Person, thing: Thing) -> Bool {
  scene.place_of(witness) == scene.place_of(scene.owner_of(thing))
}

spec fn meets(scene: Scene, person: Person) -> Bool {
  scene.place_of(:you) == scene.place_of(person)
}

// The witness saw the thing at this moment, and you were with them then or later.
spec fn could_tell(scenes: [Scene], witness: Person, thing: Thing, moment: Int) -> Bool {
  0 <= moment < scenes.size
    and sees(scenes[moment], witness, thing)
    and any later in moment..scenes.size { meets(scenes[later], witness) }
}

// The witness was there, and so was the thing, with that owner, at that time.
spec fn is_true(seen: Sighting, scenes: [Scene], thing: Thing) -> Bool {
  scenes.get(seen.moment) is some(scene)
    and scene.turn == seen.turn
    and scene.owner_of(thing) == seen.owner
    and scene.place_of(seen.owner) == seen.place
    and scene.place_of(seen.witness) == seen.place
}

// The directions that a speaker would give, or none if they've never seen the thing.
pub fn last_sighting(scenes: [Scene], speaker: Person, thing: Thing) -> Sighting? {
  claim (result is none) == every scene in scenes { not sees(scene, speaker, thing) }
  claim if result is some(seen) { seen.witness == speaker and is_true(seen, scenes, thing) }

  // They haven't seen it since.
  claim if result is some(seen) {
    every later in seen.moment + 1..scenes.size { not sees(scenes[later], speaker, thing) }
  }

  moment = try scenes.find_last_where(scene => scene.are_together(speaker, scene.owner_of(thing)))
  scene = scenes[moment]
  Sighting {
    witness: speaker,
    moment,
    turn: scene.turn,
    place: scene.place_of(speaker),
    owner: scene.owner_of(thing),
  }
}

// The number of the last scene in which you were with this person.
pub fn last_meeting(scenes: [Scene], person: Person) -> Size? {
  claim if result is some(moment) { moment < scenes.size and meets(scenes[moment], person) }
  claim every moment, scene in scenes {
    if meets(scene, person) { result is some(last) and moment <= last }
  }

  scenes.find_last_where(scene => scene.are_together(:you, person))
}

// The most recent sighting that you've had or been told of. People can only have told you what they
// knew when you last met. Your own comes first in a tie.
pub fn freshest_word(scenes: [Scene], thing: Thing) -> Sighting? {
  claim if result is some(seen) { is_true(seen, scenes, thing) }

  // It comes from somebody who has had the chance to tell you.
  claim if result is some(seen) { could_tell(scenes, seen.witness, thing, seen.moment) }

  // Nobody could have told you anything fresher, and there's no word only if nobody had any.
  claim every person in Person.all {
    every moment in 0..scenes.size {
      if could_tell(scenes, person, thing, moment) {
        result is some(seen) and moment <= seen.moment
      }
    }
  }

  var freshest: Sighting? = none
  for person in Person.all {
    met = last_meeting(scenes, person) else continue
    seen = last_sighting(scenes[..met + 1], person, thing) else continue
    if freshest is some(known) and known.moment >= seen.moment { continue }
    freshest = seen
  }

  freshest
}
