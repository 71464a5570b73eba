// What you know of each villager, which is what you saw when you last met.
import ./bargain
import ./people { Person }
import ./scene { Scene }
import ./sightings { last_meeting }
import ./things { Quality, Thing }

// You can see from afar that somebody has made a swap, though not what was swapped. That ends their
// trouble, so `need` is then none, as it is if they were content when you met.
pub data Note { turn: Size, need: Quality?, things: List<Thing>, has_swapped_since: Bool }

// Returns none if you've never met.
pub fn note_on(scenes: [Scene], person: Person) -> Note? {
  moment = try last_meeting(scenes, person)
  then = scenes[moment]
  things = then.things_of(person)
  has_swapped_since = scenes[moment..].any(scene => scene.things_of(person) != things)
  need = if has_swapped_since { none } else { then.need_of(person) }
  Note { turn: then.turn, need, things, has_swapped_since }
}

// Whether, going by the note, they'd give you either of their things for this.
pub fn Note.would_take(self, offered: Thing) -> Bool { bargain.would_take(@need, offered, @things) }
