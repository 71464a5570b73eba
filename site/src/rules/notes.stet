// What you know of each villager, which is what you saw when you last met.
import ./bargain
import ./people { Person }
import ./scene { Scene }
import ./sightings { last_meeting }
import ./tale { Tale }
import ./things { Quality, Thing }

// You can see from afar that somebody has made a swap, though not what was swapped. That ends their
// trouble, so `need` is then none, as it is if they were content when you met, or if the trouble
// that you saw has passed. `passing` is the turn on which that was due to pass.
pub data Note {
  turn: Size,
  need: Quality?,
  passing: Size?,
  things: List<Thing>,
  has_swapped_since: Bool,
  has_passed: Bool,
}

// Returns none if you've never met.
pub fn note_on(scenes: [Scene], person: Person) -> Note? {
  claim (result is none) == (last_meeting(scenes, person) is none)

  // It has what they owned when you last met, and what they needed unless they've swapped since or
  // that trouble has passed.
  claim if result is some(note) and last_meeting(scenes, person) is some(met) {
    note.turn == scenes[met].turn
      and note.things == scenes[met].things_of(person)
      and note.has_swapped_since
        == (any scene in scenes[met..] { scene.things_of(person) != note.things })
      and note.passing == scenes[met].passing_of(person)
      and note.has_passed == (note.passing is some(turn) and turn <= scenes[scenes.size - 1].turn)
      and note.need
        == if note.has_swapped_since or note.has_passed {
          none
        } else {
          scenes[met].need_of(person)
        }
  }

  moment = try last_meeting(scenes, person)
  then = scenes[moment]
  things = then.things_of(person)
  has_swapped_since = scenes[moment..].any(scene => scene.things_of(person) != things)
  passing = then.passing_of(person)
  has_passed = passing is some(turn) and turn <= scenes[scenes.size - 1].turn
  need = if has_swapped_since or has_passed { none } else { then.need_of(person) }
  Note { turn: then.turn, need, passing, things, has_swapped_since, has_passed }
}

// However long ago you met, a need that a note gives is one that they have now, and it will pass
// when the note says.
pub proof fn note_is_current(tale: Tale, person: Person) {
  claim if note_on(tale.scenes, person) is some(note) and note.need is not none {
    note.need == tale.now().need_of(person) and note.passing == tale.now().passing_of(person)
  }

  note = note_on(tale.scenes, person) else return
  met = last_meeting(tale.scenes, person) else return
  if note.need is not none { trouble_stays(tale, person, met, tale.scenes.size - 1) }
}

proof fn trouble_stays(tale: Tale, person: Person, met: Int, last: Int) {
  require 0 <= met <= last < tale.scenes.size

  spec then = tale.scenes[met]

  require then.trouble_of(person) is not none
  require every i in met..=last { tale.scenes[i].things_of(person) == then.things_of(person) }
  require if then.passing_of(person) is some(turn) { tale.scenes[last].turn < turn }

  claim tale.scenes[last].trouble_of(person) == then.trouble_of(person)
  claim tale.scenes[last].passing_of(person) == then.passing_of(person)

  if last > met { trouble_stays(tale, person, met, last - 1) }
}

// Whether, going by the note, they'd give you either of their things for this.
pub fn Note.would_take(self, offered: Thing) -> Bool { bargain.would_take(@need, offered, @things) }
