import ../testing/games { wander }
import ./deal { deal }
import ./people { villagers }
import ./tale { Tale }
import ./volumes { Number, named_volumes }

test "in a named tale, a note that names a need is never out of date" (choices: [u8; 40]) {
  check_notes(wander(deal(each(named_volumes)), choices))
}

test "in a numbered tale, where troubles pass, a note that names a need is never out of date" (
  number: Number,
  choices: [u8; 80],
) {
  check_notes(wander(deal(:numbered(number)), choices))
}

// Checks the notes as they stood at each scene of the tale.
fn check_notes(tale: Tale) {
  for moment, scene in tale.scenes {
    for person in villagers {
      note = note_on(tale.scenes[..moment + 1], person) else continue
      if note.need is none { continue }
      expect note.need == scene.need_of(person)
      expect note.passing == scene.passing_of(person)
      expect note.things == scene.things_of(person)
    }
  }
}
