import ./deal { deal }
import ./people { villagers }
import ./route { moves_from }
import ./shelf { Volume, named_volumes }

test "a note that names a need is never out of date" (choices: [u8; 40]) {
  var tale = deal(each(named_volumes))
  for choice in choices {
    moves = moves_from(tale.now())
    _ = tale.play(moves[choice % moves.size])
    for person in villagers {
      note = note_on(tale.scenes, person) else continue
      if note.need is none { continue }
      expect note.need == tale.now().need_of(person)
      expect note.things == tale.now().things_of(person)
    }
  }
}
