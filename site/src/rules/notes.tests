import ./deal { deal }
import ./people { villagers }
import ./route { moves_from }
import ./tale { Tale }
import ./volumes { Number, named_volumes }

test "a note that names a need is never out of date" (choices: [u8; 40]) {
  check_notes(deal(each(named_volumes)), choices)
}

test "nor is it where troubles pass" (number: Number, choices: [u8; 80]) {
  check_notes(deal(:numbered(number)), choices)
}

fn check_notes(take tale: Tale, choices: [u8]) {
  for choice in choices {
    moves = moves_from(tale.now())
    _ = tale.play(moves[choice % moves.size])
    for person in villagers {
      note = note_on(tale.scenes, person) else continue
      if note.need is none { continue }
      expect note.need == tale.now().need_of(person)
      expect note.passing == tale.now().passing_of(person)
      expect note.things == tale.now().things_of(person)
    }
  }
}
