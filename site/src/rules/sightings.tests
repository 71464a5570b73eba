import ../testing/staging { Part, stage }
import ./tale { Tale }

test "directions give the last place that a thing was seen, and not where it is" {
  var tale = Tale(stage(:chapel, [Part { person: :miller, owns: [:kite, :quilt], stops: 1 }]))

  // The pedlar walks with the miller from the Mill to the Ferry, and there they part.
  for _ in 0..3 { expect tale.play(:go(:chapel)) }
  expect tale.now().place_of(:miller) == :orchard
  expect last_sighting(tale.scenes, :pedlar, :kite)
    is some(Sighting { turn: 1, place: :ferry, owner: :miller, .. })
}

test "somebody who never saw a thing gives no directions" {
  tale = Tale(stage(:green, [Part { person: :miller, owns: [:kite] }]))
  expect last_sighting(tale.scenes, :widow, :kite) is none
  expect freshest_word(tale.scenes, :kite) is none
}

test "you don't hear of a swap until you meet somebody who saw it" {
  var tale = Tale(stage(:ferry, [
    Part { person: :miller, owns: [:kite, :quilt], trouble: :lost_cog, stops: 2 },
    Part { person: :teacher, owns: [:turnip, :pumpkin], trouble: :wet_playtime },
  ]))

  // The miller leaves you for the Green, and gives the teacher his kite there.
  expect tale.play(:go(:ferry))
  expect tale.now().owner_of(:kite) == :teacher
  expect freshest_word(tale.scenes, :kite)
    is some(Sighting { witness: :you, turn: 0, place: :ferry, owner: :miller, .. })

  // He goes on to the Orchard, where you catch him up.
  expect tale.play(:go(:mill)) and tale.play(:go(:orchard))
  expect freshest_word(tale.scenes, :kite)
    is some(Sighting { witness: :miller, turn: 1, place: :green, owner: :teacher, .. })
}
