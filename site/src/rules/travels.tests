import ./staging { Part, stage }
import ./tale { Tale }

test "each swap is two handovers, and a walk is none" {
  var tale =
    Tale(stage(:ferry, [Part { person: :miller, owns: [:goose, :anvil], trouble: :lost_cog }]))
  expect tale.play(:go(:mill))
  expect handovers(tale.scenes).all(it => it.from != :you and it.to != :you)
  expect tale.play(:swap_for(:goose))
  [.., yours, theirs] = handovers(tale.scenes) else panic("there was a swap")
  expect yours is Handover {
    turn: 1,
    place: :mill,
    thing: :goose,
    price: :hoop,
    from: :miller,
    to: :you,
    solved: none,
    ..,
  }

  expect theirs is Handover {
    thing: :hoop,
    price: :goose,
    from: :you,
    to: :miller,
    solved: some(:lost_cog),
    ..,
  }
}

test "a thing goes where you carry it, and then where its new owner does" {
  miller = Part { person: :miller, owns: [:goose, :anvil], trouble: :lost_cog, stops: 1 }
  var tale = Tale(stage(:orchard, [miller]))
  expect tale.play(:go(:mill)) and tale.play(:swap_for(:goose)) and tale.play(:go(:orchard))
  expect places_visited(tale.scenes, :hoop) == [:orchard, :mill, :ferry]
  expect places_visited(tale.scenes, :goose) == [:mill, :orchard]
}
