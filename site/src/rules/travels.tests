import ../testing/games { replayed }
import ../testing/staging { Part, stage }
import ./tale { Tale }

test "each swap is two handovers, and a walk is none" {
  var tale =
    Tale(stage(:ferry, [Part { person: :miller, owns: [:goose, :anvil], trouble: :lost_cog }]))
  expect tale.play(:go(:mill))
  expect handovers(tale.scenes).all(it => it.from != :you and it.to != :you)
  expect tale.play(:swap_for(:goose))
  [.., yours, theirs] = handovers(tale.scenes) else panic("there was a swap")
  expect yours is Handover {
    turn: 1,
    place: :mill,
    thing: :goose,
    price: :hoop,
    from: :miller,
    to: :you,
    solved: none,
    ..,
  }

  expect theirs is Handover {
    thing: :hoop,
    price: :goose,
    from: :you,
    to: :miller,
    solved: some(:lost_cog),
    ..,
  }
}

test "somebody who has parted with a thing twice last did so in the later swap" {
  expect last_parting(replayed(:coast_road, "scooter >market lantern"), :baker, :cheese) is none

  // Tibbs gives you the cheese, gets it back for his boat, and gives it to Dolly.
  once = "scooter >market lantern cheese >market boat"
  expect last_parting(replayed(:coast_road, once), :baker, :cheese)
    is some(Handover { turn: 7, place: :market, price: :lantern, to: :you, .. })
  expect last_parting(replayed(:coast_road, "{once} >larkrise"), :baker, :cheese)
    is some(Handover { turn: 9, place: :forge, price: :clock, to: :landlady, .. })
}

test "a thing goes where you carry it, and then where its new owner does" {
  miller = Part { person: :miller, owns: [:goose, :anvil], trouble: :lost_cog, stops: 1 }
  var tale = Tale(stage(:orchard, [miller]))
  expect tale.play(:go(:mill)) and tale.play(:swap_for(:goose)) and tale.play(:go(:orchard))
  expect places_visited(tale.scenes, :hoop) == [:orchard, :mill, :ferry]
  expect places_visited(tale.scenes, :goose) == [:mill, :orchard]
}
