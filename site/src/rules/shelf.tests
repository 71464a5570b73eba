import ./deal { deal }
import ./route { find_route, moves_from }
import ./things { Thing }
import ./people { Person }

test "there's a swap up to make on the first morning" {
  scene = deal(each(Volume.all).seed).now()
  expect scene.your_thing() == :hoop
  expect Thing.all.any(thing => thing.price > 1 and scene.can_swap(0, scene.hands.holding(thing)))
}

test "each tale can be won, and the hoop travels on the way" {
  var tale = deal(each(Volume.all).seed)
  route = find_route(tale.now()) else panic("there's no route")
  var hoop_swaps = 0
  for move in route { expect tale.play(move) }
  for i in 1..tale.scenes.size {
    if tale.scenes[i].owner_of(:hoop) != tale.scenes[i - 1].owner_of(:hoop) { hoop_swaps += 1 }
  }

  expect tale.ending() == :housed
  expect tale.now().owner_of(:hoop) == :widow
  expect hoop_swaps >= 5
}

test "whatever you do, people keep to the roads and no villager gets the house" (
  choices: [u8; 80],
) {
  var tale = deal(each(Volume.all).seed)
  for choice in choices {
    moves = moves_from(tale.now())
    _ = tale.play(moves[choice % moves.size])
  }

  for i in 1..tale.scenes.size {
    (before, after) = (tale.scenes[i - 1], tale.scenes[i])
    expect Person.all.all(person => before.place_of(person).can_reach(after.place_of(person)))
    expect after.owner_of(:house) is :widow | :you
  }
}
