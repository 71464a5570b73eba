import random
import ../testing/games { wander }
import ../testing/staging { Part, stage }
import ./calendar { snow_turn }
import ./deal { deal }
import ./volumes { Volume, named_volumes }

test "a route fetches the hoop, and takes the short way to the house" {
  scene = stage(:green, [
    Part { person: :you, owns: [:pony] },
    Part { person: :baker, owns: [:hoop, :sock], trouble: :late_cake },
    Part { person: :widow, owns: [:watch, :house], trouble: :homesick },
  ])
  route = find_route(scene) else panic("there's no route")
  expect route == [:go(:market), :swap_for(:hoop), :go(:larkrise), :swap_for(:house)]
}

test "there's no route once it's too late" {
  var tale =
    Tale(stage(:mill, [Part { person: :widow, owns: [:watch, :house], trouble: :homesick }]))

  // You have the hoop, and Larkrise is four roads from the Mill. The snow falls on turn 48.
  for _ in 0..43 { expect tale.play(:go(:mill)) }
  expect find_route(tale.now()) is not none
  expect tale.play(:go(:mill))
  expect find_route(tale.now()) is none
}

test "wherever you wander, a route that's found from there wins that same tale" (
  volume: Volume,
  choices: List<u8>,
) {
  set_time_limit(120s)
  tale = wander(deal(volume), choices)
  route = find_route(tale.now()) else return
  expect leads_to_house(tale, route)
  if not route.is_empty() { expect not leads_to_house(tale, route[..route.size - 1]) }
}

// No search that's quick enough can try every way, so these are the same games on every run.
test "if one more move would let the search find a way, then it finds a way without that move" {
  set_time_limit(120s)
  volume = each(named_volumes)
  var rng = random.new(volume.seed())
  for last_turn in 12..snow_turn by 2 {
    var tale = deal(volume)
    while tale.now().turn < last_turn and tale.ending() is none {
      _ = tale.play(rng.choice(moves_from(tale.now())) else panic("you can always wait"))
    }

    if find_route(tale.now()) is not none { continue }
    for move in moves_from(tale.now()) {
      if scene_after(tale.now(), move) is some(next) { expect find_route(next) is none }
    }
  }
}
