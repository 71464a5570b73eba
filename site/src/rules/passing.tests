// How troubles pass. The model here is written from README.md's words, so keep it apart from the
// code that it checks.
import ../testing/games { wander }
import ../testing/staging { Part, stage }
import ./deal { deal }
import ./people { Person, villagers }
import ./scene { Scene }
import ./tale { Tale }
import ./troubles { Trouble, troubles_of }
import ./volumes { Number, named_volumes }

data Worry { trouble: Trouble?, turns_had: Int = 0, past: List<Trouble> = [] }

// The least often had, and then the worst prepared for, and then the first from where the turn
// points. Each is given a score, and the lowest wins.
fn chosen(scene: Scene, person: Person, past: [Trouble], passed: Trouble?) -> Trouble? {
  owned = scene.things_of(person)
  var best = passed, best_score = 1_000_000
  for i in 0..3 {
    trouble = troubles_of(person)[(scene.turn + i) % 3]
    if passed == trouble or owned.any(thing => thing.best == trouble.need) { continue }
    can_make_do = owned.any(thing => thing.second == trouble.need or thing.third == trouble.need)
    score = 100 * past.count(it => it == trouble) + (if can_make_do { 10 } else { 0 }) + i
    if score < best_score {
      best = trouble
      best_score = score
    }
  }

  best
}

fn check_troubles(scenes: [Scene], person: Person, do_they_pass: Bool) {
  var worry = Worry { trouble: scenes[0].trouble_of(person) }
  for i in 1..scenes.size {
    (before, scene) = (scenes[i - 1], scenes[i])
    past = worry.past + [worry.trouble].filter_map(it => it)
    if scene.things_of(person) != before.things_of(person) {
      worry = Worry { trouble: scene.trouble_of(person), past }
    } else if scene.turn > max(before.turn, 6) and person != :widow {
      worry.turns_had += 1
      if worry.trouble is none or (do_they_pass and worry.turns_had == 9) {
        worry = Worry { trouble: chosen(scene, person, past, worry.trouble), past }
      }
    }

    expect scene.trouble_of(person) == worry.trouble
    if do_they_pass and person != :widow and worry.trouble is not none {
      expect scene.passing_of(person) == max(scene.turn, 6) + 9 - worry.turns_had
    } else {
      expect scene.passing_of(person) is none
    }
  }
}

fn wander_to_the_end(take start: Tale, choices: [u8]) -> Tale {
  var tale = wander(start, choices)
  while tale.play(:go(tale.now().place_of(:you))) {}
  tale
}

test "in a numbered tale, troubles come and pass as a plain model says" (
  number: Number,
  choices: [u8; 80],
) {
  tale = wander_to_the_end(deal(:numbered(number)), choices)
  for person in villagers { check_troubles(tale.scenes, person, true) }
}

test "in a named tale, no trouble passes" (choices: [u8; 80]) {
  tale = wander_to_the_end(deal(each(named_volumes)), choices)
  for person in villagers { check_troubles(tale.scenes, person, false) }
}

test "a numbered tale opens as the named tale with that seed does" {
  volume = each(named_volumes)
  number = Number.of(volume.seed()) else panic("each seed is a tale's number")
  (named, numbered) = (deal(volume).now(), deal(:numbered(number)).now())
  expect numbered.hands == named.hands
  for person in Person.all {
    expect numbered.place_of(person) == named.place_of(person)
    expect numbered.trouble_of(person) == named.trouble_of(person)
  }
}

test "a trouble that came with a thing passes nine turns after the swap" {
  var scene = stage(
    :mill,
    [
      Part { person: :you, owns: [:cheese] },
      Part { person: :miller, owns: [:sock, :anvil], trouble: :lost_cog },
    ],
    do_troubles_pass: true,
  )
  scene.walk(:mill)
  expect scene.swap(0, scene.hands.holding(:anvil))
  for _ in 0..8 { scene.walk(:mill) }
  expect scene.trouble_of(:miller) == :mice and scene.passing_of(:miller) == 10
  scene.walk(:mill)
  expect scene.trouble_of(:miller) == :rats and scene.passing_of(:miller) == 19
}

test "nobody follows the hoop for the sake of a trouble that passes on that turn" {
  do_troubles_pass = each(false, true)
  var scene = stage(
    :fold,
    [
      Part { person: :miller, owns: [:hoop, :quilt], trouble: :rats },
      Part { person: :smith, owns: [:goose, :kite], trouble: :wheel_to_draw },
    ],
    do_troubles_pass: do_troubles_pass,
  )

  // On turn 15 the miller is back at the Mill, and the smith's round has her at the Forge.
  for _ in 0..14 { scene.walk(:fold) }
  expect scene.are_together(:smith, :miller)
  scene.walk(:fold)
  expect scene.are_together(:smith, :miller) == not do_troubles_pass
}
