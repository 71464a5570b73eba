import ../testing/staging { Part, stage }

fn miller_without_a_cog(you_are: Place) -> Scene {
  stage(you_are, [Part { person: :miller, owns: [:goose, :anvil], trouble: :lost_cog }])
}

test "a swap ends the trouble that it was made for" {
  var scene = miller_without_a_cog(:mill)
  expect scene.swap(your_hand, scene.hands.holding(:goose))
  expect scene.your_thing() == :goose
  expect scene.things_of(:miller) == [:hoop, :anvil]
  expect scene.trouble_of(:miller) is none
}

test "there's no swapping with somebody who's elsewhere" {
  var scene = miller_without_a_cog(:ferry)
  expect not scene.swap(your_hand, scene.hands.holding(:goose))
}

test "a swap can start another trouble at once" {
  var scene = stage(:mill, [
    Part { person: :you, owns: [:cheese] },
    Part { person: :miller, owns: [:sock, :anvil], trouble: :lost_cog },
  ])
  expect scene.swap(your_hand, scene.hands.holding(:anvil))
  expect scene.trouble_of(:miller) == :mice
}

test "two villagers swap only if it helps them both" {
  trouble: Trouble? = each(some(:cat_on_roof), some(:unruly_class), none)
  var scene = stage(:inn, [
    Part { person: :miller, owns: [:goose, :anvil], trouble: :lost_cog, stops: 3 },
    Part { person: :teacher, owns: [:turnip, :sock], trouble },
  ])
  is_swapped = scene.swap(scene.hands.holding(:goose), scene.hands.holding(:turnip))
  expect is_swapped == (trouble == :unruly_class)
}

test "a new trouble comes on the turn after the last was solved" {
  var scene = miller_without_a_cog(:mill)
  scene.walk(:mill)
  expect scene.swap(your_hand, scene.hands.holding(:goose))
  expect scene.trouble_of(:miller) is none
  scene.walk(:mill)
  expect scene.trouble_of(:miller) is not none
}

test "people wait for you when you come, but not while you stand about" {
  var scene = stage(:ferry, [Part { person: :miller, owns: [], stops: 1 }])
  scene.walk(:mill)
  expect scene.company() == [:miller, :pedlar]
  scene.walk(:mill)
  expect scene.place_of(:miller) == :ferry and scene.place_of(:pedlar) == :ferry
}

test "a villager who could swap for the hoop leaves their round to follow it" {
  trouble: Trouble = each(:wheel_to_draw, :rusted_trough)
  var scene = stage(:fold, [
    Part { person: :miller, owns: [:hoop, :quilt], trouble: :rats, stops: 1 },
    Part { person: :smith, owns: [:goose, :kite], trouble },
  ])
  scene.walk(:fold)
  expect scene.place_of(:miller) == :ferry
  expect scene.place_of(:smith) == if trouble == :wheel_to_draw { :inn } else { :forge }
}

test "the gifts that would do are those that help, and are worth enough" {
  scene = stage(:green, [Part { person: :widow, owns: [:watch, :house], trouble: :road_to_coast }])

  // The scooter and the wheelbarrow are swift too, but aren't worth a gold watch.
  expect scene.gifts_for(:widow) == [:bicycle, :boat, :pony]
}
