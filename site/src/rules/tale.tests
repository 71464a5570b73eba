import ../testing/games { wander }
import ../testing/staging { Part, stage }
import ./deal { deal }
import ./travels { handovers }
import ./volumes { named_volumes }

// The miller is about to reach the Green, where the teacher has something for his trouble.
fn two_who_suit_each_other(you_are: Place) -> Tale {
  Tale(stage(you_are, [
    Part { person: :miller, owns: [:quilt, :goose], trouble: :lost_cog, stops: 2 },
    Part { person: :teacher, owns: [:turnip, :sock], trouble: :unruly_class },
  ]))
}

test "villagers go on trading after you leave" {
  var tale = two_who_suit_each_other(:green)
  expect tale.play(:go(:inn))
  expect tale.now().things_of(:miller) == [:quilt, :turnip]
  expect tale.now().things_of(:teacher) == [:goose, :sock]
}

test "villagers leave their trading until you've gone" {
  var tale = two_who_suit_each_other(:green)
  expect tale.play(:go(:green))
  expect tale.now().company().has(:miller)
  expect tale.now().things_of(:miller) == [:quilt, :goose]
}

test "you can only go where a road leads" {
  var tale = Tale(stage(:green, []))
  expect not tale.play(:go(:larkrise))
  expect tale.play(:go(:market)) and tale.play(:go(:larkrise))
  expect tale.now().turn == 2
}

test "the widow's house goes for the hoop, and that ends the tale" {
  var tale =
    Tale(stage(:larkrise, [Part { person: :widow, owns: [:pony, :house], trouble: :homesick }]))
  expect tale.ending() is none
  expect tale.play(:swap_for(:house))
  expect tale.ending() == :housed
  expect not tale.play(:go(:market))
}

test "the snow falls after fourteen days" {
  var tale = Tale(stage(:green, []))
  tale.play_prologue()
  for _ in 0..42 { expect tale.play(:go(:green)) }
  expect tale.ending() == :snowed_in
}

test "whatever you do, people keep to the roads and no villager gets the house" (
  choices: [u8; 80],
) {
  tale = wander(deal(each(named_volumes)), choices)
  for i in 1..tale.scenes.size {
    (before, after) = (tale.scenes[i - 1], tale.scenes[i])
    expect Person.all.all(person => before.place_of(person).can_reach(after.place_of(person)))
    expect after.owner_of(:house) is :widow | :you
  }
}

test "no villager gets the same thing from a neighbour twice" {
  var tale = deal(each(named_volumes))
  while tale.play(:go(:green)) {}
  received = handovers(tale.scenes).map(it => (it.to, it.thing))
  expect received.size >= 10
  expect Set.of(received).size == received.size
}
