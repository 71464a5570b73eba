test "a deal that leaves a thing out, or has one twice, is refused" {
  var things = Thing.all.map(thing => thing)
  expect Hands.dealt(things) is not none
  expect Hands.dealt(things[1..].map(thing => thing)) is none
  things[3] = :hoop
  expect Hands.dealt(things) is none
}

test "an exchange moves two things and no others" {
  var hands = Hands.dealt(Thing.all.map(thing => thing)) else panic("it's a full deal")
  hands.exchange(your_hand, 3)
  expect (hands.at(0), hands.at(3), hands.at(4)) == (:candle, :hoop, :turnip)
  expect holder(hands.holding(:hoop)) == :smith
  expect holder(hands.holding(:house)) == :widow
}
