// How things have passed from hand to hand, read back from the scenes of a tale.
import ./hands { hand_count, holder }
import ./people { Person }
import ./places { Place }
import ./scene { Scene }
import ./things { Thing }
import ./troubles { Trouble }

// Half of a swap. `to` got the `thing`, paid for it with `price`, and so `solved` a trouble.
pub data Handover {
  moment: Size,
  turn: Size,
  place: Place,
  thing: Thing,
  price: Thing,
  from: Person,
  to: Person,
  solved: Trouble?,
}

// Every handover in the tale, from the first to the last.
pub fn handovers(scenes: [Scene]) -> List<Handover> {
  var found = List<Handover>()
  for moment in 1..scenes.size {
    (before, after) = (scenes[moment - 1], scenes[moment])
    for hand in 0..hand_count {
      (price, thing) = (before.hands.at(hand), after.hands.at(hand))
      if thing == price { continue }
      to = holder(hand)
      found.push(Handover {
        moment,
        turn: after.turn,
        place: after.place_of(to),
        thing,
        price,
        from: before.owner_of(thing),
        to,
        solved: before.trouble_of(to),
      })
    }
  }

  found
}

// The places that a thing was carried through, in order.
pub fn places_visited(scenes: [Scene], thing: Thing) -> List<Place> {
  var places = List<Place>()
  for scene in scenes {
    if places.last() != scene.whereabouts(thing) { places.push(scene.whereabouts(thing)) }
  }

  places
}
