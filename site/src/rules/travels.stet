// How things have passed from hand to hand, read back from the scenes of a tale.
import ./hands { Hand, hand_count, holder }
import ./people { Person }
import ./places { Place }
import ./scene { Scene }
import ./tale { Tale }
import ./things { Thing }
import ./troubles { Trouble }

// Half of a swap. `to` got the `thing`, paid for it with `price`, and so `solved` a trouble.
pub data Handover {
  moment: Size,
  turn: Size,
  place: Place,
  thing: Thing,
  price: Thing,
  from: Person,
  to: Person,
  solved: Trouble?,
}

// The thing did pass between those two people, then and there, and the price was given up for it.
spec fn happened(handover: Handover, scenes: [Scene]) -> Bool {
  if not 1 <= handover.moment < scenes.size { return false }
  (before, after) = (scenes[handover.moment - 1], scenes[handover.moment])
  handover.thing != handover.price
    and after.hands.holding(handover.thing) == before.hands.holding(handover.price)
    and (before.owner_of(handover.thing), after.owner_of(handover.thing))
      == (handover.from, handover.to)
    and (after.turn, after.place_of(handover.to)) == (handover.turn, handover.place)
    and before.trouble_of(handover.to) == handover.solved
}

// Whatever came into this hand at this moment is among the handovers.
spec fn is_listed(found: [Handover], scenes: [Scene], moment: Int, hand: Hand) -> Bool {
  thing = scenes[moment].hands.at(hand)
  thing == scenes[moment - 1].hands.at(hand)
    or any it in found { it.moment == moment and it.thing == thing }
}

spec fn are_distinct(found: [Handover]) -> Bool {
  every later in 0..found.size {
    every earlier in 0..later {
      found[earlier].moment != found[later].moment or found[earlier].thing != found[later].thing
    }
  }
}

// Every handover in the tale, from the first to the last.
pub fn handovers(scenes: [Scene]) -> List<Handover> {
  claim every handover in result { happened(handover, scenes) }
  claim every moment in 1..scenes.size {
    every hand in 0..hand_count { is_listed(result, scenes, moment, hand) }
  }

  claim every i in 1..result.size { result[i - 1].moment <= result[i].moment }

  // None is listed twice, so they can be counted.
  claim are_distinct(result)

  var found = List<Handover>()
  for moment in 1..scenes.size {
    invariant are_distinct(found) and every it in found { it.moment < moment }

    (before, after) = (scenes[moment - 1], scenes[moment])
    for hand in 0..hand_count {
      invariant are_distinct(found)
      invariant every it in found {
        it.moment < moment or (it.moment == moment and after.hands.holding(it.thing) < hand)
      }

      (price, thing) = (before.hands.at(hand), after.hands.at(hand))
      if thing == price { continue }
      to = holder(hand)
      found.push(Handover {
        moment,
        turn: after.turn,
        place: after.place_of(to),
        thing,
        price,
        from: before.owner_of(thing),
        to,
        solved: before.trouble_of(to),
      })
    }
  }

  found
}

// The two were in that place at that time, and each came away with the thing that the other had.
spec fn was_swapped(swap: Handover, scenes: [Scene]) -> Bool {
  if not 1 <= swap.moment < scenes.size { return false }
  (before, after) = (scenes[swap.moment - 1], scenes[swap.moment])
  swap.from != swap.to
    and (before.owner_of(swap.thing), after.owner_of(swap.thing)) == (swap.from, swap.to)
    and (before.owner_of(swap.price), after.owner_of(swap.price)) == (swap.to, swap.from)
    and (after.place_of(swap.from), after.place_of(swap.to)) == (swap.place, swap.place)
    and after.turn == swap.turn
}

// The latest swap in which this person gave the thing away, or none if they never have.
pub fn last_parting(tale: Tale, giver: Person, thing: Thing) -> Handover? {
  claim if result is some(swap) {
    swap.from == giver and swap.thing == thing and was_swapped(swap, tale.scenes)
  }

  // If the thing has ever left them, there's a swap to tell of, and it hasn't left them since.
  claim every moment in 1..tale.scenes.size {
    (before, after) = (tale.scenes[moment - 1], tale.scenes[moment])
    if before.owner_of(thing) == giver and after.owner_of(thing) != giver {
      result is some(swap) and moment <= swap.moment
    }
  }

  handovers(tale.scenes).last_where(it => it.from == giver and it.thing == thing)
}

// The places that a thing was carried through, in order.
pub fn places_visited(scenes: [Scene], thing: Thing) -> List<Place> {
  var places = List<Place>()
  for scene in scenes {
    if places.last() != scene.whereabouts(thing) { places.push(scene.whereabouts(thing)) }
  }

  places
}
