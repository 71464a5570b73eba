// Who owns what. Each villager has two hands, and you have one free, with a thing in each.
import ./people { Person }
import ./things { Thing }

pub const hand_count = 27

// Yours is first, and then come each villager's two.
pub type Hand = Int where 0 <= it < hand_count

pub const your_hand: Hand = 0

pub fn holder(hand: Hand) -> Person { Person.all[(hand + 1) / 2] }

pub fn hands_of(person: Person) -> List<Hand> {
  claim every hand in 0..hand_count { result.has(hand) == (holder(hand) == person) }

  if person == :you { [your_hand] } else { [2 * Int(person) - 1, 2 * Int(person)] }
}

// The hand that goes with this one. Yours goes with itself.
pub fn other_hand(hand: Hand) -> Hand {
  claim holder(result) == holder(hand)
  claim (result == hand) == (hand == your_hand)

  if hand == your_hand { hand } else if hand % 2 == 1 { hand + 1 } else { hand - 1 }
}

pub type Hands { things: List<Thing> }
  claim @things.size == hand_count
  // Every thing is in exactly one hand, so it has exactly one owner, and is never made or lost.
  claim every thing: Thing { @things.count(it => it == thing) == 1 }

// Returns none unless each thing is dealt exactly once.
pub fn Hands.dealt(take things: List<Thing>) -> Hands? {
  claim if result is some(hands) {
    every hand in 0..hand_count { hands.at(hand) == (old things)[hand] }
  }

  if things.size != hand_count { return none }
  if Thing.all.any(thing => things.count(it => it == thing) != 1) { return none }
  Hands { things }
}

pub fn Hands.at(self, hand: Hand) -> Thing { @things[hand] }

pub fn Hands.owned_by(self, person: Person) -> List<Thing> {
  claim result.size == if person == :you { 1 } else { 2 }
  claim every thing: Thing { result.has(thing) == (holder(@holding(thing)) == person) }

  hands_of(person).map(hand => @at(hand))
}

pub fn Hands.holding(self, thing: Thing) -> Hand {
  claim never panics
  claim every hand in 0..hand_count { (@at(hand) == thing) == (hand == result) }

  prove @things.count(it => it == thing) == 1
  @things.find(thing) else panic("every thing is in a hand")
}

pub fn Hands.exchange(edit self, one: Hand, other: Hand) {
  claim @at(one) == (old self).at(other) and @at(other) == (old self).at(one)
  claim every hand in 0..hand_count {
    hand == one or hand == other or @at(hand) == (old self).at(hand)
  }

  @things.swap(one, other)
}
