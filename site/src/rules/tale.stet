// A tale is every scene so far. Each comes from the one before it by a walk or by one swap.
import json { Json }
import ./calendar { first_turn, snow_turn }
import ./hands { Hand, hands_of, your_hand }
import ./people { Person, rovers }
import ./places { Place }
import ./scene { Scene, is_fair }
import ./things { Thing }

// To wait, go to where you already are. A swap names what you ask for, since you own one thing.
pub type Move = go(Place) | swap_for(Thing)
pub Move is Json

pub type Ending = housed | snowed_in

pub type Tale { pub readonly scenes: List<Scene> }
  claim @scenes.size >= 1
  // Nothing has ever changed hands unfairly, whether you were there or not.
  claim every i in 1..@scenes.size { is_fair(@scenes[i - 1], @scenes[i]) }

pub fn Tale.new(take opening: Scene) -> Tale { Tale { scenes: [opening] } }

pub fn Tale.now(self) -> read Scene { @scenes[@scenes.size - 1] }

pub fn Tale.ending(self) -> Ending? {
  if @now().your_thing() == :house { return :housed }
  if @now().turn >= snow_turn { :snowed_in } else { none }
}

// Lets the days pass before you set out. Nobody trades in them.
pub fn Tale.play_prologue(edit self) {
  while @now().turn < first_turn { @walk(@now().place_of(:you)) }
}

// Returns false, and changes nothing, if the move can't be made.
pub fn Tale.play(edit self, move: Move) -> Bool {
  claim if not result { identical(self, old self) }
  claim if (old self).ending() is not none { not result }

  // You get the thing that you ask for, if the swap can be made. It's never more than two coins
  // dearer than the thing that you give, except that the hoop can buy the house.
  claim if move is :swap_for(thing) and (old self).ending() is none {
    result == (old self).now().can_swap(your_hand, (old self).now().hands.holding(thing))
  }

  claim if result and move is :swap_for(thing) {
    given = (old self).now().your_thing()
    @now().your_thing() == thing
      and if thing == :house { given == :hoop } else { thing.price <= given.price + 2 }
  }

  if @ending() is not none { return false }
  match move {
    :swap_for(thing) => @swap(your_hand, @now().hands.holding(thing))
    :go(place) => {
      if not @now().place_of(:you).can_reach(place) { return false }
      @walk(place)
      @trade_behind_your_back()
      true
    }
  }
}

fn Tale.walk(edit self, destination: Place) {
  var next = copy @now()
  next.walk(destination)
  @scenes.push(next)
}

fn Tale.swap(edit self, one: Hand, other: Hand) -> Bool {
  var next = copy @now()
  if not next.swap(one, other) { return false }
  @scenes.push(next)
  true
}

// Each pair of villagers who have met out of your sight make a swap, if one suits them both.
fn Tale.trade_behind_your_back(edit self) {
  for i, one in rovers {
    if @now().are_together(one, :you) { continue }
    for other in rovers[i + 1..] {
      if find_swap(@now(), one, other) is some((given, got)) { _ = @swap(given, got) }
    }
  }
}

fn find_swap(scene: Scene, one: Person, other: Person) -> (Hand, Hand)? {
  if not scene.are_together(one, other) { return none }
  for given in hands_of(one) {
    for got in hands_of(other) {
      if scene.can_swap(given, got) { return (given, got) }
    }
  }

  none
}
