// A tale is every scene so far. Each comes from the one before it by a walk or by one swap.
import json { Json }
import ./calendar { day_of, days_to_snow, first_turn, snow_turn }
import ./hands { Hand, hand_count, hands_of, holder, your_hand }
import ./people { Person, rovers }
import ./places { Place, roads }
import ./scene { Scene, is_fair, runs_its_course }
import ./things { Thing }

// To wait, go to where you already are. A swap names what you ask for, since you own one thing.
pub type Move = go(Place) | swap_for(Thing)
pub Move is Json

pub type Ending = housed | snowed_in

pub type Tale { pub readonly scenes: List<Scene> }
  claim @scenes.size >= 1
  // Nothing has ever changed hands unfairly, whether you were there or not.
  claim every i in 1..@scenes.size { is_fair(@scenes[i - 1], @scenes[i]) }
  claim every i in 1..@scenes.size { swaps_go_both_ways(@scenes[i - 1], @scenes[i]) }
  claim every i in 1..@scenes.size { is_in_your_bounds(@scenes[i - 1], @scenes[i]) }
  claim every i in 1..@scenes.size { keeps_to_the_roads(@scenes[i - 1], @scenes[i]) }
  claim every i in 1..@scenes.size { troubles_keep_time(@scenes[i - 1], @scenes[i]) }
  // The past never changes, so nobody forgets what they've seen.
  claim every method { (old @scenes).is_prefix_of(@scenes) }
  claim every method { @now().do_troubles_pass == (old self).now().do_troubles_pass }

// A thing leaves a hand only for that of somebody else in the same place, and what they held takes
// its place.
spec fn swaps_go_both_ways(before: Scene, after: Scene) -> Bool {
  every hand in 0..hand_count {
    other = before.hands.holding(after.hands.at(hand))
    other == hand
      or (holder(other) != holder(hand)
        and after.are_together(holder(other), holder(hand))
        and after.hands.at(other) == before.hands.at(hand))
  }
}

// The widow trades only with you, and so does anybody who's in your sight. What you get is never
// more than two coins dearer than what you give, except that the hoop can buy the house.
spec fn is_in_your_bounds(before: Scene, after: Scene) -> Bool {
  (given, got) = (before.your_thing(), after.your_thing())
  is_affordable = if got == :house { given == :hoop } else { got.price <= given.price + 2 }
  (got == given or is_affordable) and every hand in 1..hand_count {
    is_watched = holder(hand) == :widow or before.are_together(holder(hand), :you)
    if is_watched and after.hands.at(hand) != before.hands.at(hand) { before.hands.at(hand) == got }
  }
}

// It takes a turn to go one road, and the widow stays at home.
spec fn keeps_to_the_roads(before: Scene, after: Scene) -> Bool {
  before.turn <= after.turn <= before.turn + 1 and every person: Person {
    (from, to) = (before.place_of(person), after.place_of(person))
    from == to or (person != :widow and after.turn > before.turn and from.has_road_to(to))
  }
}

spec fn troubles_keep_time(before: Scene, after: Scene) -> Bool {
  every person: Person { runs_its_course(before, after, person) }
}

pub fn Tale.new(take opening: Scene) -> Tale { Tale { scenes: [opening] } }

pub fn Tale.now(self) -> read Scene { @scenes[@scenes.size - 1] }

pub fn Tale.ending(self) -> Ending? {
  // You win by owning the house, and until then you have all fourteen days, and no more.
  claim (result == :housed) == (@now().owner_of(:house) == :you)
  claim if result != :housed { (result is none) == (day_of(@now().turn) <= days_to_snow) }

  if @now().your_thing() == :house { return :housed }
  if @now().turn >= snow_turn { :snowed_in } else { none }
}

// Lets the days pass before you set out. Nobody trades in them.
pub fn Tale.play_prologue(edit self) {
  claim identical(@now().hands, (old self).now().hands)
  claim @now().turn == max(first_turn, (old self).now().turn)

  while @now().turn < first_turn {
    invariant identical(@now().hands, (old self).now().hands)
    invariant (old self).now().turn <= @now().turn <= max(first_turn, (old self).now().turn)

    @walk(@now().place_of(:you))
  }
}

// Returns false, and changes nothing, if the move can't be made.
pub fn Tale.play(edit self, move: Move) -> Bool {
  claim if not result { identical(self, old self) }
  claim if (old self).ending() is not none { not result }

  // You get the thing that you ask for, if the swap can be made. It's never more than two coins
  // dearer than the thing that you give, except that the hoop can buy the house.
  claim if move is :swap_for(thing) and (old self).ending() is none {
    result == (old self).now().can_swap(your_hand, (old self).now().hands.holding(thing))
  }

  claim if result and move is :swap_for(thing) {
    given = (old self).now().your_thing()
    @now().your_thing() == thing
      and if thing == :house { given == :hoop } else { thing.price <= given.price + 2 }
  }

  claim if move is :swap_for(_) { @now().turn == (old self).now().turn }

  // No villager can beat you to the house.
  claim if (old self).now().owner_of(:house) is :widow | :you {
    @now().owner_of(:house) is :widow | :you
  }

  // You can take any road from where you are, or wait. That's one turn, and costs you nothing.
  claim if move is :go(place) and (old self).ending() is none {
    here = (old self).now().place_of(:you)
    result == (place == here or roads.has((here, place)) or roads.has((place, here)))
  }

  claim if result and move is :go(place) {
    @now().place_of(:you) == place
      and @now().turn == (old self).now().turn + 1
      and @now().your_thing() == (old self).now().your_thing()
  }

  if @ending() is not none { return false }
  match move {
    :swap_for(thing) => @swap(your_hand, @now().hands.holding(thing))
    :go(place) => {
      if not @now().place_of(:you).can_reach(place) { return false }
      @walk(place)
      @trade_behind_your_back()
      true
    }
  }
}

fn Tale.walk(edit self, destination: Place) {
  proved require @now().place_of(:you).can_reach(destination)

  var next = copy @now()
  next.walk(destination)
  @scenes.push(next)
}

fn Tale.swap(edit self, one: Hand, other: Hand) -> Bool {
  proved require one == your_hand
    or (is_out_of_sight(@now(), one) and is_out_of_sight(@now(), other))

  var next = copy @now()
  if not next.swap(one, other) { return false }
  @scenes.push(next)
  true
}

spec fn is_out_of_sight(scene: Scene, hand: Hand) -> Bool {
  holder(hand) != :widow and not scene.are_together(holder(hand), :you)
}

// Each pair of villagers who have met out of your sight make a swap, if one suits them both.
fn Tale.trade_behind_your_back(edit self) {
  claim leaves_you_be((old self).now(), @now())

  for i, one in rovers {
    if @now().are_together(one, :you) { continue }
    for other in rovers[i + 1..] {
      invariant leaves_you_be((old self).now(), @now())
      invariant not @now().are_together(one, :you)

      if find_swap(@now(), one, other) is some((given, got)) { _ = @swap(given, got) }
    }
  }
}

spec fn leaves_you_be(before: Scene, after: Scene) -> Bool {
  after.turn == before.turn
    and after.place_of(:you) == before.place_of(:you)
    and after.your_thing() == before.your_thing()
    and (before.owner_of(:house) != :widow or after.owner_of(:house) == :widow)
}

fn find_swap(scene: Scene, one: Person, other: Person) -> (Hand, Hand)? {
  claim if result is some((given, got)) {
    holder(given) == one and holder(got) == other and scene.are_together(one, other)
  }

  if not scene.are_together(one, other) { return none }
  for given in hands_of(one) {
    for got in hands_of(other) {
      if scene.can_swap(given, got) { return (given, got) }
    }
  }

  none
}
