// The whole countryside at one moment, and the two ways that it changes: a walk and a swap.
import ./bargain { Verdict, judge, serves_better, would_take }
import ./calendar { first_turn }
import ./hands { Hand, Hands, hand_count, hands_of, holder, other_hand, your_hand }
import ./people { Person, rovers }
import ./places { Place }
import ./things { Quality, Thing }
import ./troubles { Trouble, next_trouble, sequel, turns_to_pass }

pub data Figure {
  place: Place,
  // How far they've come along their round.
  stops: Size = 0,
  trouble: Trouble? = none,
  // The turn on which that came. One that they have when you set out counts from then.
  since: Size = first_turn,
  // The troubles that have been solved, or have passed.
  had: List<Trouble> = [],
  given_away: List<Thing> = [],
}

pub type Scene {
  pub readonly turn: Size,
  pub readonly hands: Hands,
  pub readonly do_troubles_pass: Bool,
  figures: List<Figure>,
}
  claim @figures.size == Person.all.size

pub fn Scene.new(
  take hands: Hands,
  do_troubles_pass: Bool,
  figure_of: fn(Person) -> Figure,
) -> Scene {
  Scene { turn: 0, hands, do_troubles_pass, figures: Person.all.map(person => figure_of(person)) }
}

pub fn Scene.place_of(self, person: Person) -> Place { @figures[Int(person)].place }
pub fn Scene.trouble_of(self, person: Person) -> Trouble? { @figures[Int(person)].trouble }

pub fn Scene.need_of(self, person: Person) -> Quality? {
  // A need comes from their own present trouble, and never from one that's been solved.
  claim if @figures[Int(person)].trouble is some(trouble) {
    result == trouble.need
  } else {
    result is none
  }

  @trouble_of(person)?.need
}

// The turn on which their trouble will pass, unless a swap ends it first. It's none if they have no
// trouble, or one that never passes.
pub fn Scene.passing_of(self, person: Person) -> Size? {
  claim (result is not none)
    == (@do_troubles_pass and rovers.has(person) and @need_of(person) is not none)

  if not @do_troubles_pass or person is :you | :widow or @trouble_of(person) is none { return none }
  @figures[Int(person)].since + turns_to_pass
}

pub fn Scene.owner_of(self, thing: Thing) -> Person {
  claim never panics
  claim every hand in 0..hand_count {
    if @hands.at(hand) == thing { result == holder(hand) }
  }

  holder(@hands.holding(thing))
}

pub fn Scene.whereabouts(self, thing: Thing) -> Place { @place_of(@owner_of(thing)) }
pub fn Scene.your_thing(self) -> Thing { @hands.at(your_hand) }

pub fn Scene.things_of(self, person: Person) -> List<Thing> {
  // A thing is listed with its owner, and with nobody else.
  claim every thing: Thing { result.has(thing) == (@owner_of(thing) == person) }

  @hands.owned_by(person)
}

pub fn Scene.are_together(self, one: Person, other: Person) -> Bool {
  @place_of(one) == @place_of(other)
}

// The villagers who are where you are.
pub fn Scene.company(self) -> List<Person> {
  claim every person: Person {
    result.has(person) == (person != :you and @place_of(person) == @place_of(:you))
  }

  Person.all.filter(person => person != :you and @are_together(person, :you))
}

// What the holder of `asked` would say to a swap. You're free to make any swap that you like.
pub fn Scene.verdict(self, offered: Hand, asked: Hand) -> Verdict {
  if asked == your_hand { return :accepts }
  judge(
    @need_of(holder(asked)),
    @hands.at(offered),
    @hands.at(asked),
    @hands.at(other_hand(asked)),
    is_neighbour: offered != your_hand,
  )
}

// Every thing for which this villager would give you one of theirs.
pub fn Scene.gifts_for(self, person: Person) -> List<Thing> {
  Thing.all.filter(gift => would_take(@need_of(person), gift, @things_of(person)))
}

fn Scene.would_swap(self, one: Hand, other: Hand) -> Bool {
  holder(one) != holder(other)
    and @verdict(one, other) == :accepts
    and @verdict(other, one) == :accepts
    and (one == your_hand
      or other == your_hand
      or (@is_new_to(one, other) and @is_new_to(other, one)))
}

// Villagers are too proud to ask a neighbour for a thing back. That keeps things travelling onward,
// where they would otherwise go to and fro between the same two people.
fn Scene.is_new_to(self, receiving: Hand, giving: Hand) -> Bool {
  not @figures[Int(holder(receiving))].given_away.has(@hands.at(giving))
}

// Two people can swap if they're in the same place, and both accept.
pub fn Scene.can_swap(self, one: Hand, other: Hand) -> Bool {
  @are_together(holder(one), holder(other)) and @would_swap(one, other)
}

pub fn Scene.would_swap_with_you(self, person: Person) -> Bool {
  // It's true just when an offer for one of their things would go through.
  claim result == any thing: Thing {
    @owner_of(thing) == person and @can_swap(your_hand, @hands.holding(thing))
  }

  hands_of(person).any(hand => @can_swap(your_hand, hand))
}

// Whatever changed hands between two scenes came from somebody in the same place. If it went to a
// villager, it served the need that they had better than the thing that they gave up.
pub spec fn is_fair(before: Scene, after: Scene) -> Bool {
  every hand in 0..hand_count {
    given = before.hands.at(hand)
    got = after.hands.at(hand)
    got == given
      or (before.are_together(holder(hand), before.owner_of(got))
        and (hand == your_hand or serves_better(got, given, before.need_of(holder(hand)))))
  }
}

// A trouble stays, and so does the turn on which it's to pass, until a swap ends it or that turn
// comes. One that takes its place, even if it's the same, has nine turns from then.
pub spec fn runs_its_course(before: Scene, after: Scene, person: Person) -> Bool {
  is_due =
    before.passing_of(person) is some(turn) and before.turn < after.turn and turn <= after.turn
  is_ended = is_due or after.things_of(person) != before.things_of(person)
  if before.trouble_of(person) is none or is_ended {
    is_afresh(after, person)
  } else {
    is_as_it_was(before, after, person)
  }
}

spec fn is_afresh(scene: Scene, person: Person) -> Bool {
  if scene.passing_of(person) is some(turn) { turn == scene.turn + 9 }
}

spec fn is_as_it_was(before: Scene, after: Scene, person: Person) -> Bool {
  after.trouble_of(person) == before.trouble_of(person)
    and after.passing_of(person) == before.passing_of(person)
}

// Nothing has changed but this person's trouble, which has just come if they have one.
spec fn is_only_new_trouble(before: Scene, after: Scene, person: Person) -> Bool {
  after.turn == before.turn
    and identical(after.hands, before.hands)
    and after.do_troubles_pass == before.do_troubles_pass
    and is_afresh(after, person)
    and every other: Person {
      after.place_of(other) == before.place_of(other)
        and ((other == person and person != :you) or is_as_it_was(before, after, other))
    }
}

// Makes the swap and returns true, or else leaves everything as it was.
pub fn Scene.swap(edit self, one: Hand, other: Hand) -> Bool {
  claim result == (old self).can_swap(one, other)
  claim if not result { identical(self, old self) }
  claim if result {
    @hands.at(one) == (old @hands).at(other) and @hands.at(other) == (old @hands).at(one)
  }

  claim every hand in 0..hand_count {
    hand == one or hand == other or @hands.at(hand) == (old @hands).at(hand)
  }

  claim is_fair(old self, self)
  claim @do_troubles_pass == old @do_troubles_pass
  claim every person: Person { runs_its_course(old self, self, person) }

  // It takes no time, and nobody moves.
  claim @turn == old @turn
  claim every person: Person { @place_of(person) == (old self).place_of(person) }

  if not @can_swap(one, other) { return false }
  @hands.exchange(one, other)
  @settle(one, @hands.at(other))
  @settle(other, @hands.at(one))
  prove every person: Person {
    (@things_of(person) != (old self).things_of(person))
      == (person == holder(one) or person == holder(other))
  }

  true
}

// The thing that has just come into this hand ends its holder's trouble, and may start another.
fn Scene.settle(edit self, hand: Hand, given: Thing) {
  claim is_only_new_trouble(old self, self, holder(hand))

  if hand == your_hand { return }
  person = holder(hand)
  next = sequel(person, @hands.at(hand), @things_of(person))
  edit figure = @figures[Int(person)]
  if replace(edit figure.trouble, next) is some(ended) { figure.had.push(ended) }
  figure.since = @turn
  figure.given_away.push(given)
}

// A turn passes, in which you go to `destination`, and a new trouble comes to whoever was content
// or has seen theirs pass. Then those who see you coming wait for you, and the others move on.
pub fn Scene.walk(edit self, destination: Place) {
  claim identical(@hands, old @hands)
  claim @turn == old @turn + 1 and @place_of(:you) == destination
  claim @place_of(:widow) == (old self).place_of(:widow)
  claim every person: Person {
    person == :you or (old self).place_of(person).can_reach(@place_of(person))
  }

  claim @do_troubles_pass == old @do_troubles_pass
  claim every person: Person { runs_its_course(old self, self, person) }

  is_travelling = destination != @place_of(:you)
  @turn += 1
  @figures[Int(Person.you)].place = destination
  for at, person in rovers {
    invariant every other: Person {
      if rovers[..at].has(other) {
        runs_its_course(old self, self, other)
      } else {
        is_as_it_was(old self, self, other)
      }
    }

    has_passed = @passing_of(person) is some(turn) and turn <= @turn
    if has_passed or @trouble_of(person) is none { @bring_trouble(person) }
  }

  // Whoever has the hoop goes first, so that others can follow it.
  bearer = @owner_of(:hoop)
  order = rovers.sorted_by(person => person != bearer)
  proof permutation_distinct(rovers, order, person => person)
  prove order.all_distinct(person => person)
  prove not order.has(:you) and not order.has(:widow)
  for at, person in order {
    invariant @place_of(:you) == destination

    invariant every other: Person {
      other == :you or order[..at].has(other) or @place_of(other) == (old self).place_of(other)
    }

    prove not order[..at].has(person)  // Nobody moves twice.
    if not (is_travelling and @place_of(person) == destination) { @move_on(person) }
  }
}

fn Scene.bring_trouble(edit self, person: Person) {
  proved require person != :you
  claim is_only_new_trouble(old self, self, person)

  owned = @things_of(person)
  edit figure = @figures[Int(person)]
  passed = figure.trouble
  if passed is some(trouble) { figure.had.push(trouble) }
  figure.trouble = next_trouble(person, owned, @turn, had: figure.had, passed: passed)
  figure.since = @turn
}

// The hoop is the talk of the parish, so a villager who could swap for it leaves their round.
fn Scene.move_on(edit self, person: Person) {
  claim @turn == old @turn and identical(@hands, old @hands)
  claim (old self).place_of(person).can_reach(@place_of(person))
  claim every other: Person {
    other == person or @place_of(other) == (old self).place_of(other)
  }

  claim @do_troubles_pass == old @do_troubles_pass
  claim every other: Person { is_as_it_was(old self, self, other) }

  stops = @figures[Int(person)].stops + 1
  goal = if @could_get_hoop(person) { @place_of(@owner_of(:hoop)) } else { person.place_at(stops) }
  @figures[Int(person)].stops = stops
  @figures[Int(person)].place = @place_of(person).step_toward(goal)
}

fn Scene.could_get_hoop(self, person: Person) -> Bool {
  hoop_hand = @hands.holding(:hoop)
  hoop_hand != your_hand and hands_of(person).any(hand => @would_swap(hand, hoop_hand))
}
