// Looks for a way to the house. The countryside has no luck in it, so a way that's found will work.
import ./hands { Hands }
import ./places { Place }
import ./scene { Scene }
import ./tale { Move, Tale }
import ./things { Thing }
import ./troubles { Trouble }

data Trail { scene: Scene, moves: List<Move> }

// Of the trails that agree in all of these, only the first few are followed. That keeps the search
// quick, though it can miss a way.
data Standing { turn: Size, place: Place, thing: Thing, widows_trouble: Trouble? }

// Following one usually finds a way. But where you stand decides who's free to trade, so it can
// drop the only trail on which somebody comes to need your thing. Then the search is tried wider.
const widths: List<Size> = [1, 4, 16]

// Whether every one of these moves can be made, and you then have the house.
pub fn leads_to_house(take tale: Tale, moves: [Move]) -> Bool {
  for move in moves {
    if not tale.play(move) { return false }
  }

  tale.ending() == :housed
}

// The moves of a quick way from this scene to the house, or none if it finds none before the snow.
pub fn find_route(from: Scene) -> List<Move>? {
  claim if result is some(moves) {
    scene_at_end(from, moves) is some(end) and end.your_thing() == :house
  }

  for width in widths {
    if search(from, width) is some(moves) { return moves }
  }

  none
}

// Follows up to `width` trails for each standing, which differ in who has what.
fn search(from: Scene, width: Size) -> List<Move>? {
  claim if result is some(moves) {
    scene_at_end(from, moves) is some(end) and end.your_thing() == :house
  }

  var reached = Map<Standing, List<Hands>>()
  var this_turn = Deque<Trail>(), next_turn = Deque<Trail>()
  this_turn.push_back(Trail { scene: from, moves: [] })
  loop {
    invariant every trail in this_turn { is_true(trail, from) }
    invariant every trail in next_turn { is_true(trail, from) }

    if this_turn.is_empty() { this_turn = replace(edit next_turn, Deque()) }
    trail = try this_turn.pop_front()
    if trail.scene.your_thing() == :house { return trail.moves }
    for move in moves_from(trail.scene) {
      invariant every waiting in this_turn { is_true(waiting, from) }
      invariant every waiting in next_turn { is_true(waiting, from) }

      scene = scene_after(trail.scene, move) else continue
      edit followed = reached.get_or_insert(standing(scene), [])
      if followed.size >= width or followed.has(scene.hands) { continue }
      followed.push(scene.hands)

      // A swap takes no time.
      edit queue = if move is :swap_for(_) { this_turn } else { next_turn }
      queue.push_back(Trail { scene, moves: trail.moves + [move] })
    }
  }
}

// Returns none if the move can't be made.
fn scene_after(scene: Scene, move: Move) -> Scene? {
  var tale = Tale(scene)
  if tale.play(move) { tale.now() } else { none }
}

// Where these moves lead, or none if any of them can't be made.
spec fn scene_at_end(from: Scene, moves: [Move]) -> Scene? {
  last = moves.last() else return from
  scene_after(try scene_at_end(from, moves[..moves.size - 1]), last)
}

spec fn is_true(trail: Trail, from: Scene) -> Bool {
  scene_at_end(from, trail.moves) == trail.scene
}

// Every move that's worth trying, though some of the swaps will be refused.
pub fn moves_from(scene: Scene) -> List<Move> {
  here = scene.place_of(:you)
  wares = scene.company().flat_map(person => scene.things_of(person))
  places = Place.all.filter(place => here.can_reach(place))
  wares.map(thing => Move.swap_for(thing)) + places.map(place => Move.go(place))
}

fn standing(scene: Scene) -> Standing {
  Standing {
    turn: scene.turn,
    place: scene.place_of(:you),
    thing: scene.your_thing(),
    widows_trouble: scene.trouble_of(:widow),
  }
}
