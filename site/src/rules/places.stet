// The places of the countryside, and the roads between them.
import json { Json }

// `within` is how to say that somebody is there.
pub table Place | label: Str     | within: Str {
  green         | "The Green"    | "on the Green"
  market        | "Market Cross" | "at Market Cross"
  chapel        | "The Chapel"   | "at the Chapel"
  fold          | "High Fold"    | "at High Fold"
  orchard       | "The Orchard"  | "in the Orchard"
  mill          | "The Mill"     | "at the Mill"
  ferry         | "The Ferry"    | "at the Ferry"
  inn           | "The Inn"      | "at the Inn"
  forge         | "The Forge"    | "at the Forge"
  larkrise      | "Larkrise"     | "at Larkrise"
}

pub Place is Json

pub const roads: List<(Place, Place)> = [
  (:green, :market),
  (:green, :chapel),
  (:green, :orchard),
  (:green, :ferry),
  (:green, :inn),
  (:market, :chapel),
  (:market, :forge),
  (:market, :larkrise),
  (:chapel, :larkrise),
  (:chapel, :fold),
  (:fold, :orchard),
  (:orchard, :mill),
  (:mill, :ferry),
  (:ferry, :inn),
  (:inn, :forge),
]

pub fn Place.has_road_to(self, other: Place) -> Bool {
  roads.has((self, other)) or roads.has((other, self))
}

// In one turn, a person can take one road or stay where they are.
pub fn Place.can_reach(self, other: Place) -> Bool { self == other or @has_road_to(other) }

pub fn Place.neighbours(self) -> List<Place> { Place.all.filter(other => @has_road_to(other)) }

// The first step on a shortest way to the goal, which is the goal itself if that's in reach.
pub fn Place.step_toward(self, goal: Place) -> Place {
  claim @can_reach(result)

  var near_goal: List<Place> = [goal]
  loop {
    if near_goal.first_where(place => @can_reach(place)) is some(step) { return step }
    near_goal = Place.all.filter(place => near_goal.any(near => near.can_reach(place)))
  }
}

expect Place.mill.step_toward(:mill) == :mill
expect Place.mill.step_toward(:ferry) == :ferry
expect Place.mill.step_toward(:forge) == :ferry
expect Place.inn.step_toward(:larkrise) == :green
