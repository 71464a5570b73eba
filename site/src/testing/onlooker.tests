// A slow, plain model of what people know. It watches a tale from start to finish, and each person
// remembers as they go, where the game looks back. Keep it apart from the code that it checks.
import test_tabs { BrowserTab, open_tab }
import ../rules/deal { deal }
import ../rules/people { Person }
import ../rules/places { Place }
import ../rules/scene { Scene }
import ../rules/tale { Tale }
import ../rules/things { Thing }
import ../rules/volumes { Volume }
import ./games { moves_of }
import ./playing { open_tale, swap_for, walk_to }

pub data Memory { witness: Person, moment: Int, turn: Int, place: Place, owner: Person }

pub data Trade { turn: Int, place: Place, taker: Person, got: Thing }

pub data Minds {
  // Where each person last saw each thing.
  seen: Map<(Person, Thing), Memory> = Map(),
  // The swap in which each person last gave each thing away.
  gave: Map<(Person, Thing), Trade> = Map(),
  // The freshest that you've seen or been told of each thing.
  heard: Map<Thing, Memory> = Map(),
}

pub fn minds_after(scenes: [Scene]) -> Minds {
  var minds = Minds {}
  for moment, scene in scenes {
    for witness in Person.all {
      place = scene.place_of(witness)
      for owner in Person.all.filter(person => scene.place_of(person) == place) {
        for thing in scene.things_of(owner) {
          minds.seen[(witness, thing)] = Memory { witness, moment, turn: scene.turn, place, owner }
        }
      }

      (had, has) = (scenes[max(moment - 1, 0)].things_of(witness), scene.things_of(witness))
      for given in had.filter(thing => not has.has(thing)) {
        got = has.first_where(thing => not had.has(thing)) else panic("a swap goes both ways")
        taker = scene.owner_of(given)
        minds.gave[(witness, given)] = Trade { turn: scene.turn, place, taker, got }
      }
    }

    for speaker in Person.all.filter(person => scene.place_of(person) == scene.place_of(:you)) {
      for thing in Thing.all {
        told = minds.seen.get((speaker, thing)) else continue
        if minds.heard.get(thing) is some(known) and rank(known) >= rank(told) { continue }
        minds.heard[thing] = told
      }
    }
  }

  minds
}

// Of those who saw the same moment, you come first, and then the villagers in their order.
fn rank(memory: Memory) -> (Int, Int) { (memory.moment, -Int(memory.witness)) }

// Turn 0 is a morning, and a day has three turns.
pub fn ago(turn: Int, now: Int) -> Text {
  if turn == now { return "just now" }
  match (now / 3 - turn / 3, turn % 3) {
    (0, 0) => "this morning"
    (0, _) => "at noon"
    (1, 0) => "yesterday morning"
    (1, 1) => "yesterday noon"
    (1, _) => "yesterday evening"
    (days, _) => "{days} days ago"
  }
}

// Plays a game on the page and in the rules, side by side. It looks at both before each move, and
// returns them once the tale has ended.
pub fn play_through(volume: Volume, game: Str, look: fn(BrowserTab, Tale)) -> (BrowserTab, Tale) {
  tab = open_tab("/", browser: "{volume.name} {game.size}")
  open_tale(tab, volume)
  var tale = deal(volume)
  for move in moves_of(game) {
    if tale.ending() is not none { break }
    look(tab, tale)
    match move {
      :swap_for(thing) => swap_for(tab, thing)
      :go(place) if place == tale.now().place_of(:you) => tab.click("Wait here")
      :go(place) => walk_to(tab, place)
    }

    expect tale.play(move)
  }

  expect tale.ending() is not none
  (tab, tale)
}

// You set out on turn 6, and the last turn of day 14 is turn 47.
pub fn passes(turn: Int) -> Text {
  if turn > 47 { return "Lasts until the snow" }
  "Passes on day {turn / 3 - 1}, {["morning", "noon", "evening"][turn % 3]}"
}

// The moment at which you were last with them.
fn last_met(scenes: [Scene], person: Person) -> Int? {
  var met: Int? = none
  for moment, scene in scenes {
    if scene.place_of(person) == scene.place_of(:you) { met = moment }
  }

  met
}

// Somebody's row in the notebook, and the end of their tooltip on the map.
pub data Recalled { row: Text, tooltip: Text }

// Returns none if you've never met.
pub fn recall(tale: Tale, person: Person) -> Recalled? {
  met = try last_met(tale.scenes, person)
  (then, now) = (tale.scenes[met], tale.now())
  (things, when) = (then.things_of(person), ago(then.turn, now.turn))
  has_swapped = tale.scenes[met..].any(scene => things.any(it => scene.owner_of(it) != person))

  // A trouble that passes is replaced by another, or by itself with a later end.
  has_passed =
    then.passing_of(person) is not none and now.passing_of(person) != then.passing_of(person)
  until = then.passing_of(person).map(turn => " {passes(turn)}") else ""
  (cell, remark) = match then.trouble_of(person)?.need {
    _ if has_swapped => (Text("has swapped since"), Text(", but has swapped since"))
    _ if has_passed => ("trouble has passed", ", and a trouble that has passed")
    none => ("was content", "")
    some(:keepsake) => ("her hoop", ", and needs the hoop")
    some(need) => ("{need.name}{until}", ", and needs something {need.name}")
  }

  had = things.map(it => "{it.label} {Int(it.price).with_noun("coin", "coins")}").join(" ")
  Recalled {
    row: "{person.called} is {now.place_of(person).within} met {when} {cell} {had}",
    tooltip: "Had the {things[0].label} and the {things[1].label} {when}{remark}.",
  }
}
