// The predicaments that make odd things precious, and how one leads to another.
import ./people { Person }
import ./things { Quality, Thing }

// Where troubles pass, one that no swap has ended lasts this many turns.
pub const turns_to_pass = 9

pub table Trouble   | need: Quality {
  // These come to people in the way of their work.
  lost_cog          | :round
  rats              | :loud
  jammed_sluice     | :long
  wheel_to_draw     | :round
  rusted_trough     | :hollow
  hungry_apprentice | :tasty
  open_barrel       | :round
  broken_press      | :heavy
  high_apples       | :long
  fog               | :bright
  leak              | :hollow
  lost_anchor       | :heavy
  cracked_bell      | :loud
  dull_sermon       | :amusing
  missing_halo      | :round
  coach_party       | :tasty
  rained_in         | :amusing
  cold_judge        | :warm
  orphan_lamb       | :warm
  runaway_ram       | :swift
  lonely_hill       | :amusing
  lost_cake_tin     | :round
  flat_dough        | :warm
  late_cake         | :swift
  wet_playtime      | :amusing
  unruly_class      | :loud
  cat_on_roof       | :long
  flapping_stall    | :heavy
  no_customers      | :bright
  split_pack        | :hollow
  stale_act         | :amusing
  tightrope         | :long
  dog_on_strike     | :tasty
  baby_coming       | :swift
  dark_throat       | :bright
  squashed_model    | :round

  // These come along with a thing.
  woken_baby        | :amusing
  curtains_alight   | :hollow
  kite_in_elm       | :long
  goose_siege       | :tasty
  mice              | :loud
  broken_window     | :round
  swarm             | :hollow
  ditch_in_dark     | :bright
  drifting_boat     | :heavy
  eaten_blanket     | :warm
  bolted_gate       | :heavy
  lost_pendulum     | :round

  // The widow has one of these four, and then the last.
  road_to_coast     | :swift
  sea_wind          | :warm
  grandchildren     | :amusing
  farewell_supper   | :tasty
  homesick          | :keepsake
}

// The troubles that a villager has, by turns. The widow has only one of hers in any tale.
pub table troubles_of(person: Person) -> [Trouble] {
  :you      => []
  :miller   => [:lost_cog, :rats, :jammed_sluice]
  :smith    => [:wheel_to_draw, :rusted_trough, :hungry_apprentice]
  :presser  => [:open_barrel, :broken_press, :high_apples]
  :rower    => [:fog, :leak, :lost_anchor]
  :parson   => [:cracked_bell, :dull_sermon, :missing_halo]
  :landlady => [:coach_party, :rained_in, :cold_judge]
  :shepherd => [:orphan_lamb, :runaway_ram, :lonely_hill]
  :baker    => [:lost_cake_tin, :flat_dough, :late_cake]
  :teacher  => [:wet_playtime, :unruly_class, :cat_on_roof]
  :pedlar   => [:flapping_stall, :no_customers, :split_pack]
  :juggler  => [:stale_act, :tightrope, :dog_on_strike]
  :doctor   => [:baby_coming, :dark_throat, :squashed_model]
  :widow    => [:road_to_coast, :sea_wind, :grandchildren, :farewell_supper]
}

pub table mischief_of(thing: Thing) -> Trouble? {
  :whistle => :woken_baby
  :candle  => :curtains_alight
  :kite    => :kite_in_elm
  :goose   => :goose_siege
  :cheese  => :mice
  :ladder  => :broken_window
  :beehive => :swarm
  :bicycle => :ditch_in_dark
  :boat    => :drifting_boat
  :cow     => :eaten_blanket
  :pony    => :bolted_gate
  :clock   => :lost_pendulum
  else     => none
}

// How well the best of somebody's own things would serve in this trouble.
pub fn Trouble.own_help(self, owned: [Thing]) -> u8 {
  owned.map(thing => thing.fit(@need).coins).max() else 0
}

// The trouble that a swap leaves behind it, if any. `owned` includes the thing that they `got`.
// Mischief is no trouble to somebody who already owns just the thing for it.
pub fn sequel(person: Person, got: Thing, owned: [Thing]) -> Trouble? {
  if person == :widow {
    return if got == :hoop { none } else { :homesick }
  }

  mischief = try mischief_of(got)
  if owned.any(thing => thing.best == mischief.need) { none } else { mischief }
}

// One of a villager's own troubles, though never one that they own just the thing for. It's the one
// that they've had least often, and then the one that they're worst prepared for. `turn` breaks a
// tie. One that has just `passed` returns only if no other can come.
pub fn next_trouble(
  person: Person,
  owned: [Thing],
  turn: Size,
  had: [Trouble] = [],
  passed: Trouble? = none,
) -> Trouble? {
  claim if passed is not none and result == passed {
    every trouble in troubles_of(person) {
      trouble == passed or any thing in owned { thing.best == trouble.need }
    }
  }

  troubles = troubles_of(person)
  in_turn = List.filled_by(troubles.size, i => troubles[(turn + i) % troubles.size])
  prove every trouble in troubles { in_turn.has(trouble) }
  in_turn
    .filter(trouble => not owned.any(thing => thing.best == trouble.need))
    .min_by(trouble => (trouble == passed, had.count(it => it == trouble), trouble.own_help(owned)))
}
