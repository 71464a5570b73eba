// Everything that can be owned, what it would fetch at market, and what it's good for.
import json { Json }

// What somebody can need a thing to be. Only one thing is anybody's keepsake.
pub type Quality =
  | round
  | loud
  | warm
  | bright
  | hollow
  | tasty
  | long
  | heavy
  | amusing
  | swift
  | keepsake

// A thing is `best` at one job, and will do for two more at a pinch. Its price is in coins.
pub table Thing | label: Str    | price: u8 | best: Quality | second: Quality | third: Quality {
  hoop          | "hoop"        | 1         | :round        | :amusing        | :long
  whistle       | "tin whistle" | 1         | :loud         | :amusing        | :bright
  sock          | "odd sock"    | 1         | :warm         | :hollow         | :amusing
  candle        | "candle"      | 2         | :bright       | :warm           | :long
  turnip        | "turnip"      | 2         | :tasty        | :round          | :heavy
  bucket        | "bucket"      | 2         | :hollow       | :loud           | :round
  rope          | "rope"        | 2         | :long         | :round          | :heavy
  kite          | "kite"        | 3         | :amusing      | :bright         | :long
  pumpkin       | "pumpkin"     | 3         | :heavy        | :tasty          | :hollow
  goose         | "goose"       | 3         | :loud         | :tasty          | :warm
  scooter       | "scooter"     | 3         | :swift        | :amusing        | :loud
  cheese        | "cheese"      | 4         | :round        | :tasty          | :heavy
  lantern       | "lantern"     | 4         | :bright       | :warm           | :hollow
  ladder        | "ladder"      | 4         | :long         | :heavy          | :amusing
  barrow        | "wheelbarrow" | 4         | :hollow       | :swift          | :round
  quilt         | "quilt"       | 5         | :warm         | :bright         | :long
  beehive       | "beehive"     | 5         | :tasty        | :loud           | :round
  anvil         | "anvil"       | 5         | :heavy        | :loud           | :warm
  fiddle        | "fiddle"      | 5         | :amusing      | :loud           | :hollow
  bicycle       | "bicycle"     | 6         | :swift        | :round          | :amusing
  boat          | "rowing boat" | 6         | :hollow       | :swift          | :long
  cow           | "cow"         | 6         | :tasty        | :warm           | :heavy
  spyglass      | "spyglass"    | 6         | :long         | :bright         | :amusing
  pony          | "pony"        | 7         | :swift        | :warm           | :amusing
  clock         | "tall clock"  | 7         | :loud         | :long           | :heavy
  watch         | "gold watch"  | 7         | :bright       | :round          | :amusing
  house         | "house"       | 12        | :hollow       | :heavy          | :long
}

pub Thing is Json

// How well a thing serves a need. The better it serves, the more coins it adds to the thing's price
// in the eyes of whoever has that need.
pub table Fit | coins: u8 {
  useless     | 0
  makeshift   | 1
  perfect     | 2
  priceless   | 11
}

pub fn Thing.fit(self, need: Quality) -> Fit {
  claim (result == :priceless) == (self == :hoop and need == :keepsake)
  claim if need != :keepsake {
    (result == :useless) == (need != @best and need != @second and need != @third)
  }

  claim (result == :perfect) == (need == @best)
  claim if need == :keepsake and self != :hoop { result == :useless }

  if need == :keepsake {
    return if self == :hoop { :priceless } else { :useless }
  }

  if need == @best { return :perfect }
  if need == @second or need == @third { :makeshift } else { :useless }
}

// The most that somebody with this need would give for the thing, in coins.
pub fn Thing.worth_to(self, need: Quality) -> Int { Int(@price) + @fit(need).coins }
