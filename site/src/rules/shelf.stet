// The tales that can be played. Each seed was picked because there's a swap to make on the first
// morning, the house can be won, and the hoop travels well. shelf.tests checks all three. Saved
// moves are played again from these seeds, so they only make sense while the seeds and the rules
// stay as they are, which old_saves.tests checks.
import json { Json }

pub table Volume    | title: Str                | seed: Int {
  coast_road        | "The Road to the Coast"   | 251
  six_grandchildren | "Six Grandchildren"       | 49
  farewell_supper   | "The Farewell Supper"     | 202
  sea_wind          | "A Wind off the Sea"      | 521
  last_coach        | "The Last Coach Has Gone" | 877
  empty_handed      | "Never Go Empty-Handed"   | 621
  bare_larder       | "The Bare Larder"         | 903
  first_frost       | "First Frost"             | 186
}

pub Volume is Json

pub fn Volume.next(self) -> Volume { Volume.all[(Int(self) + 1) % Volume.all.size] }
