// The tales that can be played. Each seed was picked because there's a swap to make on the first
// morning, the house can be won, and the hoop travels well. shelf.tests checks all three.

pub table Volume    | title: Str                | seed: Int {
  coast_road        | "The Road to the Coast"   | 251
  six_grandchildren | "Six Grandchildren"       | 36
  farewell_supper   | "The Farewell Supper"     | 24
  sea_wind          | "A Wind off the Sea"      | 964
  last_coach        | "The Last Coach Has Gone" | 796
  empty_handed      | "Never Go Empty-Handed"   | 284
  bare_larder       | "The Bare Larder"         | 486
  first_frost       | "First Frost"             | 511
}
