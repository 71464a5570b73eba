// The tales that can be played: eight that have names, and 999 that have numbers. Saved moves are
// played again from their seeds, so they only make sense while the seeds and the rules stay as they
// are, which old_saves.tests checks.
import json { Json }
import unicode

pub const last_number = 999

pub type Number = Int where 1 <= it <= last_number

pub type Volume =
  | coast_road
  | six_grandchildren
  | farewell_supper
  | sea_wind
  | last_coach
  | empty_handed
  | bare_larder
  | first_frost
  | numbered(Number)

pub Volume is Json

pub const named_volumes: List<Volume> = [
  :coast_road, :six_grandchildren, :farewell_supper, :sea_wind, :last_coach, :empty_handed,
  :bare_larder, :first_frost,
]

// A named tale's seed was picked because there's a swap to make on the first morning, the house can
// be won, and the hoop travels well. volumes.tests checks all three.
table title_and_seed(volume: Volume) -> (Text, Int) {
  :coast_road        => ("The Road to the Coast", 251)
  :six_grandchildren => ("Six Grandchildren", 49)
  :farewell_supper   => ("The Farewell Supper", 202)
  :sea_wind          => ("A Wind off the Sea", 521)
  :last_coach        => ("The Last Coach Has Gone", 877)
  :empty_handed      => ("Never Go Empty-Handed", 621)
  :bare_larder       => ("The Bare Larder", 903)
  :first_frost       => ("First Frost", 186)
  :numbered(number)  => ("Tale {number}", number)
}

pub fn Volume.title(self) -> Text { title_and_seed(self).0 }
pub fn Volume.seed(self) -> Int { title_and_seed(self).1 }

// The named tales come first, and then the numbered ones, and then it begins again.
pub fn Volume.next(self) -> Volume {
  if self is :numbered(number) {
    return if number == last_number { :coast_road } else { :numbered(number + 1) }
  }

  place = named_volumes.find(self) else panic("a tale has a name or a number")
  named_volumes.get(place + 1) else :numbered(1)
}

// The numbered tale that somebody has typed or linked to, if there is one.
pub fn read_numbered(text: Str) -> Volume? {
  :numbered(try Number.of(try unicode.trim(text).bytes.parse_digits(10)))
}
