// A day has three turns. The first few pass before you set out, so that people have seen something
// of each other.

pub type Watch = morning | noon | evening

pub const turns_a_day = 3
pub const days_to_snow = 14
pub const first_turn = 2 * turns_a_day
pub const snow_turn = first_turn + days_to_snow * turns_a_day

// You set out on day 1.
pub fn day_of(turn: Size) -> Int {
  spec dawn = first_turn + (result - 1) * turns_a_day
  claim dawn <= turn < dawn + turns_a_day

  (turn - first_turn).floor_div(turns_a_day) + 1
}

pub fn watch_of(turn: Size) -> Watch {
  claim turn == first_turn + (day_of(turn) - 1) * turns_a_day + Int(result)

  Watch.all[turn % turns_a_day]
}

expect (day_of(first_turn), watch_of(first_turn)) == (1, :morning)
expect (day_of(first_turn - 1), watch_of(first_turn - 1)) == (0, :evening)
expect (day_of(snow_turn - 1), watch_of(snow_turn - 1)) == (14, :evening)
