import ../rules/calendar { snow_turn }
import ../rules/troubles { Trouble }

test "every cure has one place for the thing" {
  expect cure(each(Trouble.all)).bytes.count(byte => byte == '*') == 1
}

test "times are told by the calendar, and not by how many turns have passed" {
  // Turn 9 is the morning of day 2.
  expect time_since(9, 9) == "just now"
  expect time_since(9, 11) == "this morning"
  expect time_since(10, 11) == "at noon"
  expect time_since(8, 9) == "yesterday evening"
  expect time_since(6, 11) == "yesterday morning"
  expect time_since(5, 9) == "2 days ago"
}

test "an old sighting has its true age, up to the longest that a tale allows" {
  expect time_since(8, 24) == "6 days ago"
  expect time_since(0, 47) == "15 days ago"
  for now in 0..=snow_turn {
    var nights = 0
    for turn in reverse 0..now {
      if watch_of(turn) == :evening { nights += 1 }
      if nights >= 2 { expect time_since(turn, now) == "{nights} days ago" }
    }
  }
}

// You set out on turn 6, and the snow falls on turn 48.
test time_of_passing {
  15 => "Passes on day 4, morning"
  19 => "Passes on day 5, noon"
  47 => "Passes on day 14, evening"
  48 => "Lasts until the snow"
  56 => "Lasts until the snow"
}
