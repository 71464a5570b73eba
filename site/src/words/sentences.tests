import ../rules/calendar { snow_turn }
import ../rules/places { Place }
import ../rules/troubles { Trouble }

test "every cure has one place for the thing" {
  expect cure(each(Trouble.all)).bytes.count(byte => byte == '*') == 1
}

test "times are told by the calendar, and not by how many turns have passed" {
  // Turn 9 is the morning of day 2.
  expect time_since(9, 9) == "just now"
  expect time_since(9, 11) == "this morning"
  expect time_since(10, 11) == "at noon"
  expect time_since(8, 9) == "yesterday evening"
  expect time_since(6, 11) == "yesterday morning"
  expect time_since(5, 9) == "2 days ago"
}

test "an old sighting has its true age, up to the longest that a tale allows" {
  expect time_since(8, 24) == "6 days ago"
  expect time_since(0, 47) == "15 days ago"
  for now in 0..=snow_turn {
    var nights = 0
    for turn in reverse 0..now {
      if watch_of(turn) == :evening { nights += 1 }
      if nights >= 2 { expect time_since(turn, now) == "{nights} days ago" }
    }
  }
}

// The parson gave Odo the hoop in the Orchard on turn 7, which is noon on day 1.
fn parsons_answer(owner: Person, place: Place, turn: Size, now: Size) -> Text {
  swap = Handover {
    moment: 11,
    turn: 7,
    place: :orchard,
    thing: :hoop,
    price: :anvil,
    from: :parson,
    to: :presser,
    solved: none,
  }

  directions(Sighting { witness: :parson, moment: 12, turn, place, owner }, swap, :hoop, now)
}

test "a sighting follows a swap just when it names another owner, place or time" {
  gave = "I gave Odo the hoop in the Orchard 2 days ago, for the anvil."
  expect parsons_answer(:presser, :orchard, 7, 12) == gave
  expect parsons_answer(:presser, :orchard, 8, 12) == gave
  expect parsons_answer(:smith, :orchard, 7, 12)
    == "{gave} Hetty had the hoop in the Orchard 2 days ago."
  expect parsons_answer(:presser, :mill, 8, 12) == "{gave} Odo had the hoop at the Mill 2 days ago."
  expect parsons_answer(:presser, :orchard, 9, 12)
    == "{gave} Odo had the hoop in the Orchard yesterday morning."
  expect parsons_answer(:presser, :orchard, 7, 7) == "Odo has the hoop, right here."
}

// You set out on turn 6, and the snow falls on turn 48.
test time_of_passing {
  15 => "Passes on day 4, morning"
  19 => "Passes on day 5, noon"
  47 => "Passes on day 14, evening"
  48 => "Lasts until the snow"
  56 => "Lasts until the snow"
}
