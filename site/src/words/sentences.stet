// Puts the facts of a tale into words.
import ../rules/bargain { Verdict }
import ../rules/calendar { day_of, days_to_snow, watch_of }
import ../rules/notes { Note }
import ../rules/people { Person }
import ../rules/scene { Scene }
import ../rules/sightings { Sighting }
import ../rules/tale { Move }
import ../rules/things { Quality, Thing }
import ../rules/travels { Handover }
import ../rules/volumes { Volume, last_number }
import ./pleas { cure }

pub const no_such_tale: Text = "There is no such tale. They run from 1 to {last_number}."

pub fn the(thing: Thing) -> Text { "the {thing.label}" }

// A person's name for the middle of a sentence.
pub fn name_of(person: Person) -> Text {
  if person == :you { "you" } else { person.called }
}

// What the new owner did with the thing. You solve no troubles of your own.
pub fn outcome(handover: Handover) -> Text? {
  solved = try handover.solved
  "{handover.to.called} {cure(solved).replace("*", the(handover.thing))}."
}

// What somebody says as they turn an offer down, or none if they accept it.
pub fn refusal_of(verdict: Verdict, offered: Thing, asked: Thing) -> Text? {
  match verdict {
    :accepts => none
    :content => "I want for nothing just now, thank you."
    :no_use => "And what good would {the(offered)} do me?"
    :no_better(own) => "I'm making do with my {own.label}, and {the(offered)} is no better."
    :too_dear => "It would help, but my {asked.label} is worth more than that."
    :packed => "I need {the(asked)} where I'm going. It's the house that I can spare."
  }
}

pub fn date_of(turn: Size) -> Text { "Day {day_of(turn)}, {watch_of(turn).name}" }

pub fn time_since(turn: Size, now: Size) -> Text {
  // However old a sighting is, its age is the number of nights that have passed.
  spec nights = day_of(now) - day_of(turn)
  claim if nights >= 2 { result == "{nights} days ago" }
  claim if nights == 1 { result == "yesterday {watch_of(turn).name}" }
  claim if turn == now { result == "just now" }
  claim if turn < now and nights == 0 {
    result == if watch_of(turn) == :morning { "this morning" } else { "at noon" }
  }

  if turn == now { return "just now" }
  watch = watch_of(turn)
  match day_of(now) - day_of(turn) {
    0 => if watch == :noon { "at noon" } else { "this {watch.name}" }
    1 => "yesterday {watch.name}"
    days => "{days} days ago"
  }
}

pub fn time_of_passing(turn: Size) -> Text {
  if day_of(turn) > days_to_snow { return "Lasts until the snow" }
  "Passes on {date_of(turn).lower_ascii()}"
}

// What somebody says when they're asked after a thing. It has nothing to go on but their sighting,
// and the swap in which they parted with it.
pub fn directions(sighting: Sighting?, parting: Handover?, thing: Thing, now: Size) -> Text {
  seen = sighting else return "The {thing.label}? I've not seen it about."
  if seen.turn < now { return trail(seen, parting, thing, now) }
  if seen.owner == :you { return "Why, you have {the(thing)} yourself." }
  if seen.owner == seen.witness { return "The {thing.label}? I have it here." }
  "{seen.owner.called} has {the(thing)}, right here."
}

// Directions have to say where the speaker last saw the thing, so a swap takes the place of their
// sighting only if it names the same owner, place and time.
fn trail(seen: Sighting, parting: Handover?, thing: Thing, now: Size) -> Text {
  // Whatever else they say, you hear where and when they last saw it.
  claim result.contains("{the(thing)} {seen.place.within} {time_since(seen.turn, now)}")

  sighted = "{account(seen, thing, now)}."
  swap = parting else return sighted
  when = time_since(swap.turn, now)
  gave = "I gave {name_of(swap.to)} {the(thing)} {swap.place.within} {when}, for {the(swap.price)}."
  says_it_all =
    seen.owner == swap.to and seen.place == swap.place and time_since(seen.turn, now) == when
  if says_it_all { gave } else { "{gave} {sighted}" }
}

// The best that you've heard of a thing, and from whom.
pub fn hearsay(sighting: Sighting?, thing: Thing, now: Size) -> Text {
  seen = sighting else return "You've had no word of {the(thing)}."
  source = if seen.witness == :you {
    "as you saw for yourself"
  } else {
    "says {seen.witness.called}"
  }

  "{account(seen, thing, now)}, {source}."
}

fn account(seen: Sighting, thing: Thing, now: Size) -> Text {
  "{seen.owner.called} had {the(thing)} {seen.place.within} {time_since(seen.turn, now)}"
}

// What comes to mind when you see somebody in the distance.
pub fn recollection(person: Person, last_met: Note?, now: Size) -> Text {
  if person == :you { return "You" }
  who = "{person.called}, the {person.calling}."
  note = last_met else return "{who} You haven't met."
  had = "Had {note.things.map(the).join(" and ")} {time_since(note.turn, now)}"
  if note.need is some(need) { return "{who} {had}, and needs {something(need)}." }
  if note.has_swapped_since { return "{who} {had}, but has swapped since." }
  if note.has_passed { "{who} {had}, and a trouble that has passed." } else { "{who} {had}." }
}

fn something(need: Quality) -> Text {
  if need == :keepsake { "the hoop" } else { "something {need.name}" }
}

// What bringing back put-aside games would cost: the present moves in some tales, and in others a
// second game that was put aside.
pub fn warning_of_loss(present: [Volume], passed_over: [Volume]) -> Text {
  warning: Text = if present.is_empty() {
    "None of your present moves will be forgotten."
  } else {
    "Your present moves in {titles(present)} will be forgotten."
  }

  if passed_over.is_empty() { return warning }
  "{warning} More than one game of {titles(passed_over)} was put aside, and only the one that got furthest will be kept."
}

fn titles(volumes: [Volume]) -> Text {
  var quoted = List<Text>()
  for volume in Set.of(volumes) { quoted.push("“{volume.title()}”") }
  last = quoted.pop() else panic("there's no tale to name")
  if quoted.is_empty() { last } else { "{quoted.join(", ")} and {last}" }
}

pub fn advice(next_move: Move?, scene: Scene) -> Text {
  match next_move {
    none => "I can't see a way to the house from here. You might step back a little."
    some(:swap_for(thing)) => "Swap with {scene.owner_of(thing).called} for {the(thing)}."
    some(:go(place)) if place == scene.place_of(:you) => "Wait here a while."
    some(:go(place)) => "Walk to {place.label}."
  }
}
