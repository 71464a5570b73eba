// Puts the facts of a tale into words.
import ../rules/bargain { Verdict }
import ../rules/people { Person }
import ../rules/things { Thing }
import ../rules/travels { Handover }
import ./pleas { cure }

pub fn the(thing: Thing) -> Text { "the {thing.label}" }

// A person's name for the middle of a sentence.
pub fn name_of(person: Person) -> Text {
  if person == :you { "you" } else { person.called }
}

// What the new owner did with the thing. You solve no troubles of your own.
pub fn outcome(handover: Handover) -> Text? {
  solved = try handover.solved
  "{handover.to.called} {cure(solved).replace("*", the(handover.thing))}."
}

pub fn reply(verdict: Verdict, offered: Thing, asked: Thing) -> Text {
  match verdict {
    :accepts => "Done!"
    :content => "I want for nothing just now, thank you."
    :no_use => "And what good would {the(offered)} do me?"
    :no_better(own) => "I'm making do with my {own.label}, and {the(offered)} is no better."
    :too_dear => "It would help, but my {asked.label} is worth more than that."
    :packed => "I need {the(asked)} where I'm going. It's the house that I can spare."
  }
}
