// Builds small scenes by hand, for the tests of the rules.
import ../rules/hands { Hands, hands_of }
import ../rules/people { Person }
import ../rules/places { Place }
import ../rules/scene { Figure, Scene }
import ../rules/things { Thing }
import ../rules/troubles { Trouble }

// A person's part in a staged scene. They stand `stops` along their round.
pub data Part { person: Person, owns: List<Thing>, trouble: Trouble? = none, stops: Size = 0 }

// Whoever has no part is at the start of their round, with no trouble and whatever is left over.
pub fn stage(you_are: Place, parts: [Part], do_troubles_pass: Bool = false) -> Scene {
  var hands = Hands.dealt(Thing.all.map(thing => thing)) else panic("it's a full deal")
  for part in parts {
    for i, thing in part.owns {
      hands.exchange(hands_of(part.person)[i], hands.holding(thing))
    }
  }

  Scene(hands, do_troubles_pass, person => {
    if person == :you { return Figure { place: you_are } }
    part = parts.first_where(it => it.person == person) else Part { person, owns: [] }
    Figure { place: person.place_at(part.stops), stops: part.stops, trouble: part.trouble }
  })
}
