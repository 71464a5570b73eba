// Sets out the countryside from a volume's seed, which always gives the same tale.
import random { Rng }
import ./calendar { first_turn }
import ./hands { Hands }
import ./people { Person, round_of }
import ./scene { Figure, Scene }
import ./tale { Tale }
import ./things { Thing }
import ./troubles { Trouble, next_trouble, troubles_of }
import ./volumes { Volume }

// The widow's other possession is at the top of the market, so you have to trade up to reach it.
const widows_treasures: List<Thing> = [:pony, :clock, :watch]

pub fn deal(volume: Volume) -> Tale {
  claim result.now().your_thing() == :hoop and result.now().owner_of(:house) == :widow
  claim result.now().turn == first_turn
  claim result.now().do_troubles_pass == (volume is :numbered(_))

  var rng = random.new(volume.seed())
  errand = rng.choice(troubles_of(:widow)) else panic("the widow has troubles")
  hands = deal_hands(edit rng, errand)
  var tale = Tale(Scene(hands, volume is :numbered(_), person => match person {
    :you => Figure { place: :green }
    :widow => Figure { place: :larkrise, trouble: errand }
    else => {
      stops = rng.below(round_of(person).size)
      Figure {
        place: person.place_at(stops),
        stops,
        trouble: next_trouble(person, hands.owned_by(person), rng.below(3)),
      }
    }
  }))

  tale.play_prologue()
  tale
}

// You get the hoop, and the widow gets the house and a treasure that's no help with her errand.
fn deal_hands(edit rng: Rng, errand: Trouble) -> Hands {
  no_help = widows_treasures.filter(thing => thing.fit(errand.need) == :useless)
  treasure = rng.choice(no_help) else panic("the clock is no help with any errand")
  var others = Thing.all.filter(thing => thing != :hoop and thing != :house and thing != treasure)
  rng.shuffle(edit others)
  others.insert(0, :hoop)
  others.extend([treasure, :house])
  Hands.dealt(others) else panic("each thing is dealt once")
}
