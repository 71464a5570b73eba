// Games for tests to play. One is written as its moves, in which ">inn" is a walk to the Inn, or a
// wait if you're there, and "cow" is a swap for the cow.
import json
import ../rules/bookmarks { Bookmarks }
import ../rules/places { Place }
import ../rules/route { moves_from }
import ../rules/tale { Move, Tale }
import ../rules/things { Thing }
import ../rules/volumes { Volume }
import ./save_text { saved_text }

// Ends at Market Cross, with Dolly, Tibbs, Jory and Dr Finch.
pub const four_at_the_cross = "scooter >market lantern cheese >market boat >larkrise watch >market"

// The fullest place in 96,000 random games: nine people, of whom five would swap.
pub const crowd_in_last_coach =
  ">orchard goose >green >green >ferry >inn >forge >forge kite >inn >inn >green"

pub fn moves_of(game: Str) -> List<Move> {
  game.words().list().map(word => {
    if word.strip_prefix(">") is some(place) {
      Move.go(Place.from_name(place) else panic("there's no such place"))
    } else {
      Move.swap_for(Thing.from_name(word) else panic("there's no such thing"))
    }
  })
}

pub fn replayed(volume: Volume, game: Str) -> Tale {
  json.decode<Bookmarks>(saved_text(volume, _ => game)).tale_in(volume)
}

// The move that a drawn number picks, which may be a swap that's refused.
pub fn drawn_move(tale: Tale, choice: u8) -> Move {
  moves = moves_from(tale.now())
  moves[choice % moves.size]
}

pub fn wander(take tale: Tale, choices: [u8]) -> Tale {
  for choice in choices { _ = tale.play(drawn_move(tale, choice)) }
  tale
}
