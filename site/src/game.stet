// The game in progress. Only the moves are kept, and the tale is played again from them.
import ./rules/deal { deal }
import ./rules/hands { your_hand }
import ./rules/people { Person }
import ./rules/places { Place }
import ./rules/shelf { Volume }
import ./rules/sightings { freshest_word }
import ./rules/tale { Move, Tale }
import ./rules/things { Thing }
import ./rules/travels
import ./words/sentences { reply }

pub data Refusal { person: Person, words: Text }

var moves: List<Move> = []

// The answer to your last offer, if that was turned down and you haven't moved since.
pub var refusal: Refusal? = none

// The thing that you're asking after.
pub var sought: Thing? = none

pub live tale = replay(:coast_road, @moves)
pub live now = @tale.now()
pub live here = @now.place_of(:you)
pub live handovers = travels.handovers(@tale.scenes)

pub live word_of_sought = if @sought is some(thing) {
  freshest_word(@tale.scenes, thing)
} else {
  none
}

fn replay(volume: Volume, played: [Move]) -> Tale {
  var replayed = deal(volume.seed)
  for move in played { _ = replayed.play(move) }
  replayed
}

// Does nothing if the move can't be made.
pub fn play(move: Move) {
  var trial = Tale(@now)
  if not trial.play(move) { return }
  if trial.now().need_of(:widow) == :keepsake and @now.need_of(:widow) != :keepsake {
    @sought = :hoop
  }

  @moves.push(move)
  @refusal = none
}

// Takes the first road towards a place, which may be far off.
pub fn head_for(place: Place) {
  if place != @here { play(:go(@here.step_toward(place))) }
}

pub fn offer_for(thing: Thing) {
  verdict = @now.verdict(your_hand, @now.hands.holding(thing))
  if verdict == :accepts { return play(:swap_for(thing)) }
  @refusal = Refusal {
    person: @now.owner_of(thing),
    words: reply(verdict, @now.your_thing(), thing),
  }
}

pub fn seek(thing: Thing?) { @sought = thing }
