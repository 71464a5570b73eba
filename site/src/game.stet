// The game in progress. Only the moves are kept, and the tale is played again from them.
import ./rules/deal { deal }
import ./rules/shelf { Volume }
import ./rules/tale { Move, Tale }

var moves: List<Move> = []

pub live tale = replay(:coast_road, @moves)
pub live now = @tale.now()
pub live here = @now.place_of(:you)

fn replay(volume: Volume, played: [Move]) -> Tale {
  var replayed = deal(volume.seed)
  for move in played { _ = replayed.play(move) }
  replayed
}

// Does nothing if the move can't be made.
pub fn play(move: Move) {
  var trial = Tale(@now)
  if trial.play(move) { @moves.push(move) }
}
