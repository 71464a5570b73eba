// What's saved between visits. Only the moves are kept, and each tale is played again from them.
import json { Json }
import ./calendar { first_turn, snow_turn }
import ./deal { deal }
import ./shelf { Volume }
import ./tale { Move, Tale }

// Each change names its tale, and opens it. Another tab may have opened a different one since the
// player last looked, and that one mustn't get the change.
pub type Bookmarks {
  pub readonly open: Volume = :coast_road,
  moves: Map<Volume, List<Move>> = Map(),
}
  // Whatever you do in one tale, you keep your place in the other seven.
  claim every method {
    every volume: Volume {
      volume == @open or @moves_in(volume) == (old self).moves_in(volume)
    }
  }

pub Bookmarks is Json

pub fn Bookmarks.new() -> Bookmarks { Bookmarks {} }

pub fn Bookmarks.moves_in(self, volume: Volume) -> List<Move> {
  claim if @moves.get(volume) is some(moves) { result == moves } else { result.is_empty() }

  @moves.get(volume) else []
}

// The moves go through the rules again, so even an edited bookmark can't make an unfair swap.
pub fn Bookmarks.tale_in(self, volume: Volume) -> Tale {
  claim result.now().owner_of(:house) is :widow | :you
  claim first_turn <= result.now().turn <= snow_turn

  var tale = deal(volume.seed)
  for move in @moves_in(volume) { _ = tale.play(move) }
  tale
}

pub fn Bookmarks.turn_to(edit self, volume: Volume) {
  claim @open == volume and @moves_in(volume) == (old self).moves_in(volume)

  @open = volume
}

// Saves nothing if the move can't be made.
pub fn Bookmarks.play(edit self, volume: Volume, move: Move) {
  spec before = (old self).moves_in(volume)
  claim @open == volume
  claim @moves_in(volume) == before + [move] or @moves_in(volume) == before

  @open = volume
  var tale = @tale_in(volume)
  if tale.play(move) { @moves.get_or_insert(volume, []).push(move) }
}

pub fn Bookmarks.step_back(edit self, volume: Volume) {
  spec before = (old self).moves_in(volume)
  claim @open == volume and @moves_in(volume) == before[..max(before.size - 1, 0)]

  @open = volume
  _ = @moves.get_or_insert(volume, []).pop()
}

pub fn Bookmarks.begin_again(edit self, volume: Volume) {
  claim @open == volume and @moves_in(volume).is_empty()

  @open = volume
  @moves[volume] = []
}
