// What's saved between visits. Only the moves are kept, and each tale is played again from them.
import json { Json }
import ./deal { deal }
import ./shelf { Volume }
import ./tale { Move, Tale }

pub data Bookmarks { open: Volume = :coast_road, moves: Map<Volume, List<Move>> = Map() }
pub Bookmarks is Json

pub fn Bookmarks.moves_in(self, volume: Volume) -> List<Move> { @moves.get(volume) else [] }

// The moves go through the rules again, so even an edited bookmark can't make an unfair swap.
pub fn Bookmarks.tale_in(self, volume: Volume) -> Tale {
  var tale = deal(volume.seed)
  for move in @moves_in(volume) { _ = tale.play(move) }
  tale
}

// Does nothing if the move can't be made.
pub fn Bookmarks.play(edit self, move: Move) {
  var tale = @tale_in(@open)
  if tale.play(move) { @moves.get_or_insert(@open, []).push(move) }
}

pub fn Bookmarks.step_back(edit self) { _ = @moves.get_or_insert(@open, []).pop() }

pub fn Bookmarks.begin_again(edit self) { @moves[@open] = [] }
