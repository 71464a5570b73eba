// What's saved between visits. Only the moves are kept, and each tale is played again from them.
import json { Json }
import ./calendar { first_turn, snow_turn }
import ./deal { deal }
import ./tale { Move, Tale }
import ./volumes { Number, Volume, last_number }

// One tale, and the moves that have been made in it.
pub data Game { volume: Volume, moves: List<Move> }

// Another tab may have opened a different tale since the player last looked, or played on in this
// one. So each change names the game that was `shown`, and opens its tale. If that has other moves
// by now, they're left as they are, and the change returns false.
pub type Bookmarks {
  pub readonly open: Volume = :coast_road,
  moves: Map<Volume, List<Move>> = Map(),
}
  // Whatever you do in one tale, you keep your place in all the others.
  claim every method except [bring_back] {
    every volume: Volume {
      volume == @open or @moves_in(volume) == (old self).moves_in(volume)
    }
  }

pub Bookmarks is Json

pub fn Bookmarks.new() -> Bookmarks { Bookmarks {} }

// JSON skips a name that it doesn't know, so a save whose "moves" is misspelt seems to have no
// games. An empty save is believed only if nothing in it was skipped.
pub fn read_bookmarks(text: Str) -> Bookmarks? {
  // A save that has a game in it is read just as earlier releases read it.
  claim if json.try_decode<Bookmarks>(text) is some(plain) {
    every volume: Volume { plain.moves_in(volume).is_empty() or result == plain }
  }

  bookmarks = try json.try_decode<Bookmarks>(text)
  if bookmarks.moves.is_empty() {
    _ = json.decode_strict<Bookmarks>(text) catch _ { return none }
  }

  bookmarks
}

pub fn Bookmarks.moves_in(self, volume: Volume) -> List<Move> {
  claim if @moves.get(volume) is some(moves) { result == moves } else { result.is_empty() }

  @moves.get(volume) else []
}

pub fn Bookmarks.game_in(self, volume: Volume) -> Game { Game { volume, moves: @moves_in(volume) } }

// The numbered tales that have moves or are open, by number.
pub fn Bookmarks.numbers_in_play(self) -> List<Number> {
  claim every number: Number {
    result.has(number)
      == (@open == :numbered(number) or not @moves_in(:numbered(number)).is_empty())
  }

  claim every i in 1..result.size { result[i - 1] < result[i] }

  var numbers = List<Number>()
  for number in 1..=last_number {
    if @open == :numbered(number) or @has_moves_in(:numbered(number)) { numbers.push(number) }
  }

  numbers
}

// The lowest number that has no moves, or none if they all have.
pub fn Bookmarks.first_new_number(self) -> Number? {
  claim if result is some(number) { @moves_in(:numbered(number)).is_empty() }
  claim every number: Number {
    if @moves_in(:numbered(number)).is_empty() { result is some(first) and first <= number }
  }

  for number in 1..=last_number {
    if not @has_moves_in(:numbered(number)) { return number }
  }

  none
}

fn Bookmarks.has_moves_in(self, volume: Volume) -> Bool {
  @moves.get(volume) is some(moves) and not moves.is_empty()
}

// The moves go through the rules again, so even an edited bookmark can't make an unfair swap.
pub fn Bookmarks.tale_in(self, volume: Volume) -> Tale {
  claim result.now().owner_of(:house) is :widow | :you
  claim first_turn <= result.now().turn <= snow_turn
  claim result.now().do_troubles_pass == (volume is :numbered(_))

  var tale = deal(volume)
  for move in @moves_in(volume) { _ = tale.play(move) }
  tale
}

pub fn Bookmarks.turn_to(edit self, volume: Volume) {
  claim @open == volume and @moves_in(volume) == (old self).moves_in(volume)

  @open = volume
}

// Saves nothing if the move can't be made.
pub fn Bookmarks.play(edit self, shown: Game, move: Move) -> Bool {
  spec before = (old self).moves_in(shown.volume)
  claim @open == shown.volume and result == (before == shown.moves)
  claim if result and can_play((old self).tale_in(shown.volume), move) {
    @moves_in(@open) == before + [move]
  } else {
    @moves_in(@open) == before
  }

  if not @return_to(shown) { return false }
  var tale = @tale_in(@open)
  if tale.play(move) { @moves.get_or_insert(@open, []).push(move) }
  true
}

spec fn can_play(tale: Tale, move: Move) -> Bool {
  var trial = copy tale
  trial.play(move)
}

pub fn Bookmarks.step_back(edit self, shown: Game) -> Bool {
  spec before = (old self).moves_in(shown.volume)
  claim @open == shown.volume and result == (before == shown.moves)
  claim @moves_in(@open) == if result { before[..max(before.size - 1, 0)] } else { before[..] }

  if not @return_to(shown) { return false }
  _ = @moves.get_or_insert(@open, []).pop()
  true
}

pub fn Bookmarks.begin_again(edit self, shown: Game) -> Bool {
  spec before = (old self).moves_in(shown.volume)
  claim @open == shown.volume and result == (before == shown.moves)
  claim if result { @moves_in(@open).is_empty() } else { @moves_in(@open) == before }

  if not @return_to(shown) { return false }
  @moves[@open] = []
  true
}

// Each game in `put_aside` that has moves takes its tale's place. `when_asked` is the whole save as
// it was when the player was asked, and nothing changes if one of those tales has moved on since.
pub fn Bookmarks.bring_back(edit self, put_aside: Bookmarks, when_asked: Bookmarks) -> Bool {
  claim @open == old @open
  claim result == every volume: Volume {
    put_aside.moves_in(volume).is_empty()
      or (old self).moves_in(volume) == when_asked.moves_in(volume)
  }

  claim every volume: Volume {
    if result and not put_aside.moves_in(volume).is_empty() {
      @moves_in(volume) == put_aside.moves_in(volume)
    } else {
      @moves_in(volume) == (old self).moves_in(volume)
    }
  }

  // Nobody loses a move in a tale that they couldn't have been warned of.
  claim every volume: Volume {
    @moves_in(volume).starts_with((old self).moves_in(volume))
      or when_asked.tales_lost_to(put_aside).has(volume)
  }

  returning = put_aside.tales_begun()
  if returning.any(volume => @moves_in(volume) != when_asked.moves_in(volume)) { return false }
  for volume in returning { @moves[volume] = put_aside.moves_in(volume) }
  true
}

pub fn Bookmarks.tales_begun(self) -> List<Volume> {
  claim every volume: Volume { result.has(volume) == not @moves_in(volume).is_empty() }

  @moves.keys().filter(volume => @has_moves_in(volume))
}

// The tales in which moves would be forgotten, if the games in `put_aside` were brought back. A
// game that goes on from the present one forgets nothing.
pub fn Bookmarks.tales_lost_to(self, put_aside: Bookmarks) -> List<Volume> {
  claim every volume: Volume {
    result.has(volume)
      == (not put_aside.moves_in(volume).is_empty()
        and not put_aside.moves_in(volume).starts_with(@moves_in(volume)))
  }

  put_aside.tales_begun()
    .filter(volume => not put_aside.moves_in(volume).starts_with(@moves_in(volume)))
}

// The games of several saves, with one for each tale that any of them has begun.
pub fn gather(saves: [Bookmarks]) -> Bookmarks {
  claim every volume: Volume {
    if result.moves_in(volume).is_empty() {
      every save in saves { save.moves_in(volume).is_empty() }
    } else {
      any save in saves { save.moves_in(volume) == result.moves_in(volume) }
    }
  }

  volumes = saves.flat_map(save => save.tales_begun())
  prove every save in saves {
    every volume: Volume { save.moves_in(volume).is_empty() or volumes.has(volume) }
  }

  var gathered = Bookmarks()
  for at, begun in volumes {
    invariant every volume: Volume {
      if volumes[..at].has(volume) {
        gathered.moves_in(volume) == best_game(saves, volume)
      } else {
        gathered.moves_in(volume).is_empty()
      }
    }

    gathered.moves[begun] = best_game(saves, begun)
  }

  gathered
}

// A game that was won if there is one, and the longest of those that are left.
fn best_game(saves: [Bookmarks], volume: Volume) -> List<Move> {
  claim if result.is_empty() {
    every save in saves { save.moves_in(volume).is_empty() }
  } else {
    any save in saves { save.moves_in(volume) == result }
  }

  begun = saves.filter(save => save.has_moves_in(volume))
  best = begun.max_by(save => save.progress_in(volume)) else return []
  best.moves_in(volume)
}

fn Bookmarks.progress_in(self, volume: Volume) -> (Bool, Size) {
  (@tale_in(volume).ending() == :housed, @moves_in(volume).size)
}

// Opens the game's tale, and says whether that's still as it was shown.
fn Bookmarks.return_to(edit self, shown: Game) -> Bool {
  @open = shown.volume
  @moves_in(@open) == shown.moves
}
