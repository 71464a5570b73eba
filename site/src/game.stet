// The game in progress, and everything that the player can do to it.
import widgets/dialog
import ./rules/bookmarks { Game }
import ./rules/hands { your_hand }
import ./rules/people { Person }
import ./rules/places { Place }
import ./rules/route { find_route, leads_to_house }
import ./rules/sightings { freshest_word }
import ./rules/tale { Move }
import ./rules/things { Thing }
import ./rules/travels
import ./rules/volumes { Volume }
import ./saves/saves
import ./words/sentences { refusal_of }

pub data Refusal { person: Person, words: Text }

// The answer to your last offer, if that was turned down and you haven't moved since.
pub var refusal: Refusal? = none

// The person whose face you pressed on the map, until you move or press elsewhere.
pub var looked_at: Person? = none

// The thing that you're asking after.
pub var sought: Thing? = none

// What's left of the way that the magpie found. It's kept for as long as you follow it, since a
// fresh search from further along might miss it.
pub var route: List<Move> = []
pub var is_magpie_speaking = false

pub live open_volume = saves.bookmarks.open
pub live shown = saves.bookmarks.game_in(@open_volume)
pub live tale = saves.bookmarks.tale_in(@open_volume)
pub live has_begun = not @shown.moves.is_empty()
pub live now = @tale.now()
pub live here = @now.place_of(:you)
pub live handovers = travels.handovers(@tale.scenes)
pub live word_of_sought = @sought.map(thing => freshest_word(@tale.scenes, thing)) else none

// Whatever has happened since a route was found, what's left of it still works from here.
tested claim @route.is_empty() or leads_to_house(@tale, @route)

// Clears whatever was said about a scene that's no longer the present one. saves.stet calls this
// after every change, from this tab or another.
pub fn hush() {
  @refusal = none
  @looked_at = none
  @route = []
  @is_magpie_speaking = false
}

pub fn play(move: Move) {
  was_homesick = @now.trouble_of(:widow) == :homesick
  rest_of_route: List<Move> = if @route.first() == move { @route[1..] } else { [] }
  game = @shown
  saves.change(it => it.play(game, move))
  if not saves.was_out_of_date { @route = rest_of_route }
  if @now.trouble_of(:widow) == :homesick and not was_homesick { @sought = :hoop }
}

// Takes the first road towards a place, which may be far off.
pub fn head_for(place: Place) {
  if place != @here { play(:go(@here.step_toward(place))) }
}

pub fn offer_for(thing: Thing) {
  verdict = @now.verdict(your_hand, @now.hands.holding(thing))
  words = refusal_of(verdict, @now.your_thing(), thing) else return play(:swap_for(thing))
  @refusal = Refusal { person: @now.owner_of(thing), words }
}

pub fn look_at(person: Person?) {
  // Looking at somebody is never a move.
  claim never uses Storage.set

  @looked_at = person
}

pub fn seek(thing: Thing?) { @sought = thing }

pub fn ask_the_magpie() {
  if @route.is_empty() { @route = find_route(@now) else [] }
  @is_magpie_speaking = true
}

pub fn step_back() {
  game = @shown
  saves.change(it => it.step_back(game))
}

// Returns whether the answer was yes.
pub fn ask_to_begin_again() -> Bool {
  // Another tab may play on, or open a different tale, while the question is up.
  asked_about = @shown
  detail = "Your moves in “{asked_about.volume.title()}” will be forgotten."
  is_agreed = await dialog.confirm("Begin again?", detail: detail, accept: "Begin again")
  if is_agreed { begin_again(asked_about) }
  is_agreed
}

fn begin_again(game: Game) {
  saves.change(it => it.begin_again(game))
  @sought = none
}

pub fn open(volume: Volume) {
  saves.turn_to(volume)
  @sought = none
}
