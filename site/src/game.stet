// The game in progress, and everything that the player can do to it.
import browser
import router
import widgets/dialog
import ./rules/bookmarks { Bookmarks, Game, gather, read_bookmarks }
import ./rules/hands { your_hand }
import ./rules/people { Person }
import ./rules/places { Place }
import ./rules/route { find_route, leads_to_house }
import ./rules/shelf { Number, Volume, read_numbered }
import ./rules/sightings { freshest_word }
import ./rules/tale { Move }
import ./rules/things { Thing }
import ./rules/travels
import ./saves/saves
import ./words/sentences { reply, warning_of_loss }

const recovery_time = 3s

// Before a release saves over text that it can't read, it copies that to a key that begins so.
pub const put_aside_prefix = "bookmarks.unread"

pub data Refusal { person: Person, words: Text }

// The answer to your last offer, if that was turned down and you haven't moved since.
pub var refusal: Refusal? = none

// The person whose face you pressed on the map, until you move or press elsewhere.
pub var looked_at: Person? = none

// The thing that you're asking after.
pub var sought: Thing? = none

// What's left of the way that the magpie found. It's kept for as long as you follow it, since a
// fresh search from further along might miss it.
pub var route: List<Move> = []
pub var is_magpie_speaking = false

// Whether the page was opened by a link to a tale that there isn't.
pub var was_link_refused = false

pub live open_volume = saves.bookmarks.open
pub live shown = saves.bookmarks.game_in(@open_volume)
pub live tale = saves.bookmarks.tale_in(@open_volume)
pub live has_begun = not @shown.moves.is_empty()
pub live now = @tale.now()
pub live here = @now.place_of(:you)
pub live handovers = travels.handovers(@tale.scenes)
pub live word_of_sought = @sought.map(thing => freshest_word(@tale.scenes, thing)) else none

// Whatever has happened since a route was found, what's left of it still works from here.
tested claim @route.is_empty() or leads_to_house(@tale, @route)

// Clears whatever was said about a scene that's no longer the present one.
pub fn hush() {
  @refusal = none
  @looked_at = none
  @route = []
  @is_magpie_speaking = false
  @was_link_refused = false
}

pub fn play(move: Move) {
  was_homesick = @now.trouble_of(:widow) == :homesick
  rest_of_route: List<Move> = if @route.first() == move { @route[1..] } else { [] }
  game = @shown
  saves.change(it => it.play(game, move))
  if not saves.was_out_of_date { @route = rest_of_route }
  if @now.trouble_of(:widow) == :homesick and not was_homesick { @sought = :hoop }
}

// Takes the first road towards a place, which may be far off.
pub fn head_for(place: Place) {
  if place != @here { play(:go(@here.step_toward(place))) }
}

pub fn offer_for(thing: Thing) {
  verdict = @now.verdict(your_hand, @now.hands.holding(thing))
  if verdict == :accepts { return play(:swap_for(thing)) }
  words = reply(verdict, @now.your_thing(), thing)
  @refusal = Refusal { person: @now.owner_of(thing), words }
}

pub fn look_at(person: Person?) {
  // Looking at somebody is never a move.
  claim never uses Storage.set

  @looked_at = person
}

pub fn seek(thing: Thing?) { @sought = thing }

pub fn ask_the_magpie() {
  if @route.is_empty() { @route = find_route(@now) else [] }
  @is_magpie_speaking = true
}

pub fn step_back() {
  game = @shown
  saves.change(it => it.step_back(game))
}

// Returns whether the answer was yes.
pub fn ask_to_begin_again() -> Bool {
  // Another tab may play on, or open a different tale, while the question is up.
  asked_about = @shown
  detail = "Your moves in “{asked_about.volume.title()}” will be forgotten."
  is_agreed = await dialog.confirm("Begin again?", detail: detail, accept: "Begin again")
  if is_agreed { begin_again(asked_about) }
  is_agreed
}

fn begin_again(game: Game) {
  saves.change(it => it.begin_again(game))
  @sought = none
}

data PutAside { key: Text, save: Bookmarks }

// The saves that an earlier release couldn't read, if this one can and they have a game in them.
fn put_aside() -> List<PutAside> {
  Storage.keys(:unsent).filter(key => key.starts_with(put_aside_prefix)).filter_map(key => {
    save = try read_put_aside(key)
    if save.tales_begun().is_empty() { none } else { some(PutAside { key, save }) }
  })
}

fn read_put_aside(key: Str) -> Bookmarks? { read_bookmarks(try Storage.get(:unsent, key)) }

pub fn has_games_put_aside() -> Bool { not put_aside().is_empty() }

// Returns whether the answer was yes.
pub fn ask_to_bring_back() -> Bool {
  (found, asked_about) = (put_aside(), copy saves.bookmarks)
  if found.is_empty() { return false }
  earlier = gather(found.map(it => it.save))
  passed_over = found.flat_map(it => it.save.tales_lost_to(earlier))
  detail = warning_of_loss(asked_about.tales_lost_to(earlier), passed_over)
  is_agreed =
    await dialog.confirm("Bring back earlier games?", detail: detail, accept: "Bring back")
  if is_agreed { bring_back(found, earlier, asked_about) }
  is_agreed
}

fn bring_back(found: [PutAside], earlier: Bookmarks, asked_about: Bookmarks) {
  saves.change(it => it.bring_back(earlier, asked_about))

  // Until they're really saved, what was put aside is the only copy of the games.
  if saves.was_out_of_date or saves.has_failed { return }
  for it in found {
    // While the question was up, the key may have been freed and used again.
    if read_put_aside(it.key) == it.save { _ = Storage.set(:unsent, it.key, none) }
  }
}

pub fn open(volume: Volume) {
  saves.turn_to(volume)
  @sought = none
}

// A link acts once, so its number is taken out of the address.
task follow_link {
  number = router.query("tale") else return
  router.replace(Href.on_this_site(own_path()) else "/")
  volume = read_numbered(number) else {
    @was_link_refused = true
    return
  }

  saves.turn_to_holding_damage_alert(volume)
  await stay_through_recovery(volume)
}

// If the browser was killed, its last moves come back a moment after the page opens, along with the
// tale that was open then. Choosing a tale, here or in another tab, changes no moves.
fn stay_through_recovery(volume: Volume) {
  var expected = copy saves.bookmarks
  deadline = Clock.monotonic() + recovery_time
  await until saves.bookmarks != expected
  if saves.bookmarks.open == volume or Clock.monotonic() > deadline { return }
  expected.turn_to(saves.bookmarks.open)
  if saves.bookmarks != expected { open(volume) }
}

// Returns whether the browser copied it.
pub fn copy_link(number: Number) -> Bool {
  await Clipboard.write("{window.origin}{own_path()}?tale={number}")
}

fn own_path() -> Text { router.url.cut('#').0.cut('?').0 }
