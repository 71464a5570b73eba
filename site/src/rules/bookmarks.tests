import ../testing/games { drawn_move, moves_of }
import ../testing/save_text { saved_text_of }
import ./old_saves { lost_game, won_game }
import ./volumes { named_volumes }

// Tale 251 has the seed of the first named tale.
const drawn_volumes: List<Volume> = named_volumes + [:numbered(1), :numbered(251), :numbered(999)]

type Pick = Int where 0 <= it < 11
type Step = play(choice: u8) | play_anything(Move) | step_back | begin_again | turn_to | reload
type Steps = List<(Pick, Step)> where it.size <= 40

test "each saved tale is just as it would be if it were kept whole, and played alone" (
  steps: Steps,
) {
  var bookmarks = Bookmarks()

  // For each tale, this has the tale as it stood at the start and after every move.
  var copies = drawn_volumes.map(volume => List.filled(1, deal(volume)))
  for (pick, step) in steps {
    volume = drawn_volumes[pick]
    edit kept = copies[pick]
    var tale = copy kept[kept.size - 1]
    shown = bookmarks.game_in(volume)
    match step {
      :play(choice) => {
        move = drawn_move(tale, choice)
        expect bookmarks.play(shown, move)
        if tale.play(move) { kept.push(tale) }
      }
      :play_anything(move) => {
        expect bookmarks.play(shown, move)
        if tale.play(move) { kept.push(tale) }
      }
      :step_back => {
        expect bookmarks.step_back(shown)
        kept.truncate(max(kept.size - 1, 1))
      }
      :begin_again => {
        expect bookmarks.begin_again(shown)
        kept.truncate(1)
      }
      :turn_to => bookmarks.turn_to(volume)
      :reload => {
        bookmarks.turn_to(volume)
        bookmarks = json.decode<Bookmarks>(json.encode(bookmarks))
      }
    }

    expect bookmarks.open == volume
    expect drawn_volumes.map(it => bookmarks.moves_in(it).size) == copies.map(it => it.size - 1)
    expect bookmarks.tale_in(volume) == copies[pick].last()
  }
}

fn coast_road_save(game: Str) -> Bookmarks {
  json.decode<Bookmarks>(saved_text_of([:coast_road], :coast_road, _ => game))
}

test "of two games of one tale, a won one is gathered, or else the longer, whichever came first" {
  (better, worse) = each(
    (Text(won_game(:coast_road)), lost_game(:coast_road)),
    (Text(won_game(:coast_road)), Text(">green")),
    (Text("scooter >market"), Text(">green")),
    (Text(">green"), Text("")),
  )
  saves = [coast_road_save(better), coast_road_save(worse)]
  expect gather(saves).moves_in(:coast_road) == moves_of(better)
  expect gather(saves.reversed()).moves_in(:coast_road) == moves_of(better)
}

test "a game isn't brought back over one that has moved on since you were asked" {
  (put_aside, when_asked) = (coast_road_save("scooter >market"), coast_road_save(">green"))
  var bookmarks = coast_road_save(">green >inn")
  expect not bookmarks.bring_back(put_aside, when_asked)
    and bookmarks == coast_road_save(">green >inn")
  bookmarks = copy when_asked
  expect bookmarks.bring_back(put_aside, when_asked) and bookmarks == put_aside
}
