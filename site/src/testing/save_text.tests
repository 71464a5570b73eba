// The text of a save, as it is in storage. It's written here by hand, so that a change of format is
// noticed. Keep it apart from the code that writes saves.
import ../rules/volumes { Volume, named_volumes }

// It has a game for each named tale, and for the one that's open.
pub fn saved_text(open: Volume, game_of: fn(Volume) -> Text) -> Text {
  volumes = if open is :numbered(_) { named_volumes + [open] } else { named_volumes }
  saved_text_of(volumes, open, game_of)
}

pub fn saved_text_of(volumes: [Volume], open: Volume, game_of: fn(Volume) -> Text) -> Text {
  games = volumes.map(volume => {
    moves = game_of(volume).words().list().map(word => {
      if word.strip_prefix(">") is some(place) {
        "\{\"go\":\"{place}\"}"
      } else {
        "\{\"swap_for\":\"{word}\"}"
      }
    })

    "[{saved_name(volume)},[{moves.join(",")}]]"
  })

  "\{\"open\":{saved_name(open)},\"moves\":[{games.join(",")}]}"
}

fn saved_name(volume: Volume) -> Text {
  if volume is :numbered(number) { "\{\"numbered\":{number}}" } else { "\"{volume.name}\"" }
}
