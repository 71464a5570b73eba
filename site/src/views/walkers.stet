// The people on the map, each with what you know of their trouble.
import icons { Icon }
import widgets/floating
import ../art/atlas { Point, crowd_point }
import ../art/pictures { Emblem }
import ../art/portraits { Portrait }
import ../game
import ../rules/notes { Note, note_on }
import ../rules/people { Person }
import ../rules/scene { Scene }
import ../words/sentences { recollection }
import ./labels { icon_of }

fn standing_point(scene: Scene, person: Person) -> Point {
  crowd = Person.all.filter(other => scene.are_together(person, other))
  nth = crowd.find(person) else panic("everybody is together with themselves")
  crowd_point(scene.place_of(person), nth, crowd.size, 54)
}

pub view Walker(person: Person) {
  live point = standing_point(game.now, person)
  live note = note_on(game.tale.scenes, person)
  live swap = game.handovers.last_where(it => it.to == person and it.turn == game.now.turn)

  <g
    id="walker-{person.name}"
    class="walker"
    role="presentation"
    // Once a press has brought the words up, a tooltip would give them twice.
    data-tip={
      if game.looked_at == person { none } else { some(recollection(person, @note, game.now.turn)) }
    }
    style.translate="{@point.x}px {@point.y}px"
    on.click={game.look_at(person)}
  >
    if person == :you {
      <circle class="halo" r="28"/>
    } else if @swap is some(made) and made.from != :you {
      <circle class="bargaining" key={made.turn} r="29"/>
    }
    <Portrait person={person}/>
    if person == :you {
      <g class="bubble carried" transform="translate(-21 19)">
        <circle r="16"/>
        <Emblem thing={game.now.your_thing()} size={25.0}/>
      </g>
    } else if @note is some(known) {
      <NeedBubble note={known}/>
    }
  </g>
}

// A tooltip goes at a press, and a finger can't rest on a face, so these are its words for a press.
pub view Recollection(person: Person) {
  task go_at_a_press_elsewhere {
    await Window.wait_for_press_outside("#walker-{person.name}, #recollection")
    game.look_at(none)
  }

  task go_at_a_key {
    while not await Window.wait_for_input(true) {}
    game.look_at(none)
  }

  <floating.Panel
    id="recollection"
    anchor={:element("#walker-{person.name}")}
    placement={floating.Placement { align: :center }}
    popup_class="recollection"
  >
    <p role="status">{recollection(person, note_on(game.tale.scenes, person), game.now.turn)}</p>
  </floating.Panel>
}

view NeedBubble(note: Note) {
  if note.need is some(need) {
    <g
      class="bubble needs-{need.name}"
      class.met={note.would_take(game.now.your_thing())}
      transform="translate(15 20)"
    >
      <circle r="13"/>
      <g transform="scale(0.7) translate(-12 -12)"><Icon name={icon_of(need)}/></g>
    </g>
  }
}
