// Who had what, and when. There's one thread in every lane at all times, as nothing is made or
// lost.
import extra/zoomable { Zoomable }
import ../art/pictures { Emblem }
import ../art/portraits { Portrait }
import ../game
import ../rules/calendar { day_of, first_turn }
import ../rules/hands { hand_count, hands_of }
import ../rules/people { Person }
import ../rules/scene { Scene }
import ../rules/things { Thing }
import ./loom {
  columns, lane_height, lane_y, left_edge, right_edge, tapestry_height, tapestry_width, weave,
}
import ./threads { FollowedThread, Thread }

pub view Tapestry(edit followed: Thing) {
  live scenes = game.tale.scenes.filter(scene => scene.turn >= first_turn)
  live xs = columns(@scenes)

  <section class="tapestry">
    <h3>"From hand to hand"</h3>
    <p>
      "Each thread is a thing, and two threads cross at every swap. You're following the {@followed.label}."
    </p>
    <Zoomable label="The tapestry">
      <svg
        viewBox="0 0 {tapestry_width} {tapestry_height}"
        role="img"
        aria-label="A chart of who had each thing on each day"
      >
        for person in Person.all { <Lanes person={person}/> }
        <DayLines scenes={@scenes} xs={@xs}/>
        for thing in Thing.all {
          <Strand thing={thing} scenes={@scenes} xs={@xs} on.pick={@followed = thing}/>
        }
        <FollowedStrand thing={@followed} scenes={@scenes} xs={@xs}/>
      </svg>
    </Zoomable>
  </section>
}

view Lanes(person: Person) {
  live hands = hands_of(person)
  live top = lane_y(@hands[0]) - lane_height / 2
  live height = @hands.size * lane_height

  <g class="lanes" class.yours={person == :you} transform="translate(0 {@top + @height / 2})">
    <rect y={-@height / 2 - 1} width={tapestry_width} height={@height + 2} rx="8"/>
    <g transform="translate(24 0) scale({if person == :you { 0.55 } else { 0.8 }})">
      <Portrait person={person}/>
    </g>
    <text x="50" y="6">{person.called}</text>
  </g>
}

view DayLines(scenes: [Scene], xs: [Int]) {
  for i, scene in scenes key i {
    if i == 0 or day_of(scene.turn) != day_of(scenes[i - 1].turn) {
      <g class="day-line">
        <path d="M{xs[i]} 8V{lane_y(hand_count - 1) + lane_height}"/>
        <text x={xs[i] + 5} y="22">
          if i == 0 { "Day " } "{day_of(scene.turn)}"
        </text>
      </g>
    }
  }
}

view Strand(thing: Thing, scenes: [Scene], xs: [Int], on.pick) {
  live first_y = lane_y(scenes[0].hands.holding(thing))
  live last_y = lane_y(scenes[scenes.size - 1].hands.holding(thing))

  <g id="strand-{thing.name}" class="strand" role="presentation" on.click={on.pick()}>
    <path class="reach" d={weave(scenes, xs, thing)}/>
    <Thread thing={thing} d={weave(scenes, xs, thing)}/>
    <g transform="translate({left_edge - 17} {@first_y})" data-tip={thing.label}>
      <Emblem thing={thing} size={23.0}/>
    </g>
    <g transform="translate({right_edge + 17} {@last_y})" data-tip={thing.label}>
      <Emblem thing={thing} size={23.0}/>
    </g>
  </g>
}

// It's drawn again over the others, with its swaps numbered as they are on the map.
view FollowedStrand(thing: Thing, scenes: [Scene], xs: [Int]) {
  live ys = scenes.map(scene => lane_y(scene.hands.holding(thing)))
  live swaps = List.filled_by(@ys.size, i => i).filter(i => i > 0 and @ys[i] != @ys[i - 1])

  <g class="followed-strand">
    <FollowedThread thing={thing} d={weave(scenes, xs, thing)}/>
    for nth, i in @swaps key nth {
      <g class="knot" transform="translate({xs[i]} {@ys[i]})">
        <circle r="12"/>
        <text y="5">"{nth + 1}"</text>
      </g>
    }
  </g>
}
