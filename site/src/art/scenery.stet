// The land itself, which is the same in every tale.
import ../rules/places { Place, roads }
import ./atlas { map_height, map_width, point_of, road_curve }
import ./buildings { Landmark, Sheep }

const river = "M335-10C300 60 345 110 322 170S352 280 338 345S310 450 345 520S370 620 296 730"
const millstream = "M-10 505C30 500 50 545 95 545S215 470 262 476S320 488 334 494"

const trees: List<(Int, Int)> = [
  (38, 235), (66, 258), (30, 282), (262, 52), (232, 36), (395, 62), (420, 44), (575, 262),
  (738, 72), (764, 48), (968, 262), (938, 290), (972, 318), (905, 272), (410, 262), (385, 240),
  (612, 430), (642, 452), (40, 672), (72, 690), (228, 672), (520, 682), (492, 668), (780, 668),
  (968, 640), (940, 668), (972, 690), (262, 432), (975, 70),
]

// Its children are drawn on the roads, and under the buildings.
pub view Scenery(children: view()) {
  <defs>
    <pattern
      id="furrows"
      width="9"
      height="9"
      patternUnits="userSpaceOnUse"
      patternTransform="rotate(18)"
    >
      <path d="M4 0v9" stroke="#4a372822" stroke-width="2"/>
    </pattern>
    <pattern id="tufts" width="130" height="110" patternUnits="userSpaceOnUse">
      <path class="tuft" d="M20 30l-3-6m3 6v-8m0 8l4-6M92 84l-3-6m3 6v-8m0 8l4-6"/>
    </pattern>
  </defs>
  <rect class="meadow" width={map_width} height={map_height}/>
  <path
    class="hill"
    d="M0 0h290q-10 130-120 190q-90 30-170 0zM1000 0H720q-10 150 90 215q100 35 190 0z"
  />
  <rect fill="url(#tufts)" width={map_width} height={map_height}/>
  <Field outline="M590 30l96-8 10 84-92 14z" crop={:wheat}/>
  <Field outline="M690 440l84-22 22 66-88 30z" crop={:wheat}/>
  <Field outline="M16 392l96 6-6 72-92-8z" crop={:wheat}/>
  <Field outline="M812 612l110-18 2 52-100 30z" crop={:plough}/>
  <Field outline="M868 340l104 10-6 54-88-14z" crop={:plough}/>
  <Field outline="M462 478l70-8 14 64-92 8z" crop={:greens}/>
  <Field outline="M222 196l74-6 8 62-66-6z" crop={:greens}/>
  <path class="water" d={millstream} stroke-width="12"/>
  <path class="water" d={river} stroke-width="30"/>
  <path class="ripples" d={river}/>
  <Roads/>
  <Bridge x={331} y={122} tilt={-11}/>
  <Bridge x={338} y={340} tilt={-3}/>
  children()
  for i, tree in trees key i { <Tree x={tree.0} y={tree.1}/> }
  <Sheep x={48} y={48}/>
  <Sheep x={34} y={150}/>
  for place in Place.all {
    <g transform={point_of(place).moved(0, -12).as_transform()}><Landmark place={place}/></g>
  }
}

table Crop | color: Literal {
  wheat    | "#e6cb72"
  plough   | "#c19a6b"
  greens   | "#9dbb68"
}

view Field(outline: Str, crop: Crop) {
  <path d={outline} fill={crop.color}/>
  <path class="hedge" d={outline} fill="url(#furrows)"/>
}

view Roads() {
  live course = roads.map(((from, to)) => road_between(from, to)).join("")

  <path class="verge" d={@course}/>
  <path class="road" d={@course}/>
}

pub fn road_between(from: Place, to: Place) -> Text {
  start = point_of(from)
  "M{start.x} {start.y}{road_curve(start, point_of(to))}"
}

view Bridge(x: Int, y: Int, tilt: Int) {
  <path
    class="inked"
    transform="translate({x} {y}) rotate({tilt})"
    d="M-26-7q26-7 52 0v-5q-26-7-52 0zM-26 14q26-7 52 0v-5q-26-7-52 0z"
    fill="#cfc6b4"
  />
}

view Tree(x: Int, y: Int) {
  <g class="inked" transform="translate({x} {y})">
    <path d="M-2.5 0v-14h5v14z" fill="#9a6a3e"/>
    <path
      class="leaves"
      class.turning={(x + y) % 3 == 0}
      d="M-10-12q-11-4-5-15q0-13 13-12q12-4 15 8q9 12-3 19z"
    />
  </g>
}
