// Everybody has the same face, and is told apart by their colours, hair and hat.
import ../rules/people { Person }

table Skin | color: Literal {
  fair     | "#f6d3b3"
  ruddy    | "#eab08c"
  olive    | "#cf9a6b"
  brown    | "#a06a45"
}

table Hair | outline: Str {
  short    | "M-11-3q0-12 11-12t11 12v2h-22z"
  long     | "M-12-3q0-13 12-13t12 13l2 15h-28z"
  bun      | "M-12 2q-2-15 7-16a5.5 5.5 0 1 1 10 0q9 1 7 16z"
  wild     | "M-11 4q-7-2-3-8q-4-7 3-8q2-7 8-4q6-4 9 1q8 0 7 7q6 5 1 8q1 4-3 4z"
}

table Hat   | outline: Str {
  fringe    | "M-10.5-3q0-10 10.5-10t10.5 10q-6-2-9-6q-4 5-12 6z"
  cap       | "M-11-6q0-11 12-10q8 1 9 7l6 3z"
  scarf     | "M-11-4q0-12 11-12t11 12l5 4-6 0 0-5q-10-5-21 1z"
  brimmed   | "M-18-6q4-4 9-4q1-8 9-8t9 8q5 0 9 4q-18 3-36 0z"
  top_hat   | "M-14-7v-2h5l-1-13h20l-1 13h5v2z"
  toque     | "M-9-7v-6q-7-5 0-8q4-2 6 0q3-4 6 0q2-2 6 0q7 3 0 8v6z"
  jester    | "M-11-5q-1-7-9-5q5-10 15-4q1-6 5-9q4 3 5 9q10-6 15 4q-8-2-9 5q-11-5-22 0z"
  bonnet    | "M-9 7q-8-6-6-14q3-11 15-11t15 11q2 8-6 14q4-16-9-16t-9 16z"
  feathered | "M-15-5l12-13 9 6q2-8 10-9q0 7-6 11l5 5z"
}

type Feature = plain | beard | moustache | spectacles

data Look {
  coat: Literal,
  skin: Skin,
  hair: Hair,
  hair_color: Literal,
  hat: Hat,
  hat_color: Literal,
  feature: Feature,
}

fn look(
  coat: Literal,
  skin: Skin,
  hair: Hair,
  hair_color: Literal,
  hat: Hat,
  hat_color: Literal,
  feature: Feature,
) -> Look {
  Look { coat, skin, hair, hair_color, hat, hat_color, feature }
}

table look_of(person: Person) -> Look {
  :you      => look("#c8452f", :olive, :wild, "#5b3a22", :cap, "#c8452f", :plain)
  :miller   => look("#d9cdb4", :ruddy, :short, "#b07a3c", :cap, "#f4efe2", :beard)
  :smith    => look("#5d5550", :brown, :short, "#2e2420", :scarf, "#e07b39", :plain)
  :presser  => look("#6f9a4a", :ruddy, :wild, "#c9662e", :brimmed, "#e8c766", :moustache)
  :rower    => look("#3f7391", :olive, :long, "#3a2c26", :brimmed, "#f0b429", :plain)
  :parson   => look("#3b3540", :fair, :short, "#bdb8b0", :brimmed, "#3b3540", :spectacles)
  :landlady => look("#c9607e", :fair, :wild, "#e0a63c", :fringe, "#e0a63c", :plain)
  :shepherd => look("#a08456", :fair, :long, "#b9502a", :scarf, "#6aa39a", :plain)
  :baker    => look("#e9b9a0", :brown, :short, "#2e2420", :toque, "#fffdf6", :moustache)
  :teacher  => look("#6b74b5", :olive, :bun, "#4a3226", :fringe, "#4a3226", :spectacles)
  :pedlar   => look("#b5793a", :olive, :short, "#3a2c26", :feathered, "#4f8450", :beard)
  :juggler  => look("#2f9c95", :brown, :wild, "#2e2420", :jester, "#a04fa8", :plain)
  :doctor   => look("#4d6a60", :ruddy, :short, "#8e8a84", :top_hat, "#4a4038", :moustache)
  :widow    => look("#5b4370", :fair, :short, "#ece8e2", :bonnet, "#8d6fa8", :spectacles)
}

// A round portrait with a radius of 24, centred on the origin.
pub view Portrait(person: Person) {
  look = look_of(person)

  <g class="inked">
    <circle r="24" fill="#fdf6e3"/>
    <path d="M-17 17q2-9 17-9t17 9a24 24 0 0 1-34 0z" fill={look.coat}/>
    <path d={look.hair.outline} fill={look.hair_color}/>
    <circle cy="-1" r="10.5" fill={look.skin.color}/>
    match look.feature {
      :plain => {}
      :beard => <path d="M-10 2q4 2 10 1q6 1 10-1q0 13-10 13t-10-13z" fill={look.hair_color}/>
      :moustache => <path
        d="M0 2q-5-1-8 4q5 1 8-2q3 3 8 2q-3-5-8-4z"
        fill={look.hair_color}
        stroke-width="0.8"
      />
      :spectacles => <g fill="#fff8" stroke-width="0.9">
        <circle cx="-4" cy="-1" r="3.5"/><circle cx="4" cy="-1" r="3.5"/>
      </g>
    }
    <path d="M-4-1.5v1M4-1.5v1" stroke-width="2.2"/>
    if look.feature != :moustache { <path d="M-2.5 5q2.5 2 5 0" fill="none" stroke-width="1.1"/> }
    <path d={look.hat.outline} fill={look.hat_color}/>
  </g>
}

// A portrait that stands among words.
pub view Face(person: Person) {
  <svg class="face" viewBox="-25 -25 50 50" aria-hidden="true"><Portrait person={person}/></svg>
}
