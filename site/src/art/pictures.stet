// A picture of each thing, drawn in a square that's 48 on a side.
import ../rules/things { Thing }

const wood: Literal = "#b5803f"
const iron: Literal = "#7d8894"
const tin: Literal = "#c3ccd3"
const brass: Literal = "#f0b429"
const red: Literal = "#cf4a34"
const blue: Literal = "#5b93b5"
const green: Literal = "#6f9a4a"
const cream: Literal = "#fffdf6"
const dark: Literal = "#4a3728"

// A picture that stands among words.
pub view Picture(thing: Thing) {
  <svg class="picture" viewBox="0 0 48 48" aria-hidden="true"><Drawing thing={thing}/></svg>
}

// A picture for use inside another, centred on the origin.
pub view Emblem(thing: Thing, size: F64) {
  <g transform="scale({size / 48.0}) translate(-24 -24)"><Drawing thing={thing}/></g>
}

// A thick line with ink along both its edges.
view Rod(d: Str, color: Literal, width: F64 = 3.0) {
  <path d={d} fill="none" stroke-width={width + 3.0}/>
  <path d={d} fill="none" stroke={color} stroke-width={width}/>
}

view Drawing(thing: Thing) {
  <g class="inked">
    match thing {
      :hoop => {
        <Rod d="M22 8a17 17 0 1 0 .1 0" color={red}/>
        <Rod d="M28 44L44 8" color={wood} width={1.8}/>
      }
      :whistle => {
        <Rod d="M9 40L38 10" color={tin} width={6.0}/>
        <Rod d="M34 14L40 8" color={red} width={6.5}/>
        <path d="M14 35h0M19 30h0M24 25h0" stroke-width="2.8"/>
      }
      :sock => {
        <path d="M22 5h16v25q0 5-5 8l-14 6q-9 2-10-5q0-4 5-7l8-4z" fill={cream}/>
        <path d="M22 5h16v6h-16zM22 17h16v5h-16zM14 32q5 4 5 12q-9 2-10-5q0-4 5-7z" fill={blue}/>
      }
      :candle => {
        <path d="M19 19h10v21h-10z" fill={cream}/>
        <path d="M24 3q8 10 0 14q-8-4 0-14z" fill="#f59b2d"/>
        <path d="M37 39a4 4 0 1 0-3-3" fill="none"/>
        <path d="M10 38h28q-2 7-14 7t-14-7z" fill={brass}/>
      }
      :turnip => {
        <path d="M24 19q-14-4-11-14q7 1 9 8q-2-9 3-11q5 4 2 11q4-8 10-7q1 10-13 13z" fill={green}/>
        <path d="M24 17q14 1 14 12q0 9-11 12l-3 5-3-5q-11-3-11-12q0-11 14-12z" fill={cream}/>
        <path d="M24 17q14 1 14 12q-14 4-28 0q0-11 14-12z" fill="#a563a8"/>
      }
      :bucket => {
        <path d="M9 19a15 15 0 0 1 30 0" fill="none"/>
        <path d="M9 19l4 23q11 4 22 0l4-23z" fill={tin}/>
        <ellipse cx="24" cy="19" rx="15" ry="4" fill={iron}/>
        <path d="M12 35q12 4 24 0" fill="none"/>
      }
      :rope => {
        <Rod
          d="M22 22a4 4 0 1 1 7 2a8 8 0 0 1-14-4a12 12 0 0 1 23 1q0 16-17 16q-8-1-14 6"
          color="#dcb877"
        />
      }
      :kite => {
        <path d="M17 33q-1 7-6 6t-7 6" fill="none"/>
        <path d="M40 4l2 19-25 10 3-25z" fill={brass}/>
        <path d="M40 4l-8 12-12-8zM17 33l15-17 10 7z" fill={red}/>
        <path d="M9 35l4 8 2-5-8 2z" fill={blue}/>
      }
      :pumpkin => {
        <path d="M22 15q0-7 4-10l4 3q-4 3-3 7z" fill={green}/>
        <ellipse cx="24" cy="28" rx="20" ry="15" fill="#ee8a2e"/>
        <ellipse cx="24" cy="28" rx="12" ry="15" fill="#f59b3d"/>
        <ellipse cx="24" cy="28" rx="4" ry="15" fill="#ee8a2e"/>
      }
      :goose => {
        <path d="M19 37v8h5M26 37v8h5" fill="none" stroke="#d9771e" stroke-width="2"/>
        <path
          d="M3 22q10 3 25 1q2-5 0-12q0-7 6-7t5 7q-3 3-3 6q7 21-12 21q-17 0-21-16z"
          fill={cream}
        />
        <path d="M39 7l7 3-7 2z" fill="#f59b2d"/>
        <path d="M13 28q8 8 16 0M35 8h.1" fill="none"/>
      }
      :scooter => {
        <Rod d="M10 36h21l5-7M39 38L32 7M27 8l10-2" color={red} width={2.5}/>
        <circle cx="9" cy="39" r="5" fill={brass}/>
        <circle cx="39" cy="39" r="5" fill={brass}/>
      }
      :cheese => {
        <path d="M4 19v13q3 8 20 8t20-8v-13z" fill="#e5a52e"/>
        <ellipse cx="24" cy="19" rx="20" ry="8" fill="#f7d267"/>
        <path d="M24 19l4 8v13l13-5v-12z" fill="#fdeeb8"/>
        <path d="M33 29h0M37 32h0M32 35h0" stroke="#d9a030" stroke-width="2.5"/>
      }
      :lantern => {
        <circle cx="24" cy="7" r="4" fill="none"/>
        <path d="M14 18h20l-2 21h-16z" fill="#fde58a"/>
        <path d="M24 23q6 8 0 12q-6-4 0-12z" fill="#f59b2d" stroke="none"/>
        <path d="M11 18l9-8h8l9 8zM13 39h22v5h-22z" fill="#4d6a60"/>
      }
      :ladder => {
        <Rod d="M20 11l14 2M18 20l14 2M16 29l14 2M14 37l14 2" color={wood} width={1.8}/>
        <Rod d="M21 4l-9 39M35 6l-9 39" color={wood} width={2.2}/>
      }
      :barrow => {
        <Rod d="M3 17l14 13h20M16 30l-3 11" color={wood} width={1.8}/>
        <path d="M11 16h33l-9 14h-18z" fill={green}/>
        <circle cx="36" cy="35" r="7" fill={wood}/>
        <circle cx="36" cy="35" r="1.5"/>
      }
      :quilt => {
        <path d="M6 6h36v36h-36z" fill={cream}/>
        <path d="M6 6h12v12h-12zM30 30h12v12h-12zM18 18h12v12h-12z" fill={red}/>
        <path d="M30 6h12v12h-12zM6 30h12v12h-12z" fill={blue}/>
        <path
          d="M24 9l3 3-3 3-3-3zM24 33l3 3-3 3-3-3zM12 21l3 3-3 3-3-3zM36 21l3 3-3 3-3-3z"
          fill={brass}
          stroke="none"
        />
      }
      :beehive => {
        <path d="M6 42q-1-32 17-32t17 32z" fill="#e3b450"/>
        <path d="M12 18h22M8 26h30M6 34h34" fill="none"/>
        <path d="M18 42a5 6 0 0 1 10 0z" fill={dark}/>
        <path d="M40 7q-4-6 0-5t1 5" fill={cream} stroke-width="1"/>
        <ellipse cx="41" cy="9" rx="4" ry="2.8" fill={brass}/>
      }
      :anvil => {
        <path d="M2 13h43v6q-11 1-11 9q0 5 6 6v6h-28v-6q7-1 7-6t-5-6q-9-1-12-9z" fill={iron}/>
        <path d="M15 16h25" stroke={tin}/>
      }
      :fiddle => {
        <g transform="rotate(35 24 24)">
          <path d="M24 16q10 0 8 9q-4 3 0 6q5 15-8 15t-8-15q4-3 0-6q-2-9 8-9z" fill="#c2693a"/>
          <path d="M22.5 3h3v27h-3zM20 36h8M20 5h8" fill={dark}/>
        </g>
        <path d="M5 14l38 27" fill="none"/>
      }
      :bicycle => {
        <circle cx="11" cy="32" r="9" fill="none" stroke-width="2.2"/>
        <circle cx="37" cy="32" r="9" fill="none" stroke-width="2.2"/>
        <path
          d="M11 32l7-13h15l-10 13zM23 32l-6-17M37 32l-6-20"
          fill="none"
          stroke="#2f8c95"
          stroke-width="2.6"
        />
        <path d="M13 14h8M27 12l6-1" stroke-width="3"/>
      }
      :boat => {
        <path d="M2 17q20 8 44 0q-3 17-13 18h-20q-8-3-11-18z" fill={blue}/>
        <path d="M5 25q19 6 38 0" fill="none" stroke={cream}/>
        <Rod d="M30 9L17 38" color={wood} width={1.8}/>
        <path d="M3 41q5-4 10 0t11 0t11 0t10 0" fill="none" stroke={blue} stroke-width="2"/>
      }
      :cow => {
        <path d="M6 19q-4 4-3 12" fill="none"/>
        <path d="M6 20q0-5 6-5h22v27h-5v-9h-17v9h-6z" fill={cream}/>
        <path d="M12 15h10q1 9-6 8t-4-8zM24 27q4-4 7 0t-3 5t-4-5z" fill={dark}/>
        <path d="M33 11l-3-5M42 11l3-5" stroke-width="2.2"/>
        <path d="M31 14q0-4 6.5-4t6.5 4v8h-13z" fill={cream}/>
        <ellipse cx="37.5" cy="24" rx="7" ry="4.5" fill="#f0a9a4"/>
        <path d="M35 16h0M40 16h0" stroke-width="2.2"/>
      }
      :spyglass => {
        <g transform="rotate(-35 24 24)">
          <path d="M0 21h12v6h-12zM12 19.5h12v9h-12z" fill={brass}/>
          <path d="M23 18h19v12h-19z" fill="#8a4a36"/>
          <path d="M42 16.5h5v15h-5z" fill={brass}/>
        </g>
      }
      :pony => {
        <path d="M9 21q-8 1-6 16q6-4 6-12z" fill={dark}/>
        <path
          d="M8 25q0-6 7-6h11l6-11 3-4 2 4 9 9-3 4-7-2-2 10v14h-5v-11h-15v11h-5z"
          fill="#c68a4e"
        />
        <path d="M33 6q-8 2-9 13h3z" fill={dark}/>
        <path d="M15 19h9v7h-9z" fill={red}/>
        <path d="M38 13h0" stroke-width="2.2"/>
      }
      :clock => {
        <path d="M17 19h14v20h3v7h-20v-7h3z" fill="#96583a"/>
        <path d="M14 20v-13q10-9 20 0v13z" fill="#96583a"/>
        <circle cx="24" cy="12" r="6" fill={cream}/>
        <path d="M24 8v4h3M24 23v9" fill="none"/>
        <circle cx="24" cy="34" r="3.5" fill={brass}/>
      }
      :watch => {
        <path
          d="M27 6q14-6 16 8"
          fill="none"
          stroke="#c98f14"
          stroke-width="2.5"
          stroke-dasharray="0 3.5"
        />
        <circle cx="23" cy="8" r="4" fill={brass}/>
        <circle cx="23" cy="28" r="17" fill={brass}/>
        <circle cx="23" cy="28" r="12.5" fill={cream}/>
        <path d="M23 19v9l6 4" fill="none" stroke-width="2"/>
      }
      :house => {
        <path d="M9 14v-9h5v9zM34 14v-9h5v9z" fill="#b9755a"/>
        <path d="M5 43v-23h38v23z" fill="#f6dcc4"/>
        <path d="M2 20l6-10h32l6 10z" fill="#66758a"/>
        <path d="M20 43v-8a4 4 0 0 1 8 0v8z" fill="#3f7391"/>
        <path d="M9 26h7v8h-7zM32 26h7v8h-7z" fill="#ffd84d"/>
      }
    }
  </g>
}
