// What stands at each place. The origin is on the ground, in the middle of the front.
import ../rules/places { Place }

const plaster: Literal = "#fbf1d8"
const stone: Literal = "#cfc6b4"
const thatch: Literal = "#d9ae55"
const tile: Literal = "#c2593c"
const slate: Literal = "#66758a"
const timber: Literal = "#9a6a3e"

pub view Landmark(place: Place) {
  <g class="inked">
    match place {
      :green => <Green/>
      :market => <Market/>
      :chapel => <Chapel/>
      :fold => <Fold/>
      :orchard => <Orchard/>
      :mill => <Mill/>
      :ferry => <Ferry/>
      :inn => <Inn/>
      :forge => <Forge/>
      :larkrise => <Larkrise/>
    }
  </g>
}

view Green() {
  <path d="M-62 0v-28h46v28z" fill={plaster}/>
  <path d="M-67-28l10-20h36l10 20z" fill={thatch}/>
  <path d="M-56 0v-18h11v18z" fill={timber}/>
  <path class="window" d="M-36-20h12v11h-12z"/>
  <path d="M22 0v-72"/>
  <path d="M22-70q-6 40-26 68M22-70q4 36 14 70" fill="none" stroke="#c8452f" stroke-width="2.5"/>
  <path d="M22-70q-2 40-12 70M22-70q12 44 34 66" fill="none" stroke="#3f7391" stroke-width="2.5"/>
  <path d="M20 0v-72h4v72z" fill={plaster}/>
  <ellipse cx="22" cy="-70" rx="10" ry="4" fill="#f0b429"/>
}

view Market() {
  <path d="M-14 0v-7h28v7zM-3-7v-48h-9v-6h9v-10h6v10h9v6h-9v48z" fill={stone}/>
  <Stall x={-44} color="#c8452f"/>
  <Stall x={44} color="#3f7391"/>
}

view Stall(x: Int, color: Literal) {
  <g transform="translate({x} 0)">
    <path d="M-19 0v-34M19 0v-34"/>
    <path d="M-14-14a4 4 0 0 1 8 0a4 4 0 0 1 8 0a5 5 0 0 1 10 0z" fill="#f0b429"/>
    <path d="M-21 0v-14h42v14z" fill={timber}/>
    <path d="M-25-30l6-16h38l6 16z" fill={plaster}/>
    <path d="M-25-30l6-16h8l-4 16zM-5-30l1-16h8l1 16zM15-30l-4-16h8l6 16z" fill={color}/>
  </g>
}

view Chapel() {
  <path d="M-16 0v-30h62v30z" fill={stone}/>
  <path d="M-16-30v-20h54l12 20z" fill={slate}/>
  <path d="M-44 0v-58h28v58z" fill={stone}/>
  <path d="M-47-58l17-34 17 34z" fill={slate}/>
  <path d="M-30-92v-12m-4 4h8"/>
  <path d="M-37 0v-14a7 7 0 0 1 14 0v14z" fill={timber}/>
  <circle cx="-30" cy="-43" r="6" fill={plaster}/>
  <path class="window" d="M-5-8v-11q4-8 8 0v11zM11-8v-11q4-8 8 0v11zM27-8v-11q4-8 8 0v11z"/>
}

view Fold() {
  <path d="M-58 0v-24h40v24z" fill={stone}/>
  <path d="M-64-24l26-24 26 24z" fill={thatch}/>
  <path d="M-44 0v-16h12v16z" fill={timber}/>
  <Sheep x={10} y={-20}/>
  <Sheep x={42} y={-14}/>
  <path
    d="M-18-4h80M-18-10h80M-6 0v-14M16 0v-14M38 0v-14M60 0v-14"
    stroke={timber}
    stroke-width="2.5"
  />
}

pub view Sheep(x: Int, y: Int) {
  <g class="inked" transform="translate({x} {y})">
    <path d="M-5 4v6M5 4v6"/>
    <path d="M-9 3q-5-5 1-8q2-5 7-2q5-3 8 1q6 3 1 9q-3 4-8 2q-6 2-9-2z" fill="#fffdf6"/>
    <ellipse cx="11" cy="-3" rx="4" ry="3" fill="#4a3728"/>
  </g>
}

view Orchard() {
  <AppleTree x={-20} y={-26}/>
  <AppleTree x={24} y={-28}/>
  <AppleTree x={-46} y={0}/>
  <AppleTree x={0} y={0}/>
  <AppleTree x={46} y={0}/>
}

view AppleTree(x: Int, y: Int) {
  <g transform="translate({x} {y})">
    <path d="M-3 0v-18h6v18z" fill={timber}/>
    <circle cy="-30" r="18" fill="#86b053"/>
    <path d="M-9-34h0M2-40h0M9-29h0M-3-23h0" stroke="#cf3f2e" stroke-width="6"/>
  </g>
}

view Mill() {
  <path d="M-24 0v-48h56v48z" fill={plaster}/>
  <path d="M-30-48l34-30 34 30z" fill={tile}/>
  <path d="M8 0v-20h14v20z" fill={timber}/>
  <path class="window" d="M-2-42h12v12h-12z"/>
  <g transform="translate(-34 -20)">
    <g class="mill-wheel" fill="none" stroke="#7a512e">
      <circle r="19" stroke-width="5"/>
      <path d="M-25 0h50M0-25v50M-18-18l36 36M-18 18l36-36" stroke-width="3"/>
    </g>
  </g>
}

view Ferry() {
  <path d="M-66-44l92 8M-66-6v-42M26 0v-42" fill="none"/>
  <path d="M-50-20h56l-8 11h-40z" fill={timber}/>
  <path d="M-22-20v-20" stroke-width="2.5"/>
  <path d="M30 0v-26h34v26z" fill={plaster}/>
  <path d="M25-26l22-20 22 20z" fill={slate}/>
  <path class="window" d="M41-19h12v11h-12z"/>
}

view Inn() {
  <path d="M20-60v-16h10v16z" fill={stone}/>
  <path d="M-42 0v-46h84v46z" fill={plaster}/>
  <path d="M-42-24h84M-14-46v46M14-46v46" stroke={timber} stroke-width="2.5"/>
  <path d="M-48-46l12-22h72l12 22z" fill={thatch}/>
  <path d="M-7 0v-18h14v18z" fill={timber}/>
  <path
    class="window"
    d="M-34-40h12v10h-12zM-6-40h12v10h-12zM22-40h12v10h-12zM-34-18h12v10h-12zM22-18h12v10h-12z"
  />
  <path d="M42-38h22M48-38v5M60-38v5"/>
  <path d="M46-33h16v14h-16z" fill="#4f8450"/>
}

view Forge() {
  <path class="smoke" d="M24-72q-8-8 0-15t0-15"/>
  <path d="M16-40v-28h16v28z" fill={stone}/>
  <path d="M-40 0v-32h80v32z" fill={stone}/>
  <path d="M-46-32l14-20h64l14 20z" fill={tile}/>
  <path d="M-28 0v-12a14 13 0 0 1 28 0v12z" fill="#4a3728"/>
  <path d="M-21 0q-2-8 4-12q1 4 3 3q2-5 4-7q5 9 3 16z" fill="#f59b2d" stroke="none"/>
  <path class="window" d="M14-22h14v11h-14z"/>
}

view Larkrise() {
  <path d="M-40-70v-20h11v20zM29-70v-20h11v20z" fill="#b9755a"/>
  <path d="M-54 0v-56h108v56z" fill="#f6dcc4"/>
  <path d="M-60-56l14-24h92l14 24z" fill={slate}/>
  <path d="M-20-56l20-18 20 18z" fill={plaster}/>
  <circle class="window" cy="-63" r="3.5"/>
  <path d="M-9 0v-18a9 9 0 0 1 18 0v18z" fill="#3f7391"/>
  <path
    class="window"
    d="M-42-48h16v15h-16zM-8-48h16v14h-16zM26-48h16v15h-16zM-42-24h16v15h-16zM26-24h16v15h-16z"
  />
  <path
    d="M-68 0q-4-16 8-16q4-8 12 0q8 4 4 16zM68 0q4-16-8-16q-4-8-12 0q-8 4-4 16z"
    fill="#6f9a4a"
  />
  <path d="M-61-9h0M-52-12h0M-51-4h0M61-9h0M52-12h0M51-4h0" stroke="#e87f9a" stroke-width="4.5"/>
}
