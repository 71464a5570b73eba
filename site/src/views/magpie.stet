// The magpie, who can see the whole countryside, and will suggest one move at a time.
import icons { Icon }
import ../game
import ../words/sentences { advice }

pub view MagpieButton() {
  <button class="ghost" on.click={game.ask_the_magpie()}><Icon name={icons.bird}/> "Hint"</button>
}

pub view Magpie() {
  <div class="perch" role="status">
    if game.is_magpie_speaking {
      <p class="magpie">
        <svg class="picture" viewBox="0 0 48 48" aria-hidden="true">
          <g class="inked">
            <path d="M23 35v9h4M29 34v10h4" fill="none"/>
            <path d="M15 27L1 39l3 3 16-10z" fill="#2f6787"/>
            <path d="M14 28q6-8 14-12q0-9 7-9t7 7q-3 3-3 8q-1 14-14 14q-8 0-11-8z" fill="#2b2b33"/>
            <path d="M20 33q12-1 17-10q1 13-12 13z" fill="#fff"/>
            <path d="M15 28q8-10 16-7q-3 9-16 7z" fill="#3f8fb5"/>
            <path d="M42 11l5 2-5 2z" fill="#2b2b33"/>
            <circle cx="37" cy="12" r="1.3" fill="#fff" stroke="none"/>
          </g>
        </svg>
        <span>"The magpie says, " <i>"“{advice(game.route.first(), game.now)}”"</i></span>
      </p>
    }
  </div>
}
