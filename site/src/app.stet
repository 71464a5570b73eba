import ./game
import ./views/almanac { Almanac }
import ./views/directions { Enquiry }
import ./views/errand { Errand }
import ./views/map { CountryMap }
import ./views/meeting { Company }
import ./views/roads { Roads }
import ./views/satchel { Satchel }

view Page() {
  <div class="book light">
    <header class="masthead">
      <h1>"A Hoop for a House"</h1>
      <Almanac/>
    </header>
    <main class="spread">
      <div class="country">
        <CountryMap/>
        <div class="standing"><Satchel/> <Errand/></div>
      </div>
      <section class="side">
        <h2>{game.here.label}</h2>
        <Enquiry/>
        <div class="company" key={game.now.turn}><Company/></div>
        <Roads/>
      </section>
    </main>
  </div>
}
