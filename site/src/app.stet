import ./game
import ./views/almanac { Almanac }
import ./views/map { CountryMap }
import ./views/roads { Roads }

view Page() {
  <div class="book light">
    <header class="masthead">
      <h1>"A Hoop for a House"</h1>
      <Almanac/>
    </header>
    <main class="spread">
      <div class="map-frame"><CountryMap/></div>
      <section class="side">
        <h2>{game.here.label}</h2>
        <Roads/>
      </section>
    </main>
  </div>
}
