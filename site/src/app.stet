import widgets/tooltips
import ./ending/ending { ClosingPage }
import ./game
import ./views/almanac { Almanac }
import ./views/errand { Errand }
import ./views/map { CountryMap }
import ./views/roads { Roads }
import ./views/satchel { Satchel }
import ./views/side { Side }

view Page() {
  <div class="book light">
    <header class="masthead">
      <h1>"A Hoop for a House"</h1>
      if game.tale.ending() is none { <Almanac/> }
    </header>
    if game.tale.ending() is some(ending) { <ClosingPage ending={ending}/> } else { <Journey/> }
    <tooltips.Tooltips/>
  </div>
}

view Journey() {
  <main class="spread">
    <div class="country">
      <CountryMap/>
      <Roads/>
      <div class="standing"><Satchel/> <Errand/></div>
    </div>
    <Side/>
  </main>
}
