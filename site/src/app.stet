import widgets/dialog
import widgets/tooltips
import ./art/atlas { map_height, map_width }
import ./ending/ending { ClosingPage }
import ./game
import ./rules/bookmarks { Bookmarks }
import ./saves/put_aside
import ./views/errand { Errand }
import ./views/map { CountryMap }
import ./views/masthead { Masthead }
import ./views/roads { Roads }
import ./views/side { Side }

// Whichever button leads to it, a game is forgotten only after a yes to a question.
claim before game.begin_again { dialog.confirm returned true }
claim never uses Bookmarks.begin_again except [game.begin_again]
claim before put_aside.bring_back { dialog.confirm returned true }
claim never uses Bookmarks.bring_back except [put_aside.bring_back]

view Page() {
  // The style sheets fit the map to the window's height, so they need its shape.
  <div class="book light" style.--map-ratio="{map_width} / {map_height}">
    <Masthead/>
    if game.tale.ending() is some(ending) {
      <ClosingPage key={game.shown} ending={ending}/>
    } else {
      <Journey/>
    }
    <dialog.ConfirmDialog/>
    <tooltips.Tooltips/>
  </div>
}

view Journey() {
  // hint.css leaves room for the row of names, which is taller with more people in it.
  <main class="spread" style.--people-here={game.now.company().size}>
    <div class="country">
      <CountryMap/>
      <Roads/>
      <Errand/>
    </div>
    <Side/>
  </main>
}
