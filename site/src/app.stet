import widgets/dialog
import widgets/tooltips
import ./ending/ending { ClosingPage }
import ./game
import ./rules/bookmarks { Bookmarks }
import ./saves/put_aside
import ./views/errand { Errand }
import ./views/map { CountryMap }
import ./views/masthead { Masthead }
import ./views/roads { Roads }
import ./views/side { Side }

// Whichever button leads to it, a game is forgotten only after a yes to a question.
claim before game.begin_again { dialog.confirm returned true }
claim never uses Bookmarks.begin_again except [game.begin_again]
claim before put_aside.bring_back { dialog.confirm returned true }
claim never uses Bookmarks.bring_back except [put_aside.bring_back]

view Page() {
  <div class="book light">
    <Masthead/>
    if game.tale.ending() is some(ending) {
      <ClosingPage key={game.shown} ending={ending}/>
    } else {
      <Journey/>
    }
    <dialog.ConfirmDialog/>
    <tooltips.Tooltips/>
  </div>
}

view Journey() {
  <main class="spread" style.--company={game.now.company().size}>
    <div class="country">
      <CountryMap/>
      <Roads/>
      <Errand/>
    </div>
    <Side/>
  </main>
}
