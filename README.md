# A Hoop for a House

A trading game in a small countryside. You have a child's hoop, and fourteen days before the snow. Swap it with somebody whose predicament makes it precious, and keep trading up until Widow Thorne's house is yours. Whatever you give away goes on from hand to hand behind you, which matters once she tells you what she really wants. The closing page follows all 27 things, on a map that you can replay and in a tapestry of who had what.

It's a page of HTML and SVG, written in Stet. Stet's pages are experimental, and this one has been tried only in Chromium.

    stet run --watch    # serves it at http://127.0.0.1:8080, and needs Node 22.15 or later
    stet test           # runs the tests, and with --scripts also times the built site
    stet prove          # proves the claims
    stet release        # writes the site to site/dist

## How to play

- **To see who is here,** read the row of names. Those who would swap for your thing have the word "swap". Choosing a name shows that person's things, and isn't a move.
- **To make an offer,** click a thing that somebody here owns. The gold ones will be accepted. If you're refused, the answer and the thing are brought into view, and it isn't a move.
- **To walk,** click a place on the map, or a road under it. A road or a wait takes a third of a day.
- **To see who somebody on the map is,** rest the mouse on their face, or tap or click it or its badge. That's never a move. The words go at your next move, or when you press elsewhere or press a key.
- **To get directions,** pick a thing in "Ask after". Each person says where they last saw it, and the freshest word is pinned on the map.
- **Somebody who has swapped that thing away** tells of the latest time that they did, unless it's here: "I gave Odo the hoop in the Orchard at noon, for the anvil." If they've seen it since, with another owner or at another place or time, they tell both: "I gave Marl the wheelbarrow at the Mill yesterday noon, for the kite. Marl had the wheelbarrow at the Ferry this morning." The pin and the line under "Ask after" go by sightings alone.
- The notebook has what each person needed and owned when you last met, and where everybody is. "Step back" undoes a move, and "Hint" suggests one.
- **In a narrow window, the hint** takes the place of the opening words. Later it comes between the map and the names, and on a short screen the map shrinks to make room until your next move.
- There are eight named tales and 999 numbered ones, and the browser keeps your place in each. The open tale's title is always at the top of the page. "Begin this tale again" and "Try this tale again" both ask before they forget your moves.
- **To open a numbered tale,** type its number on the shelf, or press "A new tale" for the lowest that has no moves. The shelf lists each that has moves or is open. "Next tale" leads through the eight, then from Tale 1 to Tale 999, and round again.
- **To send a numbered tale to a friend,** press "Copy link", on the shelf or the closing page. The link ends as in "?tale=17". It opens that tale at their own place, forgets no moves, and acts only once.
- **To get back games that an earlier release put aside,** press "Bring back earlier games", which the shelf has while there are any that this release can read. It asks first, naming each tale whose present moves would be forgotten. On a yes, each of those games that has moves takes its tale's place, the other tales keep theirs, and the same tale stays open.

### Troubles pass, in numbered tales

Each numbered tale is dealt from its number, as the eight are from their seeds. It differs from them in these rules alone.

- A trouble that no swap has ended passes nine turns after it came, even if it came with a thing. Those that people have when you set out count from day 1, morning. The widow's never pass.
- The next comes in that same turn, before anybody walks or trades. It's chosen as any other is, with the one that passed counted as had. The same one returns at once only if no other can come, and then has nine turns afresh.
- Passing moves no thing, and isn't shown as a swap.
- A card says when the trouble passes, or "Lasts until the snow" if that's after day 14. The notebook says the same of the trouble that you saw.
- Once that has passed, the notebook says "trouble has passed", and the map gives no need for that person until you meet again, even if the same trouble has returned. If they've also swapped, it says "has swapped since".

## The rules that it keeps

### Proved

The proofs cover the game's rules, and not the page. That the page asks about the right person, thing and tale, that it words and draws the answer truly, and that the browser keeps a save, are only tested, except where a rule below says more.

The brief's three rules hold for any sequence of moves.

1. **Every thing has exactly one owner, and trading never makes or destroys one.** A swap exchanges two things and leaves the rest alone, and nothing changes hands in any other way. The opening deal is checked each time that it's made. (`hands.stet`, `scene.stet`, `tale.stet`)
2. **A villager accepts a swap only if it serves their present need better than what they give up.** That covers every swap in a tale, whether you were there or not, and the two people are always in the same place. The tables of what each trouble needs and each thing is good for are taken as given. (`bargain.stet`, `things.stet`, `tale.stet`)
3. **Directions say where the speaker last saw the thing.** They were there, it was there with the owner that they name, and they haven't seen it since. They have nothing to say only if they've never seen it. No later move changes what they saw. (`sightings.stet`, `tale.stet`)

So do these.

- **A swap that somebody tells of really happened.** The two people were in that place at that time, and each came away with the other's thing. Anybody who has given a thing away has such a swap to tell of, and it's their latest. The words that tell of it also say where and when they last saw the thing. (`travels.stet`, `tale.stet`, `sentences.stet`)
- **The pin** is the freshest true sighting by you, or by somebody that you've been with since they saw it. (`sightings.stet`)
- **A sighting's age,** as in "6 days ago", is worded rightly however old it is. (`sentences.stet`, `calendar.stet`)
- **The people who are here** are exactly the villagers in your place. One is marked "swap" just when an offer for one of their things would go through. (`scene.stet`, `tale.stet`)
- **What you own** changes only by your own swap, which never gains you more than two coins, unless it's for the house. Only the hoop buys the house, and no villager but the widow ever has it. (`tale.stet`, `deal.stet`, `bookmarks.stet`)
- **Everybody keeps to the roads,** one a turn, and the widow stays at home. She trades only with you, and so does anybody who's in the same place as you. Until you have the house or the fourteen days are over, you can always wait or take any road from where you are. That takes one turn, and a swap takes none. (`tale.stet`)
- **A route that the hint finds ends with the house,** when it's played as the search plays it. That it plays the same in your game, and that the hint finds a route at all, are only tested. (`route.stet`)
- **A move, a step back or beginning again leaves all the other tales alone.** A move is saved exactly when it can be made, a step back drops just the last, and turning to another tale drops none. If the tale has moved on in another tab since you saw it, its moves are left alone. That the game you see is the one that your saved moves lead to is only tested. (`bookmarks.stet`)
- **The extra check for a damaged save** never turns away a readable one that has a game in it. That an earlier release's saves can still be read, and play the same, is only tested. (`bookmarks.stet`)
- **A game that's brought back has exactly the moves that were put aside.** Every tale that has a game in the saves that were found gets one, the others keep their moves, and the same tale stays open. Nothing changes if one of those tales has moved on since you were asked. Present moves are lost only in the tales that are listed for the question. Finding the saves, wording the question, choosing between two games of one tale, and clearing the saves away afterwards are only tested. (`bookmarks.stet`)
- **A tale is begun again, or games are brought back, only after a yes** to a question, whichever button led to it. That no button forgets a game in some other way is only tested. (`app.stet`)
- **A note in the notebook** has what that person owned when you last met. It also has what they needed, unless they've swapped since or that trouble has passed. So a need that it gives is one that they still have, and is due to pass when the note says. (`notes.stet`)
- **A trouble stays until its owner swaps or it's due to pass,** and the turn when it's due never moves. Only a numbered tale's troubles pass, and never the widow's. There, each new one is due nine turns after it came. That a swap does end a trouble, that the first ones count from day 1, and which comes next and when, are only tested. (`scene.stet`, `tale.stet`, `deal.stet`)
- **The shelf's numbered tales** are exactly those that have moves or are open, in order, and "A new tale" is the lowest that has no moves. Reading a number that you type is only tested. (`bookmarks.stet`)
- **The list of swaps behind the closing page** is in order, has every change of hands just once, and has none that didn't happen. The map's threads and the tapestry are only tested. (`travels.stet`)

### Only tested

- **Directions, the swaps that people tell of, the pin, the row of names and the people's cards** are read back before every move of a won game and a lost one, in all eight named tales and two numbered ones, and compared with plain models. The notebook and the map's badges are read back like that in four tales, and all 27 things' travels on three closing pages.
- **Which trouble comes, and when,** is compared with a plain model at every turn of random games, in named and numbered tales.
- **Each of the 999 numbered tales can be won by following the hints** from its first morning. A test plays them all.
- **A link** opens its tale once, keeps every move, and doesn't hide a damaged save. It holds if a killed browser's last moves come back just after the page opens.
- **The shelf opens within a second** with 200 tales played to the snow. `test/built_site.py` times that in Chromium, where it took about 0.15 s, and 0.5 s with all 999.
- **The pin's words** are 12 pixels high at 390 by 800, and on the map in all ten places.
- **At 390 by 800 and 1366 by 768,** every name is in view with nothing scrolled, and choosing it uncovers that person's things. That's measured in Chromium, on all eight named first mornings, the most crowded numbered one, and in a crowd of nine, the largest that random games of the eight found.
- **A refusal and the thing that you asked for** are wholly in view and uncovered. That's measured for everybody in two crowds, by pointer and keyboard, at five sizes from 320 by 568 to 1366 by 768.
- **The tale's title** is in view at those two sizes, and the longest takes no more room than the shortest.
- **From 320 wide up, neither the journey nor the notebook scrolls sideways,** and every name, need, thing and price in the notebook shows whole, even when you've met everybody. That's measured at nine widths.
- **A face or a badge** gives its tooltip's words when it's pressed, wholly in view, and changes nothing that's saved. A test presses all fourteen, at those two sizes.
- **Asking** takes no time and changes nothing that's saved.
- **The hint** is wholly in view with nothing scrolled, covers none of the map, and hides no name or road that showed before. That's measured in four games, with and without alerts, at thirteen sizes from 360 by 640 to 1366 by 768. At 390 by 800 and 1366 by 768 with no alert, each kind of hint also covers no button and leaves the map as it was, even in that crowd.
- **The route that the page keeps still works.** That's a `tested claim` in `game.stet`, which tests check after each event, and a release doesn't. Tests also check that a hint and a refusal go when you leave a game.
- **No single press forgets more than one move.** A test presses every button of the journey, the shelf and both closing pages.
- **Saved games still lead where they did.** `old_saves.tests` replays two games of each named tale, and of two numbered ones, against what their first release made of them.
- **Saved games outlast a browser that's killed,** as they're in Stet's `:unsent` storage. Games that earlier releases saved in `:local` are carried over at the first save, and that copy then stays as it was. No test kills a real browser.
- **A save that can't be read** brings the alert "Your saved games couldn't be read.", until a change of yours is saved. Meanwhile you play from the start, or from an earlier release's games if there are any. The damaged text is kept, under "bookmarks.unread" or where that release left it. A test drops each letter of a save in turn. No real screen reader has been tried.
- **Bringing games back** is tried on drawn saves, with up to three texts put aside, and while another tab plays on. The texts are kept until the games are really saved. `test/built_site.py` brings back all 999 numbered tales in Chromium.
- **Two tabs** share the saved games, even if one has slept through a change.
- Villagers do find swaps to make, do take a gold offer, and never ask for a thing back. One trouble leads to the next.
- Each of the eight named tales can be won by following the hints, with the hoop having at least five owners on the way. In 144 wandering games, the hint never gives up one move short of a way that it can find.
- The other words and drawings, the keyboard, and the layout on a phone are tested by examples.

## Limits

- **The hint may miss a way.** Its search can't try every way, so it widens twice and then gives up.
- **Two tabs that save within a few milliseconds may lose a move,** since a browser has no lock on its storage.
- **Each click on "Wait here" or on a far place is a move,** so a double click is two. "Step back" undoes them, one at a time.
- **Damage that still spells a move isn't noticed,** as when "rope" becomes "pony", or Tale 17 becomes Tale 7. The save is read, and any move that can't be made is skipped.
- **An earlier release can't read a save that has a numbered tale in it.** After a rollback, or in a tab left open from before, it says that the save couldn't be read, and at its next move puts the text aside, under "bookmarks.unread". This release can bring those games back.
- **Put-aside text that this release can't read either gets no button,** as when a save is cut short. It's kept, but the page can't get any game out of it.

## What the brief left open

- Each villager owns two things and has one trouble at most. A thing is best at one job, and does for two more at a pinch. An offer has to help more than either of the things that they own.
- They also mind the price with you, a stranger. A thing that helps is valued at one or two coins over its price. With each other they go by need alone.
- A swap ends a trouble. Some things bring a new one at once, and otherwise another comes on the next turn.
- Villagers trade with each other only out of your sight, and never ask a neighbour for a thing back. They walk fixed rounds, but leave them to follow the hoop if they could swap for it.
- The widow stays at home and trades only with you. In every tale, running her errand makes her want the hoop.
- There's no luck once a tale is dealt, and you can trade your way into a dead end. A hint's route always works.
- A number is plain digits, so "+17" and "17.0" are refused. A link is read as a typed number is, and the refusal of a bad one stays until your next move or reload.
- The opening words send you off to find a taker whenever nobody on the Green would swap.
- Only moves are saved. A change to the rules, the tables or the seeds changes what saved moves lead to, and the seeds then need picking again, and the 999 winning again. `old_saves.tests` fails if that changes one of its games.
- Of several put-aside games of one tale, a won one comes back, or else the longest. The question says so, and on a yes the others are forgotten.
- A game that's brought back forgets no moves if it goes on from the present one, so the question doesn't name that tale.
- Tabs share which tale is open. A move, a step back or beginning again goes to the tale that you were shown or asked about, and opens it again if another tab had left it. If that tale has moved on since, nothing is changed, and the page catches up and says so.

## The code

Under site/src, `rules/` has the game itself and nearly all the claims, and `game.stet` has the page's state. `views/` draws the journey and `ending/` the closing page. `art/` has the drawings, and `words/` what people say.

It uses Stet's look, icons, dialogs, tabs, tooltips, floating panel, data table, and zoomable frame for the tapestry. It leaves out five parts that might have fitted:

- extra/undo keeps whole copies in memory, where a step back here just drops the last saved move, and so works after a reload.
- Toasts go away after a time, where a refusal or a hint should stay until the next move.
- A popover from widgets/menus comes with its own button, which can't be a face in the map's SVG. So a pressed face's words are in the floating panel that popovers are drawn in.
- extra/zoomable isn't on the map, since a click there takes a road, and a double click to zoom would spend a turn.
- A long list's `row_height` isn't on the shelf, which has two columns, and is quick enough with every tale drawn.
