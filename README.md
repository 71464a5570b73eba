# A Hoop for a House

This is a trading game for the browser, after the old tale of swapping a trifle for a fortune. You have a child's hoop, and fourteen days before the snow. Swap it with somebody whose trouble makes it precious, and keep trading up until Widow Thorne's house is yours. Whatever you give away goes on from hand to hand behind you, which matters once she tells you what she really wants. The closing page shows where all 27 things went.

## Starting it

The game is a page of HTML and SVG, written in Stet. With Stet and Node 22.15 or later, run this, and open http://127.0.0.1:8080.

    stet run --watch

`stet test` runs the tests, `stet prove` proves the claims, and `stet release` writes the site to site/dist.

## Your first few moves

The game opens on the Green, in a tale called The Road to the Coast. Parson Quill needs something round, because "the archangel has no halo".

| Do this | The page then says |
|-|-|
| Click his scooter. | Parson Quill balanced the hoop over the archangel's head. |
| Press "Market Cross", under the map. | Day 1, noon |
| Click Wren's lantern. | Wren overtook the ram on the scooter. |
| Choose the cow in "Ask after". | Marl had the cow at the Forge yesterday noon, says Hetty. |
| Press "Hint". | The magpie says, “Swap with Tibbs for the cheese.” |

## How to play

- **To swap,** click a thing that somebody here owns. You can have any that's gold, and the row of names marks its owner with "swap".
- **To walk,** press a road under the map, or click a place to take one road towards it. A road or a wait takes a third of a day, and nothing else takes any time.
- **To find a thing,** choose it in "Ask after". Each person says where they last saw it, and the freshest word is pinned on the map.
- **To recall somebody,** point at their face on the map, or press it. The notebook has what each person needed and owned when you last met, and where they are now.
- **If you're stuck,** "Step back" undoes a move, and "Hint" suggests one. You can also begin the tale again, from "Tales" or after the snow.
- **To play another tale,** press "Tales". That opens the shelf, which has eight named tales and 999 numbered ones. The browser keeps your place in each.

## What is proved

A proof holds for any sequence of moves. The proofs are about the game's rules, so what the page shows of them, and what the browser keeps, is only tested. The first three are the rules of SPEC.md.

- **Every thing has exactly one owner,** and trading never makes or destroys one. A swap exchanges two things, and nothing changes hands in any other way. The opening deal is checked each time that it's made.
- **A villager accepts a swap only if it serves their present need better than what they give up,** whether you're there or not. The two people are always in the same place. The tables of needs and uses are taken as given.
- **Directions say where and when the speaker last saw the thing,** and who had it. They have nothing to say only if they've never seen it, and no later move changes what they saw. The pin is the freshest sighting by you, or by somebody that you've been with since, and a sighting's age is worded rightly.
- **A swap that's told of really happened.** Whoever has given a thing away can tell of the latest time that they did. The list behind the closing page has every change of hands once, in order, and no others.
- **What you own changes only by your own swap,** which gains you two coins at most, unless it's for the house. Only the hoop buys that, and no villager but the widow ever has it.
- **Everybody keeps to the roads,** one a turn, and the widow stays at home. She trades only with you, and so does anybody who's where you are. Until the tale ends, you can always wait or take any road from where you are. That takes one turn, and a swap takes none.
- **The people who are here** are exactly the villagers in your place, and one is marked "swap" just when an offer would go through.
- **A trouble stays until its owner swaps or it's due to pass,** and that turn never moves. Only a numbered tale's troubles pass, each new one nine turns after it came, and the widow's never do.
- **The notebook has what each person owned when you last met.** It has what they needed too, unless they've swapped since or that trouble has passed. So a need that it gives is one that they still have, and is due to pass when it says.
- **A route that the hint finds ends with the house,** when it's played as the search plays it.
- **A change to one tale leaves the others alone.** A move is saved just when it can be made, a step back drops just the last, and turning to another tale drops none. A tale that has moved on in another tab since you saw it keeps its moves.
- **A tale is begun again, or games are brought back, only after a yes.** Each tale that has a put-aside game gets exactly the moves of one, the others keep theirs, and the same tale stays open. Present moves are lost only in the tales that are listed for the question, and nothing changes if a tale that would get a game has moved on since you were asked.
- **The check for damage** never turns away a readable save that has a game in it.
- **The shelf lists just the numbered tales that have moves or are open,** in order, and "A new tale" is the lowest that has no moves.

## What is only tested

- **Every tale can be won by following the hints.** A test wins all 1,007 from their first mornings, and others check that a route still works in the game that you're playing.
- **The villagers get on with their lives.** They find swaps to make, take a gold offer, and never ask for a thing back. A swap ends a trouble, and which comes next, and when, is compared with a plain model in random games.
- **The page tells the truth.** Whole games are played on it, and the cards, names, directions, pin, notebook and badges are compared with plain models before every move. So are all 27 things' travels on three closing pages. The other words and drawings, the keyboard, links and typed numbers are tested by examples.
- **Saved games last, and lead where they did.** Tests replay games that were recorded when each tale was first released, share a save between two tabs, and drop each letter of a save in turn. They press every button, and no single press forgets more than one move. No test kills a real browser.
- **Put-aside games come back.** Finding them, choosing between two, wording the question and clearing them away are tried on random saves.
- **The page fits phones and laptops,** as measured in Chromium, in sample games at a range of sizes. From 320 pixels wide, neither the journey nor the notebook spills over or scrolls sideways, and a refusal is in view with its thing. From 360 by 640, the hint is in view, and hides no place, name or road. At 390 by 800 and 1366 by 768, the title and every name show without scrolling, a face's words show whole, and with no alert up the hint covers no button and leaves the map as it was. The pin's words can be read on that phone.
- **The shelf opens within a second** with 200 tales played to the snow. `stet test --scripts` times that on the built site.

## The finer rules

### Trading

- Each villager owns two things, and has one trouble at most. A thing is best at one job, and does for two more at a pinch. An offer has to help more than either of the things that they own.
- With you, a stranger, they also mind the price, and value a thing that helps at one or two coins over it. With each other they go by need alone.
- A swap ends a trouble. Some things bring a new one at once, and otherwise another comes on the next turn.
- Villagers walk fixed rounds, but leave them to follow the hoop if they could swap for it. In every tale, running the widow's errand makes her want the hoop.
- There's no luck once a tale is dealt, and you can trade your way into a dead end.
- Somebody who has swapped a thing away tells of that swap, unless the thing is here: "I gave Odo the hoop in the Orchard at noon, for the anvil." They add their last sighting if it has another owner, place or time. The pin and the line under "Ask after" go by sightings alone.

### Troubles pass, in numbered tales

A numbered tale is dealt from its number, and differs from a named one only in these rules.

- A trouble that no swap has ended passes nine turns after it came, even if it came with a thing. Those that people have when you set out count from day 1, morning. Passing moves no thing, and isn't shown as a swap.
- The next comes in that same turn, before anybody walks or trades. It's chosen as any other is, with the one that passed counted as had. The same one returns at once, for nine turns more, only if no other can come.
- A card says when the trouble passes, or "Lasts until the snow", and the notebook says the same of the one that you saw. Once that has passed, it says "trouble has passed", or "has swapped since" if they have. The map then gives no need for them until you meet again, even if the same trouble has returned.

### The page

- Only a swap, a road or a wait is a move. Choosing a name shows that person's things, and a refusal is brought into view with the thing that you asked for.
- A press on a face or its badge shows its words, until you move, press elsewhere or press a key.
- The opening words send you off to find a taker if nobody on the Green would swap.
- In a narrow window, the hint takes the place of those words. Later it comes between the map and the names, and on a short screen the map shrinks until your next move.

### Tales and links

- The open tale's title is at the top of the page. "Next tale" leads through the eight, then from Tale 1 to Tale 999, and round again.
- To open a numbered tale, type its number on the shelf. That has to be plain digits, so "+17" and "17.0" are refused.
- "Copy link", on the shelf and the closing page, gives a link to a numbered tale, which ends as in "?tale=17". It opens the tale at the reader's own place, forgets no moves, and acts only once. It holds even if a killed browser's last moves come back just after. Its number is read as a typed one is, and the refusal of a bad one stays until the next move or reload.

### Saves

- Only moves are saved, and they outlast a browser that's killed. The first release's games are carried over at the first save, and its copy stays as it was.
- Tabs share the games, and which tale is open. A change goes to the tale that you were shown or asked about, and opens it again if another tab had left it. If that tale has moved on since, nothing is changed, and the page catches up and says so.
- If a save can't be read, the page says so until a change of yours is saved, even if you came by a link. Meanwhile you play from the start, or from the first release's games if there are any. The damaged text is kept, under "bookmarks.unread" or where that release left it.
- An earlier release can't read a save that has a numbered tale in it, and puts it aside in that way. The shelf offers "Bring back earlier games" while there are any that this release can read, and their text is kept until they're really saved.
- It asks first, and names each tale whose present moves would be forgotten. A game that goes on from the present one forgets none. Of several put-aside games of one tale, a won one comes back, or else the longest. The question says so, and on a yes the others are forgotten.

## Limits

- Stet's pages are experimental, and this one has been tried only in Chromium, and with no screen reader.
- The hint can't try every way, so it sometimes gives up on a game that can still be won.
- The hint's room is worked out from heights that were measured at the usual size of text, so much larger text may outgrow it.
- The tale's title scrolls away with the top of the page.
- Each click on "Wait here" or on a far place is a move, so a double click is two.
- If two tabs save within a few milliseconds, one move may be lost, and neither says so.
- A link that's opened in a background tab also changes the tale in front of you, with no notice.
- Damage that still spells a move isn't noticed, as when "rope" becomes "pony". Any move that then can't be made is skipped.
- A save that no release can read, such as one that's cut short, is kept, but the page can't get any game out of it.

## The code

| In site/src | What it has |
|-|-|
| `rules/` | The game itself, and nearly all the claims |
| `game.stet` | The moves, the hint and the refusal |
| `saves/`, `links.stet` | The saved games, those that were put aside, and links |
| `views/`, `ending/` | The journey, and the closing page |
| `art/`, `words/` | The drawings, and what people say |
| `testing/` | The tests' helpers. The tests themselves are beside what they check |

A change to the rules, the tables or the seeds changes where saved moves lead, which `rules/old_saves.tests` is there to catch. The seeds would then need picking again, and the 999 winning again.

The page uses Stet's look, icons, dialogs, tabs, tooltips, floating panel, data table and zoomable frame. It leaves out five parts that might have fitted.

- extra/undo keeps copies in memory, where a step back here drops the last saved move, and so works after a reload.
- Toasts go away after a time, where a refusal or a hint should stay until the next move.
- A popover from widgets/menus comes with its own button, which can't be a face in the map's SVG.
- extra/zoomable isn't on the map, since a double click to zoom would spend a turn.
- A long list's `row_height` isn't on the shelf, which has two columns, and is quick enough without it.
