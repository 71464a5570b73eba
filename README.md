# A Hoop for a House

A trading game in a small countryside. You have a child's hoop, and fourteen days before the snow. Swap it with somebody whose predicament makes it precious, and keep trading up until Widow Thorne's house is yours. Whatever you give away goes on from hand to hand behind you, which matters once she tells you what she really wants. The closing page follows all 27 things, on a map that you can replay and in a tapestry of who had what.

It's a page of HTML and SVG, written in Stet. Stet's pages are experimental, and this one has been tried only in Chromium.

    stet run --watch    # serves it at http://127.0.0.1:8080, and needs Node 22.15 or later
    stet test           # runs the tests
    stet prove          # proves the claims
    stet release        # writes the site to site/dist

## How to play

- **To make an offer,** click a thing that somebody here owns. The gold ones will be accepted.
- **To walk,** click a place on the map, or a road under it. A road or a wait takes a third of a day.
- **To get directions,** pick a thing in "Ask after". Each person says where they last saw it, and the freshest word is pinned on the map.
- The notebook has what each person needed and owned when you last met. "Step back" undoes a move, and "Hint" suggests one.
- There are eight tales, and the browser keeps your place in each.

## The rules that it keeps

These three are proved, for any sequence of moves.

1. **Every thing has exactly one owner, and trading never makes or destroys one.** A swap exchanges two things and leaves the rest alone, and a walk moves none. The opening deal is checked each time that it's made. (`hands.stet`, `scene.stet`)
2. **A villager accepts a swap only if it serves their present need better than what they give up.** That covers every swap in a tale, whether you were there or not, and the two people are always in the same place. It's also proved that you never gain more than two coins by a swap, except that the hoop can buy the house, and that nothing else can. (`bargain.stet`, `tale.stet`)
3. **Directions say where the speaker last saw the thing.** They were there, it was there with the owner that they name, and they haven't seen it since. They have nothing to say only if they've never seen it. What's pinned on the map was true when it was seen. (`sightings.stet`)

The rest is only tested:

- that the page's words, figures and drawings match the tale, including the wording of directions and the closing pictures
- that the pin is the freshest word, and comes only from people that you've met
- that villagers do find swaps to make, keep to the roads, and never get the house
- how one trouble leads to the next
- that each of the eight tales can be won, with the hoop having at least five owners on the way
- saving, stepping back, the hints, and the layout on a phone

## What the brief left open

- Each villager owns two things and has one trouble at most. A thing is best at one job, and does for two more at a pinch. An offer has to help more than either of the things that they own.
- They also mind the price with you, a stranger. A thing that helps is valued at one or two coins over its price. With each other they go by need alone.
- A swap ends a trouble. Some things bring a new one at once, and otherwise another comes on the next turn.
- Villagers trade with each other only out of your sight, and never ask a neighbour for a thing back. They walk fixed rounds, but leave them to follow the hoop if they could swap for it.
- The widow stays at home and trades only with you. In every tale, running her errand makes her want the hoop.
- There's no luck once a tale is dealt, and you can trade your way into a dead end. A hint's route always works, but its search can miss one.
- Only moves are saved. A change to the rules, the tables or the seeds changes what saved moves lead to, and the seeds then need picking again.

## The code

Under site/src, `rules/` has the game itself and all the claims, and `game.stet` has the page's state. `views/` draws the journey and `ending/` the closing page. `art/` has the drawings, and `words/` what people say.

It uses Stet's look, icons, dialogs, tabs, tooltips, data table, and zoomable frame for the tapestry. It leaves out three parts that might have fitted:

- extra/undo keeps whole copies in memory, where a step back here just drops the last saved move, and so works after a reload.
- Toasts go away after a time, where a refusal or a hint should stay until the next move.
- extra/zoomable isn't on the map, since a click there takes a road, and a double click to zoom would spend a turn.
