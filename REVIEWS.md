# Reviews

## 2027-01-09, of d6ca44f

**No bug found.** It was tried as the built site, in Chromium.

### What was tried

- **120 games on the page,** half named and half numbered, at random or partly by the hints. Of some 82,000 answers to "Ask after", the 5,270 that should tell of a swap all matched the closing page's list, and the rest told of none, apart from those about a thing that was here, which weren't compared. An offer went through just when it was gold, the row of names and the badges agreed, and each thing's chain of owners and the tally added up. The slowest hint took 1.7 s.
- **A real browser killed** after some moves, 24 times. It was opened again plainly, by a link, by a bad link, in two tabs and slowed down, and also reloaded or killed again at once. Every move came back.
- **Saves:** cut short, damaged twice, storage full and then freed, two tabs at once, the Back button, and a rollback to an earlier release.
- **Doing things twice:** double clicks on the shelf, the dialogs, the roads and the map. A step back from a win and "Next tale", each during a replay.
- **17 odd links, and 12 sizes of window** from 320 to 1920 wide.

### For the owner to decide

None of these breaks SPEC.md or README.md, but each could hurt or surprise a player. In the moves, ">inn" is a walk to the Inn, or a wait if you're there, and "cow" is a swap for the cow.

1. **A rollback costs a player all their games.** Win The Road to the Coast, make a move in Tale 17, and then make a move in the release at 1253673, which says that the save couldn't be read. Back in today's release there's only that last move, and no alert. README.md says that the text is put aside, but the page has no way to bring it back. A save that's cut short ends the same way.
2. **The hint gives up on some games that can be won.** It did so in 2 of 12 random games of Tale 9, taken where it first gave up. After the moves below, on day 10, it says "I can't see a way to the house from here. You might step back a little."
   - The moves: `>chapel >larkrise >larkrise >market >larkrise >market >larkrise >market >chapel >chapel >market >chapel >green >ferry >green >green >ferry >inn >inn >ferry >green >green >green >ferry >mill >orchard >fold whistle >fold >fold`
   - These then win: `>chapel scooter beehive >green candle >inn pumpkin cheese >green lantern >market boat >larkrise clock >chapel >market cheese >market >forge rope hoop >market >larkrise house`
3. **Most who tell of a swap add their last sighting,** where the ticket asks for the swap alone. That was 73% of the 5,270, and is README.md's open question.
4. **The notebook scrolls sideways on a phone narrower than 390.** At 360 by 640 it's 362 pixels wide in a panel of 338, which cuts off the prices. It can also overflow at 375, and at 320 the whole page does.
5. **On a phone, the tale's title scrolls away** with the top of the page. The ticket says "Show its title throughout, on a phone too."
6. **Two tabs that move in the same instant keep one move,** and neither says so. That happened in 8 of 8 timed tries, which a person could hardly match.
7. **Damage that still spells a move changes a game with no alert.** With "rope" changed to "pony", a won game of The Road to the Coast opens on day 4, holding the bicycle.

## 2027-01-09, a second review, of 965e137

**One slight bug, of layout.** None was found in the rules or the saves. This review looked where the first didn't, in the built site in Chromium, except where it says otherwise.

### The bug

**With an alert showing, the hint covers a name on a phone.**

- **Input:** at 390 by 800, with touch and no save, follow "?tale=154", then follow "?tale=1000", and press "Hint". Following "?tale=154" with a damaged save does it too.
- **Right answer:** all six names stay in view. README.md says that at this size the hint "covers no button", and that "every name is in view with nothing scrolled".
- **What it did:** "Swap with Dr Finch for the kite." lies over 18 of the 32 pixels of Dr Finch's button, and a tap on the middle of that button does nothing.
- **How far it goes:** Tale 154 is the only first morning with three rows of names. Those tried with one or two rows were clear, and so is Tale 154 without the alert.

### What was tried

- **All 999 numbered tales, won on the page by the hints,** and 120 more played at random. Some 62,000 cards were compared with a model written for this review: the gold offers, the valuations, when troubles pass, the badges and the widow's errand. So were 5,282 refusals. All agreed.
- **A hint asked afresh part of the way along its route,** as after a reload. In a test that isn't committed, it found a way from all 16,706 such positions, in all 1,007 tales.
- **Layout at 390 by 800 and 1366 by 768:** the names and the hint on all 999 first mornings and in a crowd of ten, and the notebook at every move of 30 games.
- **Upgrades** from real builds of 5b0e74e and 1253673, and through both, with and without a link. Every game came through.
- **Input:** a whole game by keyboard, Enter held down on five buttons, a double tap on a thing, and 443 clicks towards far places, some while people were still walking. The notebook's sorting, the replay, and picking a thread in the zoomed tapestry.
- **Other browser settings:** storage blocked, where it plays on and says that it can't save; "Copy link" over plain HTTP, pasted back; dark mode; and forced colours.

### For the owner to decide

These are besides the first review's seven.

1. **On a shorter phone, the hint hides the names.** At 390 by 664, which is about what a browser's own bars leave, press "Hint" on the first morning of The Road to the Coast. It wholly covers Parson Quill and Miss Pym. README.md promises only 390 by 800.
2. **A refusal can come out of sight, so the offer seems to do nothing.** In The Road to the Coast, play `scooter >market lantern cheese >market boat >larkrise watch >market`, choose Dr Finch's name, and click the goose. Only 5 of the refusal's 33 pixels show at 1366 by 768, and 14 at 390 by 800.
3. **A link that's opened in a background tab changes the tale in front of you,** with no notice. No move is lost, but your next one goes to the linked tale. README.md says that tabs share which tale is open.
4. **Tapping a far-off face on the map spends a turn,** walking towards that person. With a mouse, resting on the face says who it is, so a phone's player may well tap it to find out. Neither "Rules" nor README.md says that a face is a way to walk.
