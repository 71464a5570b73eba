# Reviews

## 2027-01-09, of d6ca44f

**No bug found.** It was tried as the built site, in Chromium.

### What was tried

- **120 games on the page,** half named and half numbered, at random or partly by the hints. Of some 82,000 answers to "Ask after", the 5,270 that should tell of a swap all matched the closing page's list, and the rest told of none, apart from those about a thing that was here, which weren't compared. An offer went through just when it was gold, the row of names and the badges agreed, and each thing's chain of owners and the tally added up. The slowest hint took 1.7 s.
- **A real browser killed** after some moves, 24 times. It was opened again plainly, by a link, by a bad link, in two tabs and slowed down, and also reloaded or killed again at once. Every move came back.
- **Saves:** cut short, damaged twice, storage full and then freed, two tabs at once, the Back button, and a rollback to an earlier release.
- **Doing things twice:** double clicks on the shelf, the dialogs, the roads and the map. A step back from a win and "Next tale", each during a replay.
- **17 odd links, and 12 sizes of window** from 320 to 1920 wide.

### For the owner to decide

None of these breaks SPEC.md or README.md, but each could hurt or surprise a player. In the moves, ">inn" is a walk to the Inn, or a wait if you're there, and "cow" is a swap for the cow.

1. **A rollback costs a player all their games.** Win The Road to the Coast, make a move in Tale 17, and then make a move in the release at 1253673, which says that the save couldn't be read. Back in today's release there's only that last move, and no alert. README.md says that the text is put aside, but the page has no way to bring it back. A save that's cut short ends the same way.
2. **The hint gives up on some games that can be won.** It did so in 2 of 12 random games of Tale 9, taken where it first gave up. After the moves below, on day 10, it says "I can't see a way to the house from here. You might step back a little."
   - The moves: `>chapel >larkrise >larkrise >market >larkrise >market >larkrise >market >chapel >chapel >market >chapel >green >ferry >green >green >ferry >inn >inn >ferry >green >green >green >ferry >mill >orchard >fold whistle >fold >fold`
   - These then win: `>chapel scooter beehive >green candle >inn pumpkin cheese >green lantern >market boat >larkrise clock >chapel >market cheese >market >forge rope hoop >market >larkrise house`
3. **Most who tell of a swap add their last sighting,** where the ticket asks for the swap alone. That was 73% of the 5,270, and is README.md's open question.
4. **The notebook scrolls sideways on a phone narrower than 390.** At 360 by 640 it's 362 pixels wide in a panel of 338, which cuts off the prices. It can also overflow at 375, and at 320 the whole page does.
5. **On a phone, the tale's title scrolls away** with the top of the page. The ticket says "Show its title throughout, on a phone too."
6. **Two tabs that move in the same instant keep one move,** and neither says so. That happened in 8 of 8 timed tries, which a person could hardly match.
7. **Damage that still spells a move changes a game with no alert.** With "rope" changed to "pony", a won game of The Road to the Coast opens on day 4, holding the bicycle.
