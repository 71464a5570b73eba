import test_tabs { BrowserTab, css, open_tab }
import ../rules/old_saves { lost_game, sample_volumes, won_game }
import ../rules/places { Place }
import ../rules/scene { Scene }
import ../rules/tale { Tale }
import ../rules/things { Thing }
import ../testing/onlooker { ago, passes, play_through }
import ../testing/playing {
  open_numbered, please_the_widow, swap_for, wait_here, walk_to, what_and_when,
}

with test_tabs

test "the people here say what they need, and what they'd give" {
  tab = open_tab("/")
  expect tab.texts(css(".villager h3")) == ["Parson Quill preacher", "Miss Pym schoolmistress"]

  // The hoop costs one coin. It's best as something round, and only a makeshift as something long.
  expect tab.texts(css(".appraisal"))
    == ["Needs round Values your hoop at 3 coins", "Needs long Values your hoop at 2 coins"]
  expect tab.texts(css(".within-reach .ware-name")) == [
    "Swap for the scooter 3 coins",
    "Swap for the odd sock 1 coin",
    "Swap for the bucket 2 coins",
  ]
}

test "if nobody is here, the panel says what to do" {
  tab = open_tab("/")
  wait_here(tab, 3)
  expect tab.texts(css(".leaf"))
    == ["There's nobody here but the crows. Take a road, or wait for somebody to come by."]
}

test "a swap solves a trouble, and a second click doesn't swap back" {
  tab = open_tab("/")
  tab.click(css("#ware-scooter"))
  expect tab.texts(css(".satchel h2")) == ["You have the scooter 3 coins"]
  expect tab.texts(css(".outcome")) == ["Parson Quill balanced the hoop over the archangel's head."]
  tab.click(css("#ware-hoop"))
  expect tab.texts(css(".refusal")) == ["“I want for nothing just now, thank you.”"]
  tab.click(css("#ware-sock"))
  expect tab.texts(css(".refusal")) == ["“And what good would the scooter do me?”"]
  expect tab.texts(css(".satchel h2")) == ["You have the scooter 3 coins"]
}

test "people tell of their last swap, and of the trouble that came of it" {
  tab = open_tab("/")
  please_the_widow(tab)
  walk_to(tab, :market)
  expect tab.texts(css("#villager-landlady :is(.gossip, .plea, .appraisal)")) == [
    "Gave Tibbs the tall clock for the cheese this morning.",
    "“Word of the cheese has reached the mice. They need scaring off.”",
    "Needs loud Your gold watch is no help.",
  ]
}

test "somebody who's making do won't take another makeshift" {
  tab = open_tab("/")
  wait_here(tab, 4)

  // The kite and the hoop would each do as something long, but only at a pinch.
  expect tab.texts(css("#villager-miller .appraisal")) == ["Needs long Is making do with the kite."]
  tab.click(css("#ware-turnip"))
  expect tab.texts(css(".refusal")) == ["“I'm making do with my kite, and the hoop is no better.”"]
}

// A person's need, when it passes, and then their two things.
fn standing(tab: BrowserTab, person: Person) -> List<Text> {
  card = "#villager-{person.name}"
  tab.texts(css("{card} .appraisal .need"))
    + tab.texts(css("{card} :is(.passing, .ware-name)"))
      .map(text => Text(text.strip_prefix("Swap for the ") else text))
}

test "once a trouble has passed, the offer that would have ended it is refused" {
  tab = open_numbered(9)
  wait_here(tab, 8)
  expect tab.is_visible("Day 3, evening")
  expect standing(tab, :teacher)
    == ["amusing", "Passes on day 4, morning", "pumpkin 3 coins", "candle 2 coins"]
  expect tab.texts(css("#roll-teacher")) == ["Miss Pym would swap"]
  expect tab.count(css("#ware-candle.within-reach")) == 1
  swap_words = tab.texts(css("#villager-teacher :is(.gossip, .outcome)"))

  wait_here(tab, 1)
  expect standing(tab, :teacher)
    == ["loud", "Passes on day 7, morning", "pumpkin 3 coins", "candle 2 coins"]
  expect tab.texts(css("#roll-teacher")) == ["Miss Pym"]
  expect tab.count(css("#villager-teacher .within-reach, #walker-teacher :is(.met, .bargaining)"))
    == 0
  expect tab.texts(css("#villager-teacher :is(.gossip, .outcome)")) == swap_words
  swap_for(tab, :candle)
  expect tab.texts(css(".refusal")) == ["“And what good would the hoop do me?”"]

  tab.click("Step back")
  swap_for(tab, :candle)
  expect tab.texts(css(".satchel h2")) == ["You have the candle 2 coins"]
}

test "the same trouble returns, with nine turns afresh, if no other can come" {
  tab = open_numbered(16)
  for (waits, day) in [(8, 4), (1, 7)] {
    wait_here(tab, waits)
    expect standing(tab, :teacher)
      == ["long", "Passes on day {day}, morning", "kite 3 coins", "tin whistle 1 coin"]
    expect tab.has_text(css("#villager-teacher .plea"), "The school cat is on the roof")
  }
}

test "in The Road to the Coast the geese stay, and the card says nothing of passing" {
  tab = open_tab("/")
  wait_here(tab, 12)
  expect tab.has_text(css("#villager-parson .plea"), "That goose has taught the others.")
  expect standing(tab, :parson)[0] == "tasty" and tab.count(css(".passing")) == 0
}

test "in Tale 251 the geese pass, a late trouble lasts until the snow, and the widow's stays" {
  tab = open_numbered(251)
  wait_here(tab, 12)
  expect standing(tab, :parson)[..2] == ["amusing", "Passes on day 8, morning"]
  wait_here(tab, 24)
  expect tab.is_visible("Day 13, morning")
  expect standing(tab, :smith)
    == ["round", "Passes on day 14, morning", "turnip 2 coins", "bucket 2 coins"]
  expect standing(tab, :parson)
    == ["amusing", "Lasts until the snow", "tin whistle 1 coin", "scooter 3 coins"]
  expect tab.texts(css(".errand .need")) == ["swift"]
  for place in [Place.market, Place.larkrise] { walk_to(tab, place) }
  expect standing(tab, :widow) == ["swift", "gold watch 7 coins", "house 12 coins"]
}

// README.md's rule, written out again: 2 for the best job, and 1 at a pinch.
fn help(thing: Thing, need: Quality) -> Int {
  if need == :keepsake {
    return if thing == :hoop { 11 } else { 0 }
  }

  if thing.best == need { 2 } else if thing.second == need or thing.third == need { 1 } else { 0 }
}

fn would_give(now: Scene, person: Person, asked: Thing) -> Bool {
  need = now.trouble_of(person)?.need else return false
  yours = now.your_thing()
  if need == :keepsake { return yours == :hoop and asked == :house }
  now.things_of(person).all(own => help(yours, need) > help(own, need))
    and Int(asked.price) <= yours.price + help(yours, need)
}

fn priced(thing: Thing) -> Text {
  "{thing.label} {Int(thing.price).with_noun("coin", "coins")}"
}

fn appraisal(now: Scene, person: Person, need: Quality) -> Text {
  yours = now.your_thing()
  needs = "Needs {if need == :keepsake { "her hoop" } else { need.name }}"
  if help(yours, need) == 0 { return "{needs} Your {yours.label} is no help." }
  for own in now.things_of(person) {
    if help(own, need) >= help(yours, need) { return "{needs} Is making do with the {own.label}." }
  }

  "{needs} Values your {yours.label} at {yours.price + help(yours, need)} coins"
}

// What's said of their last swap, unless that was with you on this turn.
fn gossip(scenes: [Scene], person: Person) -> Text? {
  now = scenes[scenes.size - 1].turn
  for i in reverse 1..scenes.size {
    (had, has) = (scenes[i - 1].things_of(person), scenes[i].things_of(person))
    got = has.first_where(thing => not had.has(thing)) else continue
    given = try had.first_where(thing => not has.has(thing))
    partner = scenes[i].owner_of(given)
    if partner == :you and scenes[i].turn == now { return none }
    name = if partner == :you { "you" } else { partner.called }
    return "Gave {name} the {given.label} for the {got.label} {ago(scenes[i].turn, now)}."
  }

  none
}

fn check_villager(tab: BrowserTab, tale: Tale, person: Person) {
  (now, card) = (tale.now(), "#villager-{person.name}")
  wares = now.things_of(person)
  expect tab.texts(css("{card} .ware-name")) == wares.map(it => "Swap for the {priced(it)}")
  expect tab.texts(css("{card} .within-reach .ware-name"))
    == wares.filter(it => would_give(now, person, it)).map(it => "Swap for the {priced(it)}")
  expect tab.texts(css("{card} .gossip")).first() == gossip(tale.scenes, person)
  expect tab.texts(css("{card} .passing")).first() == now.passing_of(person).map(it => passes(it))
  if now.trouble_of(person) is some(trouble) {
    expect tab.texts(css("{card} :is(.plea, .appraisal)"))
      == ["“{plea(trouble)}”", appraisal(now, person, trouble.need)]
  } else {
    expect tab.texts(css("{card} :is(.plea, .appraisal)")) == ["“That's a weight off my mind.”"]
  }
}

test "in every tale, from the first day to the last, the page shows the people who are here" {
  set_time_limit(120s)
  volume = each(sample_volumes)
  for game in [Text(won_game(volume)), lost_game(volume)] {
    _ = play_through(volume, game, (tab, tale) => {
      now = tale.now()
      here = Person.all[1..].filter(person => now.place_of(person) == now.place_of(:you))
      expect tab.texts(what_and_when) == [
        "Day {now.turn / 3 - 1}, {["morning", "noon", "evening"][now.turn % 3]}",
        "You have the {priced(now.your_thing())}",
      ]
      expect tab.texts(css(".villager h3")) == here.map(it => "{it.called} {it.calling}")
      for person in here { check_villager(tab, tale, person) }
      expect tab.texts(css(".roll button")) == here.map(person => {
        is_willing = now.things_of(person).any(it => would_give(now, person, it))
        if is_willing { "{person.called} would swap" } else { Text(person.called) }
      })

      expect tab.has_text(css(".roll"), "Nobody is here.") == here.is_empty()

      // An offer for a thing that isn't gold is refused by its owner, and changes nothing.
      wares = here.flat_map(person => now.things_of(person))
      if wares.last_where(it => not would_give(now, now.owner_of(it), it)) is some(thing) {
        swap_for(tab, thing)
        expect tab.count(css("#villager-{now.owner_of(thing).name} .refusal")) == 1
        expect tab.count(css(".refusal")) == 1
        expect tab.texts(css(".satchel h2")) == ["You have the {priced(now.your_thing())}"]
      }
    })
  }
}
