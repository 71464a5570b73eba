import test_tabs { BrowserTab, css, open_tab }
import ../rules/old_saves { lost_game, sample_volumes, won_game }
import ../rules/people { villagers }
import ../rules/places { Place }
import ../rules/scene { Scene }
import ../testing/games { four_at_the_cross, replayed }
import ../testing/looking { encloses, laptop, open_on, phone }
import ../testing/onlooker { Memory, Minds, ago, minds_after, play_through }
import ../testing/playing {
  ask_after, bring_back_the_hoop, open_numbered, open_tale, please_the_widow, swap_for, wait_here,
  walk_to,
}

with test_tabs

test "each person says where they themselves last saw a thing" {
  tab = open_tab("/")
  please_the_widow(tab)
  walk_to(tab, :market)

  // By now Zuzu has the hoop at the Inn, but none of these four has seen that.
  expect tab.texts(css(".villager h3 small")) == ["innkeeper", "baker", "pedlar", "doctor"]
  expect tab.texts(css(".directions")) == [
    "“You had the hoop on the Green 2 days ago.”",
    "“The hoop? I've not seen it about.”",
    "“The hoop? I've not seen it about.”",
    "“Hetty had the hoop on the Green yesterday evening.”",
  ]
  expect tab.texts(css(".hearsay"))
    == ["Hetty had the hoop on the Green yesterday evening, says Dr Finch."]
  expect tab.texts(css("#pin-green")) == ["yesterday evening"]

  // The Green is at 490, 355, and a pin stands to the left of a place's name.
  expect tab.attribute(css(".pin"), "transform") == "translate(414 345)"
}

test "if you ask after a thing that's here, people point it out" {
  tab = open_tab("/")
  ask_after(tab, :hoop)
  expect tab.texts(css("#villager-parson .directions")) == ["“Why, you have the hoop yourself.”"]
  swap_for(tab, :scooter)
  expect tab.texts(css(".directions"))
    == ["“The hoop? I have it here.”", "“Parson Quill has the hoop, right here.”"]
  tab.type(css(".enquiry select"), "nothing in particular")
  expect tab.count(css(".directions, .hearsay, .pin")) == 0
}

test "there's no pin for a thing that you've had no word of" {
  tab = open_tab("/")
  ask_after(tab, :watch)
  expect tab.texts(css(".hearsay")) == ["You've had no word of the gold watch."]
  expect tab.count(css(".pin")) == 0
}

test "having no word of a thing doesn't mean that nobody you've met has seen it" {
  tab = open_tab("/")
  ask_after(tab, :cow)
  hearsay_at_first = tab.texts(css(".hearsay"))
  tab.click("Notebook")
  expect tab.count(css("tbody tr", showing: "Hetty")) == 1
  walk_to(tab, :market)
  expect tab.texts(css("#villager-smith .directions"))
    == ["“Marl had the cow at the Forge yesterday noon.”"]
  expect hearsay_at_first == ["You've had no word of the cow."]
}

fn said_by(tab: BrowserTab, speaker: Person) -> Text {
  tab.texts(css("#villager-{speaker.name} .directions")).join("").replace("“", "").replace("”", "")
}

test "whoever gave a thing away says so, while an onlooker and the pin only say where it was" {
  tab = open_tab("/")
  swap_for(tab, :scooter)
  for place in [Place.chapel, Place.fold] { walk_to(tab, place) }
  ask_after(tab, :hoop)
  expect said_by(tab, :parson) == "I gave Odo the hoop in the Orchard at noon, for the anvil."
  expect said_by(tab, :teacher) == "Odo had the hoop in the Orchard at noon."
  expect tab.texts(css(".hearsay"))
    == ["Odo had the hoop in the Orchard at noon, says Parson Quill."]
  expect tab.texts(css("#pin-orchard")) == ["at noon"]
  expect tab.texts(css("#villager-parson .gossip")) == ["Gave Odo the hoop for the anvil at noon."]
  tab.click("Rules")
  expect tab.has_text(css(".how-to-play"), "anybody who has swapped it away tells you who took it")
}

test "asking takes no time and saves nothing, and the answers are the same after a reload" {
  tab = open_tab("/")
  swap_for(tab, :scooter)
  wait_here(tab, 1)
  for place in [Place.inn, Place.ferry] { walk_to(tab, place) }
  saved = tab.stored(:unsent, "bookmarks")
  for _ in 0..2 {
    ask_after(tab, :hoop)
    expect said_by(tab, :presser)
      == "I gave Hetty the hoop on the Green yesterday evening, for the pumpkin."
    expect said_by(tab, :miller) == "You had the hoop on the Green 2 days ago."
    expect said_by(tab, :rower) == "The hoop? I've not seen it about."
    expect tab.is_visible("Day 2, morning") and tab.stored(:unsent, "bookmarks") == saved
    tab.reload()
  }
}

test "you go on asking after a thing when you step back, but not in another tale" {
  tab = open_tab("/")
  swap_for(tab, :scooter)
  walk_to(tab, :market)
  ask_after(tab, :cow)
  expect tab.texts(css(".hearsay")) == ["Marl had the cow at the Forge yesterday noon, says Hetty."]
  tab.click("Hint")
  expect tab.is_visible(css(".magpie"))
  tab.click("Step back")
  expect tab.count(css(".magpie")) == 0 and tab.value(css(".enquiry select")) == "cow"
  expect tab.texts(css(".hearsay")) == ["You've had no word of the cow."]
  open_tale(tab, :first_frost)
  expect tab.value(css(".enquiry select")) == ""
}

test "nobody tells of a swap while the thing is here" {
  tab = open_tab("/")
  swap_for(tab, :scooter)
  ask_after(tab, :scooter)
  expect said_by(tab, :parson) == "Why, you have the scooter yourself."
  ask_after(tab, :hoop)
  expect said_by(tab, :parson) == "The hoop? I have it here."
}

test "people tell of a swap that they made with you, and so does the widow" {
  tab = open_tab("/")
  please_the_widow(tab)
  walk_to(tab, :market)
  ask_after(tab, :boat)
  expect said_by(tab, :baker)
    == "I gave you the rowing boat at Market Cross yesterday evening, for the cheese."

  later = open_tab("/", browser: "later")
  bring_back_the_hoop(later)
  ask_after(later, :watch)
  expect said_by(later, :widow)
    == "I gave you the gold watch at Larkrise 2 days ago, for the rowing boat."
}

test "people tell of their swaps in a numbered tale too" {
  tab = open_numbered(9)
  wait_here(tab, 8)
  ask_after(tab, :sock)
  expect said_by(tab, :miller)
    == "I gave Zuzu the odd sock in the Orchard yesterday noon, for the beehive."
  expect said_by(tab, :teacher) == "The odd sock? I've not seen it about."
}

test "somebody who has seen a thing since they gave it away also says where they last saw it" {
  tab = open_on(laptop, "{four_at_the_cross} clock bicycle rope >green")
  ask_after(tab, :barrow)
  expect said_by(tab, :miller)
    == "I gave Marl the wheelbarrow at the Mill yesterday noon, for the kite. Marl had the wheelbarrow at the Ferry this morning."

  // Dolly watched you pass it on, in that same turn.
  ask_after(tab, :bicycle)
  expect said_by(tab, :landlady)
    == "I gave you the bicycle at Market Cross at noon, for the tall clock. Dr Finch had the bicycle at Market Cross at noon."
}

fn had(memory: Memory, thing: Thing, now: Int) -> Text {
  "{memory.owner.called} had the {thing.label} {memory.place.within} {ago(memory.turn, now)}"
}

fn answer(minds: Minds, now: Scene, speaker: Person, thing: Thing) -> Text {
  memory = minds.seen.get((speaker, thing)) else return "The {thing.label}? I've not seen it about."
  if now.your_thing() == thing { return "Why, you have the {thing.label} yourself." }
  if now.things_of(speaker).has(thing) { return "The {thing.label}? I have it here." }
  if now.company().any(person => now.things_of(person).has(thing)) {
    return "{memory.owner.called} has the {thing.label}, right here."
  }

  sighted = "{had(memory, thing, now.turn)}."
  trade = minds.gave.get((speaker, thing)) else return sighted
  name = if trade.taker == :you { "you" } else { trade.taker.called }
  what = "the {thing.label} {trade.place.within} {ago(trade.turn, now.turn)}"
  gave = "I gave {name} {what}, for the {trade.got.label}."
  if sighted == "{trade.taker.called} had {what}." { gave } else { "{gave} {sighted}" }
}

fn check_asking_after(tab: BrowserTab, minds: Minds, now: Scene, thing: Thing) {
  ask_after(tab, thing)
  for speaker in now.company() {
    expect tab.texts(css("#villager-{speaker.name} .directions"))
      == ["“{answer(minds, now, speaker, thing)}”"]
  }

  // The page can speak only of what you've heard, and not of what others have seen since you met.
  word = minds.heard.get(thing) else {
    expect tab.texts(css(".hearsay, .pin")) == ["You've had no word of the {thing.label}."]
    return
  }

  source = if word.witness == :you {
    "as you saw for yourself"
  } else {
    "says {word.witness.called}"
  }

  expect tab.texts(css(".hearsay")) == ["{had(word, thing, now.turn)}, {source}."]
  expect tab.texts(css("#pin-{word.place.name}")) == [ago(word.turn, now.turn)]
  spot = point_of(word.place)
  expect tab.attribute(css(".pin"), "transform") == "translate({spot.x - 76} {spot.y - 10})"
}

test "in every tale, from the first day to the last, everybody speaks from their own memory" {
  set_time_limit(120s)
  volume = each(sample_volumes)
  var differing = Set<Person>()
  for game in [Text(won_game(volume)), lost_game(volume)] {
    _ = play_through(volume, game, (tab, tale) => {
      (minds, now) = (minds_after(tale.scenes), tale.now())
      things = List.filled_by(27, i => Thing.all[(i + tale.scenes.size) % 27])
      check_asking_after(tab, minds, now, things[0])

      // Each speaker is also asked something that you'd answer otherwise.
      for speaker in now.company() {
        thing = things.first_where(
          it => answer(minds, now, speaker, it) != answer(minds, now, :you, it)
            and not now.things_of(speaker).has(it)
        ) else continue
        check_asking_after(tab, minds, now, thing)
        differing.add(speaker)
      }

      // And somebody is asked after a thing that they've given away.
      given = things.first_where(it => now.company().any(person => minds.gave.has((person, it))))
      if given is some(thing) { check_asking_after(tab, minds, now, thing) }
    })
  }

  expect differing.size == villagers.size
}

// A game of the first tale, and a thing that was last heard of in this place yesterday evening.
fn game_with_a_pin(place: Place) -> (Text, Thing) {
  moves = lost_game(:coast_road).words().list()
  for count in 0..40 {
    game = moves[..count].join(" ")
    tale = replayed(:coast_road, game)
    for thing, word in minds_after(tale.scenes).heard {
      is_long = ago(word.turn, tale.now().turn) == "yesterday evening"
      if is_long and word.place == place { return (game, thing) }
    }
  }

  panic("the tour passes every place in the evening")
}

test "on a phone, the pin's longest words can be read, and are on the map, wherever it stands" {
  set_time_limit(120s)
  place = each(Place.all)
  (game, thing) = game_with_a_pin(place)
  tab = open_on(phone, game)
  ask_after(tab, thing)
  expect tab.texts(css("#pin-{place.name}")) == ["yesterday evening"]
  words = tab.bounding_box(css(".pin text"))
  expect encloses(tab.bounding_box(css(".map")), words)

  // A line of 11 pixel type is a little over 12 pixels high.
  expect words.height >= 12.5
}
