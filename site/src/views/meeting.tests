import test_tabs { css, open_tab }
import ./playing { please_the_widow, walk_to }

with test_tabs

test "the people here say what they need, and what they'd give" {
  tab = open_tab("/")
  expect tab.texts(css(".villager h3")) == ["Parson Quill preacher", "Miss Pym schoolmistress"]

  // The hoop costs one coin. It's best as something round, and only a makeshift as something long.
  expect tab.texts(css(".appraisal"))
    == ["Needs round Values your hoop at 3 coins", "Needs long Values your hoop at 2 coins"]
  expect tab.texts(css(".within-reach .ware-name")) == [
    "Swap for the scooter 3 coins",
    "Swap for the odd sock 1 coin",
    "Swap for the bucket 2 coins",
  ]
}

test "an offer that's too low is refused, and costs nothing" {
  tab = open_tab("/")
  tab.click(css("#ware-ladder"))
  expect tab.texts(css("#villager-parson .refusal"))
    == ["“It would help, but my ladder is worth more than that.”"]
  expect tab.texts(css(".satchel h2")) == ["You have the hoop 1 coin"]
  expect tab.is_visible("Day 1, morning")
  tab.click(css("#ware-scooter"))
  expect tab.count(css(".refusal")) == 0
}

test "a swap solves a trouble, and a second click doesn't swap back" {
  tab = open_tab("/")
  tab.click(css("#ware-scooter"))
  expect tab.texts(css(".satchel h2")) == ["You have the scooter 3 coins"]
  expect tab.texts(css(".outcome")) == ["Parson Quill balanced the hoop over the archangel's head."]
  tab.click(css("#ware-hoop"))
  expect tab.texts(css(".refusal")) == ["“I want for nothing just now, thank you.”"]
  tab.click(css("#ware-sock"))
  expect tab.texts(css(".refusal")) == ["“And what good would the scooter do me?”"]
  expect tab.texts(css(".satchel h2")) == ["You have the scooter 3 coins"]
}

test "people tell of their last swap, and of the trouble that came of it" {
  tab = open_tab("/")
  please_the_widow(tab)
  walk_to(tab, :market)
  expect tab.texts(css("#villager-landlady :is(.gossip, .plea, .appraisal)")) == [
    "Gave Tibbs the tall clock for the cheese this morning.",
    "“Word of the cheese has reached the mice. They need scaring off.”",
    "Needs loud Your gold watch is no help.",
  ]
}

test "somebody who's making do won't take another makeshift" {
  tab = open_tab("/")
  for _ in 0..4 { tab.click("Wait here") }

  // The kite and the hoop would each do as something long, but only at a pinch.
  expect tab.texts(css("#villager-miller .appraisal")) == ["Needs long Is making do with the kite."]
  tab.click(css("#ware-turnip"))
  expect tab.texts(css(".refusal")) == ["“I'm making do with my kite, and the hoop is no better.”"]
}
