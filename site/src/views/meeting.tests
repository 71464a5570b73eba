import test_tabs { css, open_tab }

with test_tabs

test "the people here say what they need, and what they'd give" {
  tab = open_tab("/")
  expect tab.texts(css(".villager h3")) == ["Parson Quill parson", "Miss Pym schoolmistress"]

  // The hoop costs one coin. It's best as something round, and only a makeshift as something long.
  expect tab.texts(css(".appraisal")) == [
    "Needs round Would give up to 3 coins for your hoop.",
    "Needs long Would give up to 2 coins for your hoop.",
  ]
  expect tab.texts(css(".within-reach .ware-name")) == [
    "Swap for the scooter 3 coins",
    "Swap for the odd sock 1 coin",
    "Swap for the bucket 2 coins",
  ]
}

test "an offer that's too low is refused, and costs nothing" {
  tab = open_tab("/")
  tab.click(css("#ware-ladder"))
  expect tab.texts(css("#villager-parson .refusal"))
    == ["“It would help, but my ladder is worth more than that.”"]
  expect tab.texts(css(".satchel h2")) == ["You have the hoop 1 coin"]
  expect tab.is_visible("Day 1, morning")
  tab.click(css("#ware-scooter"))
  expect tab.count(css(".refusal")) == 0
}

test "a swap solves a trouble, and a second click doesn't swap back" {
  tab = open_tab("/")
  tab.click(css("#ware-scooter"))
  expect tab.texts(css(".satchel h2")) == ["You have the scooter 3 coins"]
  expect tab.texts(css(".outcome")) == ["Parson Quill balanced the hoop over the archangel's head."]
  tab.click(css("#ware-hoop"))
  expect tab.texts(css(".refusal")) == ["“I want for nothing just now, thank you.”"]
  tab.click(css("#ware-sock"))
  expect tab.texts(css(".refusal")) == ["“And what good would the scooter do me?”"]
  expect tab.texts(css(".satchel h2")) == ["You have the scooter 3 coins"]
}
