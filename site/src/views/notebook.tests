import test_tabs { css, open_tab }
import ./playing { swap_for, walk_to }

with test_tabs

test "the notebook has what you saw, and not what has happened since" {
  tab = open_tab("/")
  swap_for(tab, :scooter)
  walk_to(tab, :market)
  tab.click("Notebook")

  // In the Orchard, the parson has already given the hoop for an anvil.
  expect tab.texts(css("tbody tr", showing: "Parson Quill")) == [
    "Parson Quill is in the Orchard met this morning has swapped since ladder 4 coins hoop 1 coin",
  ]
  expect tab.texts(css("tbody tr", showing: "Miss Pym"))
    == ["Miss Pym is in the Orchard met this morning long odd sock 1 coin bucket 2 coins"]
  expect tab.texts(css(".strangers")) == ["You have 3 people still to meet."]
  tab.click("Wait here")
  expect tab.count(css(".notebook")) == 0 and tab.is_visible(css("#villager-baker"))
}

test "the map marks who would take your thing, and who has just swapped" {
  tab = open_tab("/")
  expect tab.count(css("#walker-parson .needs-round.met")) == 1
  swap_for(tab, :scooter)
  expect tab.count(css("#walker-parson .bubble")) == 0
  expect tab.count(css("#walker-teacher .needs-long:not(.met)")) == 1
  expect tab.count(css(".bargaining")) == 0

  walk_to(tab, :market)
  expect tab.count(css(".bargaining")) == 4
  for name in ["miller", "rower", "parson", "presser"] {
    expect tab.count(css("#walker-{name} .bargaining")) == 1
  }

  expect tab.attribute(css("#walker-teacher"), "data-tip")
    == "Miss Pym, the schoolmistress. Had the odd sock and the bucket this morning, and needs something long."
  expect tab.attribute(css("#walker-rower"), "data-tip") == "Marl, the ferrywoman. You haven't met."
}

test "people stand on the map where they are" {
  tab = open_tab("/")
  swap_for(tab, :scooter)
  walk_to(tab, :market)

  // Dolly is alone at the Inn, which is at 640, 585. You're the first of five at Market Cross.
  expect tab.attribute(css("#walker-landlady"), "style") == "translate: 640px 632px;"
  expect tab.attribute(css("#walker-you"), "style") == "translate: 644px 362px;"
}
