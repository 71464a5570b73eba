import test_tabs { css, open_tab }
import ./playing { please_the_widow, swap_for, trade_up_to_the_boat, walk_to }

with test_tabs

test "each person says where they themselves last saw a thing" {
  tab = open_tab("/")
  please_the_widow(tab)
  walk_to(tab, :market)

  // By now Zuzu has the hoop at the Inn, but none of these four has seen that.
  expect tab.texts(css(".villager h3 small")) == ["innkeeper", "baker", "pedlar", "doctor"]
  expect tab.texts(css(".directions")) == [
    "“You had the hoop on the Green 2 days ago.”",
    "“The hoop? I've not seen it about.”",
    "“The hoop? I've not seen it about.”",
    "“Hetty had the hoop on the Green yesterday evening.”",
  ]
  expect tab.texts(css(".hearsay"))
    == ["Hetty had the hoop on the Green yesterday evening, says Dr Finch."]
  expect tab.texts(css("#pin-green")) == ["yesterday evening"]

  // The Green is at 490, 355, and a pin stands to the left of a place's name.
  expect tab.attribute(css(".pin"), "transform") == "translate(414 345)"
}

test "a thing that's here is pointed out" {
  tab = open_tab("/")
  tab.type(css(".enquiry select"), "the hoop")
  expect tab.texts(css("#villager-parson .directions")) == ["“Why, you have the hoop yourself.”"]
  swap_for(tab, :scooter)
  expect tab.texts(css(".directions"))
    == ["“The hoop? I have it here.”", "“Parson Quill has the hoop, right here.”"]
  tab.type(css(".enquiry select"), "nothing in particular")
  expect tab.count(css(".directions, .hearsay, .pin")) == 0
}

test "there's no pin for a thing that nobody you've met has seen" {
  tab = open_tab("/")
  tab.type(css(".enquiry select"), "the gold watch")
  expect tab.texts(css(".hearsay")) == ["Nobody you've met has seen the gold watch."]
  expect tab.count(css(".pin")) == 0
}

test "the errand lists what would do, and each can be asked after" {
  tab = open_tab("/")
  expect tab.texts(css(".errand .chip")) == ["bicycle", "rowing boat", "pony"]
  tab.click("Ask after the rowing boat")
  expect tab.value(css(".enquiry select")) == "boat"
  expect tab.texts(css(".hearsay"))
    == ["Tibbs had the rowing boat at Market Cross yesterday noon, says Dolly."]
  trade_up_to_the_boat(tab)
  expect tab.texts(css(".wanted")) == ["Take your rowing boat to Larkrise."]
}

test "solving the widow's trouble makes her want the hoop" {
  tab = open_tab("/")
  please_the_widow(tab)
  expect tab.texts(css(".outcome"))
    == ["Widow Thorne tried the rowing boat round the duck pond, and began to pack. But now…"]
  expect tab.texts(css(".errand .chip")) == ["hoop"]
  swap_for(tab, :house)
  expect tab.texts(css(".refusal")) == ["“And what good would the gold watch do me?”"]
}
