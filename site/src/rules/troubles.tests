test "the next trouble is one that a villager owns nothing for" {
  // The turnip would do for the cog, and the whistle for the rats.
  expect next_trouble(:miller, [:turnip, :whistle], each(0..3)) == :jammed_sluice
  expect next_trouble(:miller, [:sock, :pumpkin], 4) == :rats
}

test "no trouble comes to somebody who owns just the thing for it" (one: Thing, other: Thing) {
  person = each(Person.all[1..])
  trouble = next_trouble(person, [one, other], 0) else panic("every villager has troubles")
  expect trouble.own_help([one, other]) < 2
}

test "some things bring mischief, unless its remedy is at hand" {
  expect sequel(:baker, :cheese, [:cheese, :sock]) == :mice
  expect sequel(:baker, :cheese, [:cheese, :goose]) is none
  expect sequel(:baker, :quilt, [:quilt, :sock]) is none
}

test "once she's ready to leave, the widow wants the hoop" {
  expect sequel(:widow, :pony, [:pony, :house]) == :homesick
  expect sequel(:widow, :hoop, [:pony, :hoop]) is none
}

test "a trouble that's been solved waits until the others have had their turn" {
  solved: List<Trouble> = [:rats, :jammed_sluice]
  expect next_trouble(:miller, [:turnip, :sock], each(0..3), had: solved) == :lost_cog
}

test "a trouble that has just passed gives way, even to one that's been had more often" {
  had: List<Trouble> = [:rats, :rats, :jammed_sluice, :jammed_sluice, :jammed_sluice, :lost_cog]
  expect next_trouble(:miller, [:turnip, :sock], each(0..3), had: had, passed: :lost_cog) == :rats
}

test "a trouble that has just passed returns if no other can come" {
  expect next_trouble(:miller, [:hoop, :rope], each(0..3), had: [:rats], passed: :rats) == :rats
}
