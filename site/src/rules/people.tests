test "every round follows the roads" {
  person = each(Person.all)
  for stops in 0..round_of(person).size {
    expect person.place_at(stops).can_reach(person.place_at(stops + 1))
  }
}

test "no villager calls on the widow, so none can win the house before you" {
  expect villagers.filter(person => round_of(person).has(:larkrise)) == [:widow]
}
