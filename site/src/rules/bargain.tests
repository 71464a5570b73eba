test "a thing that's best for a need is worth two coins more than its price, and no more" {
  expect judge(:round, :hoop, :kite, :anvil) == :accepts
  expect judge(:round, :hoop, :lantern, :anvil) == :too_dear
}

test "a makeshift is worth one coin more than its price" {
  expect judge(:amusing, :hoop, :candle, :anvil) == :accepts
  expect judge(:amusing, :hoop, :goose, :anvil) == :too_dear
}

test "neighbours don't count coins, but still go by their needs" {
  expect judge(:round, :hoop, :pony, :anvil, is_neighbour: true) == :accepts
  expect judge(:loud, :pony, :hoop, :sock, is_neighbour: true) == :no_use
}

test "a fortune is refused by somebody who has no use for it" {
  expect judge(:tasty, :watch, :sock, :anvil) == :no_use
  expect judge(none, :watch, :sock, :anvil) == :content
}

test "a makeshift is given up only for something better" {
  expect judge(:round, :watch, :bucket, :anvil) == :no_better(:bucket)
  expect judge(:round, :watch, :anvil, :bucket) == :no_better(:bucket)
  expect judge(:round, :hoop, :bucket, :anvil) == :accepts
}

test "a keepsake buys the house, and nothing else does" {
  expect judge(:keepsake, :hoop, :house, :pony) == :accepts
  expect judge(:keepsake, :hoop, :pony, :house) == :packed
  expect judge(:keepsake, :watch, :house, :pony) == :no_use
  expect judge(:swift, :pony, :house, :watch) == :too_dear
}
