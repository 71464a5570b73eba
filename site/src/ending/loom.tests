import ../testing/staging { Part, stage }

test "two threads cross where their things are swapped, and the others run straight" {
  start = stage(:orchard, [Part { person: :miller, owns: [:goose, :anvil], trouble: :lost_cog }])
  var scenes = List.filled(3, start)
  for edit scene in scenes[1..] { scene.walk(:mill) }
  expect scenes[2].swap(0, 1)

  // A walk, a swap and the last step share 1,050 units, as 1 to 3 to 1.
  xs = columns(scenes)
  expect xs == [190, 400, 1030]
  expect weave(scenes, xs, :hoop) == "M190 44H400C715 44 715 72 1030 72H1240"
  expect weave(scenes, xs, :goose) == "M190 72H400C715 72 715 44 1030 44H1240"
  expect weave(scenes, xs, :anvil) == "M190 94H1240"
}
