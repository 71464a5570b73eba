import ./deal { deal }
import ./route { find_route, leads_to_house }
import ./things { Thing }

test "each named tale has a swap up to make on its first morning" {
  scene = deal(each(named_volumes)).now()
  expect scene.your_thing() == :hoop
  expect Thing.all.any(thing => thing.price > 1 and scene.can_swap(0, scene.hands.holding(thing)))
}

test "each named tale can be won, and the hoop travels on the way" {
  var tale = deal(each(named_volumes))
  route = find_route(tale.now()) else panic("there's no route")
  for move in route { expect tale.play(move) }
  expect tale.ending() == :housed
  expect tale.now().owner_of(:hoop) == :widow
  expect Set.of(tale.scenes.map(scene => scene.owner_of(:hoop))).size >= 5
}

// The page keeps a route for as long as you follow it.
test "each of the 999 numbered tales can be won by following the hints" {
  set_time_limit(120s)
  first = 37 * each(0..27) + 1
  for number in first..first + 37 {
    tale = deal(:numbered(number))
    expect find_route(tale.now()) is some(route) and leads_to_house(tale, route)
  }
}

test "the next tale leads through the eight, and then on by number, and back to the first" {
  var volume = Volume.coast_road, titles = List<Text>()
  for _ in 0..1007 {
    titles.push(volume.title())
    volume = volume.next()
  }

  expect titles[..8] == named_volumes.map(it => it.title()) and titles[7] == "First Frost"
  expect titles[8..] == List.filled_by(999, i => "Tale {i + 1}")
  expect volume == :coast_road
}

test "each number reads as its tale, whatever spaces and zeros come with it" {
  (before, after) = each(("", ""), ("  00", " "), ("\u{a0}000000000000000000000000", "\t"))
  for number in 1..=999 {
    expect read_numbered("{before}{number}{after}") == :numbered(number)
  }
}

test "only plain digits from 1 to 999 read as a tale" {
  text = each(
    "",
    " ",
    "0",
    "000",
    "1000",
    "-3",
    "+3",
    "1.5",
    "1.0",
    "1e2",
    "1 7",
    "17x",
    "abc",
    "0x11",
    "18446744073709551633",
  )
  expect read_numbered(text) is none
}
