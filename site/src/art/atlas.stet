// Where everything is on the map.
import ../rules/places { Place }

pub const map_width = 1000
pub const map_height = 720
const crowd_width = 220

pub data Point { x: Int, y: Int }

// A place's point is where its roads meet. Its building stands above that, and its people below.
pub table point_of(place: Place) -> Point {
  :green    => Point { x: 490, y: 355 }
  :market   => Point { x: 725, y: 315 }
  :chapel   => Point { x: 505, y: 135 }
  :fold     => Point { x: 145, y: 115 }
  :orchard  => Point { x: 185, y: 325 }
  :mill     => Point { x: 130, y: 560 }
  :ferry    => Point { x: 385, y: 585 }
  :inn      => Point { x: 640, y: 585 }
  :forge    => Point { x: 872, y: 505 }
  :larkrise => Point { x: 865, y: 150 }
}

pub fn Point.moved(self, x: Int, y: Int) -> Point { Point { x: @x + x, y: @y + y } }

pub fn Point.as_transform(self) -> Text { "translate({@x} {@y})" }

// Continues an SVG path along the road from one place to the next, which winds a little. It's the
// same curve in either direction.
pub fn road_curve(from: Point, to: Point) -> Text {
  (across, down) = (to.x - from.x, to.y - from.y)
  leaving = from.moved(across / 3 - down / 6, down / 3 + across / 6)
  arriving = to.moved(down / 6 - across / 3, -down / 3 - across / 6)
  "C{leaving.x} {leaving.y} {arriving.x} {arriving.y} {to.x} {to.y}"
}

// Where the nth of a crowd stands, in one or two rows that are centred under the place's name. They
// stand `size` apart if there's room, and closer if there isn't.
pub fn crowd_point(place: Place, nth: Int, count: Int, size: Int) -> Point {
  in_a_row = max(crowd_width / size, count.ceil_div(2))
  spacing = min(size, crowd_width / in_a_row)
  row = nth / in_a_row
  row_size = min(in_a_row, count - row * in_a_row)
  across = (2 * (nth % in_a_row) + 1 - row_size) * spacing / 2
  point_of(place).moved(across, 20 + size / 2 + row * size)
}

expect crowd_point(:green, 0, 1, 50) == Point { x: 490, y: 400 }
expect crowd_point(:green, 0, 5, 50) == Point { x: 415, y: 400 }
expect crowd_point(:green, 4, 5, 50) == Point { x: 490, y: 450 }

test "a crowd stays on the map" {
  (place, count) = (each(Place.all), each(1..=14))
  for nth in 0..count {
    point = crowd_point(place, nth, count, 54)
    expect 24 <= point.x <= map_width - 24 and point.y <= map_height - 24
  }
}
