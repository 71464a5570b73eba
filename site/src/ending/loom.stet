// Lays out the tapestry, which has a lane for each hand, and time running from left to right.
import ../rules/hands { Hand, hand_count, holder }
import ../rules/scene { Scene }
import ../rules/things { Thing }

pub const left_edge = 190
pub const right_edge = 1240
pub const lane_height = 22
pub const tapestry_width = right_edge + 40
pub const tapestry_height = lane_y(hand_count - 1) + room_for_zoom_buttons

const heading_height = 44
const room_for_zoom_buttons = 64
const gap_between_people = 6

// A swap gets more room than a walk, so that its two threads can cross.
const swap_width = 3

pub fn lane_y(hand: Hand) -> Int {
  heading_height + hand * lane_height + Int(holder(hand)) * gap_between_people
}

// The x of each scene. The first is at the left edge, and the last is a step short of the right.
pub fn columns(scenes: [Scene]) -> List<Int> {
  var steps = List<Int>(), total = 0
  for i, scene in scenes {
    if i > 0 {
      total += if scene.hands == scenes[i - 1].hands { 1 } else { swap_width }
    }

    steps.push(total)
  }

  steps.map(step => left_edge + (right_edge - left_edge) * step / (total + 1))
}

// An SVG path that runs along the lane of whichever hand has the thing.
pub fn weave(scenes: [Scene], xs: [Int], thing: Thing) -> Text {
  ys = scenes.map(scene => lane_y(scene.hands.holding(thing)))
  var path = "M{left_edge} {ys[0]}"
  for i in 1..ys.size {
    if ys[i] == ys[i - 1] { continue }
    middle = (xs[i - 1] + xs[i]) / 2
    path.add("H{xs[i - 1]}C{middle} {ys[i - 1]} {middle} {ys[i]} {xs[i]} {ys[i]}")
  }

  "{path}H{right_edge}"
}
