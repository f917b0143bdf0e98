// Directions on the map, and how they look to someone who reads a sign.

// The cases go clockwise, an eighth of a turn apart.
pub type Compass = north | northeast | east | southeast | south | southwest | west | northwest

// The cases go clockwise from the direction in which the reader looks.
pub table Arrow | symbol: Str | words: Str {
  ahead         | "↑"         | "straight ahead"
  ahead_right   | "↗"         | "bear right"
  right         | "→"         | "turn right"
  back_right    | "↘"         | "turn sharply right"
  back          | "↩"         | "turn around"
  back_left     | "↙"         | "turn sharply left"
  left          | "←"         | "turn left"
  ahead_left    | "↖"         | "bear left"
}

pub fn Compass.opposite(self) -> Compass { Compass.all[(Int(self) + 4) % 8] }

// Returns the arrow for `direction` on a sign that faces `facing`. Its reader looks the other way,
// so someone who reads a sign that faces south is looking north.
pub fn arrow(facing: Compass, direction: Compass) -> Arrow {
  // Turning to the sign, and then as far as the arrow says, leaves the reader facing `direction`.
  claim (Int(facing) + 4 + Int(result)) % 8 == Int(direction)

  Arrow.all[(Int(direction) - Int(facing.opposite())).floor_mod(8)]
}

// The arithmetic above would also hold in a mirror, so these tie it to a real map.
claim arrow(facing: :south, direction: :east) == :right
claim arrow(facing: :south, direction: :west) == :left

claim every side: Compass {
  arrow(side, side) == :back and arrow(side, side.opposite()) == :ahead
}

test "someone walking north sees the compass as it's drawn on a map" {
  expect Compass.all.map(direction => Text(arrow(:south, direction).symbol)).join("") == "↑↗→↘↩↙←↖"
}

test "north is on a different side for each reader" {
  expect arrow(facing: :west, direction: :north) == :left
  expect arrow(facing: :east, direction: :north) == :right
  expect arrow(facing: :southwest, direction: :north) == :ahead_left
}
