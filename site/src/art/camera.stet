// Chooses how much of the street the canvas shows. The whole dragon is always in view.

// This much room is kept for the tail, for whatever the dragon faces, and for the tallest building.
const behind = 125.0
const ahead = 430.0
const above = 318.0
const below = 36.0

// `left`, `right` and `top` are the edges of the view, in the street's units. The road is at 0.
pub data Camera { scale: F64, left: F64, right: F64, top: F64 }

pub fn Camera.new(width: F64, height: F64, head_x: F64, length: F64) -> Camera {
  needed = behind + length + ahead
  scale = min(width / needed, height / (above + below))
  left = head_x - length - behind - (width / scale - needed) / 2.0
  Camera { scale, left, right: left + width / scale, top: below - height / scale }
}

pub fn Camera.width(self) -> F64 { @right - @left }

pub fn Camera.sees(self, x: F64) -> Bool { @left - 300.0 < x < @right + 300.0 }

// Numbers the things in view that stand `gap` apart, and says where each is. Distant things are
// given a `drift` that follows the camera, so they seem to pass more slowly.
pub fn Camera.repeats(self, gap: F64, drift: F64 = 0.0) -> List<(Int, F64)> {
  first = ((@left - 300.0 - drift) / gap).floor().to_int_clamped()
  count = ((@width() + 600.0) / gap).to_int_clamped(0, 500) + 1
  List.filled_by(count, i => (first + i, F64(first + i) * gap + drift))
}
