// Chooses how much of the street the canvas shows. The whole dragon is always in view.

// This much room is kept for the tail, for whatever the dragon faces, and for the tallest building.
const behind = 125.0
const ahead = 400.0
const above = 350.0
const below = 42.0

// `left`, `right` and `top` are the edges of the view, in the street's units. The road is at 0.
pub data Camera { scale: F64, left: F64, right: F64, top: F64 }

pub fn Camera.new(width: F64, height: F64, head_x: F64, length: F64) -> Camera {
  needed = behind + length + ahead
  scale = min(width / needed, height / (above + below))
  left = head_x - length - behind - (width / scale - needed) / 2.0
  Camera { scale, left, right: left + width / scale, top: below - height / scale }
}

pub fn Camera.width(self) -> F64 { @right - @left }

pub fn Camera.sees(self, x: F64) -> Bool { @left - 300.0 < x < @right + 300.0 }
