// The ordinary houses, the lanterns between them, and the road.
import ./brush { Brush, ink }
import ./camera { Camera }
import ./sky { scatter }

// Everything but the dragon stands on the sidewalk, so nothing ever hides its legs.
pub const sidewalk = -40.0

const road_color = "#c9b79c"
const house_width = 118.0
const walls: List<Text> = ["#ecd3ae", "#e3b9a2", "#c7d2bc", "#dcc6cf", "#bccdd6", "#efdfc0"]
const roofs: List<Text> = ["#a9705f", "#77808f", "#93707a"]

// No house is built near any of `gaps`, which is where the landmarks go.
pub fn draw_houses(brush: Brush, camera: Camera, gaps: [F64], darkness: F64) {
  for (i, x) in camera.repeats(house_width) {
    if gaps.any(gap => (gap - x).abs() < 175.0) { continue }
    brush.at(x, sidewalk - 8.0, () => {
      if scatter(i + 900) < 0.17 { draw_tree(brush) } else { draw_house(brush, i, darkness) }
    })
  }
}

fn draw_house(brush: Brush, number: Int, darkness: F64) {
  floors = if scatter(number) < 0.72 { 2 } else { 3 }
  top = -44.0 * F64(floors) - 8.0
  roof = roofs[number.floor_mod(roofs.size)]
  brush.box(24, top - 34.0, 13, 30, roof)
  brush.box(-57, top, 114, -top, walls[(number * 5).floor_mod(walls.size)])
  ridge = if scatter(number + 50) < 0.5 { 0.0 } else { 40.0 }
  brush.shape(roof, [(-63, top + 2.0), (-ridge, top - 28.0), (ridge, top - 28.0), (63, top + 2.0)])
  for floor in 0..floors {
    for column in 0..3 {
      x = 34.0 * F64(column - 1)
      if floor == 0 and column == number.floor_mod(3) {
        brush.arch(x, 0, 24, 40, roof)
      } else {
        is_lit = scatter(number * 9 + floor * 3 + column) < darkness
        brush.arch(
          x,
          -14.0 - 44.0 * F64(floor),
          16,
          25,
          if is_lit { "#ffe27a" } else { "rgb(70 70 100 / 0.22)" },
        )
      }
    }
  }
}

fn draw_tree(brush: Brush) {
  brush.box(-5, -70, 10, 70, "#93705a")
  brush.disc(-24, -80, 29, "#86ab7c")
  brush.disc(24, -84, 31, "#86ab7c")
  brush.disc(0, -110, 35, "#98bb88")
}

pub fn draw_ground(brush: Brush, camera: Camera) {
  (left, width) = (camera.left - 2.0, camera.width() + 4.0)
  brush.box(left, sidewalk - 9.0, width, 20, "#e6d8bd")
  brush.box(left, sidewalk + 10.0, width, 80, road_color)
  brush.box(left, sidewalk + 9.0, width, 4, "#a8957a")
  for (i, x) in camera.repeats(46.0) {
    brush.box(x, 24.0 + 7.0 * scatter(i), 16.0 + 14.0 * scatter(i + 5), 4, "#b6a285", corner: 2)
  }
}

// Strings of lanterns hang along the street, and light up as it gets dark.
pub fn draw_lanterns(brush: Brush, camera: Camera, gaps: [F64], darkness: F64, seconds: F64) {
  span = 2.0 * house_width
  for (i, x) in camera.repeats(span) {
    if gaps.any(gap => (gap - x - house_width).abs() < 270.0) { continue }
    brush.curve("#6d5a5c", 1.2, (x, -168), (x + house_width, -128), (x + span, -168))
    brush.line("#6d5a5c", 2.5, [(x, -170), (x, sidewalk - 6.0)])
    brush.line("#6d5a5c", 2.5, [(x + span, -170), (x + span, sidewalk - 6.0)])
    for step in 1..5 {
      part = F64(step) / 5.0
      sway = 0.15 * (seconds * 1.7 + F64(i + step)).sin()
      brush.at(
        x + span * part,
        -168.0 + 80.0 * part * (1.0 - part),
        angle: sway,
        scale: 0.7,
        () => {
          draw_lantern(brush, if step % 2 == 0 { "#f2a07b" } else { "#e8796a" }, darkness)
        },
      )
    }
  }
}

// Draws a lantern that hangs from the origin.
pub fn draw_lantern(brush: Brush, color: Str, brightness: F64) {
  if brightness > 0.0 { brush.glow(0, 13, 38, 0.7 * brightness) }
  brush.box(-4, 1, 8, 24, ink)
  brush.oval(0, 13, 12, 10, color)
  brush.oval(0, 13, 4, 10, "rgb(255 246 227 / 0.35)")
}
