// The two ends of the journey. Each house stands on the origin.
import ../rules/outcome { Lantern }
import ./brush { Brush, dark_red, gold, ink, jade, paper, red, wood }
import ./street

pub fn draw_doorstep(brush: Brush) {
  brush.box(-95, -150, 190, 150, "#f3cf6e")
  brush.shape(jade, [(-110, -148), (0, -215), (110, -148)])
  brush.disc(0, -170, 12, paper)
  brush.arch(-45, 0, 46, 84, ink)
  brush.box(-84, -62, 18, 62, dark_red)
  for x in [-45.0, 45.0] { brush.arch(x, -100, 30, 38, paper) }
  brush.arch(45, -36, 30, 38, paper)
}

// Grandmother's window is on the left, where a hoisted head can reach it.
pub fn draw_grandmothers(brush: Brush, lit: [Lantern], seconds: F64) {
  brush.box(-105, -232, 230, 232, "#6f9fa8")
  brush.shape(dark_red, [(-120, -230), (-85, -266), (105, -266), (140, -230)])
  brush.arch(75, 0, 46, 80, wood)
  brush.arch(75, -160, 34, 48, "#4b6f7c")
  brush.arch(-40, -26, 34, 48, "#4b6f7c")
  brush.glow(-40, -180, 110, 0.75)
  brush.arch(-40, -140, 88, 88, paper)
  brush.arch(-40, -144, 76, 78, "#ffd766")
  brush.at(-40, -144, () => draw_grandmother(brush, seconds))
  brush.box(-92, -146, 104, 14, wood, corner: 3)
  for i, lantern in Lantern.all {
    is_lit = lit.has(lantern)
    brush.at(-74.0 + 34.0 * F64(i), -132, angle: 0.1 * (seconds * 1.5 + F64(i)).sin(), () => {
      street.draw_lantern(
        brush,
        if is_lit { gold } else { "#55606e" },
        if is_lit { 1.0 } else { 0.0 },
      )
    })
  }
}

fn draw_grandmother(brush: Brush, seconds: F64) {
  skin = "#e6b184"
  hand = (27.0 + 4.0 * (seconds * 5.0).sin(), -42.0)
  brush.line(red, 8, [(12, -10), (27, -20), hand])
  brush.disc(hand.0, hand.1 - 3.0, 5, skin)
  brush.dome(0, 0, 24, 24, red)
  brush.disc(2, -58, 9, "white")
  brush.disc(0, -40, 17, "white")
  brush.disc(-1, -35, 14, skin)
  for x in [-8.0, 4.0] {
    brush.ring(x, -37, 5, ink, 1.3)
    brush.disc(x - 1.0, -37, 1.6, ink)
  }

  brush.curve(ink, 1.6, (-8, -29), (-2, -22), (4, -29))
}
