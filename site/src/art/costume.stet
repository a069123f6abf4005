// The dragon: a cardboard head, some bedsheets, and the legs of everyone inside.
import math { pi }
import ../rules/aftermath { patience }
import ../rules/by_laws { ByLaw }
import ../rules/dragon { Dragon, Guest, Leg }
import ./brush { Brush, Point, dark_red, gold, ink, jade, paper, red }
import ./figures
import ./stage { Stage, spacing }
import ./trappings

const cardboard = "#d9a566"
const dark_cardboard = "#b9824a"
const spine_height = -82.0

// Draws the dragon with its head's feet on the origin, and the rest of it off to the left.
pub fn draw(brush: Brush, dragon: Dragon, by_laws: [ByLaw], stage: Stage) {
  // Every one of the dragon's legs is drawn, and drawn once.
  claim every leg in dragon.legs() { draw_leg(leg: leg) called }
  claim figures.leg.calls.size == 2 * dragon.size()

  length = stage.length()
  brush.oval(-length / 2.0, 1, length / 2.0 + 55.0, 6, "rgb(30 15 30 / 0.25)")
  for leg in dragon.legs() { draw_leg(brush, leg, stage) }
  draw_sheet(brush, stage)
  for guest in dragon.guests { draw_patch(brush, guest, stage) }
  trappings.draw_on_sheet(brush, by_laws, dragon, stage)
  for guest in dragon.guests { draw_guest(brush, guest, stage) }
  (x, y) = head_center(stage)
  draw_neck(brush, (x, y), stage)
  brush.at(x, y, angle: 0.05 * (stage.seconds * 2.0).sin(), () => draw_head(brush, stage.seconds))
}

pub fn head_center(stage: Stage) -> Point {
  (26.0 + 30.0 * stage.rise, spine(0, stage) - 20.0 - 130.0 * stage.rise)
}

// Gives the height of the middle of the sheet, along which a wave runs from the head to the tail.
pub fn spine(x: F64, stage: Stage) -> F64 {
  spine_height + (3.0 + 4.0 * stage.pace) * (x / 42.0 + stage.seconds * 3.2).sin()
}

// The stride is short enough that one leg never hides another.
fn draw_leg(brush: Brush, leg: Leg, stage: Stage) {
  is_left = leg.foot == :left
  x = stage.seat(leg.owner) + if is_left { -14.0 } else { 14.0 }
  phase = stage.seconds * 13.0 + F64(leg.position) * 0.9 + if is_left { pi } else { 0.0 }
  sole = (x + 8.0 * stage.pace * phase.sin(), -9.0 * stage.pace * max(phase.cos(), 0.0))
  wearer = if leg.owner is :guest(person) { some(person) } else { none }
  figures.leg(brush, wearer, (x, spine_height + 10.0), sole)
}

// Each guest looks out through a hole in the sheet, and scowls more with each vote that they lose.
fn draw_guest(brush: Brush, guest: Guest, stage: Stage) {
  x = stage.seat(:guest(guest.person))
  cheer = max(1.0 - 2.0 * F64(guest.losses) / F64(patience - 1), -1.0)
  brush.oval(x, spine(x, stage) - 26.0, 17, 5, gold)
  brush.at(x, spine(x, stage) - 41.0, () => figures.face(brush, guest.person, cheer))
}

fn draw_patch(brush: Brush, guest: Guest, stage: Stage) {
  x = stage.seat(:guest(guest.person))
  brush.at(x, spine(x, stage) + 1.0, angle: F64(Int(guest.person) % 5 - 2) * 0.08, () => {
    brush.box(-14, -13, 28, 26, paper, corner: 4)
    brush.box(-12, -11, 24, 22, figures.color_of(guest.person.folk), corner: 3)
    for y in [-6.0, 0.0, 6.0] {
      brush.line(paper, 1.4, [(-16, y), (-9, y)])
      brush.line(paper, 1.4, [(9, y), (16, y)])
    }
  })
}

fn draw_sheet(brush: Brush, stage: Stage) {
  rump = -stage.length() - spacing / 2.0
  count = ((24.0 - rump) / 16.0).to_int_clamped(1, 100)
  xs = List.filled_by(count + 1, i => 24.0 + (rump - 24.0) * F64(i) / F64(count))
  draw_tail(brush, (rump, spine(rump, stage)), stage.seconds)
  for x in xs {
    y = spine(x, stage)
    brush.shape(jade, [(x - 8.0, y - 22.0), (x - 4.0, y - 35.0), (x + 8.0, y - 22.0)])
    brush.disc(x, y + 24.0, 9, gold)
  }

  brush.line(red, 52, xs[1..count].map(x => (x, spine(x, stage))))
  brush.line(red, 48, xs.map(x => (x.clamp(rump + 14.0, 10.0), spine(x, stage))))
  for x in xs[1..] {
    y = spine(x, stage)
    brush.curve(dark_red, 1.8, (x + 7.0, y - 17.0), (x - 4.0, y - 10.0), (x + 7.0, y - 3.0))
    brush.curve(dark_red, 1.8, (x + 14.0, y), (x + 3.0, y + 7.0), (x + 14.0, y + 14.0))
  }
}

fn draw_tail(brush: Brush, root: Point, seconds: F64) {
  brush.at(root.0 + 8.0, root.1, angle: 0.14 * (seconds * 3.0).sin(), () => {
    for angle in [-0.7, 0.0, 0.7] {
      brush.at(-52, -30, angle: angle - 0.7, () => brush.oval(0, -14, 7, 17, gold))
    }

    brush.shape(red, [(0, -24), (-28, -20), (-54, -34), (-40, 2), (-20, 18), (0, 24)])
  })
}

// The neck only shows when the head is hoisted up to the window.
fn draw_neck(brush: Brush, head: Point, stage: Stage) {
  root = (0.0, spine(0, stage))
  bend = (-14.0 * stage.rise, (root.1 + head.1) / 2.0)
  brush.curve(gold, 46, (root.0 + 7.0, root.1), (bend.0 + 7.0, bend.1), (head.0 - 7.0, head.1))
  brush.curve(red, 44, root, bend, (head.0 - 14.0, head.1))
}

fn draw_head(brush: Brush, seconds: F64) {
  for i in 0..6 {
    color = if i % 2 == 0 { gold } else { jade }
    brush.at(-14, 0, angle: -0.55 - 0.38 * F64(i), () => brush.oval(0, -30, 9, 20, color))
  }

  for x in [-14.0, 8.0] {
    brush.line(paper, 6, [(x, -30), (x - 6.0, -50), (x - 18.0, -62)])
    brush.line(paper, 5, [(x - 6.0, -50), (x + 3.0, -62)])
  }

  brush.at(0, 16, angle: 0.2 + 0.1 * (seconds * 2.6).sin(), () => draw_jaw(brush))
  for x in [28.0, 41.0, 54.0] { brush.shape(paper, [(x, 12), (x + 5.0, 23), (x + 10.0, 12)]) }
  brush.box(-28, -34, 58, 56, cardboard, corner: 6)
  brush.box(20, -14, 48, 28, red, corner: 8)
  brush.disc(59, -14, 9, red)
  brush.disc(61, -12, 3.5, dark_red)
  brush.box(-28, 8, 26, 7, "rgb(255 246 227 / 0.55)")
  brush.write("↑↑", -16, -3, 11, dark_cardboard)
  sway = 5.0 * (seconds * 2.2).sin()
  brush.curve(gold, 2.5, (54, -2), (92, -6.0 + sway), (84, 30.0 + sway))
  brush.curve(gold, 2.5, (44, 0), (20, 6), (16.0 + sway, 44))
  draw_eye(brush, is_blinking: seconds.floor_mod(4.3) > 4.16)
}

fn draw_jaw(brush: Brush) {
  brush.shape(paper, [(14, 12), (20, 34), (28, 22), (34, 32), (42, 12)])
  brush.oval(36, -1, 22, 5, "#f07f8f")
  brush.box(-10, 2, 72, 13, dark_cardboard, corner: 5)
}

fn draw_eye(brush: Brush, is_blinking: Bool = false) {
  brush.disc(10, -20, 16, jade)
  if not is_blinking {
    brush.disc(10, -20, 12.5, paper)
    brush.disc(14, -19, 6.5, ink)
    brush.disc(16, -22, 2, paper)
  }

  brush.curve(ink, 4, (-6, -36), (10, -47), (26, -36))
}
