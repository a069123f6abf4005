// What the dragon wears for each standing by-law. None of it may hide a leg, a face or a paddle, so
// it's either behind them all, or flat on the sheet.
import math { tau }
import ../rules/by_laws { ByLaw }
import ../rules/dragon { Dragon }
import ./brush { Brush, gold, ink, jade, paper, red, wood }
import ./costume { spine }
import ./figures { color_of }
import ./stage { Stage, spacing }

pub table name_of(by_law: ByLaw) -> Str {
  :sail            => "a sail"
  :second_helpings => "a steaming pot"
  :no_speeches     => "a pinwheel"
  :in_writing      => "a scroll"
  :show_goes_on    => "a feather boa"
}

// The origin is at the head's feet. This comes before the paddles and the dragon.
pub fn draw_behind(brush: Brush, by_laws: [ByLaw], stage: Stage) {
  rump = -stage.length() - spacing / 2.0
  if by_laws.has(:sail) {
    // The mast stands between the first two guests, since it takes two to keep a by-law.
    brush.at(-102, spine(-102, stage), () => draw_sail(brush, stage.seconds))
  }

  if by_laws.has(:no_speeches) {
    brush.at(
      rump - 16.0,
      spine(rump, stage),
      angle: -0.28,
      () => draw_pinwheel(brush, stage.seconds),
    )
  }

  if by_laws.has(:second_helpings) {
    brush.at(rump - 36.0, spine(rump, stage), () => draw_pot(brush, stage.seconds))
  }
}

// This comes after the sheet, and before the faces and the head.
pub fn draw_on_sheet(brush: Brush, by_laws: [ByLaw], dragon: Dragon, stage: Stage) {
  if by_laws.has(:show_goes_on) { draw_boa(brush, stage) }
  if by_laws.has(:in_writing) {
    lawyer = dragon.guests.last_where(guest => guest.person.folk == :lawyer)
      else panic("it takes lawyers to keep their by-law")
    x = stage.seat(:guest(lawyer.person))
    brush.at(x, spine(x, stage) + 2.0, () => draw_scroll(brush))
  }
}

fn draw_sail(brush: Brush, seconds: F64) {
  belly = 14.0 + 3.0 * (seconds * 2.1).sin()
  edge = List.filled_by(9, i => {
    part = F64(i) / 8.0
    (4.0 * belly * part * (1.0 - part), -208.0 + 84.0 * part)
  })

  brush.line(wood, 5, [(0, 0), (0, -226)])
  brush.shape(red, [(0, -228), (24, -221), (0, -214)])
  for stripe in 0..5 {
    (back, front) = (-60.0 + 24.0 * F64(stripe), -35.5 + 24.0 * F64(stripe))
    outline = edge.map(((x, y)) => (back + x, y)) + edge.reversed().map(((x, y)) => (front + x, y))
    brush.shape(if stripe % 2 == 0 { paper } else { color_of(:sailor) }, outline)
  }

  for y in [-208.0, -124.0] { brush.line(wood, 4, [(-64, y), (64, y)]) }
}

fn draw_pinwheel(brush: Brush, seconds: F64) {
  brush.line(paper, 3.5, [(0, 0), (0, -108)])
  for i, color in [color_of(:child), gold, red, paper] {
    brush.at(0, -108, angle: seconds * 3.0 + tau * F64(i) / 4.0, () => {
      brush.shape(color, [(0, 0), (0, -32), (19, -13)])
    })
  }

  brush.disc(0, -108, 4, ink)
}

// The pot hangs from the origin.
fn draw_pot(brush: Brush, seconds: F64) {
  for puff in 0..6 {
    age = (seconds * 0.45 + F64(puff) / 6.0).floor_mod(1.0)
    x = -12.0 - 22.0 * age + 4.0 * (age * 9.0 + F64(puff)).sin()
    brush.disc(
      x,
      24.0 - 46.0 * age,
      5.0 + 6.0 * age,
      "rgb(255 255 255 / {(0.95 * (1.0 - age * age)).to_fixed(2)})",
    )
  }

  brush.curve(ink, 2.5, (-21, 28), (0, -30), (21, 28))
  brush.box(-23, 26, 46, 28, color_of(:cook), corner: 11)
  brush.box(-26, 24, 52, 7, ink, corner: 3)
  brush.line(gold, 2.5, [(-15, 37), (-13, 45)])
}

fn draw_scroll(brush: Brush) {
  brush.box(-24, -17, 48, 34, paper)
  for y in [-10.0, -3.0, 4.0] { brush.line(ink, 1.6, [(-15, y), (15, y)]) }
  brush.disc(10, 11, 4.5, color_of(:lawyer))
  for x in [-25.0, 25.0] {
    brush.line(color_of(:lawyer), 4, [(x, -21), (x, 21)])
    brush.box(x - 4.5, -18, 9, 36, "#e9d5a8", corner: 3)
  }
}

// The boa rises between the guests, and hangs in a swag under each.
fn draw_boa(brush: Brush, stage: Stage) {
  for i in 4..(stage.length() / 6.0).to_int_clamped(0, 100) + 6 {
    x = -6.0 * F64(i)
    y = spine(x, stage) + 4.0 + 14.0 * (tau * x / spacing).cos()
    brush.disc(x, y, 7.5, "#ff8fd0")
    brush.oval(x, y, 11, 2.5, if i % 2 == 0 { "#ffd3ee" } else { "#ff8fd0" }, tilt: 2.4 * F64(i))
  }
}
