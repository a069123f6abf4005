// The obstacles. Each stands on the origin, and gives way as `aside` goes from 0 to 1.
import ../rules/obstacles { Obstacle }
import ./brush { Brush, gold, ink, paper, red, wood }

pub fn draw(brush: Brush, obstacle: Obstacle, aside: F64, seconds: F64) {
  match obstacle {
    :cart => pushed_back(brush, aside, () => cart(brush))
    :flood => flood(brush, seconds)
    :geese => geese(brush, aside, seconds)
    :piano => pushed_back(brush, aside, () => piano(brush))
    :inspector => inspector(brush, aside)
    :gate => gate(brush, aside)
    :ox => pushed_back(brush, aside, () => ox(brush, seconds))
  }
}

fn pushed_back(brush: Brush, aside: F64, draw_it: fn()) {
  brush.at(70.0 * aside, -10.0 * aside, scale: 1.0 - 0.2 * aside, draw_it)
}

fn cart(brush: Brush) {
  for row in 0..3 {
    for i in 0..5 - row {
      (x, y) = (-46.0 + 23.0 * F64(i) + 11.5 * F64(row), -68.0 - 18.0 * F64(row))
      brush.disc(x, y, 13, "#4f9a45")
      brush.disc(x - 2.0, y - 2.0, 8, "#a5d77f")
    }
  }

  brush.line(wood, 6, [(50, -36), (88, -3)])
  brush.box(-62, -64, 124, 36, wood, corner: 3)
  brush.line("#6b4229", 2, [(-60, -46), (60, -46)])
  brush.ring(-8, -24, 22, ink, 5)
  brush.line(ink, 3, [(-30, -24), (14, -24)])
  brush.line(ink, 3, [(-8, -46), (-8, -2)])
}

fn flood(brush: Brush, seconds: F64) {
  brush.oval(0, 24, 92, 30, "#5aaad4")
  brush.oval(0, 20, 30.0 + 40.0 * (seconds * 0.6).floor_mod(1.0), 11, "#8ccbe8")
  brush.box(-9, -34, 18, 40, red, corner: 7)
  brush.box(-15, -22, 30, 7, red, corner: 3)
  for i in 0..22 {
    age = (seconds * 0.7 + F64(i) / 22.0).floor_mod(1.0)
    spread = 26.0 * (F64(i % 6) - 2.5)
    brush.disc(spread * age, -34.0 - 340.0 * age + 390.0 * age * age, 5, "#3d96c9")
  }
}

fn geese(brush: Brush, aside: F64, seconds: F64) {
  for i in 0..4 {
    jab = 4.0 * (seconds * 5.0 + 2.0 * F64(i)).sin()
    flight = aside * aside * (500.0 + 60.0 * F64(i))
    brush.at(-44.0 + 36.0 * F64(i) + flight, 8.0 * F64(i % 2) - flight, () => {
      for x in [-4.0, 5.0] { brush.line("#f58232", 3, [(x, -16), (x, 0), (x - 6.0, 0)]) }
      brush.oval(0, -26, 21, 14, "#b9b4b8", tilt: -0.2)
      brush.oval(0, -28, 20, 13, "white", tilt: -0.2)
      brush.curve("white", 8, (-12, -30), (-8, -50), (-16.0 + jab, -66))
      brush.shape("#f58232", [(-20.0 + jab, -72), (-35.0 + jab, -65), (-20.0 + jab, -62)])
      brush.disc(-16.0 + jab, -68, 7, "white")
      brush.box(-23.0 + jab, -72, 13, 5, ink, corner: 2)
    })
  }
}

fn piano(brush: Brush) {
  for x in [-48.0, 48.0] { brush.disc(x, -5, 6, gold) }
  brush.box(-56, -104, 112, 96, "#4a2a22", corner: 4)
  brush.box(-61, -110, 122, 9, ink, corner: 3)
  brush.box(-18, -94, 36, 26, paper)
  brush.box(-60, -60, 120, 18, "white", corner: 2)
  for key in 0..14 {
    if key % 7 != 2 and key % 7 != 6 { brush.box(-54.0 + 8.2 * F64(key), -60, 4.5, 11, ink) }
  }
}

fn inspector(brush: Brush, aside: F64) {
  for x in [52.0, 66.0] { brush.line(ink, 10, [(x, -40), (x, -4)]) }
  brush.box(41, -86, 36, 52, "#31445f", corner: 10)
  brush.disc(59, -98, 14, "#e6b184")
  brush.oval(55, -92, 11, 3.5, ink)
  for x in [52.0, 61.0] { brush.disc(x, -100, 1.8, ink) }
  brush.box(44, -122, 30, 16, "#31445f", corner: 4)
  brush.box(35, -109, 39, 4, ink, corner: 2)
  brush.box(24, -72, 22, 28, paper, corner: 2)
  brush.box(12, -48, 10, 48, ink)
  brush.at(17, -44, angle: 1.45 * aside, () => {
    for i in 0..5 {
      brush.box(-18.0 * F64(i + 1), -5, 18, 10, if i % 2 == 0 { red } else { "white" })
    }
  })
}

fn gate(brush: Brush, aside: F64) {
  rust = "#8f3f1f"
  for side in [-1.0, 1.0] {
    width = 54.0 * (1.0 - 0.8 * aside)
    for bar in 1..=4 {
      x = side * (56.0 - width * F64(bar) / 4.0)
      brush.line(rust, 4, [(x, -2), (x, -104.0 - 7.0 * F64(bar))])
    }

    for y in [-24.0, -90.0] {
      brush.line(rust, 5, [(side * 56.0, y), (side * (56.0 - width), y)])
    }

    brush.box(side * 66.0 - 12.0, -140, 24, 140, "#7d7885")
    brush.disc(side * 66.0, -149, 12, "#7d7885")
  }
}

fn ox(brush: Brush, seconds: F64) {
  hide = "#6e4a35"
  brush.dome(12, 0, 72, 76.0 + 3.0 * (seconds * 1.4).sin(), hide)
  brush.oval(28, -44, 22, 14, paper, tilt: 0.4)
  brush.curve(paper, 6, (-62, -46), (-84, -52), (-78, -72))
  brush.curve(paper, 6, (-36, -46), (-14, -52), (-20, -72))
  brush.oval(-49, -28, 24, 26, "#87604a")
  brush.oval(-52, -11, 22, 12, "#e8b7a4")
  for x in [-59.0, -41.0] {
    brush.curve(ink, 2, (x - 4.0, -32), (x, -27), (x + 4.0, -32))
  }

  snore = (seconds * 0.4).floor_mod(1.0)
  brush.at(-44.0 + 20.0 * snore, -78.0 - 34.0 * snore, scale: 0.8 + snore, () => {
    brush.line(paper, 2, [(-4, -4), (4, -4), (-4, 4), (4, 4)])
  })
}
