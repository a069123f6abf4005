// The places with adventures. Each stands on the origin, and is about 250 wide and 250 high.
import math { tau }
import ../rules/places { Place }
import ./brush { Brush, dark_red, gold, ink, jade, paper, red, wood }

const stone = "#e9dcc5"
const water = "#4f9fc7"
const steam = "rgb(255 255 255 / 0.6)"

pub fn draw(brush: Brush, place: Place, seconds: F64) {
  match place {
    :market => market(brush, seconds)
    :bandstand => bandstand(brush, seconds)
    :fireworks => firework_shop(brush, seconds)
    :tea_garden => tea_garden(brush, seconds)
    :bell_tower => bell_tower(brush, seconds)
    :library => library(brush)
    :harbor => harbor(brush, seconds)
    :bakery => bakery(brush, seconds)
    :opera => opera_house(brush)
    :studio => studio(brush, seconds)
    :funfair => funfair(brush, seconds)
    :baths => bathhouse(brush, seconds)
  }

  brush.sign(place.title, 0, -128, 15)
}

fn awning(brush: Brush, y: F64, color: Str) {
  for i in 0..10 {
    stripe = if i % 2 == 0 { color } else { paper }
    brush.box(-120.0 + 24.0 * F64(i), y, 24, 22, stripe)
    brush.disc(-108.0 + 24.0 * F64(i), y + 22.0, 12, stripe)
  }
}

fn shop(brush: Brush, wall: Str, trim: Str) {
  brush.box(-110, -165, 220, 165, wall)
  brush.box(-118, -172, 236, 12, trim, corner: 4)
  brush.box(-92, -74, 116, 52, "#ffe9a8", corner: 4)
  brush.arch(66, 0, 44, 74, trim)
  awning(brush, -110, trim)
}

fn puffs(brush: Brush, x: F64, y: F64, seconds: F64) {
  for i in 0..4 {
    age = (seconds * 0.3 + F64(i) / 4.0).floor_mod(1.0)
    brush.disc(x + 10.0 * (age * 6.0).sin(), y - 70.0 * age, 44.0 * age * (1.0 - age), steam)
  }
}

fn notes(brush: Brush, y: F64, seconds: F64) {
  for i in 0..4 {
    x = -105.0 + 70.0 * F64(i)
    brush.at(x, y + (x.abs() / 3.0) + 7.0 * (seconds * 3.0 + x).sin(), () => {
      brush.oval(0, 0, 6, 4.5, ink, tilt: -0.4)
      brush.line(ink, 2, [(5, -1), (5, -20), (12, -14)])
    })
  }
}

fn market(brush: Brush, seconds: F64) {
  for x in [-112.0, 106.0] { brush.box(x, -150, 6, 150, wood) }
  brush.box(-116, -40, 232, 40, wood)
  for i in 0..9 {
    brush.box(-90.0 + 66.0 * F64(i % 3), -54.0 - 14.0 * F64(i / 3), 48, 13, "#e2b96f", corner: 3)
  }

  brush.box(-120, -158, 240, 48, red)
  awning(brush, -114, red)
  brush.dome(0, -158, 62, 56, paper)
  for x in [-30.0, 0.0, 30.0] {
    brush.curve("#dcc9a4", 3, (0, -210), (x, -204), (x * 1.2, -182))
  }

  puffs(brush, 0, -215, seconds)
}

fn bandstand(brush: Brush, seconds: F64) {
  for x in [-100.0, -36.0, 28.0, 92.0] { brush.box(x, -140, 8, 140, paper) }
  brush.box(-115, -26, 230, 26, jade)
  brush.shape(jade, [(-128, -112), (-105, -152), (0, -205), (105, -152), (128, -112)])
  brush.disc(0, -208, 7, gold)
  brush.disc(-62, -50, 24, red)
  brush.disc(-62, -50, 18, paper)
  brush.ring(62, -46, 15, gold, 8)
  brush.shape(gold, [(72, -46), (82, -46), (92, -96), (48, -90), (68, -72)])
  notes(brush, -245, seconds)
}

fn firework_shop(brush: Brush, seconds: F64) {
  shop(brush, "#4a3a7a", red)
  for i in 0..3 {
    brush.at(-60.0 + 60.0 * F64(i), -170, angle: 0.3 * F64(i - 1), () => {
      brush.box(-8, -46, 16, 46, [red, gold, jade][i])
      brush.shape(paper, [(-13, -46), (0, -66), (13, -46)])
    })

    age = (seconds * 0.5 + F64(i) / 3.0).floor_mod(1.0)
    burst(brush, -90.0 + 90.0 * F64(i), -255, age, [gold, red, paper][i])
  }
}

// Draws a firework whose `age` runs from 0 to 1.
pub fn burst(brush: Brush, x: F64, y: F64, age: F64, color: Str) {
  for spark in 0..14 {
    (angle, reach) = (tau * F64(spark) / 14.0, 46.0 * age.sqrt())
    brush.disc(x + reach * angle.cos(), y + reach * angle.sin(), 4.5 * (1.0 - age), color)
  }
}

fn tea_garden(brush: Brush, seconds: F64) {
  brush.oval(-60, -205, 66, 42, "#79b36a")
  brush.box(-125, -145, 250, 145, paper)
  brush.box(-133, -154, 266, 12, "#4d5a66", corner: 6)
  brush.arch(0, 0, 104, 108, "#9ccf8a")
  brush.oval(0, -10, 48, 9, water)
  brush.oval(20.0 * seconds.sin(), -10, 9, 3.5, "#f58232")
  for i in 0..8 {
    x = -120.0 + 17.0 * F64(i)
    brush.curve("#5d9b55", 4, (x, -205), (x - 6.0, -180), (x + 4.0 * (seconds + x).sin(), -152))
  }

  brush.ring(96, -180, 13, jade, 5)
  brush.line(jade, 8, [(50, -172), (32, -192)])
  brush.oval(70, -176, 27, 22, jade)
  brush.disc(70, -200, 5, gold)
  puffs(brush, 30, -196, seconds)
}

fn bell_tower(brush: Brush, seconds: F64) {
  brush.box(-115, -95, 230, 95, "#c9a283")
  brush.box(-48, -240, 96, 240, "#d8b697")
  brush.shape(dark_red, [(-62, -238), (0, -284), (62, -238)])
  brush.arch(0, -152, 62, 78, ink)
  brush.arch(0, 0, 48, 78, wood)
  brush.at(0, -216, angle: 0.35 * (seconds * 2.5).sin(), () => {
    brush.disc(0, 44, 5, paper)
    brush.arch(0, 38, 30, 36, gold)
    brush.box(-21, 34, 42, 7, gold, corner: 3)
  })
}

fn portico(brush: Brush, wall: Str) {
  brush.box(-115, -145, 230, 145, wall)
  for i in 0..6 { brush.box(-113.0 + 42.0 * F64(i), -116, 16, 104, paper) }
  brush.box(-125, -148, 250, 38, stone)
  brush.box(-128, -13, 256, 13, stone)
}

fn library(brush: Brush) {
  portico(brush, "#6f7f96")
  brush.shape(stone, [(-132, -146), (0, -222), (132, -146)])
  brush.box(-34, -186, 68, 33, dark_red, corner: 3)
  for side in [-1.0, 1.0] {
    brush.shape("white", [(side, -184), (side * 30.0, -191), (side * 30.0, -161), (side, -156)])
  }
}

fn opera_house(brush: Brush) {
  brush.dome(0, -160, 88, 76, gold)
  brush.line(gold, 4, [(0, -230), (0, -262)])
  brush.shape(red, [(0, -262), (28, -254), (0, -246)])
  brush.box(-102, -170, 204, 26, dark_red)
  portico(brush, dark_red)
  for x in [-48.0, 0.0, 48.0] { brush.arch(x, -176, 16, 28, dark_red) }
}

fn harbor(brush: Brush, seconds: F64) {
  brush.box(-180, -96, 360, 96, water)
  brush.at(0, -72.0 + 3.0 * (seconds * 1.6).sin(), angle: 0.04 * seconds.sin(), () => {
    brush.line(wood, 5, [(0, 0), (0, -185)])
    brush.shape(red, [(5, -180), (58, -160), (86, -78), (5, -74)])
    brush.shape(paper, [(-5, -165), (-76, -76), (-5, -74)])
    brush.shape(wood, [(-112, -28), (-70, -14), (70, -14), (116, -32), (80, 18), (-80, 18)])
  })

  for i in 0..12 {
    brush.dome(
      -165.0 + 30.0 * F64(i),
      -44,
      16,
      14.0 + 3.0 * (seconds * 2.0 + F64(i)).sin(),
      "#6fb7d9",
    )
  }

  brush.box(-180, -45, 360, 33, "#6fb7d9")
  brush.box(-184, -14, 368, 14, wood)
}

fn bakery(brush: Brush, seconds: F64) {
  brush.box(68, -205, 24, 40, wood)
  puffs(brush, 80, -205, seconds)
  brush.disc(-15, -200, 42, "#c9853a")
  for i in 0..12 {
    angle = tau * F64(i) / 12.0
    brush.disc(-15.0 + 40.0 * angle.cos(), -200.0 + 40.0 * angle.sin(), 11, "#c9853a")
  }

  brush.ring(-15, -200, 27, "#f0c070", 4)
  brush.disc(-15, -200, 12, "#f0c070")
  shop(brush, "#f4c6c0", wood)
  for x in [-70.0, -34.0, 2.0] { brush.dome(x, -26, 15, 17, "#c9853a") }
}

fn studio(brush: Brush, seconds: F64) {
  shop(brush, "#86b8b0", ink)
  brush.box(-50, -232, 100, 60, ink, corner: 8)
  brush.box(20, -244, 22, 14, paper, corner: 3)
  brush.disc(0, -202, 23, paper)
  brush.disc(0, -202, 15, water)
  brush.glow(31, -244, 60, max(1.0 - seconds.floor_mod(3.0) * 2.0, 0.0))
  for x in [-68.0, -34.0, 0.0] { brush.oval(x, -46, 12, 16, wood) }
}

fn funfair(brush: Brush, seconds: F64) {
  brush.line(ink, 6, [(-60, 0), (0, -160), (60, 0)])
  brush.ring(0, -160, 104, red, 5)
  for i in 0..10 {
    angle = tau * F64(i) / 10.0 + seconds * 0.2
    (x, y) = (104.0 * angle.cos(), -160.0 + 104.0 * angle.sin())
    brush.line(paper, 2.5, [(0, -160), (x, y)])
    brush.box(x - 13.0, y, 26, 20, if i % 2 == 0 { gold } else { jade }, corner: 7)
  }

  brush.disc(0, -160, 10, gold)
}

fn bathhouse(brush: Brush, seconds: F64) {
  for x in [-78.0, 78.0] {
    brush.dome(x, -145, 36, 34, water)
    puffs(brush, x, -178, seconds + x)
  }

  brush.dome(0, -145, 60, 66, water)
  brush.box(-120, -148, 240, 148, "#d5e8e6")
  for x in [-76.0, 0.0, 76.0] { brush.arch(x, 0, 50, 96, "#3c7f96") }
  brush.oval(0, -220, 17, 11, gold)
  brush.disc(10, -235, 9, gold)
  brush.oval(21, -234, 6, 2.5, red)
}
