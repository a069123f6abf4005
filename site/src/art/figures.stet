// People: their faces, their hats and their legs.
import ../rules/people { Folk, Person }
import ./brush { Brush, gold, ink, paper, red }

pub table color_of(folk: Folk) -> Literal {
  :sailor => "#1f63b8"
  :cook   => "#b8560a"
  :child  => "#237a3c"
  :lawyer => "#5546a8"
  :actor  => "#b82a7c"
}

const skins: List<Text> = ["#f3c9a0", "#c98d5e", "#8a5636", "#e6b184", "#6b4029"]
const hairs: List<Text> = ["#2b1d2e", "#7a3b1d", "#d9d2c8", "#40302a"]

pub fn skin_of(person: Person) -> Str { skins[Int(person) % skins.size] }

// Draws a head around the origin. `cheer` runs from -1 for a scowl to 1 for a smile.
pub fn face(brush: Brush, person: Person, cheer: F64) {
  brush.disc(0, -2, 15.5, hairs[Int(person) % hairs.size])
  brush.disc(0, 1, 14, skin_of(person))
  for x in [-5.0, 5.0] {
    brush.disc(x, 0, 3.2, paper)
    brush.disc(x + 0.6, 0, 1.9, ink)
  }

  brush.curve(ink, 1.6, (-4, 8.0 - cheer), (0, 8.0 + 4.0 * cheer), (4, 8.0 - cheer))
  hat(brush, person.folk)
}

fn hat(brush: Brush, folk: Folk) {
  color = color_of(folk)
  match folk {
    :sailor => {
      brush.oval(0, -17, 18, 7, paper)
      brush.box(-14, -14, 28, 7, color, corner: 2)
      brush.disc(0, -25, 3.5, red)
    }
    :cook => {
      for x in [-10.0, 0.0, 10.0] { brush.disc(x, -28.0 + x.abs() / 3.0, 9, paper) }
      brush.box(-12, -24, 24, 14, paper)
      brush.box(-13, -12, 26, 4, color, corner: 2)
    }
    :child => {
      brush.dome(0, -7, 15, 13, color)
      brush.line(ink, 1.5, [(0, -20), (0, -26)])
      brush.oval(-6, -26, 6, 2.2, gold)
      brush.oval(6, -26, 6, 2.2, red)
    }
    :lawyer => {
      brush.dome(0, -7, 16, 13, "#ece8f2")
      for y in [-6.0, 2.0, 10.0] {
        brush.disc(-15, y, 5, "#ece8f2")
        brush.disc(15, y, 5, "#ece8f2")
      }
    }
    :actor => {
      brush.oval(-12, -24, 4.5, 14, gold, tilt: -0.6)
      brush.dome(0, -10, 13, 12, color)
      brush.oval(0, -10, 21, 4, color, tilt: -0.12)
    }
  }
}

data Outfit { trousers: Str, socks: Str, shoes: Str }

fn outfit_of(wearer: Person?) -> Outfit {
  person = wearer else return Outfit { trousers: "#e6b184", socks: paper, shoes: red }
  color = color_of(person.folk)
  match person.folk {
    :sailor => Outfit { trousers: paper, socks: color, shoes: ink }
    :cook => Outfit { trousers: color, socks: paper, shoes: "#5a3620" }
    :child => Outfit { trousers: skin_of(person), socks: color, shoes: gold }
    :lawyer => Outfit { trousers: color, socks: ink, shoes: ink }
    :actor => Outfit { trousers: color, socks: color, shoes: gold }
  }
}

// Draws one leg from the hip to the sole. The head's legs have no wearer.
pub fn leg(brush: Brush, wearer: Person?, hip: (F64, F64), sole: (F64, F64)) {
  outfit = outfit_of(wearer)
  (x, y) = sole
  shin = (x + (hip.0 - x) * 0.2, y - 20.0)
  brush.line(outfit.trousers, 9, [hip, shin])
  brush.line(outfit.socks, 8, [shin, (x, y - 6.0)])
  brush.box(x - 5.0, y - 7.0, 17, 7, outfit.shoes, corner: 3.5)
}

// Draws someone who is standing on the origin, outside the dragon, and waving.
pub fn bystander(brush: Brush, person: Person, cheer: F64, seconds: F64) {
  color = color_of(person.folk)
  wave = (seconds * 5.0 + F64(Int(person))).sin() * 6.0
  brush.at(0, 0, scale: if person.folk == :child { 0.8 } else { 1.0 }, () => {
    for x in [-9.0, 7.0] { leg(brush, person, (x, -38), (x, 0)) }
    brush.line(color, 7, [(-12, -64), (-23, -72), (-25.0 + wave, -88)])
    brush.disc(-25.0 + wave, -90, 4.5, skin_of(person))
    brush.line(color, 7, [(12, -64), (19, -42)])
    brush.disc(19, -39, 4.5, skin_of(person))
    brush.box(-15, -72, 30, 40, color, corner: 9)
    for y in [-60.0, -50.0, -40.0] { brush.disc(0, y, 1.8, paper) }
    brush.at(0, -84, () => face(brush, person, cheer))
  })
}
