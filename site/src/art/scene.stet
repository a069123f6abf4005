// Paints one frame, from the back to the front.
import browser
import ../rules/outcome { Lantern, is_lit }
import ../rules/parade { Parade }
import ../rules/questions { Side }
import ../rules/town { block_count }
import ./brush { Brush, gold, paper, red }
import ./camera { Camera }
import ./costume
import ./homes
import ./landmarks
import ./paddles
import ./props
import ./sky
import ./stage { Stage, spot }
import ./street { sidewalk }
import ./trappings

// This is how the head is voting and what it's saying, whether or not the vote has been called.
pub data Stance { side: Side?, speech: Text? }

const doorstep_x = -210.0
const grandmothers_x = spot(block_count - 1, :arrived) + 245.0

pub fn paint(brush: Brush, size: (F64, F64), parade: Parade, stance: Stance, stage: Stage) {
  camera = Camera(size.0, size.1, stage.head_x, stage.length())
  brush.pen.clear_rect(0, 0, size.0, size.1)
  brush.at(-camera.left * camera.scale, -camera.top * camera.scale, scale: camera.scale, () => {
    paint_town(brush, camera, parade, stage)
    if camera.sees(grandmothers_x) { paint_grandmothers(brush, parade, stage) }
    props.draw(brush, camera, parade, stage)
    brush.at(stage.head_x, 0, () => paint_dragon(brush, camera, parade, stance, stage))
  })
}

fn paint_dragon(brush: Brush, camera: Camera, parade: Parade, stance: Stance, stage: Stage) {
  trappings.draw_behind(brush, parade.by_laws, stage)
  if parade.tally is some(tally) {
    paddles.draw_count(brush, tally, stage)
  } else if stance.side is some(side) {
    paddles.draw_paddle(brush, :head, side, 1.0, stage)
  }

  costume.draw(brush, parade.dragon, parade.by_laws, stage)
  if stance.speech is some(speech) { paddles.draw_speech(brush, speech, camera, stage) }
}

// With every lantern lit, there are fireworks.
fn paint_grandmothers(brush: Brush, parade: Parade, stage: Stage) {
  lit = Lantern.all.filter(lantern => parade.step == :arrived and is_lit(lantern, parade))
  brush.at(grandmothers_x, sidewalk - 8.0, () => homes.draw_grandmothers(brush, lit, stage.seconds))
  if lit.size < Lantern.all.size { return }
  for i in 0..6 {
    age = (stage.seconds * 0.5 + sky.scatter(i)).floor_mod(1.0)
    (x, y) = (grandmothers_x - 260.0 - 95.0 * F64(i), -235.0 - 45.0 * sky.scatter(i + 9))
    landmarks.burst(brush, x, y, age, [gold, paper, red][i % 3])
  }
}

fn landmark_x(block: Int) -> F64 { spot(block, :stopping) + 240.0 }

fn paint_town(brush: Brush, camera: Camera, parade: Parade, stage: Stage) {
  darkness = sky.darkness(stage.minutes)
  gaps = List.filled_by(parade.route.size, i => landmark_x(i + 1)) + [doorstep_x, grandmothers_x]
  sky.draw_hills(brush, camera)
  street.draw_houses(brush, camera, gaps, darkness)

  // A haze keeps the houses in the background.
  haze = "rgb(255 240 215 / {(0.3 * (1.0 - darkness)).to_fixed(3)})"
  wash(brush, camera, haze)
  brush.at(doorstep_x, sidewalk - 8.0, () => homes.draw_doorstep(brush))
  for i, place in parade.route {
    x = landmark_x(i + 1)
    if camera.sees(x) {
      brush.at(x, sidewalk - 8.0, scale: 0.92, () => landmarks.draw(brush, place, stage.seconds))
    }
  }

  street.draw_ground(brush, camera)

  // Night falls on the town, and not on the lanterns or on anything that's painted later.
  wash(brush, camera, "rgb(40 22 80 / {(0.62 * darkness).to_fixed(3)})")
  sky.draw_behind(brush, camera, stage.minutes, stage.seconds)
  street.draw_lanterns(brush, camera, gaps, darkness, stage.seconds)
}

// Tints what has been painted so far, and leaves the empty sky alone.
fn wash(brush: Brush, camera: Camera, color: Str) {
  brush.pen.global_composite_operation = :source_atop
  brush.box(camera.left - 2.0, camera.top - 2.0, camera.width() + 4.0, 50.0 - camera.top, color)
  brush.pen.global_composite_operation = :source_over
}
