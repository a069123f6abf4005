// Whatever the dragon meets along the sidewalk: bystanders, obstacles and signposts.
import ../rules/obstacles { Obstacle }
import ../rules/parade { Parade }
import ../rules/questions { Pair, Road, Side }
import ../rules/town { block_count }
import ./brush { Brush, gold, ink, paper, wood }
import ./camera { Camera }
import ./figures
import ./hazards
import ./paddles
import ./stage { Stage, spot }
import ./street { sidewalk }

pub fn draw(brush: Brush, camera: Camera, parade: Parade, stage: Stage) {
  for block in 0..block_count {
    start = spot(block, :recruiting)
    if camera.sees(start + 250.0) {
      draw_obstacle(brush, block, parade, stage)
      draw_bystanders(brush, block, parade, stage)
    }

    corner = spot(block, :turning) + 250.0
    if parade.town.forks.get(block) is some(roads) and camera.sees(corner) {
      brush.at(corner, sidewalk, () => draw_signpost(brush, roads))
    }
  }

  draw_leavers(brush, parade, stage)
}

// An obstacle that was cleared gives way as the head comes up to it.
fn draw_obstacle(brush: Brush, block: Int, parade: Parade, stage: Stage) {
  obstacle = Obstacle.all[block]
  start = spot(block, :recruiting)
  nearness = ((stage.head_x - start - 40.0) / 240.0).clamp(0.0, 1.0)
  aside = if parade.events.has(:cleared(obstacle)) { nearness } else { 0.0 }
  brush.at(start + 345.0, sidewalk + 4.0, () => {
    hazards.draw(brush, obstacle, aside, stage.seconds)
    if parade.block() == block and parade.step == :recruiting {
      brush.sign("Needs {obstacle.legs} legs", 0, -165, 15, board: paper, color: ink)
    }
  })
}

fn draw_bystanders(brush: Brush, block: Int, parade: Parade, stage: Stage) {
  for side in Side.all {
    person = parade.town.bystanders[block].on(side)
    if parade.events.any(event => event is :joined(joiner, _) and joiner == person) { continue }
    brush.at(spot(block, :recruiting) + 160.0 + 68.0 * F64(Int(side)), sidewalk, () => {
      figures.bystander(brush, person, 1.0, stage.seconds)
      if parade.block() == block and parade.step == :recruiting {
        brush.at(0, -142, () => paddles.draw_letter(brush, side))
      }
    })
  }
}

// Those who have just left stay where the dragon was, and it walks on without them.
fn draw_leavers(brush: Brush, parade: Parade, stage: Stage) {
  var x = stage.origin_x + 100.0
  for event in parade.news() {
    :parted(person, why) = event else continue
    cheer = if why == :errand_done { 1.0 } else { -1.0 }
    brush.at(x, sidewalk, () => figures.bystander(brush, person, cheer, stage.seconds))
    x -= 60.0
  }
}

fn draw_signpost(brush: Brush, roads: Pair<Road>) {
  brush.box(-5, -150, 10, 150, wood, corner: 3)
  for side in Side.all {
    (pointing, y) = if side == :left { (-1.0, -126.0) } else { (1.0, -88.0) }
    (board, color) = if side == :left { (gold, ink) } else { (ink, paper) }
    title = roads.on(side).to.title
    edge = pointing * (brush.width_of(title, 17) / 2.0 + 10.0)
    tip = (edge + pointing * 17.0, y)
    brush.shape(board, [
      (-edge, y - 15.0),
      (edge, y - 15.0),
      tip,
      (edge, y + 15.0),
      (-edge, y + 15.0),
    ])
    brush.write(title, 0, y + 1.0, 17, color)
  }
}
