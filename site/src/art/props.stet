// Whatever the dragon meets along the sidewalk: bystanders, obstacles and signposts.
import ../rules/events { Parting }
import ../rules/obstacles { Obstacle }
import ../rules/parade { Parade }
import ../rules/people { Person }
import ../rules/questions { Pair, Road, Side }
import ./brush { Brush, gold, ink, paper, wood }
import ./camera { Camera }
import ./figures
import ./hazards
import ./paddles
import ./stage { Stage, spot }
import ./street { sidewalk }

pub type Subject =
  | obstacle(block: Int)
  | bystander(block: Int, side: Side)
  | signpost(Pair<Road>)
  | leaver(Person, Parting)

pub data Prop { x: F64, subject: Subject }

// Lists everything that stands along the street, from the back to the front.
pub fn lineup(parade: Parade, stage: Stage) -> List<Prop> {
  var props = List<Prop>()
  for block, bystanders in parade.town.bystanders {
    start = spot(block, :recruiting)
    props.push(Prop { x: start + 345.0, subject: :obstacle(block) })
    for side in Side.all {
      person = bystanders.on(side)
      if parade.events.any(event => event is :joined(joiner, _) and joiner == person) { continue }
      props.push(Prop {
        x: start + 160.0 + 68.0 * F64(Int(side)),
        subject: :bystander(block, side),
      })
    }

    if parade.town.forks.get(block) is some(roads) {
      props.push(Prop { x: spot(block, :turning) + 250.0, subject: :signpost(roads) })
    }
  }

  // Those who have just left stay where the dragon was, and it walks on without them.
  // After a motion it stays put, so it's they who walk on, to beyond the signpost.
  has_stayed = parade.news().any(event => event is :adopted(_) | :rejected(_))
  var x = if has_stayed { stage.goal_x + 400.0 } else { stage.origin_x + 100.0 }
  for event in parade.news() {
    :parted(person, why) = event else continue
    props.push(Prop { x, subject: :leaver(person, why) })
    x += if has_stayed { 60.0 } else { -60.0 }
  }

  props
}

pub fn draw(brush: Brush, camera: Camera, parade: Parade, stage: Stage) {
  for prop in lineup(parade, stage) {
    if not camera.sees(prop.x) { continue }
    brush.at(prop.x, sidewalk, () => match prop.subject {
      :obstacle(block) => draw_obstacle(brush, block, parade, stage)
      :bystander(block, side) => draw_bystander(brush, block, side, parade, stage)
      :signpost(roads) => draw_signpost(brush, roads)
      :leaver(person, why) => figures.bystander(
        brush,
        person,
        if why == :errand_done { 1.0 } else { -1.0 },
        stage.seconds,
      )
    })
  }
}

// An obstacle that was cleared gives way as the head comes up to it.
fn draw_obstacle(brush: Brush, block: Int, parade: Parade, stage: Stage) {
  obstacle = Obstacle.all[block]
  nearness = ((stage.head_x - spot(block, :recruiting) - 40.0) / 240.0).clamp(0.0, 1.0)
  aside = if parade.events.has(:cleared(obstacle)) { nearness } else { 0.0 }
  brush.at(0, 4, () => {
    hazards.draw(brush, obstacle, aside, stage.seconds)
    if parade.block() == block and parade.step == :recruiting {
      brush.sign("Needs {obstacle.legs} legs", 0, -165, 15, board: paper, color: ink)
    }
  })
}

fn draw_bystander(brush: Brush, block: Int, side: Side, parade: Parade, stage: Stage) {
  figures.bystander(brush, parade.town.bystanders[block].on(side), 1.0, stage.seconds)
  if parade.block() == block and parade.step == :recruiting {
    brush.at(0, -142, () => paddles.draw_letter(brush, side))
  }
}

fn draw_signpost(brush: Brush, roads: Pair<Road>) {
  brush.box(-5, -150, 10, 150, wood, corner: 3)
  for side in Side.all {
    (pointing, y) = if side == :left { (-1.0, -126.0) } else { (1.0, -88.0) }
    (board, color) = if side == :left { (gold, ink) } else { (ink, paper) }
    title = roads.on(side).to.title
    edge = pointing * (brush.width_of(title, 17) / 2.0 + 10.0)
    tip = (edge + pointing * 17.0, y)
    brush.shape(board, [
      (-edge, y - 15.0),
      (edge, y - 15.0),
      tip,
      (edge, y + 15.0),
      (-edge, y + 15.0),
    ])
    brush.write(title, 0, y + 1.0, 17, color)
  }
}
