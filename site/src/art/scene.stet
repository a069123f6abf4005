// Paints one frame, from the back to the front.
import ../rules/parade { Parade }
import ./brush { Brush }
import ./camera { Camera }
import ./costume
import ./landmarks
import ./sky
import ./stage { Stage, spot }
import ./street { sidewalk }

pub fn paint(brush: Brush, width: F64, height: F64, parade: Parade, stage: Stage) {
  camera = Camera(width, height, stage.head_x, stage.length())
  brush.at(-camera.left * camera.scale, -camera.top * camera.scale, scale: camera.scale, () => {
    paint_town(brush, camera, parade, stage)
    brush.at(stage.head_x, 0, () => costume.draw(brush, parade.dragon, stage))
  })
}

fn landmark_x(block: Int) -> F64 { spot(block, :stopping) + 240.0 }

fn paint_town(brush: Brush, camera: Camera, parade: Parade, stage: Stage) {
  darkness = sky.darkness(stage.minutes)
  gaps = List.filled_by(parade.route.size, i => landmark_x(i + 1))
  sky.draw(brush, camera, stage.minutes, stage.seconds)
  street.draw_houses(brush, camera, gaps, darkness)

  // A haze keeps the houses in the background.
  haze = "rgb(255 240 215 / {(0.3 * (1.0 - darkness)).to_fixed(3)})"
  wash(brush, camera, haze)
  for i, place in parade.route {
    x = landmark_x(i + 1)
    if camera.sees(x) {
      brush.at(x, sidewalk - 8.0, scale: 0.92, () => landmarks.draw(brush, place, stage.seconds))
    }
  }

  street.draw_ground(brush, camera)

  // Night falls on the town, and not on the lanterns or on anything that's painted later.
  wash(brush, camera, "rgb(40 22 80 / {(0.5 * darkness).to_fixed(3)})")
  street.draw_lanterns(brush, camera, gaps, darkness, stage.seconds)
}

fn wash(brush: Brush, camera: Camera, color: Str) {
  brush.box(camera.left - 2.0, camera.top - 2.0, camera.width() + 4.0, 50.0 - camera.top, color)
}
