// Paints one frame.
import ../rules/parade { Parade }
import ./brush { Brush }
import ./camera { Camera }
import ./costume
import ./stage { Stage }

pub fn paint(brush: Brush, width: F64, height: F64, parade: Parade, stage: Stage) {
  camera = Camera(width, height, stage.head_x, stage.length())
  brush.box(0, 0, width, height, "#9fd3e6")
  brush.at(-camera.left * camera.scale, -camera.top * camera.scale, scale: camera.scale, () => {
    brush.at(stage.head_x, 0, () => costume.draw(brush, parade.dragon, stage))
  })
}
