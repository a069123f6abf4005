// The canvas, and the loop that keeps it moving.
import browser
import ./words
import ../art/brush { Brush }
import ../art/scene
import ../art/stage { Stage }
import ../art/trappings
import ../english { list_in_words }
import ../game

var size = fit(Window.size())

live stance = scene.Stance { side: game.side, speech: speech() }

fn speech() -> Text? {
  words.speech(game.plea, try game.parade.question(), try game.side)
}

// The picture is as wide as the window, and leaves most of its height for the story.
fn fit(window_size: (Int, Int)) -> (Int, Int) {
  (width, height) = window_size
  (max(width, 1), min(height * 43 / 100, width / 2).clamp(150, 560))
}

task follow_window {
  loop {
    await Window.wait_for(["resize"])
    @size = fit(Window.size())
  }
}

fn animate(canvas: HTMLCanvasElement) {
  brush = Brush { pen: canvas.get_context("2d") else return }
  var stage = Stage.settled(game.parade)
  var last_frame = await Window.next_frame()
  loop {
    now = await Window.next_frame()
    if Window.matches_media("(prefers-reduced-motion: reduce)") {
      stage = Stage.settled(game.parade)
    } else {
      // A hidden tab gets no frames, so a long gap counts as a short one.
      stage.advance(game.parade, min(now - last_frame, 250.0) / 1000.0)
    }

    last_frame = now
    sharpen(canvas)
    scene.paint(brush, (F64(canvas.width), F64(canvas.height)), game.parade, @stance, stage)
  }
}

// Gives the canvas a pixel for each of the screen's, up to two to one.
fn sharpen(canvas: HTMLCanvasElement) {
  density = min(window.device_pixel_ratio, 2.0)
  width = (F64(@size.0) * density).to_int_clamped(1, 8192)
  height = (F64(@size.1) * density).to_int_clamped(1, 8192)
  if canvas.width != width { canvas.width = width }
  if canvas.height != height { canvas.height = height }
}

pub view Picture() {
  live legs = game.parade.dragon.legs().size
  live worn = list_in_words(game.parade.by_laws.map(by_law => trappings.name_of(by_law)))

  <canvas
    role="img"
    aria-label="A parade dragon on {@legs} legs{if @worn.is_empty() { "" } else { ", with {@worn}" }}"
    style.aspect-ratio="{@size.0} / {@size.1}"
    on.mount={await animate(element)}
  ></canvas>
}
