// The sky, which is also the clock: the sun touches the rooftops at dusk.
import browser
import ../rules/parade { minutes_until_dusk }
import ./brush { Brush, paper }
import ./camera { Camera }

type Rgb = (F64, F64, F64)

// These are the colors at the start, halfway to dusk, at dusk, and well after it.
const zeniths: List<Rgb> = [(112, 188, 226), (140, 184, 214), (122, 92, 160), (20, 22, 62)]
const horizons: List<Rgb> = [(232, 243, 226), (255, 226, 166), (255, 150, 88), (88, 58, 112)]
const hours: List<F64> = [0.0, 0.5, 1.0, 1.2]

// This is 0 at the start and 1 at dusk.
pub fn lateness(minutes: F64) -> F64 { minutes / F64(minutes_until_dusk) }

// This is 0 for most of the afternoon, and 1 once night has fallen.
pub fn darkness(minutes: F64) -> F64 { ((lateness(minutes) - 0.6) / 0.6).clamp(0.0, 1.0) }

fn blend(colors: [Rgb], late: F64) -> Text {
  next = max(hours.find_where(hour => hour > late) else (hours.size - 1), 1)
  part = ((late - hours[next - 1]) / (hours[next] - hours[next - 1])).clamp(0.0, 1.0)
  (from, to) = (colors[next - 1], colors[next])
  mixed = [(from.0, to.0), (from.1, to.1), (from.2, to.2)].map(
    ((a, b)) => (a + (b - a) * part).to_fixed(0)
  )
  "rgb({mixed.join(" ")})"
}

// Gives a number from 0 to 1 that looks random, and is always the same for the same `n`.
pub fn scatter(n: Int) -> F64 { ((F64(n) * 12.9898).sin() * 43758.5453).floor_mod(1.0) }

// The sky is slipped in behind what's already painted, so its parts go from the front to the back.
pub fn draw_behind(brush: Brush, camera: Camera, minutes: F64, seconds: F64) {
  late = lateness(minutes)
  brush.pen.global_composite_operation = :destination_over
  draw_clouds(brush, camera, 0.75 - 0.65 * darkness(minutes), seconds)
  if late < 1.4 { draw_sun(brush, camera, late) }
  if late > 0.9 {
    draw_stars(brush, camera, min((late - 0.9) * 4.0, 1.0), seconds)
  }

  gradient = brush.pen.create_linear_gradient(0, camera.top, 0, -140)
  gradient.add_color_stop(0, blend(zeniths, late))
  gradient.add_color_stop(1, blend(horizons, late))
  brush.pen.fill_style = gradient
  brush.pen.fill_rect(camera.left - 2.0, camera.top - 2.0, camera.width() + 4.0, 50.0 - camera.top)
  brush.pen.global_composite_operation = :source_over
}

fn draw_sun(brush: Brush, camera: Camera, late: F64) {
  x = camera.left + camera.width() * (0.3 + 0.1 * late)
  y = -278.0 + 100.0 * late * late
  brush.disc(x, y, 27, if late < 0.75 { "#fff8d0" } else { "#ffdf7e" })
  brush.glow(x, y, 110, 0.5)
}

fn draw_stars(brush: Brush, camera: Camera, brightness: F64, seconds: F64) {
  for i in 0..70 {
    x = camera.left + camera.width() * scatter(i)
    y = camera.top + (-210.0 - camera.top) * scatter(i + 100)
    brush.disc(x, y, brightness * (1.2 + 0.5 * (seconds * 2.0 + F64(i)).sin()), paper)
  }
}

fn draw_clouds(brush: Brush, camera: Camera, opacity: F64, seconds: F64) {
  brush.pen.global_alpha = opacity
  for (i, x) in camera.repeats(430.0, drift: camera.left * 0.9 + seconds * 4.0) {
    brush.at(
      x + 200.0 * scatter(i),
      -228.0 - 60.0 * scatter(i + 7),
      scale: 0.7 + 0.6 * scatter(i + 3),
      () => {
        brush.dome(-38, 0, 26, 14, paper)
        brush.dome(0, 0, 32, 26, paper)
        brush.dome(36, 0, 24, 16, paper)
      },
    )
  }

  brush.pen.global_alpha = 1
}

pub fn draw_hills(brush: Brush, camera: Camera) {
  for (i, x) in camera.repeats(260.0, drift: camera.left * 0.8) {
    brush.dome(x, -40, 290, 120.0 + 24.0 * scatter(i), "#b9c8b8")
  }

  for (i, x) in camera.repeats(64.0, drift: camera.left * 0.55) {
    top = -100.0 - 45.0 * scatter(i + 31)
    brush.shape("#b3b0bb", [
      (x, -40),
      (x, top),
      (x + 32.0, top - 18.0),
      (x + 65.0, top),
      (x + 65.0, -40),
    ])
  }
}
