import test_tabs { BrowserTab, TestColor, css, wait }
import ../art/camera { Camera }
import ../art/costume { spine }
import ../art/figures { skin_of }
import ../art/stage { Stage, spacing }
import ../art/street { sidewalk }
import ../player {
  call_vote, decide, fill_dragon, filling_votes, full_town, open_after, open_page, reach_baths,
  reach_fireworks, vote,
}
import ../rules/by_laws { ByLaw }
import ../rules/walks { after_votes }

with test_tabs

fn distance(a: TestColor, b: TestColor) -> Int {
  (a.r - b.r).abs() + (a.g - b.g).abs() + (a.b - b.b).abs()
}

// Counts the stretches that aren't road, along a line at the height of the dragon's shins. That's
// above a lifted shoe, whose edge can blend into the road's color. Most of the tests use a window
// in which the canvas is 354 pixels high, so that a pixel is one of the street's units.
fn legs_drawn(tab: BrowserTab, scale: F64 = 1.0, from: F64 = 100.0) -> Int {
  canvas = tab.bounding_box(css("canvas"))
  shins = canvas.height - (36.0 + 18.0) * scale
  road = tab.color_at(css("canvas"), 2.0, shins)
  var legs = 0, was_leg = false
  for x in 0..800 by 4 {
    is_leg = distance(tab.color_at(css("canvas"), (from + F64(x)) * scale, shins), road) > 40
    if is_leg and not was_leg { legs += 1 }
    was_leg = is_leg
  }

  legs
}

test "the canvas shows two legs for the head, and two more as soon as someone joins" {
  set_time_limit(120s)
  tab = open_page()
  tab.resize(1100, 824)
  wait(1s)
  expect legs_drawn(tab) == 2
  decide(tab, "Tenor Luca")
  wait(250ms)
  expect legs_drawn(tab) == 4
}

test "the canvas loses two legs when someone leaves" {
  set_time_limit(120s)
  tab = reach_baths()
  tab.resize(1100, 824)
  wait(8s)
  expect legs_drawn(tab) == 8

  // Finn's errand is here, and he gets off.
  vote(tab, "Give the dragon a bath")
  wait(250ms)
  expect legs_drawn(tab) == 6
}

test "the canvas gains two legs with each later recruit, up to sixteen" {
  set_time_limit(120s)
  (votes, recruit, legs) = each(
    (8, "Dame Odile", 10),
    (12, "Chef Bruno", 12),
    (15, "Understudy Kit", 14),
    (18, "Signor Fausto", 16),
  )

  tab = open_after(filling_votes[..votes], town: full_town)
  tab.resize(1100, 824)
  vote(tab, recruit)
  wait(250ms)
  expect legs_drawn(tab) == legs
}

test "a full dragon keeps its sixteen legs during a count, on the way to the window, and there" {
  set_time_limit(120s)
  tab = fill_dragon()
  tab.resize(1100, 824)
  call_vote(tab, "Press on", plea: "Mention haste")
  wait(1s)
  expect legs_drawn(tab) == 16
  tab.click("Go on")
  wait(1s)
  expect legs_drawn(tab) == 16
  wait(8s)
  expect legs_drawn(tab) == 16
  expect tab.attribute(css("canvas"), "aria-label")
    == "A parade dragon on 16 legs, with a feather boa"
}

test "all sixteen legs show on a phone, with motion or without" {
  set_time_limit(120s)
  tab = fill_dragon()
  tab.set_reduced_motion(each(false, true))
  tab.resize(360, 640, pixel_ratio: 2.0)
  wait(1s)

  // The dragon is 434 units long, and the camera keeps 555 more around it.
  expect legs_drawn(tab, scale: 360.0 / 989.0) == 16
}

test "each member holds up the paddle that they voted with" {
  tab = reach_fireworks()
  tab.resize(1100, 824)
  call_vote(tab, "Press on")
  wait(8s)

  // The head's feet are at x = 459.5. A column through each paddle misses its letter.
  paddles = [501.5, 373.5, 311.5].map(x => paddle_at(tab, x + 11.0))
  expect paddles == ["B", "B", "A"]
}

test "a full dragon holds up all eight paddles" {
  tab = fill_dragon()
  tab.resize(1100, 824)
  call_vote(tab, "Press on", plea: "Mention haste")
  wait(2s)

  // The head's feet are at x = 614.5. Luca, Ada, Kit and Fausto vote with it.
  paddles =
    [656.5, 528.5, 466.5, 404.5, 342.5, 280.5, 218.5, 156.5].map(x => paddle_at(tab, x + 11.0))
  expect paddles == ["B", "B", "A", "B", "A", "A", "B", "B"]
}

fn paddle_at(tab: BrowserTab, x: F64) -> Str {
  color = tab.color_at(css("canvas"), x, 128.0)
  if distance(color, TestColor { r: 255, g: 197, b: 61 }) < 10 { return "A" }
  if distance(color, TestColor { r: 43, g: 29, b: 46 }) < 10 { "B" } else { "no paddle" }
}

test "each bystander stands under the letter of their own card" {
  tab = open_page()
  tab.resize(1100, 824)
  wait(1s)

  // A is a sailor, in blue, and B is an actor, in magenta.
  expect distance(tab.color_at(css("canvas"), 565.0, 223.0), TestColor { r: 31, g: 99, b: 184 })
    < 10
  expect distance(tab.color_at(css("canvas"), 633.0, 223.0), TestColor { r: 184, g: 42, b: 124 })
    < 10
}

test "the sky warms as the minutes are spent" {
  start = open_page()
  wait(1s)
  early = start.color_at(css("canvas"), 2.0, 2.0)
  start.close()
  tab = reach_baths()
  vote(tab, "Give the dragon a bath")
  wait(4s)
  later = tab.color_at(css("canvas"), 2.0, 2.0)
  expect later.b < early.b and later.r > early.r
}

// Lists where something other than a leg stands on the sidewalk, between the head and the tail's
// tip. The window has to be 1366 by 768.
fn strays(tab: BrowserTab, guests: Int) -> List<F64> {
  length = spacing * F64(guests)
  camera = Camera(1366.0, 330.0, 0.0, length)
  ankles = (sidewalk - 2.0 - camera.top) * camera.scale
  bare = tab.color_at(css("canvas"), -camera.left * camera.scale, ankles)
  List.filled_by((length / 4.0).to_int_clamped() + 28, i => -4.0 * F64(i)).filter(x => {
    from_seat = ((x + spacing / 2.0).floor_mod(spacing) - spacing / 2.0).abs()
    is_on_leg = x > -length - spacing / 2.0 and (from_seat - 14.0).abs() < 7.0
    not is_on_leg
      and distance(tab.color_at(css("canvas"), (x - camera.left) * camera.scale, ankles), bare) > 20
  })
}

test "no bystander who was left out stands among a full dragon's legs" {
  set_time_limit(120s)
  tab = fill_dragon()
  tab.resize(1366, 768)
  wait(1s)
  expect strays(tab, 7) == []
}

test "no signpost stands behind the dragon, before or during the count" {
  set_time_limit(120s)
  tab = open_after("AABABAAAAAAAABAAAA", town: 3)
  tab.resize(1366, 768)
  wait(1s)
  expect strays(tab, 5) == []
  call_vote(tab, "Moss")
  wait(1s)
  expect strays(tab, 5) == []
}

fn color_of_hex(hex: Str) -> TestColor {
  value = hex[1..].parse_digits(16) else panic("a color is written in hex")
  TestColor { r: value >> 16, g: (value >> 8) & 255, b: value & 255 }
}

// Reads a still picture, at a place that's given from the head's feet and the middle of the sheet.
fn is_painted(tab: BrowserTab, stage: Stage, seat: F64, offset: (F64, F64), hex: Str) -> Bool {
  canvas = tab.bounding_box(css("canvas"))
  camera = Camera(canvas.width, canvas.height, 0.0, stage.length())
  (x, y) = (seat + offset.0 - camera.left, spine(seat, stage) + offset.1 - camera.top)
  distance(tab.color_at(css("canvas"), x * camera.scale, y * camera.scale), color_of_hex(hex)) < 40
}

test "each standing by-law shows on a full dragon, and hides no leg, face or paddle" {
  set_time_limit(120s)

  // Between them, these two have all five. The second has its last lawyer in the fifth seat.
  (town, letters, label) = each(
    (6, "ABAABABBBBABABABBAAAB", "a steaming pot, a feather boa and a pinwheel"),
    (655, "BBAAAAABABABBAABBABBA", "a sail, a scroll and a feather boa"),
  )

  (width, height) = each((1366, 768), (390, 800))
  tab = open_after(letters, town: town)
  tab.set_reduced_motion(true)
  tab.resize(width, height, pixel_ratio: 2.0)
  call_vote(tab, "Press on")
  wait(1s)
  expect tab.attribute(css("canvas"), "aria-label") == "A parade dragon on 16 legs, with {label}"
  var parade = after_votes(town, letters)
  expect parade.play(:vote(:right, :silence))
  stage = Stage.settled(parade)
  rump = -stage.length() - spacing / 2.0
  shown = ByLaw.all.filter(by_law => match by_law {
    :sail => is_painted(tab, stage, -102.0, (-12.0, -166.0), "#1f63b8")
    :second_helpings => is_painted(tab, stage, rump, (-32.0, 42.0), "#b8560a")
    :no_speeches => is_painted(tab, stage, rump, (-44.0, -120.0), "#237a3c")
    :in_writing => is_painted(tab, stage, -5.0 * spacing, (-25.0, 0.0), "#e9d5a8")
    :show_goes_on => is_painted(tab, stage, -3.0 * spacing, (0.0, 23.0), "#ff8fd0")
  })

  expect Set.of(shown) == Set.of(parade.by_laws)
  canvas = tab.bounding_box(css("canvas"))
  camera = Camera(canvas.width, canvas.height, 0.0, stage.length())
  expect legs_drawn(tab, scale: camera.scale, from: -camera.left - stage.length() - 40.0) == 16
  for ballot in (parade.tally else panic("a vote leaves a count")).ballots {
    seat = stage.seat(ballot.voter)
    paddle = seat + if ballot.voter == :head { 42.0 } else { -24.0 }
    paint = if ballot.side == :left { "#ffc53d" } else { "#2b1d2e" }
    for x in [-11.0, 11.0] { expect is_painted(tab, stage, paddle, (x, -108.0), paint) }
    :guest(person) = ballot.voter else continue
    for x in [-7.5, 7.5] {
      expect is_painted(tab, stage, seat, (x, -34.5), skin_of(person))
    }
  }
}
