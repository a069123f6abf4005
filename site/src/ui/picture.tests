import test_tabs { BrowserTab, TestColor, css, wait }
import ../player { call_vote, decide, open_page, reach_baths, reach_fireworks, vote }

with test_tabs

fn distance(a: TestColor, b: TestColor) -> Int {
  (a.r - b.r).abs() + (a.g - b.g).abs() + (a.b - b.b).abs()
}

// Counts the stretches that aren't road, along a line at the height of the dragon's shins. The
// tests use a window in which the canvas is 354 pixels high, so that a pixel is one of the street's
// units.
fn legs_drawn(tab: BrowserTab) -> Int {
  shins = 354.0 - 36.0 - 14.0
  road = tab.color_at(css("canvas"), 2.0, shins)
  var legs = 0, was_leg = false
  for x in 100..900 by 4 {
    is_leg = distance(tab.color_at(css("canvas"), F64(x), shins), road) > 40
    if is_leg and not was_leg { legs += 1 }
    was_leg = is_leg
  }

  legs
}

test "the canvas shows two legs for the head, and two more as soon as someone joins" {
  set_time_limit(120s)
  tab = open_page()
  tab.resize(1100, 824)
  wait(1s)
  expect legs_drawn(tab) == 2
  decide(tab, "Tenor Luca")
  wait(250ms)
  expect legs_drawn(tab) == 4
}

test "the canvas loses two legs when someone leaves" {
  set_time_limit(120s)
  tab = reach_baths()
  tab.resize(1100, 824)
  wait(8s)
  expect legs_drawn(tab) == 8

  // Finn's errand is here, and he gets off.
  vote(tab, "Give the dragon a bath")
  wait(250ms)
  expect legs_drawn(tab) == 6
}

test "each member holds up the paddle that they voted with" {
  tab = reach_fireworks()
  tab.resize(1100, 824)
  call_vote(tab, "Press on")
  wait(8s)

  // The head's feet are at x = 459.5. A column through each paddle misses its letter.
  paddles = [501.5, 373.5, 311.5].map(x => paddle_at(tab, x + 11.0))
  expect paddles == ["B", "B", "A"]
}

fn paddle_at(tab: BrowserTab, x: F64) -> Str {
  color = tab.color_at(css("canvas"), x, 128.0)
  if distance(color, TestColor { r: 255, g: 197, b: 61 }) < 10 { return "A" }
  if distance(color, TestColor { r: 43, g: 29, b: 46 }) < 10 { "B" } else { "no paddle" }
}

test "each bystander stands under the letter of their own card" {
  tab = open_page()
  tab.resize(1100, 824)
  wait(1s)

  // A is a sailor, in blue, and B is an actor, in magenta.
  expect distance(tab.color_at(css("canvas"), 565.0, 223.0), TestColor { r: 31, g: 99, b: 184 })
    < 10
  expect distance(tab.color_at(css("canvas"), 633.0, 223.0), TestColor { r: 184, g: 42, b: 124 })
    < 10
}

test "the sky warms as the minutes are spent" {
  start = open_page()
  wait(1s)
  early = start.color_at(css("canvas"), 2.0, 2.0)
  start.close()
  tab = reach_baths()
  vote(tab, "Give the dragon a bath")
  wait(4s)
  later = tab.color_at(css("canvas"), 2.0, 2.0)
  expect later.b < early.b and later.r > early.r
}
