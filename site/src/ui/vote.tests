import test_tabs { BrowserTab, css, role, wait }
import ../player { filling_votes, full_town, open_after }

with test_tabs

// On a phone the picture stays at the top of the window, over whatever has scrolled under it.
fn expect_pleas_in_view(tab: BrowserTab, width: Int, height: Int) {
  picture = tab.bounding_box(css("canvas"))
  pleas = tab.bounding_boxes(css(".plea"))
  footer = tab.bounding_box(css(".vote footer"))
  expect pleas.size > 1
  for box in pleas + [tab.bounding_box("Call the vote")] {
    expect max(picture.y + picture.height, 0.0) <= box.y and box.y + box.height <= F64(height)
    expect 0.0 <= box.x and box.x + box.width <= F64(width)
  }

  expect pleas.all(box => box.y + box.height <= footer.y)
}

test "on a phone, the pleas come into view with the button as soon as an answer is tapped" {
  set_time_limit(120s)
  (town, letters, answer) = each((1, "B", "To the Bakery"), (full_town, filling_votes, "Press on"))
  tab = open_after(letters, town: town)
  tab.resize(390, 800)
  tab.tap(role(:radio, answer))
  wait(1s)
  expect_pleas_in_view(tab, 390, 800)
}
