import test_tabs { BrowserTab, css, open_blank_tab, role, wait }
import ../player { filling_votes, full_town, open_after, save_after }

with test_tabs

// On a phone the picture stays at the top of the window, over whatever has scrolled under it.
fn top_of_view(tab: BrowserTab) -> F64 {
  picture = tab.bounding_box(css("canvas"))
  max(picture.y + picture.height, 0.0)
}

fn expect_pleas_in_view(tab: BrowserTab, width: Int, height: Int) {
  pleas = tab.bounding_boxes(css(".plea"))
  footer = tab.bounding_box(css(".vote footer"))
  expect pleas.size > 1
  for box in pleas + [tab.bounding_box("Call the vote")] {
    expect top_of_view(tab) <= box.y and box.y + box.height <= F64(height)
    expect 0.0 <= box.x and box.x + box.width <= F64(width)
  }

  expect pleas.all(box => box.y + box.height <= footer.y)
}

test "on a phone, the pleas come into view with the button as soon as an answer is tapped" {
  set_time_limit(120s)
  (town, letters, answer) = each((1, "B", "To the Bakery"), (full_town, filling_votes, "Press on"))
  tab = open_after(letters, town: town)
  tab.resize(390, 800)
  tab.tap(role(:radio, answer))
  wait(1s)
  expect_pleas_in_view(tab, 390, 800)
}

test "on any phone, either card can be tapped and seen, and every plea stays with the button" {
  set_time_limit(120s)

  // These are a turn for two, the tallest cards, eight pleas, which a search couldn't better, a
  // motion, and pleas with a by-law's note.
  (town, letters) = each(
    (1, "B"),
    (full_town, filling_votes[..18]),
    (2, "AABAAABAABAAAAA"),
    (1, "AAAA"),
    (1, "AAAAA"),
  )
  (width, height) = each((320, 568), (360, 640), (844, 390))
  tab = open_blank_tab()
  tab.add_touch_screen()
  tab.resize(width, height)
  tab.store(:local, "afternoon", save_after(letters, town: town))
  tab.visit("/")
  tab.set_frame_rate(4)
  for card in [1, 2, 1] {
    tab.tap(css(".answer:nth-child({card}) input"))
    wait(1s)
    expect tab.is_checked(css(".answer:nth-child({card}) input"))
    expect_pleas_in_view(tab, width, height)
    title = tab.bounding_box(css(".answer:nth-child({card}) .title"))
    expect top_of_view(tab) <= title.y
      and title.y + title.height <= tab.bounding_box(css(".pleas")).y

    // What the page says about a plea takes more room than its offer of one.
    tab.tap(css(".plea:last-of-type input"))
    wait(1s)
    expect tab.is_checked(css(".plea:last-of-type input"))
    expect_pleas_in_view(tab, width, height)
  }
}
