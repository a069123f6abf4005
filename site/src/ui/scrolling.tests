import test_tabs { BrowserTab, css, role, wait }
import ../player {
  call_vote, card, filling_votes, full_town, open_after, open_on_touch_screen, status,
}
import ../rules/walks { random_walk }

with test_tabs

// On a phone the picture stays at the top of the window, over whatever has scrolled under it.
fn top_of_view(tab: BrowserTab) -> F64 {
  picture = tab.bounding_box(css("canvas"))
  max(picture.y + picture.height, 0.0)
}

fn expect_pleas_in_view(tab: BrowserTab, width: Int, height: Int) {
  pleas = tab.bounding_boxes(css(".plea"))
  footer = tab.bounding_box(css(".vote footer"))
  expect pleas.size > 1
  for box in pleas + [tab.bounding_box("Call the vote")] {
    expect top_of_view(tab) <= box.y and box.y + box.height <= F64(height)
    expect 0.0 <= box.x and box.x + box.width <= F64(width)
  }

  expect pleas.all(box => box.y + box.height <= footer.y)
}

test "on a phone, the pleas come into view with the button as soon as an answer is tapped" {
  set_time_limit(120s)
  (town, letters, answer) = each((1, "B", "To the Bakery"), (full_town, filling_votes, "Press on"))
  tab = open_after(letters, town: town)
  tab.resize(390, 800)
  tab.tap(role(:radio, answer))
  wait(1s)
  expect_pleas_in_view(tab, 390, 800)
}

test "on any phone, either card can be tapped and seen, and every plea stays with the button" {
  set_time_limit(120s)

  // These are a turn for two, the tallest cards, eight pleas, which a search couldn't better, a
  // motion, and pleas with a by-law's note.
  (town, letters) = each(
    (1, "B"),
    (full_town, filling_votes[..18]),
    (2, "AABAAABAABAAAAA"),
    (1, "AAAA"),
    (1, "AAAAA"),
  )
  (width, height) = each((320, 568), (360, 640), (844, 390))
  tab = open_on_touch_screen(letters, town, width, height)
  for nth in [1, 2, 1] {
    tab.tap(card(nth))
    wait(1s)
    expect tab.is_checked(card(nth))
    expect_pleas_in_view(tab, width, height)
    title = tab.bounding_box(css(".answer:nth-child({nth}) .title"))
    expect top_of_view(tab) <= title.y
      and title.y + title.height <= tab.bounding_box(css(".pleas")).y

    // What the page says about a plea takes more room than its offer of one.
    tab.tap(css(".plea:last-of-type input"))
    wait(1s)
    expect tab.is_checked(css(".plea:last-of-type input"))
    expect_pleas_in_view(tab, width, height)
  }
}

fn expect_whole_vote_in_view(tab: BrowserTab, width: Int, height: Int) {
  actions = tab.bounding_box(css(".actions"))
  for box in tab.bounding_boxes(css(".answer .title, .supporter")) {
    expect top_of_view(tab) <= box.y and box.y + box.height <= actions.y
  }

  for box in tab.bounding_boxes(css(".plea, .vote button")) {
    expect box.y + box.height <= F64(height) and box.x + box.width <= F64(width)
  }
}

fn expect_count_in_view(tab: BrowserTab, height: Int) {
  picture = tab.bounding_box(css("canvas"))
  button = tab.bounding_box("Go on")
  expect 0.0 <= picture.y and picture.y + picture.height <= button.y
  expect button.y + button.height <= F64(height)
}

test "on a laptop, every name and plea is in view once I've chosen, and the dragon for the count" {
  set_time_limit(120s)
  (town, letters, on_a, on_b) = each(
    (1, "AABABBA", "You, Deckhand Lu, Tariq, Captain Obi", ""),
    (
      6,
      "ABAABABBBBABABABBAAA",
      "You, Noodle Jin, Chef Bruno, Understudy Kit, Moss",
      "Diva Rosa, Tariq",
    ),
    (
      full_town,
      filling_votes,
      "You, Little Bao, Dame Odile, Chef Bruno, Understudy Kit, Signor Fausto",
      "Tenor Luca, Bosun Ada",
    ),
  )
  height = each(657, 768)
  tab = open_after(letters, town: town)
  tab.resize(1366, height)
  tab.click(card(1))
  expect tab.texts(css(".answer:first-child .supporter b")).join(", ") == on_a
  expect tab.texts(css(".answer:last-child .supporter b")).join(", ") == on_b
  expect_whole_vote_in_view(tab, 1366, height)
  for plea in 1..=tab.count(css(".plea")) {
    tab.click(css(".plea:nth-of-type({plea}) input"))
    expect_whole_vote_in_view(tab, 1366, height)
  }

  tab.click("Call the vote")
  wait(1s)
  expect_count_in_view(tab, height)
}

test "at 400% zoom, I can still plead, change sides and call the vote" {
  set_time_limit(120s)
  (width, height) = each((341, 164), (320, 256))
  tab = open_after("A")
  tab.resize(width, height)
  tab.click(card(1))
  tab.click(role(:radio, "Mention food"))
  tab.click(card(2))
  expect tab.is_checked(card(2))
  tab.click("Call the vote")
  expect status(tab) == "It's 1 to 1, and you break the tie for B."
}

test "at every vote of an afternoon, a laptop or a larger screen has the whole vote in view" {
  set_time_limit(120s)
  (town, width, height) = each((2, 1366, 657), (3, 1700, 950), (4, 2560, 657))
  tab = open_after("", town: town)
  tab.resize(width, height)
  for parade in random_walk(town, town) {
    tally = parade.tally else continue
    for side in [tally.head.other(), tally.head] {
      tab.click(card(Int(side) + 1))
      expect_whole_vote_in_view(tab, width, height)
    }

    if parade.dragon.size() == 1 {
      tab.click("Decide")
      continue
    }

    tab.click(role(:radio, match tally.plea {
      :silence => "Say nothing"
      :appeal(wish) => "Mention {wish.name}"
      :promise(person) => "Promise {person.title}"
    }))

    expect_whole_vote_in_view(tab, width, height)
    tab.click("Call the vote")
    wait(500ms)
    expect_count_in_view(tab, height)
    tab.click("Go on")
  }
}

// A search of 30,000 afternoons found these to have the tallest cards and pleas, and the most
// pleas.
const tallest_vote = (2372, "BBBBAAAAAABBBBBBBBA")
const most_pleas = (5624, "BAABAAAAABBAAABBBA")

test "a laptop has room for the largest votes, with either answer and any plea" {
  set_time_limit(120s)
  (town, letters) = each(tallest_vote, most_pleas)
  tab = open_after(letters, town: town)
  tab.resize(1366, 657)
  for nth in [1, 2] {
    tab.click(card(nth))
    for plea in reverse 1..=tab.count(css(".plea")) {
      expect_whole_vote_in_view(tab, 1366, 657)
      tab.click(css(".plea:nth-of-type({plea}) input"))
    }
  }
}

// Scrolls down the page, and says whether that uncovers each card from its top to its bottom, a
// band at a time.
fn are_cards_in_reach(tab: BrowserTab, height: Int) -> Bool {
  tab.scroll_by(css("body"), 0.0, -10_000.0)
  var reached = [0.0, 0.0]
  for _ in 0..100 {
    (top, bottom) = (top_of_view(tab), min(tab.bounding_box(css(".actions")).y, F64(height)))
    cards = tab.bounding_boxes(css(".answer"))
    for at, card in cards {
      if top <= card.y + reached[at] { reached[at] = max(reached[at], bottom - card.y) }
    }

    if reached[0] >= cards[0].height and reached[1] >= cards[1].height { return true }
    tab.scroll_by(css("body"), 0.0, max(bottom - top - 4.0, 40.0))
  }

  false
}

test "in any window down to 320 by 160, every part of each card can be scrolled clear" {
  set_time_limit(120s)
  (width, height) = each(
    (320, 160),
    (320, 304),
    (320, 448),
    (320, 600),
    (560, 160),
    (560, 304),
    (640, 600),
    (1366, 160),
  )

  // A touch screen has larger pleas, and a mention has the most said about it.
  (town, letters) = most_pleas
  tab = open_on_touch_screen(letters, town, width, height)
  tab.click(card(1))
  tab.click(css(".plea:nth-of-type(2) input"))
  expect are_cards_in_reach(tab, height)
}

test "on a phone, nothing overflows, and going on brings the story and the block into view" {
  tab = open_after("A".repeat(11))
  tab.resize(360, 640)
  call_vote(tab, "To the Bandstand")
  expect not tab.overflows_horizontally(css("html"))
  tab.click("Go on")
  wait(1s)
  picture = tab.bounding_box(css("canvas"))
  expect picture.y + picture.height <= tab.bounding_box(css("#story")).y < 400.0
  expect 0.0 <= tab.bounding_box(css("[aria-current]")).x < 200.0
}

test "the count scrolls back to the dragon just when the page is wide enough for three columns" {
  width = each(1050, 1051)
  tab = open_after("AAAAA")
  tab.resize(width, 657)
  call_vote(tab, "To the Bathhouse")
  button = tab.bounding_box("Go on")
  expect button.y + button.height <= 657.0
  expect (tab.bounding_box(css("canvas")).y >= 0.0) == (width == 1051)
  tab.click("Go on")
  expect tab.bounding_box(css("canvas")).y >= 0.0 and tab.is_focused(css("#story"))
}
