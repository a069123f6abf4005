// The page as a whole. Each part has its tests beside it, and player.tests has the shared steps.
import test_tabs { css, role, wait }
import ./player {
  answers, decide, open_after, open_page, reach_fireworks, status, supporters, time,
}

with test_tabs

test "the first vote goes as README.md shows" {
  tab = open_page()
  expect tab.is_visible("Who comes inside?")
  decide(tab, "Tenor Luca")
  expect tab.is_visible("Which way?") and answers(tab)[1] == "To the Bakery"
  expect supporters(tab, 2) == ["Tenor Luca likes food"]
  tab.click(role(:radio, "To the Firework Shop"))
  tab.click(role(:radio, "Promise Tenor Luca"))
  expect status(tab).starts_with("“Tenor Luca, we'll stop at the Bathhouse. I promise!”")
  tab.click("Call the vote")
  wait(400ms)
  expect supporters(tab, 1) == ["You", "Tenor Luca takes your word swayed"]
  expect status(tab) == "A wins, 2 to 0."
  tab.click("Go on")
  expect time(tab) == "3:50" and tab.texts(css(".roster .errand")) == ["Bathhouse, promised"]
}

test "a window 1050 wide has one column, and a wider one has three with the by-laws above them" {
  tab = open_after("AAAAA")
  tab.resize(1050, 768)
  column = ["#story", "#vote", ".by-laws", ".roster"].map(part => tab.bounding_box(css(part)))
  for at in 1..column.size {
    (above, below) = (column[at - 1], column[at])
    expect above.y + above.height <= below.y and above.x == below.x and above.width == below.width
  }

  tab.resize(1051, 768)
  row = ["#story", "#vote", ".roster"].map(part => tab.bounding_box(css(part)))
  for at in 1..row.size {
    (left, right) = (row[at - 1], row[at])
    expect left.x + left.width <= right.x and left.y == right.y
  }

  by_laws = tab.bounding_box(css(".by-laws"))
  expect by_laws.y + by_laws.height <= row[0].y
}

test "nothing that a careless player does breaks the page" {
  set_time_limit(120s)
  tab = reach_fireworks()
  expect tab.run_random_steps(60) succeeds
}
