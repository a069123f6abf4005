import test_tabs
import ../player { clock, open_after, open_page, reach_baths }

with test_tabs

test "the clock gives the time, and what the quickest way would leave" {
  tab = open_page()
  expect clock(tab) == "3:30 Dusk at 6:00 · 80 min to spare"
  tab.close()

  // Two long roads have taken 40 minutes, and four short ones and the last stretch would take 50.
  expect clock(reach_baths()) == "4:10 Dusk at 6:00 · 60 min to spare"
}

test "the clock has no time to spare for a dragon that's too short to get there by dusk" {
  tab = open_after("ABAAAAA")
  expect tab.is_visible("Inside: 2 votes, 4 legs")

  // It has 75 minutes, and the walk takes 50. But even with every recruit, it will be a pair of
  // legs short at the piano, the Inspector and the gate.
  expect clock(tab) == "4:45 Dusk at 6:00 · running 5 min late"
}
