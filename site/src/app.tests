// The page as a whole. Each part has its tests beside it, and player.tests has the shared steps.
import test_tabs
import ./player { reach_fireworks }

with test_tabs

test "nothing that a careless player does breaks the page" {
  set_time_limit(120s)
  tab = reach_fireworks()
  expect tab.run_random_steps(60) succeeds
}
