import test_tabs
import ../player { reach_fireworks, vote }

with test_tabs

test "the drums are off at first, and a vote goes through with them on" {
  tab = reach_fireworks()
  expect tab.attribute("Drums", "aria-pressed") == "false"
  tab.click("Drums")
  expect tab.attribute("Drums", "aria-pressed") == "true"
  vote(tab, "Press on")
  expect tab.is_visible("Which way?")
}
