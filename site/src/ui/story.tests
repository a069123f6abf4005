import test_tabs
import ../player { decide, open_page, story }

with test_tabs

test "someone with only a keyboard can find out who lent a word" {
  tab = open_page()
  decide(tab, "Tenor Luca")
  expect story(tab).contains("Our new co-star had")
  tab.press("tab")
  tab.press("space")
  expect story(tab).contains("Our new co-star (Tenor Luca) had")
}
