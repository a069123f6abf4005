import test_tabs { css }
import ../player { call_vote, decide, open_after, open_page, story }
import ../rules/people { Person }

with test_tabs

test "someone with only a keyboard can find out who lent a word" {
  tab = open_page()
  decide(tab, "Tenor Luca")
  expect story(tab).contains("Our new co-star had")
  tab.press("tab")
  tab.press("space")
  expect story(tab).contains("Our new co-star (Tenor Luca) had")
}

test "whatever a tooltip tells is also on a button or in the page's own text" {
  set_time_limit(120s)
  tab = open_after("A".repeat(each(3, 20)))
  if each(false, true) { tab.click("The story so far") }
  part = if tab.count(css("dialog")) > 0 { "dialog" } else { "#story" }
  tab.tap(css("{part} [type=checkbox]"))
  expect tab.count(css("[data-tip]:not(button, mark, .pin)")) == 0
  expect tab.count(css("{part} mark")) > 0
  for person in Person.all {
    expect tab.count(css("{part} mark + *", text: "({person.title})"))
      == tab.count(css("{part} mark[data-tip='Borrowed from {person.title}']"))
    if tab.count(css(".pin[data-tip^='{person.title}']")) > 0 and person.errand is some(place) {
      expect tab.has_text(css(".roster li", showing: person.title), place.title)
    }
  }
}

test "the story gives the whole of a delay" {
  expect story(open_after("A".repeat(16))).contains("It cost 20 minutes.")
}

test "a visitor who has just lost a vote still has their visit told" {
  tab = open_after("ABABABABABAABABABAB", town: 2)
  call_vote(tab, tab.texts(css(".answer strong"))[0])
  expect tab.texts(css(".answer.lost .supporter b")).has("Notary Wen")
  tab.click("Go on")
  expect story(tab).contains("Notary Wen got page nine signed.")
}
