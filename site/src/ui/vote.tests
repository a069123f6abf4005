import test_tabs { css, role }
import ../player {
  call_vote, decide, open_page, reach_baths, reach_fireworks, reload, status, story, supporters,
  vote,
}

with test_tabs

test "the head breaks a tie" {
  tab = open_page()
  decide(tab, "Tenor Luca")
  call_vote(tab, "To the Firework Shop")
  expect status(tab) == "It's 1 to 1, and you break the tie for A."
  tab.click("Go on")
  expect story(tab).contains("the long way, to the Firework Shop")
}

test "the dragon goes where the majority wants, and not where the head does" {
  tab = reach_fireworks()
  vote(tab, "Press on")
  call_vote(tab, "To the Bell Tower")
  expect supporters(tab, 1) == ["Tenor Luca has an errand there", "Old Finn has an errand there"]
  expect supporters(tab, 2) == ["You"]
  expect status(tab) == "A wins, 2 to 1. You're outvoted."
  tab.click("Go on")
  expect story(tab).contains("to the Bathhouse")
}

test "a promise brings someone over" {
  tab = reach_fireworks()
  expect supporters(tab, 1) == ["Old Finn hates haste"]
  expect supporters(tab, 2) == ["Tenor Luca hates mischief"]
  call_vote(tab, "Press on", plea: "Promise Old Finn")
  expect supporters(tab, 2)
    == ["You", "Tenor Luca hates mischief", "Old Finn takes your word swayed"]
  expect status(tab) == "B wins, 3 to 0."
}

test "mentioning a wish sways someone who cares about it" {
  tab = reach_baths()
  vote(tab, "Give the dragon a bath")
  vote(tab, "To the Dumpling Market")

  // For Luca, Odile is a fellow actor (2), and Zuzu brings music (3) but also mischief (-2).
  expect supporters(tab, 1).has("Tenor Luca wants another actor")
  tab.click(role(:radio, "Zuzu"))
  tab.click(role(:radio, "Mention music"))
  expect status(tab).starts_with("“Think of the music!”")
  expect status(tab).ends_with("music will count triple with Tenor Luca and Bailiff Stig.")
  tab.click("Call the vote")
  expect supporters(tab, 1) == ["Bailiff Stig hates music"]
  expect supporters(tab, 2) == ["You", "Tenor Luca loves music swayed"]
}

test "changing sides forgets the plea, and withdraws promises that couldn't be kept" {
  tab = reach_fireworks()
  vote(tab, "Press on")
  tab.click(role(:radio, "To the Bathhouse"))
  tab.click(role(:radio, "Promise Old Finn"))
  tab.click(role(:radio, "To the Bell Tower"))
  expect tab.is_checked(role(:radio, "Say nothing"))
  expect tab.texts(css(".plea"))
    == ["Say nothing", "Mention mischief", "Mention calm", "Mention haste"]
}

test "a double click doesn't skip the count, and a reload doesn't undo it" {
  tab = reach_fireworks()
  tab.click(role(:radio, "Press on"))
  tab.double_click("Call the vote")
  expect status(tab) == "B wins, 2 to 1."
  reload(tab)
  expect status(tab) == "B wins, 2 to 1." and tab.is_disabled(role(:radio, "Try breathing fire"))
}

test "a vote can be taken from the keyboard" {
  tab = open_page()
  tab.focus(role(:radio, "Deckhand Lu"))
  tab.press("space")
  tab.press("enter")
  expect story(tab).starts_with("Deckhand Lu crawled")
}
