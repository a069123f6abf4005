import test_tabs { css, role, wait }
import ./player {
  always_a, call_vote, card, decide, fill_dragon, open_after, open_page, reach_baths,
  reach_fireworks, reload, save_after, status, store_save, stored_save, story, supporters, vote,
}
import ./rules/diary { current_edition }

with test_tabs

test "the first recruit turns I into we, and lends the narrator some words" {
  tab = open_page()
  expect story(tab).starts_with("I made the dragon") and tab.count(css("#story mark")) == 0
  expect tab.is_disabled("Decide")
  decide(tab, "Tenor Luca")
  expect story(tab).contains("there was a we. Our new co-star had to steam his high C.")
  expect tab.texts(css("#story mark")) == ["co-star", "The great spotlight"]
  expect tab.is_visible("With words from the actors") and tab.is_focused(css("#story"))
}

test "the cards say what each answer offers and costs" {
  tab = open_page()
  expect tab.texts(css(".answer .errand")) == [
    "Wants to restock the distress flares, at the Firework Shop in block 2.",
    "Wants to steam his high C, at the Bathhouse in block 3.",
  ]
  decide(tab, "Tenor Luca")
  expect tab.texts(css(".answer small")) == ["20 min", "10 min"]
  expect tab.texts(css(".answer .wish")) == ["mischief", "applause", "food", "calm", "haste"]
}

test "the head breaks a tie" {
  tab = open_page()
  decide(tab, "Tenor Luca")
  call_vote(tab, "To the Firework Shop")
  expect status(tab) == "It's 1 to 1, and you break the tie for A."
  tab.click("Go on")
  expect story(tab).contains("the long way, to the Firework Shop")
}

test "the dragon goes where the majority wants, and not where the head does" {
  tab = reach_fireworks()
  vote(tab, "Press on")
  call_vote(tab, "To the Bell Tower")
  expect supporters(tab, 1) == ["Tenor Luca has an errand there", "Old Finn has an errand there"]
  expect supporters(tab, 2) == ["You"]
  expect status(tab) == "A wins, 2 to 1. You're outvoted."
  tab.click("Go on")
  expect story(tab).contains("to the Bathhouse")
}

test "a promise brings someone over" {
  tab = reach_fireworks()
  expect supporters(tab, 1) == ["Old Finn hates haste"]
  expect supporters(tab, 2) == ["Tenor Luca hates mischief"]
  call_vote(tab, "Press on", plea: "Promise Old Finn")
  expect supporters(tab, 2)
    == ["You", "Tenor Luca hates mischief", "Old Finn takes your word swayed"]
  expect status(tab) == "B wins, 3 to 0."
}

test "mentioning a wish sways someone who cares about it" {
  tab = reach_baths()
  vote(tab, "Give the dragon a bath")
  vote(tab, "To the Dumpling Market")

  // For Luca, Odile is a fellow actor (2), and Zuzu brings music (3) but also mischief (-2).
  expect supporters(tab, 1).has("Tenor Luca wants another actor")
  tab.click(role(:radio, "Zuzu"))
  tab.click(role(:radio, "Mention music"))
  expect status(tab).starts_with("“Think of the music!”")
  expect status(tab).ends_with("music will count triple with Tenor Luca and Bailiff Stig.")
  tab.click("Call the vote")
  expect supporters(tab, 1) == ["Bailiff Stig hates music"]
  expect supporters(tab, 2) == ["You", "Tenor Luca loves music swayed"]
}

test "changing sides forgets the plea, and withdraws promises that couldn't be kept" {
  tab = reach_fireworks()
  vote(tab, "Press on")
  tab.click(role(:radio, "To the Bathhouse"))
  tab.click(role(:radio, "Promise Old Finn"))
  tab.click(role(:radio, "To the Bell Tower"))
  expect tab.is_checked(role(:radio, "Say nothing"))
  expect tab.texts(css(".plea"))
    == ["Say nothing", "Mention mischief", "Mention calm", "Mention haste"]
}

test "a double click doesn't skip the count, and a reload doesn't undo it" {
  tab = reach_fireworks()
  tab.click(role(:radio, "Press on"))
  tab.double_click("Call the vote")
  expect status(tab) == "B wins, 2 to 1."
  reload(tab)
  expect status(tab) == "B wins, 2 to 1." and tab.is_disabled(role(:radio, "Try breathing fire"))
}

test "a vote can be taken from the keyboard" {
  tab = open_page()
  tab.focus(role(:radio, "Deckhand Lu"))
  tab.press("space")
  tab.press("enter")
  expect story(tab).starts_with("Deckhand Lu crawled")
}

test "two tabs show the same afternoon, and a half-made vote doesn't carry over" {
  first = open_page()
  second = open_page()
  first.click(role(:radio, "Deckhand Lu"))
  decide(second, "Tenor Luca")
  wait(1s)
  expect story(first).starts_with("Tenor Luca crawled") and first.is_disabled("Call the vote")
}

test "a vote from a tab that's behind isn't counted for a question that it never saw" {
  tab = open_page()
  tab.click(role(:radio, "Deckhand Lu"))

  // Another tab takes in Luca at the same moment, before this one has heard of it.
  other_tabs = save_after("B")
  store_save(tab, other_tabs, is_heard: false)
  tab.click("Decide")
  reload(tab)
  expect story(tab).starts_with("Tenor Luca crawled") and tab.is_visible("Which way?")
}

test "a tab that was left at the window doesn't erase the game that another has begun since" {
  tab = open_after(always_a)
  other_tabs = save_after("B", town: 2)
  store_save(tab, other_tabs, is_heard: false)
  tab.click("On to the next town")
  tab.click("Set out")
  expect stored_save(tab) == other_tabs and tab.is_visible("Which way?")
}

test "a yes to starting again is only for the story that it was asked about" {
  tab = open_after("AA")
  tab.click("Start again")
  other_tabs = save_after("B", town: 2)
  store_save(tab, other_tabs)
  tab.click("Go back")
  expect stored_save(tab) == other_tabs
}

test "no button on any screen lets a tab that's behind change the saved game" {
  set_time_limit(120s)
  screen = each("alone", "voting", "counted", "arrived")
  tab = open_after(match screen {
    "alone" => ""
    "arrived" => always_a
    else => "AA"
  })

  if screen == "counted" { call_vote(tab, "Old Finn") }
  own = stored_save(tab)
  other_tabs = save_after("B", town: 2)
  tools =
    List.filled_by(tab.count(css(".tools button")), i => css(".tools button:nth-child({i + 1})"))
  for button in tools + tab.texts(css(".desk button")) {
    store_save(tab, own)
    if screen is "alone" | "voting" { tab.click(card(1)) }
    store_save(tab, other_tabs, is_heard: false)
    tab.click(button)

    // That's "Close" in something to read, and yes to a question.
    if tab.count(css("dialog")) > 0 { tab.click(css("dialog button:last-child")) }
    wait(1s)
    expect (button, stored_save(tab)) == (button, some(other_tabs))
  }
}

test "a promise outlasts a reload, and shows in its holder's ballot" {
  set_time_limit(120s)
  tab = reach_baths()
  reload(tab)
  call_vote(tab, "Press on", plea: "Mention haste")
  expect supporters(tab, 1).has("Tenor Luca holds you to your word")
}

test "each borrowed word on the page is marked as lent by someone in the largest group" {
  tab = fill_dragon()
  actors = ["Tenor Luca", "Dame Odile", "Understudy Kit", "Signor Fausto"]
  expect tab.is_visible("In the words of the actors")
  expect tab.texts(css("#story mark")) == ["declaimed", "co-star", "strove heroically", "sashayed"]
  expect actors.sum(name => tab.count(css("#story mark[data-tip='Borrowed from {name}']"))) == 4
}

test "a damaged save starts the afternoon again" {
  set_time_limit(120s)
  tab = reach_fireworks()
  save = each("nonsense", `{"town":0}`, `{"moves":["go_on"]}`)
  store_save(tab, save.replace("}", ",\"edition\":{current_edition}}"))
  reload(tab)
  expect story(tab).starts_with("I made the dragon")
  decide(tab, "Tenor Luca")
  expect story(tab).starts_with("Tenor Luca crawled")
}

test "the game can be played when nothing can be saved" {
  tab = open_page()
  tab.set_storage_full(true)
  decide(tab, "Tenor Luca")
  vote(tab, "To the Bakery")
  expect story(tab).contains("to the Bakery")
}

test "on a phone, nothing overflows, and going on brings the story and the block into view" {
  tab = open_after("A".repeat(11))
  tab.resize(360, 640)
  call_vote(tab, "To the Bandstand")
  expect not tab.overflows_horizontally(css("html"))
  tab.click("Go on")
  wait(1s)
  picture = tab.bounding_box(css("canvas"))
  expect picture.y + picture.height <= tab.bounding_box(css("#story")).y < 400.0
  expect 0.0 <= tab.bounding_box(css("[aria-current]")).x < 200.0
}

test "the drums are off at first, and a vote goes through with them on" {
  tab = reach_fireworks()
  expect tab.attribute("Drums", "aria-pressed") == "false"
  tab.click("Drums")
  expect tab.attribute("Drums", "aria-pressed") == "true"
  vote(tab, "Press on")
  expect tab.is_visible("Which way?")
}

test "nothing that a careless player does breaks the page" {
  set_time_limit(120s)
  tab = reach_fireworks()
  expect tab.run_random_steps(60) succeeds
}
