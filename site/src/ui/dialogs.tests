import test_tabs { css, role }
import ../player { open_page, reach_baths, story }
import ../rules/aftermath { patience_in_a_show }
import ../rules/by_laws { minutes_of_speeches, minutes_to_furl_sail, minutes_under_sail }
import ../rules/motions { quorum }
import ../rules/obstacles { Obstacle }
import ../rules/opinion { Motive, appeal_strength }

with test_tabs

test "the help gives the numbers that the rules use" {
  tab = open_page()
  tab.click("How to play")
  help = tab.texts(css("dd")).join(" ")
  times = ["nothing", "once", "double", "triple", "quadruple"][appeal_strength]
  numbers = ["zero", "one", "two", "three", "four"]
  for sentence in [
    "loves is worth {Motive.loves.weight} to them, what they like {Motive.likes.weight},",
    "what they hate −{-Motive.hates.weight}.",
    "errand is worth {Motive.errand.weight},",
    "their own kind {Motive.own_folk.weight}.",
    "haste is worth {Motive.grandmother.weight} more.",
    "it counts {times} for everyone",
    "costs {Obstacle.cart.delay(2)} minutes for each pair",
    "outvoted {patience} times running",
    "a folk with {numbers[quorum]} or more inside",
    "worth {Motive.own_by_law.weight} more to a guest of that folk",
    "Hoist a sail (sailors, offers haste and music). Every road takes {minutes_under_sail} minutes",
    "Stops take {minutes_to_furl_sail} minutes more",
    "Stops take {minutes_of_speeches} minutes less",
    "{["No", "One", "Two", "Three"][patience_in_a_show]} lost votes running make a guest leave",
    "come on {legs_to_reach_window} legs or more",
    "run {errands_for_lantern} errands on the way",
  ] {
    expect help.contains(sentence)
  }
}

test "the help says who tells a stop for an errand" {
  tab = open_page()
  tab.click("How to play")
  expect tab.has_text(
    css("dl"),
    "a guest tells the stop that runs their errand in their own words, unless they get off there.",
  )
}

test "the help opens and closes, and leaves a half-made vote alone" {
  tab = open_page()
  tab.click(role(:radio, "Tenor Luca"))
  tab.click("How to play")
  expect tab.texts(css("dt")) == [
    "Votes", "Wishes", "Your plea", "Legs", "Motions", "By-laws", "How by-laws meet", "Lanterns",
    "The story",
  ]
  tab.click("Close")
  expect tab.is_checked(role(:radio, "Tenor Luca"))
}

test "the story so far keeps each chapter in the voice that it was told in" {
  tab = reach_baths()
  tab.click("The story so far")
  paragraphs = tab.texts(css("dialog p"))
  expect paragraphs.size == 2 * 7
  expect paragraphs[0].starts_with("I made the dragon") and paragraphs[2].contains("co-star")
  expect paragraphs[12..].join(" ") == story(tab)
  tab.press("escape")
  expect tab.count(css("dialog")) == 0
}
