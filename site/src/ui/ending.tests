import json
import random
import test_tabs { BrowserTab, css, role, wait }
import ../art/camera { Camera }
import ../art/stage { spacing }
import ../player {
  always_a, answers, clock, full_town, inside, light_every_lantern, open_after, open_page,
  reach_baths, reload, save_after, store_save, story, vote,
}
import ../rules/diary { Diary, TownNumber }
import ../rules/people { Person }
import ../rules/walks { after_votes, last_move, random_walk }
import ../story/cast

with test_tabs

test "a whole afternoon, played well, lights every lantern and leads on to the next town" {
  set_time_limit(120s)
  tab = light_every_lantern()
  expect tab.is_visible("Grandmother lights all three lanterns!")
  expect tab.texts(css(".results .lit b")) == ["5:55", "14 legs", "3 errands"]
  expect tab.is_visible("In town 1, you were outvoted in 0 of 21 votes.")
  expect story(tab).contains("gold in the last of the light")
  expect story(tab).contains("a singed whisker, a rubber duck and a book due back on Tuesday")
  tab.click("On to the next town")
  expect tab.is_visible("Set out in town 2?")
  tab.click("Set out")
  expect story(tab).starts_with("I made the dragon") and tab.is_focused(css("#story"))
  expect tab.texts(css(".route li:nth-child(2) .place"))
    == ["Bell Tower 15′", "Dumpling Market 10′"]
}

test "a dragon that stops for everything is late and short of legs" {
  // The roads take 85 minutes, the stops 140, and four missing pairs of legs 40.
  tab = open_after(always_a)
  expect tab.is_visible("Grandmother lights one lantern")
  expect tab.texts(css(".results li:not(.lit) b")) == ["7:55", "8 legs"]
  expect clock(tab) == "7:55 Dusk at 6:00 · 115 min late"
  expect tab.is_visible("In town 1, you were outvoted in 1 of 20 votes.")
  expect story(tab).contains("in the dark") and story(tab).contains("she leaned out")
  tab.click("Try this town again")
  tab.click("Go back")
  expect tab.is_visible(role(:radio, "Deckhand Lu"))
}

test "an afternoon can end with no lantern" {
  tab = open_after("AABABABBABBAAAAAABB")
  expect tab.is_visible("No lanterns, but she's glad that you came")
  expect tab.texts(css(".results li:not(.lit) b")) == ["6:40", "10 legs", "2 errands"]
}

test "the town after the last is town 1" {
  tab = open_after("AABAABBAAAAABBAAABBB", town: 9999)
  tab.click("On to the next town")
  expect tab.is_visible("Set out in town 1?")
  tab.click("Set out")
  expect answers(tab) == ["Deckhand Lu", "Tenor Luca"]
}

test "the goals count errands, and say when a promise has been broken" {
  set_time_limit(120s)
  tab = reach_baths()
  expect tab.texts(css(".goals small")) == ["0 so far"]
  if each(true, false) {
    vote(tab, "Give the dragon a bath")
    expect tab.texts(css(".goals small")) == ["2 so far"]
  } else {
    vote(tab, "Press on", plea: "Promise Bailiff Stig")
    expect tab.texts(css(".goals small")) == ["broken"]
  }
}

// On some screens this button comes up right under the pointer, where "Go on" was.
test "one stray click at the window doesn't throw the story away" {
  tab = open_after(always_a)
  tab.click("Try this town again")
  reload(tab)
  expect story(tab).contains("she leaned out")
}

test "the page says why Wen's visit to Grandmother isn't a third errand" {
  tab = open_after("ABBABBABBBAABABBBBBBA", town: 2)
  expect story(tab).contains("Notary Wen got page nine signed.")
  expect tab.texts(css(".results b")) == ["5:40", "12 legs", "2 errands"]
  expect tab.texts(css(".results .lit b")) == ["5:40", "12 legs"]
  expect tab.texts(css(".results small"))[2] == "Run 3 errands on the way, break no promise"
  expect tab.texts(css(".roster .name")).has("Notary Wen lawyer visited Grandmother")
  tab.click("How to play")
  expect tab.has_text(css("dd"), "A visit to Grandmother doesn't count")
}

test "every errand that the story tells is either counted by the lantern or marked as a visit" {
  set_time_limit(120s)
  town = each(1..=6)
  var rng = random.new(town), letters = ""
  while after_votes(town, letters).step != :arrived {
    letters.add(["A", "B"][rng.below(2)])

    // The results give no count once one of the lawyers' promises is broken, so draw again.
    if promises_broken(after_votes(town, letters)) > 0 { letters = "" }
  }

  tab = open_after(letters, town: town)
  visitors = inside(tab).filter(name => {
    tab.has_text(css(".roster li", showing: name), "visited Grandmother")
  })

  counted = tab.texts(css(".results b"))[2]
  tab.click("The story so far")
  whole_story = tab.texts(css("dialog p")).join(" ")
  told = Person.all.filter(person => whole_story.contains(cast.errand_done(person).cut('[').0))
  expect counted == (told.size - visitors.size).with_noun("errand", "errands")
  expect visitors.sorted()
    == told.filter(person => person.errand is none).map(person => Text(person.title)).sorted()
}

// Lists the goals whose lanterns are dark.
fn lost_goals(tab: BrowserTab) -> List<Text> { tab.texts(css(".goals li.lost")) }

test "a goal's lantern goes dark when it's lost, and not before" {
  set_time_limit(120s)
  (late, short) = ("Reach the window by 6:00 lost", "Arrive on 12 legs or more lost")
  tab = open_after("A".repeat(10))
  expect clock(tab) == "4:55 Dusk at 6:00 · 25 min to spare"
  expect lost_goals(tab) == [] and tab.count(css(".goals li")) == 3
  store_save(tab, save_after("A".repeat(11)))
  expect clock(tab) == "5:25 Dusk at 6:00 · running 25 min late"
  expect lost_goals(tab) == [late]

  // There are two recruits to come, after 14 votes and after 15.
  store_save(tab, save_after("A".repeat(14)))
  expect tab.is_visible("Inside: 4 votes, 8 legs") and lost_goals(tab) == [late]
  store_save(tab, save_after("A".repeat(15)))
  expect tab.is_visible("Inside: 3 votes, 6 legs") and lost_goals(tab) == [late, short]
  store_save(tab, save_after("A".repeat(19)))
  expect lost_goals(tab) == [late, short]
}

test "all afternoon, the dark lanterns are just those that are lost, and each has its word" {
  set_time_limit(120s)
  tab = open_page()
  var seen = Set<(Lantern, Bool)>()
  for town in 1..=4 {
    var diary = Diary(TownNumber(town))
    for parade in random_walk(town, town)[1..] {
      diary.moves.push(last_move(parade))
      if parade.tally is none { continue }
      store_save(tab, json.encode(diary))
      lost = Lantern.all.filter(lantern => outcome.is_lost(lantern, parade))
      expect lost_goals(tab)
        == lost.map(it => "{goal(it)} {if it == :good_neighbor { "broken" } else { "lost" }}")
      expect tab.count(css(".goals li", showing: "lost")) == lost.count(it => it != :good_neighbor)
      expect lost.has(:by_dusk) == clock(tab).contains("running")
      for lantern in Lantern.all { seen.add((lantern, lost.has(lantern))) }
    }
  }

  expect seen.size == 6
}

test "the story, the results and the picture all agree on how the afternoon ended" {
  set_time_limit(120s)
  (town, letters, results, lit) = each(
    (2, "ABAAABAAABAAAAAAAAAA", "5:50, 10 legs, 4 errands", [true, false, true]),
    (3, "AAABAAAABAABABBBAAAA", "6:05, 14 legs, 3 errands", [false, true, true]),
    (full_town, "BAABAAAABBAABBAAAAAAA", "6:00, 14 legs, 3 errands", [true, true, true]),
    (2, "ABBABBABBBAABABBBBBBA", "5:40, 12 legs, 2 errands", [true, true, false]),
  )

  tab = open_after(letters, town: town)
  expect tab.texts(css(".results b")).join(", ") == results
  expect tab.has_text(css("#ending"), if lit.has(false) { "two lanterns" } else { "all three" })
  expect story(tab).contains(if lit[0] { "gold in the last of the light" } else { "in the dark" })
  expect story(tab).contains(if lit[1] { "hoisted the head" } else { "she leaned out" })
  tab.resize(1100, 824)
  wait(1s)

  // The lanterns under the window hang 34 apart, and the first is about 175 ahead of the head's
  // feet.
  guests = tab.count(css(".roster li")) - 1
  head_x = -Camera(1100.0, 354.0, 0.0, spacing * F64(guests)).left
  for at, is_lit in lit {
    expect tab.count(css(".results .lit:nth-child({at + 1})")) == if is_lit { 1 } else { 0 }
    expect is_lit == (tab.color_at(css("canvas"), head_x + 178.0 + 34.0 * F64(at), 151.0).r > 200)
  }
}
