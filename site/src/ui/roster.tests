import test_tabs { css }
import ../player {
  answers, call_vote, decide, fill_dragon, inside, open_after, open_page, reach_baths, reload,
  standing, story, vote, warnings_in,
}

with test_tabs

test "alone, the roster has only the head" {
  tab = open_page()
  expect tab.is_visible("Inside: 1 vote, 2 legs") and tab.count(css(".roster li")) == 1
}

test "the roster lists a full dragon from the head to the tail" {
  tab = fill_dragon()
  expect tab.is_visible("Inside: 8 votes, 16 legs")
  expect inside(tab) == [
    "You", "Tenor Luca", "Little Bao", "Bosun Ada", "Dame Odile", "Chef Bruno", "Understudy Kit",
    "Signor Fausto",
  ]
  expect tab.texts(css(".roster .errand")).last() == "going to Grandmother's"
}

test "the roster and the map follow each errand until it's run" {
  tab = reach_baths()
  expect tab.is_visible("Inside: 4 votes, 8 legs")
  expect tab.texts(css(".roster .errand"))
    == ["Bathhouse, promised", "off at Bathhouse", "Dumpling Market"]
  expect tab.texts(css(".roster .tastes"))[1] == "Loves calm, likes music, hates haste"
  expect tab.texts(css(".place:has(.pin)")) == ["Bathhouse", "Dumpling Market 20′"]
  expect tab.count(css(".pin")) == 3 and tab.count(css(".pin.promised")) == 1
  vote(tab, "Give the dragon a bath")
  expect tab.texts(css(".roster .name")) == [
    "You the head, who breaks ties",
    "Tenor Luca actor errand run",
    "Bailiff Stig lawyer Dumpling Market",
  ]
  expect tab.count(css(".pin")) == 1
}

test "breaking a promise loses the guest, and their words go with them" {
  tab = reach_baths()
  vote(tab, "Press on", plea: "Promise Bailiff Stig")
  expect story(tab).contains("Tenor Luca had been promised")
  expect tab.texts(css(".roster .errand")) == ["errand missed", "Dumpling Market, promised"]
  expect tab.is_visible("With words from the sailors and lawyers")
  expect tab.count(css(`mark[data-tip="Borrowed from Old Finn"]`)) > 0
  expect tab.count(css(`mark[data-tip="Borrowed from Tenor Luca"]`)) == 0
}

test "a guest who keeps losing gives fair warning, and then leaves" {
  tab = open_page()
  decide(tab, "Tenor Luca")
  vote(tab, "To the Firework Shop")
  expect warnings_in(tab) == []
  vote(tab, "Tariq")
  expect warnings_in(tab) == ["Tenor Luca: Will leave if outvoted once more"]
  vote(tab, "Try breathing fire", plea: "Mention mischief")
  expect story(tab).contains("Tenor Luca, outvoted three times running")
  expect tab.is_visible("Inside: 2 votes, 4 legs")
}

test "the warning and the help allow for a guest who is outvoted into their own errand" {
  tab = open_after("A", town: 47)
  vote(tab, "To the Harbor", plea: "Mention haste")
  vote(tab, "Old Finn")
  warnings = warnings_in(tab)

  // Pho has lost twice. Haste is now worth 6 to her, against 4 for her errand, and she loses again.
  vote(tab, "Race the dragon boats", plea: "Mention haste")
  expect story(tab).contains("2 to 1") and tab.is_visible("Inside: 3 votes, 6 legs")
  expect warnings == ["Auntie Pho: Will leave if outvoted into pressing on"]
  tab.click("How to play")
  expect tab.has_text(css("dd"), "unless a promise holds them or that vote runs their errand.")
}

test "a guest who is outvoted once too often is shown as leaving, until they've gone" {
  tab = open_after("BBBB")
  expect warnings_in(tab) == ["Tenor Luca: Will leave if outvoted once more"]
  call_vote(tab, answers(tab)[1])
  expect warnings_in(tab) == ["Tenor Luca: Outvoted, and leaving"]
  reload(tab)
  expect warnings_in(tab) == ["Tenor Luca: Outvoted, and leaving"]
  tab.click("Go on")
  expect not tab.has_text(css(".roster"), "Tenor Luca")
}

test "a guest who has just won has no warning" {
  tab = open_after("BAB")
  expect warnings_in(tab) == ["Tenor Luca: Will leave if outvoted once more"]
  call_vote(tab, answers(tab)[1])
  expect warnings_in(tab) == []
}

test "a guest who is outvoted into getting off at their errand has no warning" {
  tab = open_after("BABBABABBBAA", town: 14)
  expect warnings_in(tab) == [
    "Bosun Ada: Will leave if outvoted once more",
    "Clerk Hobbs: Will leave if outvoted into pressing on",
  ]
  call_vote(tab, answers(tab)[0])
  expect tab.is_visible("A wins, 3 to 2.")
  expect tab.texts(css(".answer.lost .supporter b")) == ["Bosun Ada", "Clerk Hobbs"]
  expect warnings_in(tab) == ["Bosun Ada: Outvoted, and leaving"]
}

test "under the actors' by-law, a guest who has lost only once has no warning at the count" {
  tab = open_after("ABABBBB", town: 16)
  expect standing(tab) == ["The show must go on"]
  call_vote(tab, answers(tab)[1])
  expect tab.texts(css(".answer.lost .supporter b")).has("Diva Rosa")
  expect warnings_in(tab) == ["Understudy Kit: Outvoted, and leaving"]
}
