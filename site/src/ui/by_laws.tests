import test_tabs { BrowserTab, css, role, wait }
import ../player {
  answers, call_vote, filling_votes, full_town, inside, open_after, reload, standing, status, story,
  supporters, time, vote, warnings_in,
}

with test_tabs

fn minutes(tab: BrowserTab) -> List<Text> { tab.texts(css(".answer .title small")) }

test "a recruit's card names the by-law that they'd bring" {
  tab = open_after("AA")
  expect tab.texts(css(".answer:nth-child(1) .motion")) == ["Could move “Hoist a sail”"]
  expect tab.count(css(".answer:nth-child(2) .motion")) == 0
}

test "the sailors carry their motion against a head who says nothing" {
  tab = open_after("AAAA")
  expect time(tab) == "4:10" and tab.is_visible("The sailors move “Hoist a sail”")
  expect tab.texts(css(".answer:nth-child(1) .effect"))
    == ["Every road takes 10 minutes, so neither offers haste. Stops take 5 minutes more."]
  expect tab.texts(css(".answer .wish")) == ["haste", "music", "calm"]
  expect supporters(tab, 1)
    == ["Deckhand Lu stands with the sailors", "Old Finn stands with the sailors"]
  call_vote(tab, "Leave things as they are")
  expect status(tab) == "A wins, 2 to 1. You're outvoted." and standing(tab) == []
  tab.click("Go on")
  expect time(tab) == "4:10" and story(tab).contains("“Hoist a sail” was adopted.")
  expect tab.texts(css(".by-laws li")) == [
    "Hoist a sail Every road takes 10 minutes, so neither offers haste. Stops take 5 minutes more.",
  ]
}

test "a mention of calm defeats it, and the roads stay as they were" {
  tab = open_after("AAAA")
  call_vote(tab, "Leave things as they are", plea: "Mention calm")
  expect supporters(tab, 2) == ["You", "Old Finn loves calm swayed"]
  expect status(tab) == "B wins, 2 to 1."
  tab.click("Go on")
  expect time(tab) == "4:10" and story(tab).contains("“Hoist a sail” was rejected.")
  expect minutes(tab) == ["20 min", "10 min"] and tab.count(css(".by-laws")) == 0
}

test "under sail, the cards and the route give the new minutes, and haste can't be mentioned" {
  tab = open_after("AAAAA")
  expect minutes(tab) == ["10 min", "10 min"]
  expect tab.texts(css(".route li:nth-child(3) .place")) == ["Bathhouse 10′", "Bell Tower 10′"]
  expect tab.texts(css(".route .place small")).all(text => text == "10′")
  tab.click(role(:radio, "To the Bathhouse"))
  expect tab.texts(css(".plea"))
    == ["Say nothing", "Mention mischief", "Mention calm", "Promise Old Finn"]
  expect tab.texts(css(".barred")) == ["Hoist a sail: there's no haste to mention."]
  for answer in ["To the Bathhouse", "Bailiff Stig"] { vote(tab, answer) }
  expect minutes(tab) == ["25 min", "0 min"]
  tab.click(role(:radio, "Press on"))
  expect tab.is_visible(role(:radio, "Mention haste")) and tab.count(css(".barred")) == 0
  vote(tab, "Give the dragon a bath")
  expect time(tab) == "4:45" and standing(tab) == ["Hoist a sail"]
  expect inside(tab) == ["You", "Deckhand Lu", "Captain Obi"]
}

test "a promise in writing shows like any other, and breaking it loses the third lantern" {
  tab = open_after("BAAAAAA", town: 5)
  expect standing(tab) == ["Put it in writing"]
  expect story(tab).contains("The lawyers took down a promise to Old Finn")
  expect tab.texts(css(".errand-promised")) == ["Bandstand, promised", "off at Bathhouse, promised"]
  call_vote(tab, "Press on")
  expect status(tab) == "It's 2 to 2, and you break the tie for B."
  tab.click("Go on")
  expect story(tab).contains("Registrar Vale had been promised")
  expect story(tab).contains("“Put it in writing” had lapsed.") and standing(tab) == []
  expect tab.texts(css(".goals small")) == ["broken"]
  expect tab.texts(css(".errand-promised")) == ["off at Bathhouse, promised"]
}

test "while the show goes on, nobody is said to get off, and one lost vote brings a warning" {
  expect open_after("AAAA", town: 16).has_text(css(".roster li", showing: "Kit"), "off at")
  tab = open_after("AAAAAAA", town: 16)
  expect tab.texts(css(".roster .name")).has("Understudy Kit actor Opera House")
  vote(tab, "Go on in Act Two")
  expect tab.texts(css(".roster .name")).has("Understudy Kit actor errand run")
  expect warnings_in(tab) == ["Winnie: Will leave if outvoted once more"]
  vote(tab, answers(tab)[1])
  expect time(tab) == "4:40" and story(tab).contains("Winnie, outvoted twice running")
}

test "second helpings hold back the warning, which comes when they lapse" {
  tab = open_after("ABABBBABABABA", town: 173)
  expect standing(tab) == ["Second helpings"] and warnings_in(tab) == []
  expect tab.texts(css(".answer:nth-child(2) .wishes")) == ["Offers nothing"]
  tab.click(role(:radio, "Press on"))
  expect tab.texts(css(".barred")) == ["Second helpings: there's no haste to mention."]
  vote(tab, "Wait for the moon cakes")
  expect standing(tab) == [] and warnings_in(tab) == ["Pip: Will leave if outvoted once more"]
  vote(tab, answers(tab)[0])
  expect story(tab).contains("Pip, outvoted four times running")
}

test "when two by-laws leave nothing to say, the page names both" {
  tab = open_after("AAABAABABAAABA", town: 2)
  expect time(tab) == "4:50" and standing(tab) == ["Put it in writing", "No speeches"]
  expect tab.texts(css("li:has(.errand-promised) .name b")) == ["Winnie", "Little Bao"]
  expect minutes(tab) == ["5 min", "0 min"]
  for answer in ["Tiptoe through", "Press on"] {
    tab.click(role(:radio, answer))
    expect tab.texts(css(".plea")) == ["Say nothing"]
    expect status(tab) == "There's no plea that you can make."
    expect tab.texts(css(".barred")) == [
      "Put it in writing: every errand is already promised.",
      "No speeches: you can't mention a wish.",
    ]
  }
}

test "three by-laws are in view above a full roster, outlast a reload, and last to the window" {
  set_time_limit(120s)
  tab = open_after("ABAABABBBBABABABBAAAB", town: 6)
  tab.resize(1366, 768)
  call_vote(tab, "Press on")
  seen = tab.screen()
  reload(tab)
  wait(1s)
  expect tab.screen() == seen
  expect standing(tab) == ["Second helpings", "The show must go on", "No speeches"]
  expect tab.bounding_boxes(css(".by-laws b"))
    .all(box => 0.0 <= box.y and box.y + box.height <= 768.0)
  expect minutes(tab) == ["10 min", "0 min"]
  tab.click("Go on")
  expect tab.texts(css(".results b")) == ["6:00", "16 legs", "2 errands"]
  expect tab.is_visible("Grandmother lights two lanterns")
  expect tab.is_visible("In town 6, you were outvoted in 4 of 22 votes.")
}

test "while the cooks' by-law stands, the actors' isn't said to drive anyone out" {
  expect open_after("AAAA", town: 16).has_text(css(".effect"), "errand. Two lost votes running")
  tab = open_after("ABAABABBBBABAB", town: 6)
  expect tab.has_text(css(".effect"), "If the cooks' by-law lapses, two lost votes")
  vote(tab, "Adopt it")
  expect tab.has_text(css(".by-laws"), "If the cooks' by-law lapses, two lost votes")
}

test "a recruit isn't said to get off while the show goes on" {
  tab = open_after(filling_votes[..15], town: full_town)
  expect standing(tab) == ["The show must go on"]
  expect tab.texts(css(".answer .errand"))[0]
    == "Wants to see if anyone has fallen ill, at the Opera House in block 7."
  expect open_after("AA").texts(css(".answer .errand"))[0].ends_with(", and gets off there.")
}
