import test_tabs { BrowserTab, becomes_true, css }
import ../player {
  answers, call_vote, decide, fill_dragon, heading, inside, open_after, open_page, standing, status,
  story, time, vote, warnings_in,
}
import ../rules/people { Person }

with test_tabs

test "someone with only a keyboard can find out who lent a word" {
  tab = open_page()
  decide(tab, "Tenor Luca")
  expect story(tab).contains("Our new co-star had")
  tab.press("tab")
  tab.press("space")
  expect story(tab).contains("Our new co-star (Tenor Luca) had")
}

test "whatever a tooltip tells is also on a button or in the page's own text" {
  set_time_limit(120s)
  tab = open_after("A".repeat(each(3, 20)))
  if each(false, true) { tab.click("The story so far") }
  part = if tab.count(css("dialog")) > 0 { "dialog" } else { "#story" }
  tab.tap(css("{part} [type=checkbox]"))
  expect tab.count(css("[data-tip]:not(button, mark, .pin)")) == 0
  expect tab.count(css("{part} mark")) > 0
  for person in Person.all {
    expect tab.count(css("{part} mark + *", text: "({person.title})"))
      == tab.count(css("{part} mark[data-tip='Borrowed from {person.title}']"))
    if tab.count(css(".pin[data-tip^='{person.title}']")) > 0 and person.errand is some(place) {
      expect tab.has_text(css(".roster li", showing: person.title), place.title)
    }
  }
}

test "the story gives the whole of a delay" {
  expect story(open_after("A".repeat(16))).contains("It cost 20 minutes.")
}

test "a visitor who has just lost a vote still has their visit told" {
  tab = open_after("ABABABABABAABABABAB", town: 2)
  call_vote(tab, answers(tab)[0])
  expect tab.texts(css(".answer.lost .supporter b")).has("Notary Wen")
  tab.click("Go on")
  expect story(tab).contains("Notary Wen got page nine signed.")
}

// Gives the paragraphs with each borrowed word's lender after it.
fn credited(tab: BrowserTab, part: Str = "#story") -> List<Text> {
  if not tab.is_checked(css("{part} [type=checkbox]")) { tab.click(css("{part} [type=checkbox]")) }
  tab.texts(css("{part} p"))
}

const bell_tower = "We did hands-up (Tariq), 2 to 2, and the head had the last word. We did a big "
  + "skid (Tariq), wound up the stairs and pulled every rope at once. No WAY! (Tariq) Half the town "
  + "sat down to dinner, and two people got married. Tariq got his kite back, and three other people's."

const firework_shop =
  "We sang out (Deckhand Lu), 2 to 1. We dropped anchor (Deckhand Lu), and took "
    + "a Roman candle between the teeth. Great gales! (Deckhand Lu) The landlubbers (Deckhand Lu) "
    + "screamed in the nicest way, and only one whisker was lost. Deckhand Lu bought six flares, and "
    + "still had five on leaving."

test "a child tells his own errand among sailors, who then take the story back" {
  tab = open_after("AABABBA")
  expect heading(tab) == "Told by Tariq, then in the words of the sailors"
  expect credited(tab)[0] == bell_tower
  vote(tab, answers(tab)[0])
  expect story(tab).starts_with("We sang out")
  expect heading(tab) == "In the words of the sailors"
}

test "a teller's words are in their color, and pointing at one names them" {
  tab = open_after("AABABBA")
  expect tab.count(css("#story p:first-of-type mark")) == 3
  for nth in 1..=3 {
    word = css("#story p:first-of-type mark:nth-of-type({nth})")
    expect tab.attribute(word, "style") == "color: rgb(35, 122, 60);"
    tab.hover(word)
    expect becomes_true(2s, () => tab.is_visible("Borrowed from Tariq"))
  }
}

test "a teller has all of the stop's words, and groups that tie still share the next paragraph" {
  tab = open_after("AABA")
  expect heading(tab) == "Told by Deckhand Lu, then with words from the sailors and children"
  expect credited(tab) == [
    firework_shop,
    "The masthead lamp (Deckhand Lu) had begun to lean. At the corner we spotted (Tariq) a signpost, with the Bathhouse one way and the Bell Tower the other.",
  ]
}

test "a teller doesn't share the credit with others of their folk" {
  expect credited(open_after("AAAA"))[0] == firework_shop.replace("2 to 1", "and nobody disagreed")
}

test "two tellers take turns, beginning with the one who joined first" {
  tab = open_after("AABABAA", town: 25)
  expect heading(tab) == "Told by Stoker Yusuf and Dame Odile, then in the words of the sailors"
  expect tab.texts(css("#story p:first-of-type mark"))
    == ["sang out", "struck a pose", "good ship", "sublime", "happy as gulls behind a trawler"]
  tab.click("Name the lenders")
  (his, hers) = ("(Stoker Yusuf)", "(Dame Odile)")
  expect tab.texts(css("#story p:first-of-type small")) == [his, hers, his, hers, his]
}

test "two tellers' heading and story fit a laptop and a phone" {
  (width, height) = each((1366, 768), (390, 800))
  tab = open_after("AABABAA", town: 25)
  tab.resize(width, height)
  for part in ["html", "#story", "#story h2"] { expect not tab.overflows_horizontally(css(part)) }
  for box in tab.bounding_boxes(css("#story h2, #story p")) {
    expect 0.0 <= box.x and box.x + box.width <= F64(width)
    expect 0.0 <= box.y and box.y + box.height <= F64(height)
  }
}

test "a teller also tells of someone who leaves at the stop" {
  tab = open_after("BABBAABBAA")
  expect heading(tab) == "Told by Bailiff Stig, then in the words of the actors"
  expect story(tab).starts_with("We resolved, 4 to 1. We adjourned")
  expect credited(tab)[0].contains(
    "Tariq, outvoted three times running, withdrew from the case (Bailiff Stig) with great dignity."
  )
}

test "a guest tells the last stop, and the largest group tells the window and its visits" {
  tab = open_after("AABABAABABABABBABAA")
  expect heading(tab) == "Told by Noodle Jin, then in the words of the actors"
  expect story(tab)
    .contains("We crept like cold molasses between the shelves on the tips of our drumsticks.")
  paragraphs = credited(tab)
  expect tab.texts(css("#story p:first-of-type small")) == List.filled(3, "(Noodle Jin)")
  expect paragraphs[1..] == [
    "We came to the window in the dark. But a lamp was lit, for the Grande Dame (Signor Fausto) had waited up. We hadn't the shapely calves (Understudy Kit) to reach so high, so she leaned out as far as she dared. Signor Fausto sang, and only a small flowerpot was thrown.",
    "We handed up a singed whisker, a yard of bell rope, a cucumber sandwich, a toffee apple and a book due back on Tuesday, and she was drunk on bravos (Signor Fausto). “And which of you is the grandchild?” she asked. We put it to a vote.",
  ]
}

test "the largest groups tell a stop that runs no errand" {
  tab = open_after("BAAA")
  expect heading(tab) == "With words from the sailors and actors"
  expect credited(tab) == [
    "We declaimed (Tenor Luca), 2 to 1. We dropped anchor (Old Finn), and took a Roman candle between the teeth. Well! The groundlings (Tenor Luca) screamed in the nicest way, and only one whisker was lost.",
    "The great spotlight (Tenor Luca) had begun to lean. At the corner we sighted (Old Finn) a signpost, with the Bathhouse one way and the Bell Tower the other.",
  ]
}

test "the largest groups tell of pressing on past an errand" {
  tab = open_after("AABB")
  expect heading(tab) == "With words from the sailors and children"
  expect credited(tab) == [
    "We sang out (Deckhand Lu), 2 to 1. We ran super fast (Tariq), and the Firework Shop had to manage without the dragon.",
    "The masthead lamp (Deckhand Lu) was still high. At the corner we spotted (Tariq) a signpost, with the Bathhouse one way and the Bell Tower the other.",
  ]
}

test "a guest who gets off at their errand lends no word to the stop" {
  tab = open_after("BBAA", town: 6)
  expect heading(tab) == "With words from the actors"
  expect story(tab).contains("With that, Little Bao thanked us")
  expect tab.count(css("#story mark")) > 0
  expect tab.count(css("#story mark[data-tip='Borrowed from Little Bao']")) == 0
}

test "if one of two guests gets off at their errand, the other tells it all" {
  tab = open_after("BAAAAAA")
  expect heading(tab) == "Told by Tenor Luca, then with words from the lawyers and actors"
  expect credited(tab)[0]
    .contains("With that, Old Finn thanked us and exited stage left (Tenor Luca).")
  expect Set.of(tab.texts(css("#story p:first-of-type small"))) == Set.of(["(Tenor Luca)"])
}

test "a guest whom the actors' by-law keeps from getting off tells their errand" {
  tab = open_after("AAAAAAAA", town: 16)
  expect credited(tab)[0].contains("had fallen ill, and was drunk on bravos (Understudy Kit).")
  expect Set.of(tab.texts(css("#story p:first-of-type small"))) == Set.of(["(Understudy Kit)"])
}

test "the first recruit turns I into we, and lends the narrator some words" {
  tab = open_page()
  expect story(tab).starts_with("I made the dragon") and tab.count(css("#story mark")) == 0
  expect tab.is_disabled("Decide")
  decide(tab, "Tenor Luca")
  expect story(tab).contains("there was a we. Our new co-star had to steam his high C.")
  expect tab.texts(css("#story mark")) == ["co-star", "The great spotlight"]
  expect tab.is_visible("With words from the actors") and tab.is_focused(css("#story"))
}

test "each borrowed word on the page is marked as lent by someone in the largest group" {
  tab = fill_dragon()
  actors = ["Tenor Luca", "Dame Odile", "Understudy Kit", "Signor Fausto"]
  expect tab.is_visible("In the words of the actors")
  expect tab.texts(css("#story mark")) == ["declaimed", "co-star", "strove heroically", "sashayed"]
  expect actors.sum(name => tab.count(css("#story mark[data-tip='Borrowed from {name}']"))) == 4
}

test "the window is in daylight before 5:20, gold from then until dusk, and dark after that" {
  set_time_limit(120s)
  daylight = "And there was the window, with daylight to spare, and there in it was Granny."
  (town, letters, arrival, sight) = each(
    (1, "ABBBBABABBBAABABBBBAB", "4:40", daylight),
    (74, "ABAABABBAABAABBBAABAA", "5:15", daylight),
    (4, "BAABABBBABABBBAABABB", "5:20", "the window, gold in the last of the light, and"),
    (2, "BABABBBBBBBBBABAAABB", "6:00", "the window, gold in the last of the light, and"),
    (1, "BBBAABBBABBBBABBABBB", "6:05", "We came to the window in the dark."),
  )

  tab = open_after(letters, town: town)
  expect time(tab) == arrival
  expect story(tab).contains(sight)
}

test "the story so far keeps each stop as its guest told it" {
  tab = open_after("AABABBA")
  tab.click("The story so far")
  chapters = credited(tab, part: "dialog")
  expect chapters.has(firework_shop) and chapters.has(bell_tower)
}

test "a guest whom the cooks kept for a while is told as outvoted five times running" {
  tab = open_after("BBAABBBBAAAABAA", town: 9005)
  expect story(tab)
    .contains("Diva Rosa, outvoted five times running, went ashore with great dignity.")
  expect time(tab) == "5:20" and inside(tab) == ["You", "Winnie", "Chef Bruno", "Bosun Ada"]
}

fn expect_in_order(paragraph: Str, parts: [Str]) {
  var rest = paragraph
  for part in parts {
    expect rest.contains(part)
    rest = rest.cut_text(part).1 else panic("it has that part")
  }
}

fn first_paragraph(tab: BrowserTab) -> Text { tab.texts(css("#story p"))[0] }

test "a by-law whose own motion drives out a mover is adopted and lapses, and promises nothing" {
  tab = open_after("BABA", town: 258)
  expect tab.is_visible("The lawyers move “Put it in writing”")
  call_vote(tab, "Adopt it", plea: "Mention calm")
  expect status(tab) == "A wins, 2 to 1."
    and warnings_in(tab) == ["Clerk Hobbs: Outvoted, and leaving"]
  tab.click("Go on")
  expect_in_order(first_paragraph(tab), [
    "“Put it in writing” was adopted.",
    "Clerk Hobbs, outvoted",
    "“Put it in writing” had lapsed.",
  ])
  expect time(tab) == "3:55" and standing(tab) == []
  expect inside(tab) == ["You", "Registrar Vale"]
    and tab.texts(css(".roster .errand")) == ["Bandstand"]
  expect tab.attribute(css("canvas"), "aria-label") == "A parade dragon on 4 legs"
}

test "four who leave at once are told in the order that they joined, and then the lapse" {
  tab = open_after("AABBAAAAABAAABABBA", town: 6512)
  expect_in_order(first_paragraph(tab), [
    "Pip, outvoted three times running",
    "Deckhand Lu, outvoted three times running",
    "With that, Little Bao thanked us",
    "With that, Baker Ines thanked us",
    "“No speeches” had lapsed.",
  ])
  expect time(tab) == "5:40" and heading(tab) == "With words from the cooks"
  expect inside(tab) == ["You", "Saucier Remy"]
  tab.click("Name the lenders")
  expect Set.of(tab.texts(css("#story small"))) == Set.of(["(Saucier Remy)"])
}

test "two by-laws that lapse together are told after the leavings that ended them" {
  tab = open_after("BAAAABBBAAAAB", town: 637)
  expect_in_order(first_paragraph(tab), [
    "Winnie, outvoted",
    "Counsel Priya had been promised",
    "“No speeches” had lapsed.",
    "“Put it in writing” had lapsed.",
  ])
  expect time(tab) == "4:50" and standing(tab) == []
  expect inside(tab) == ["You", "Little Bao", "Judge Okafor"]
}

test "a head who is alone again tells the story in its own words, and decides alone" {
  tab = open_after("ABABBBBAA", town: 6847)
  expect time(tab) == "4:30" and heading(tab) == "In your own words"
  expect story(tab)
    .starts_with("Everyone voted, 1 to 1, and the head had the last word. I hurried on")
  expect tab.count(css("#story mark")) == 0 and not tab.is_visible("Name the lenders")
  expect tab.texts(css(".vote button")) == ["Decide"]
}
