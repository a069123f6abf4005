import test_tabs { BrowserTab, css, role }
import ../player {
  call_vote, decide, fill_dragon, filling_votes, full_town, open_after, open_page, status,
  supporters, vote,
}
import ../rules/parade { Parade }
import ../rules/town { Town }
import ../rules/voting { pleas }
import ../rules/walks { side_of }

with test_tabs

fn totals(tab: BrowserTab) -> List<Text> { tab.texts(css(".supporters .eyebrow")) }

// The Opera House offers music and applause, and pressing on offers haste.
test "a full dragon's cards show how everyone leans, and the head once it has chosen" {
  tab = fill_dragon()
  expect supporters(tab, 1) == [
    "Little Bao likes applause",
    "Dame Odile loves applause",
    "Chef Bruno loves applause",
    "Understudy Kit has an errand there",
    "Signor Fausto loves music",
  ]
  expect supporters(tab, 2) == ["Tenor Luca on a whim", "Bosun Ada is keen to get there"]
  expect totals(tab) == ["5 leaning", "2 leaning"]
  tab.click(role(:radio, "Press on"))
  expect supporters(tab, 2) == ["You", "Tenor Luca on a whim", "Bosun Ada is keen to get there"]
  expect totals(tab) == ["5 leaning", "3 leaning"]
}

test "all eight ballots show on the first card, in a window of any size" {
  set_time_limit(120s)
  tab = fill_dragon()
  (width, height) = each((1100, 824), (360, 640))
  tab.resize(width, height)

  // Ada now has music (9) against haste (2) and Grandmother (3).
  call_vote(tab, "Go on in Act Two", plea: "Mention music")
  expect supporters(tab, 1) == [
    "You",
    "Tenor Luca loves music swayed",
    "Little Bao likes applause",
    "Bosun Ada loves music swayed",
    "Dame Odile loves applause",
    "Chef Bruno loves applause",
    "Understudy Kit has an errand there",
    "Signor Fausto loves music",
  ]
  expect supporters(tab, 2) == [] and totals(tab) == ["8 votes", "0 votes"]
  expect status(tab) == "A wins, 8 to 0."

  // None of them is cut off by the card, or lies over the next.
  card = tab.bounding_box(css(".answer:first-child"))
  var top = card.y
  for row in tab.bounding_boxes(css(".supporter")) {
    expect row.height >= 12.0 and top <= row.y + 0.5
    top = row.y + row.height
  }

  expect top <= card.y + card.height
}

test "all eight ballots show on the second card" {
  tab = open_after("AAAAAAAAAAAAAABAAAA", town: 110)
  call_vote(tab, "Press on", plea: "Mention haste")
  expect tab.texts(css(".answer:nth-child(2) .supporter b")) == [
    "You", "Stoker Yusuf", "Clerk Hobbs", "Understudy Kit", "Auntie Pho", "Winnie", "Signor Fausto",
    "Notary Wen",
  ]
  expect supporters(tab, 1) == [] and totals(tab) == ["0 votes", "8 votes"]
}

test "the head breaks a tie of four against four, and its card is the one that's marked" {
  tab = open_after("BABABAAAAABAABBAAAAA", town: full_town)

  // Haste is now worth 9 to Kit and to Fausto, against 6 and 5 for the opera.
  call_vote(tab, "Press on", plea: "Mention haste")
  expect tab.texts(css(".answer.lost .supporter b"))
    == ["Tenor Luca", "Baker Ines", "Dame Odile", "Chef Bruno"]
  expect tab.texts(css(".answer.won .supporter")) == [
    "You",
    "Clerk Hobbs loves haste",
    "Understudy Kit loves haste swayed",
    "Signor Fausto is keen to get there swayed",
  ]
  expect status(tab) == "It's 4 to 4, and you break the tie for B."
}

test "at each vote as the dragon fills, the page has every plea and every ballot that the rules do" {
  set_time_limit(120s)
  tab = open_after("", town: full_town)
  var parade = Parade(Town(full_town))
  for letter in filling_votes.bytes {
    side = side_of(letter)
    question = parade.question() else panic("the dragon fills before it arrives")
    expect parade.play(:vote(side, :silence))
    if parade.dragon.size() == 1 {
      decide(tab, words.answer(question, side))
    } else {
      tab.click(role(:radio, words.answer(question, side)))
      expect tab.count(css(".plea")) == pleas(parade.dragon, question, side, parade.by_laws).size
      call_vote(tab, words.answer(question, side))
      tally = parade.tally else panic("a vote leaves a count")
      for at, card in Side.all {
        expect tab.texts(css(".answer:nth-child({at + 1}) .supporter b"))
          == tally.ballots.filter(ballot => ballot.side == card).map(ballot => name_on(ballot))
      }

      tab.click("Go on")
    }

    expect parade.play(:go_on)
  }
}

fn name_on(ballot: Ballot) -> Text {
  if ballot.voter is :guest(person) { person.title } else { "You" }
}

test "the cards say what each answer offers and costs" {
  tab = open_page()
  expect tab.texts(css(".answer .errand")) == [
    "Wants to restock the distress flares, at the Firework Shop in block 2.",
    "Wants to steam his high C, at the Bathhouse in block 3.",
  ]
  decide(tab, "Tenor Luca")
  expect tab.texts(css(".answer small")) == ["20 min", "10 min"]
  expect tab.texts(css(".answer .wish")) == ["mischief", "applause", "food", "calm", "haste"]
}
