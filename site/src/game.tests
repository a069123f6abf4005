// Saving an afternoon and reopening it, starting again, and sharing a save between tabs.
import test_tabs { BrowserTab, css, role, wait }
import ./player {
  always_a, answers, card, decide, heading, inside, open_after, open_page, open_save, reach_baths,
  reload, save_after, store_save, stored_save, story, supporters, time, vote,
}
import ./rules/diary { current_edition }

with test_tabs

const notice = "Your saved afternoon was damaged, and couldn't be opened as you left it."
const in_town_25 = save_after("AABABAA", town: 25)

// Sound saves.

test "a save says which rules it was played under, from its first vote or a fresh start" {
  tab = open_page()
  decide(tab, "Tenor Luca")
  expect stored_save(tab) == save_after("B")
  tab.click("Start again")
  tab.click("Go back")
  expect stored_save(tab) == save_after("")
}

test "a first visit, a sound save and one with no edition aren't taken for damage" {
  tab = open_page()
  expect tab.count(role(:alert)) == 0
  store_save(tab, in_town_25)
  reload(tab)
  expect tab.count(role(:alert)) == 0 and time(tab) == "4:30"
  expect inside(tab) == ["You", "Stoker Yusuf", "Dame Odile", "Old Finn"]
  store_save(tab, in_town_25.replace(",\"edition\":{current_edition}", ""))
  reload(tab)
  expect tab.is_visible("The game has changed") and tab.is_visible("Set out again in town 25")
  expect not tab.is_visible(notice)
}

test "a save opens however it's spaced, and with its fields in any order" {
  edition = "\"edition\":{current_edition}"
  tab = open_save(
    each(
      in_town_25.replace(",", ", ").replace(":", ": "),
      in_town_25.replace(",{edition}", "").replace(`"town"`, "{edition},\"town\""),
    )
  )

  expect time(tab) == "4:30" and tab.count(role(:alert)) == 0
}

// The page wrote this, and `save_after` has to write the same for the tests that use it.
const earlier_save = `{"town":1,"moves":[{"vote":["left","silence"]},"go_on",{"vote":["left","silence"]},"go_on",{"vote":["right","silence"]},"go_on",{"vote":["left","silence"]},"go_on",{"vote":["right","silence"]},"go_on",{"vote":["right","silence"]},"go_on",{"vote":["left","silence"]},"go_on"],"edition":2}`

test "a save that an earlier build wrote opens" {
  expect earlier_save == save_after("AABABBA")
  tab = open_save(earlier_save)
  expect time(tab) == "4:40" and tab.count(css(".changed, .damaged")) == 0
  expect heading(tab) == "Told by Tariq, then in the words of the sailors"
}

test "a promise outlasts a reload, and shows in its holder's ballot" {
  set_time_limit(120s)
  tab = reach_baths()
  reload(tab)
  player.call_vote(tab, "Press on", plea: "Mention haste")
  expect supporters(tab, 1).has("Tenor Luca holds you to your word")
}

test "the game can be played when nothing can be saved" {
  tab = open_page()
  tab.set_storage_full(true)
  decide(tab, "Tenor Luca")
  vote(tab, "To the Bakery")
  expect story(tab).contains("to the Bakery")
}

// Saves from other rules.

test "a save from other rules isn't opened, and stays as it is until the player sets out again" {
  save = save_after("AAAAA", town: 8, edition: 0)
  tab = open_page()
  store_save(tab, save)
  for _ in 0..2 {
    reload(tab)
    expect tab.is_visible("The game has changed")
    expect not ["4:10", "Okafor", "Finn", "Bathhouse"].any(word => tab.screen().contains(word))
    expect tab.attribute(css("canvas"), "aria-label") == "A parade dragon on 2 legs"
    tab.click("Set out again in town 8")
    tab.click("Cancel")
    expect stored_save(tab) == save
  }

  tab.click("Set out again in town 8")
  tab.click("Set out")
  expect tab.is_focused(css("#story"))
  reload(tab)
  expect story(tab).starts_with("I made the dragon") and not tab.is_visible("The game has changed")
  expect tab.is_visible("Inside: 1 vote, 2 legs") and time(tab) == "3:30"
  expect tab.is_visible("Judge Okafor") and tab.has_text(css(".route li:nth-child(3)"), "Bathhouse")
}

test "whatever a save from other rules holds, no button touches it before a yes" {
  set_time_limit(120s)
  save = each(
    `{"town":8,"moves":[],"edition":0}`,
    `{"edition":-1,"town":8,"moves":[{"vote":["left","silence"]}]}`,
    `{"town":8,"moves":[{"vote":["left",{"promise":"nobody"}]},"sing"],"edition":999}`,
    `{"town":8,"moves":"AAAAA","weather":"rain","edition":999}`,
  )

  // This tab hasn't heard of that save when it votes.
  tab = open_page()
  store_save(tab, save, is_heard: false)
  decide(tab, "Tenor Luca")
  expect tab.is_visible("Set out again in town 8") and tab.count(css("#story, .vote")) == 0
  for button in 1..=tab.count(css(".tools button")) {
    tab.click(css(".tools button:nth-child({button})"))
    tab.press("escape")
  }

  reload(tab)
  expect tab.is_visible("The game has changed") and stored_save(tab) == save
}

test "a save from before the by-laws isn't opened, whether or not it says which rules it's from" {
  says_so = each(true, false)
  first = save_after("AAAAA", town: 8, edition: 1)
  tab = open_save(if says_so { first } else { first.replace(`,"edition":1`, "") })
  expect stored_save(tab)?.contains("edition") == says_so
  expect tab.is_visible("The game has changed") and tab.is_visible("Set out again in town 8")
  expect tab.count(css("#story, .vote")) == 0
}

test "a save from later rules offers its own town, or town 1 if there's no such town now" {
  (town, offered) = each((25, 25), (20000, 1))
  tab = open_save(save_after("AABABAA", town: town, edition: current_edition + 1))
  expect tab.is_visible("The game has changed")
    and tab.is_visible("Set out again in town {offered}")
}

// Damaged saves.

fn expect_doorstep(tab: BrowserTab, first_choice: Str) {
  expect tab.texts(role(:alert)) == [notice]
  expect time(tab) == "3:30" and answers(tab).join(" or ") == first_choice
  expect story(tab).starts_with("I made the dragon")
}

test "a save whose moves are damaged starts again in its own town, and goes on from there" {
  set_time_limit(120s)
  tab = open_save(
    each(
      in_town_25.replace("moves", "movez"),
      "\{\"town\":25,\"edition\":{current_edition}}",
      in_town_25.replace(`[{"vote":["left"`, `[{"vote":["up"`),
    )
  )

  expect_doorstep(tab, "Stoker Yusuf or Noodle Jin")
  decide(tab, "Stoker Yusuf")
  expect tab.count(role(:alert)) == 0
  reload(tab)
  expect tab.count(role(:alert)) == 0 and story(tab).starts_with("Stoker Yusuf crawled")
  expect stored_save(tab) == save_after("A", town: 25)
}

test "a save whose town or edition is damaged, or that's cut short, starts again in town 1" {
  set_time_limit(120s)
  tab = open_save(
    each(
      in_town_25.replace("town", "tovn"),
      in_town_25.replace(`"town":25,`, ""),
      in_town_25.replace("25", "0"),
      Text(in_town_25[..40]),
      Text(save_after("AAAAA", town: 8)[..40]),
      in_town_25.replace("\"edition\":{current_edition}", `"edition":"two"`),
      "nonsense",
      "\{\"town\":0,\"edition\":{current_edition}}",
      "\{\"moves\":[\"go_on\"],\"edition\":{current_edition}}",
    )
  )

  expect_doorstep(tab, "Deckhand Lu or Tenor Luca")
  decide(tab, "Tenor Luca")
  expect tab.count(role(:alert)) == 0 and story(tab).starts_with("Tenor Luca crawled")
}

// Lists a field as it should be, and then missing, misspelled, and with each value that's wrong.
fn spellings(name: Str, value: Str, wrong_values: [Str]) -> List<Text> {
  fields: List<Text> = ["\"{name}\":{value},", "", "\"{name}x\":{value},"]
  fields + wrong_values.map(wrong => "\"{name}\":{wrong},")
}

test "any mix of damaged fields has the notice, and keeps the town if only the moves are at fault" {
  set_time_limit(120s)
  tab = open_page()
  played = `[{"vote":["left","silence"]},"go_on"]`
  bad_moves = ["null", "7", `"A"`, `{}`, `["sing"]`, played[1..], played.replace(`left"`, "left")]
  for town_at, town in spellings("town", "25", ["null", "0", "10000", "2.5", `"x"`, "2,5"]) {
    for moves_at, moves in spellings("moves", played, bad_moves) {
      save = "\{{town}{moves}\"edition\":{current_edition}}"
      store_save(tab, save)
      reload(tab)
      expect (save, tab.texts(role(:alert)), answers(tab).join(" or "))
        == match (town_at, moves_at) {
          (0, 0) => (save, [], "To the Bakery or To the Library")
          (0, _) => (save, [notice], "Stoker Yusuf or Noodle Jin")
          else => (save, [notice], "Deckhand Lu or Tenor Luca")
        }
    }
  }
}

test "a save that has lost or gained a piece reopens as it was left, or the page says otherwise" {
  set_time_limit(120s)
  save = save_after("AAAAB", town: 8)
  tab = open_save(save)
  as_left = story(tab)
  for damaged in [
    save.replace(`{"vote":["right","silence"]},`, ""),
    save.replace(`"go_on",{"vote":["right"`, `{"vote":["right"`),
    save.replace(`"right","silence"`, `"right",{"promise":"moss"}`),
    save.replace("right", "up"),
    save.replace(":8", ":0"),
    save[1..],
    save.replace(":8", `:8,"weather":"rain"`),
  ] {
    store_save(tab, damaged)
    expect (damaged, story(tab) == as_left) == (damaged, tab.count(role(:alert)) == 0)
  }
}

test "a move that the rules refuse is skipped, with the notice" {
  tab = open_save(in_town_25.replace(`"go_on"]`, `"go_on","go_on"]`))
  expect time(tab) == "4:30" and tab.texts(role(:alert)) == [notice]
}

test "an open page keeps its afternoon if the save is damaged, and the next vote saves it again" {
  damaged: Text = each("nonsense", save_after("A", town: 8).replace("moves", "movez"))
  tab = open_save(in_town_25)
  store_save(tab, damaged)
  expect time(tab) == "4:30" and tab.texts(role(:alert)) == [notice]
  vote(tab, answers(tab)[0])
  expect stored_save(tab) == save_after("AABABAAA", town: 25) and tab.count(role(:alert)) == 0
  expect tab.stored(:local, "afternoon.unread") == damaged
}

test "an open page with no afternoon to keep follows a damaged save's town, until it's erased" {
  tab = open_page()
  for save in [in_town_25.replace("moves", "movez"), "nonsense"] {
    store_save(tab, save)
    expect_doorstep(tab, "Stoker Yusuf or Noodle Jin")
  }

  store_save(tab, none)
  expect answers(tab) == ["Deckhand Lu", "Tenor Luca"] and tab.count(role(:alert)) == 0
}

// Starting again, and other tabs.

test "starting again asks first" {
  tab = reach_baths()
  tab.click("Start again")
  tab.click("Cancel")
  expect tab.is_visible("Inside: 4 votes, 8 legs")
  tab.click("Start again")
  tab.click("Go back")
  expect tab.is_visible("Inside: 1 vote, 2 legs")
}

test "two tabs show the same afternoon, and a half-made vote doesn't carry over" {
  first = open_page()
  second = open_page()
  first.click(role(:radio, "Deckhand Lu"))
  decide(second, "Tenor Luca")
  wait(1s)
  expect story(first).starts_with("Tenor Luca crawled") and first.is_disabled("Call the vote")
}

test "a vote from a tab that's behind isn't counted for a question that it never saw" {
  tab = open_page()
  tab.click(role(:radio, "Deckhand Lu"))

  // Another tab takes in Luca at the same moment, before this one has heard of it.
  other_tabs = save_after("B")
  store_save(tab, other_tabs, is_heard: false)
  tab.click("Decide")
  reload(tab)
  expect story(tab).starts_with("Tenor Luca crawled") and tab.is_visible("Which way?")
}

test "a tab that was left at the window doesn't erase the game that another has begun since" {
  tab = open_after(always_a)
  other_tabs = save_after("B", town: 2)
  store_save(tab, other_tabs, is_heard: false)
  tab.click("On to the next town")
  tab.click("Set out")
  expect stored_save(tab) == other_tabs and tab.is_visible("Which way?")
}

test "a yes to starting again is only for the story that it was asked about" {
  tab = open_after("AA")
  tab.click("Start again")
  other_tabs = save_after("B", town: 2)
  store_save(tab, other_tabs)
  tab.click("Go back")
  expect stored_save(tab) == other_tabs
}

test "no button on any screen lets a tab that's behind change the saved game" {
  set_time_limit(120s)
  screen = each("alone", "voting", "counted", "arrived")
  tab = open_after(match screen {
    "alone" => ""
    "arrived" => always_a
    else => "AA"
  })

  if screen == "counted" { player.call_vote(tab, "Old Finn") }
  own = stored_save(tab)
  other_tabs = save_after("B", town: 2)
  tools =
    List.filled_by(tab.count(css(".tools button")), i => css(".tools button:nth-child({i + 1})"))
  for button in tools + tab.texts(css(".desk button")) {
    store_save(tab, own)
    if screen is "alone" | "voting" { tab.click(card(1)) }
    store_save(tab, other_tabs, is_heard: false)
    tab.click(button)

    // That's "Close" in something to read, and yes to a question.
    if tab.count(css("dialog")) > 0 { tab.click(css("dialog button:last-child")) }
    wait(1s)
    expect (button, stored_save(tab)) == (button, some(other_tabs))
  }
}
