// Steps that the page tests share. They play in town 1, whose first blocks are:
//
//     Block 1  Deckhand Lu or Tenor Luca      then the Firework Shop (20 min) or the Bakery (10)
//     Block 2  Old Finn or Tariq              then the Bathhouse (20) or the Bell Tower (10)
//     Block 3  Bailiff Stig or Captain Obi    then the Harbor (10) or the Dumpling Market (20)
//     Block 4  Dame Odile or Zuzu             then the Bandstand (10) or the Portrait Studio (15)
import test_tabs { BrowserTab, css, open_blank_tab, open_tab, role, wait }
import ./rules/diary { current_edition }

// Writes the save of an afternoon in which the head has voted for these letters in turn, without a
// word.
pub fn save_after(letters: Str, town: Int = 1, edition: Int = current_edition) -> Text {
  moves = letters
    .replace("A", `,{"vote":["left","silence"]},"go_on"`)
    .replace("B", `,{"vote":["right","silence"]},"go_on"`)
  "\{\"town\":{town},\"moves\":[{moves.strip_prefix(",") else ""}],\"edition\":{edition}}"
}

pub fn stored_save(tab: BrowserTab) -> Text? { tab.stored(:local, "afternoon") }

// The page takes this for another tab's save.
pub fn store_save(tab: BrowserTab, save: Str?, is_heard: Bool = true) {
  tab.store(:local, "afternoon", save, is_heard: is_heard)
}

// Every frame of a wait has to be painted, so the tests ask for few.
const frames_a_second = 4

pub fn open_page() -> BrowserTab {
  tab = open_tab("/")
  tab.set_frame_rate(frames_a_second)
  tab
}

pub fn reload(tab: BrowserTab) {
  tab.reload()
  tab.set_frame_rate(frames_a_second)
}

pub fn open_save(save: Str) -> BrowserTab {
  tab = open_page()
  store_save(tab, save)
  reload(tab)
  tab
}

pub fn open_after(letters: Str, town: Int = 1) -> BrowserTab {
  open_save(save_after(letters, town: town))
}

pub fn open_on_touch_screen(letters: Str, town: Int, width: Int, height: Int) -> BrowserTab {
  tab = open_blank_tab()
  tab.add_touch_screen()
  tab.resize(width, height)
  store_save(tab, save_after(letters, town: town))
  tab.visit("/")
  tab.set_frame_rate(frames_a_second)
  tab
}

// Gives the radio button of the first or the second answer, which covers its card.
pub fn card(answer: Int) -> Text { css(".answer:nth-child({answer}) input") }

pub fn decide(tab: BrowserTab, answer: Str) {
  tab.click(role(:radio, answer))
  tab.click("Decide")
}

pub fn call_vote(tab: BrowserTab, answer: Str, plea: Str = "Say nothing") {
  tab.click(role(:radio, answer))
  tab.click(role(:radio, plea))
  tab.click("Call the vote")
  wait(400ms)
}

pub fn vote(tab: BrowserTab, answer: Str, plea: Str = "Say nothing") {
  call_vote(tab, answer, plea: plea)
  tab.click("Go on")
}

pub fn time(tab: BrowserTab) -> Text { tab.texts(css(".clock b")).join("") }

// Gives the time, and what there is to spare.
pub fn clock(tab: BrowserTab) -> Text { tab.texts(css(".clock")).join("") }

pub fn heading(tab: BrowserTab) -> Text { tab.texts(css("#story h2")).join("") }

pub fn story(tab: BrowserTab) -> Text { tab.texts(css("#story p")).join(" ") }

pub fn answers(tab: BrowserTab) -> List<Text> { tab.texts(css(".answer strong")) }

// Lists who is for the first or the second answer.
pub fn supporters(tab: BrowserTab, answer: Int) -> List<Text> {
  tab.texts(css(".answer:nth-child({answer}) .supporter"))
}

pub fn status(tab: BrowserTab) -> Text { tab.texts(css(".vote [role=status]")).join("") }

// Lists the roster's names, from "You" to the tail.
pub fn inside(tab: BrowserTab) -> List<Text> { tab.texts(css(".roster .name b")) }

// Lists the roster's warnings, each after its guest's name.
pub fn warnings_in(tab: BrowserTab) -> List<Text> {
  names = tab.texts(css(".roster li:has(.restless) .name b"))
  texts = tab.texts(css(".restless"))
  List.filled_by(texts.size, at => "{names[at]}: {texts[at]}")
}

// Lists the by-laws that stand.
pub fn standing(tab: BrowserTab) -> List<Text> { tab.texts(css(".by-laws b")) }

// Leaves Luca and Finn inside, outside the Firework Shop, 20 minutes in.
pub fn reach_fireworks() -> BrowserTab {
  tab = open_page()
  decide(tab, "Tenor Luca")
  vote(tab, "To the Firework Shop")
  vote(tab, "Old Finn")
  tab
}

// Leaves Luca, Finn and Stig inside, outside the Bathhouse, 40 minutes in. Luca has been promised
// it.
pub fn reach_baths() -> BrowserTab {
  tab = reach_fireworks()
  vote(tab, "Press on", plea: "Promise Tenor Luca")
  vote(tab, "To the Bathhouse")
  vote(tab, "Bailiff Stig")
  tab
}

// Runs the errands of Lu, Finn and Winnie, loses only Finn, and has every motion rejected. The
// roads take 90 minutes, and the stops 55.
pub fn light_every_lantern() -> BrowserTab {
  tab = open_page()
  decide(tab, "Deckhand Lu")
  for answer in ["To the Firework Shop", "Old Finn", "Try breathing fire"] { vote(tab, answer) }

  vote(tab, "Leave things as they are", plea: "Mention calm")
  vote(tab, "To the Bathhouse")
  vote(tab, "Bailiff Stig", plea: "Mention food")
  for answer in ["Give the dragon a bath", "To the Harbor", "Dame Odile", "Press on"] {
    vote(tab, answer)
  }

  for answer in ["To the Bandstand", "Winnie", "Press on", "To the Tea Garden"] {
    vote(tab, answer)
  }

  for answer in ["Counsel Priya", "Press on"] { vote(tab, answer) }
  vote(tab, "Leave things as they are", plea: "Mention calm")
  for answer in ["To the Library", "Signor Fausto"] { vote(tab, answer) }

  vote(tab, "Tiptoe through", plea: "Mention mischief")
  tab
}

// In town 1, it takes twenty votes to reach the window by always voting for A.
pub const always_a = "A".repeat(20)

// In this town, nobody leaves a head who votes for these letters. That fills the dragon with Luca,
// Bao, Ada, Odile, Bruno, Kit and Fausto, and leaves one vote to go, outside the Opera House.
// The eleventh vote adopts "The show must go on".
pub const full_town = 139
pub const filling_votes = "BBABBBBBABBABBAAABB"

pub fn fill_dragon() -> BrowserTab { open_after(filling_votes, town: full_town) }
