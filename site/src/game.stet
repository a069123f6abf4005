// The afternoon that's being played, and the vote that the player is getting ready.
import storage
import widgets/dialog
import ./rules/diary { Diary, TownNumber }
import ./rules/parade { Move }
import ./rules/questions { Side }
import ./rules/saves { diary_in, read_save }
import ./rules/voting { Plea, pleas }

const save_key = "afternoon"

// The slot keeps the last diary that it could read. With none, the afternoon starts in this town.
var starting_town = salvage_town(otherwise: 1)

live saved = storage.slot(
  save_key,
  Diary(@starting_town),
  from_text: diary_in,
  on.outside_change: clear_draft(),
)

// The slot doesn't say when one damaged save takes another's place.
task follow_damage {
  loop {
    await Window.wait_for(["storage"])
    @starting_town = salvage_town(otherwise: @starting_town)
  }
}

// Gives the town that a damaged save still has, or town 1 if nothing is saved.
fn salvage_town(otherwise: TownNumber) -> TownNumber {
  text = Storage.get(:local, save_key) else return 1
  if read_save(text) is :damaged(some(town)) { town } else { otherwise }
}

pub live diary = @saved.value
live replay = @diary.replay()
pub live parade = @replay.parade
pub live chapters = @replay.chapters
pub live is_save_damaged = @saved.is_unreadable or @replay.has_refused_move

// A promise changes its guest as soon as the vote is called. To show who was swayed, the cards need
// the dragon from before that, which is the one that began the chapter.
pub live dragon_before_plea =
  (@replay.chapters.last() else panic("setting out is a chapter")).dragon

var drafted_side: Side? = none
var drafted_plea = Plea.silence

// Once the vote has been counted, these two are what the head did.
pub live side: Side? = if @parade.tally is some(tally) { tally.head } else { @drafted_side }
pub live plea: Plea = if @parade.tally is some(tally) { tally.plea } else { @drafted_plea }

pub live allowed_pleas: List<Plea> = if @parade.question() is some(question)
    and @side is some(side) {
  pleas(@parade.dragon, question, side, @parade.by_laws)
} else {
  []
}

// A plea is made for one answer, so it's forgotten when the player changes sides.
pub fn choose_side(side: Side) {
  @drafted_side = side
  @drafted_plea = :silence
}

pub fn choose_plea(plea: Plea) { @drafted_plea = plea }

pub fn call_vote() {
  head = @drafted_side else return
  vote: Move = :vote(head, @drafted_plea)

  // Alone, there's no count to look at.
  play(if @parade.dragon.size() == 1 { [vote, :go_on] } else { [vote] })
}

pub fn go_on() { play([:go_on]) }

// Returns false if the player would rather keep the story that they have.
pub fn ask_to_start(town: TownNumber) -> Bool {
  seen = @diary
  is_going_back = town == seen.town and seen.is_current()
  is_wanted = await dialog.confirm(
    if is_going_back { "Go back to your doorstep?" } else { "Set out in town {town}?" },
    detail: "Everyone will climb out, and the story so far will be lost.",
    accept: if is_going_back { "Go back" } else { "Set out" },
    is_destructive: true,
  )

  if is_wanted { start(town, seen) }
  is_wanted
}

// Asks first, and then takes the player to the new story.
pub fn set_out(town: TownNumber) {
  if await ask_to_start(town) { Window.focus("story") }
}

pub fn start(town: TownNumber, seen: Diary) { save(Diary(town), seen) }

fn play(take moves: List<Move>) {
  save(Diary { ..@diary, moves: @diary.moves + moves }, @diary)
}

// If another tab has moved on from what the player has seen, the change was meant for an old game,
// and is dropped. This tab then catches up.
fn save(changed: Diary, seen: Diary) {
  @saved.change(newest => if newest == seen { newest = copy changed })
  clear_draft()
}

fn clear_draft() {
  @drafted_side = none
  @drafted_plea = :silence
}
