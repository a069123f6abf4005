// Works out what the text of a save holds.
import json { Json }
import ./diary { Diary, TownNumber, current_edition }
import ./parade { Move }

pub type Save =
  | sound(Diary)
  // Its moves may mean nothing under these rules, so they aren't read.
  | from_other_rules(town: TownNumber, edition: Int)
  // This has the town if only the moves are at fault.
  | damaged(town: TownNumber?)

// A save is read in two halves, so that bad moves don't lose the rest.
data Label { town: Int?, edition: Int? }
Label is Json { null_is_none = false }

data Moves { moves: List<Move> }
Moves is Json

pub fn read_save(text: Str) -> Save {
  // A save that's just as the page would write it lacks nothing. `saves_read_back` rests on that.
  if json.try_decode<Diary>(text) is some(diary) and diary.is_current() {
    if text == json.encode(diary) { return :sound(diary) }
  }

  label = json.try_decode<Label>(text) else return :damaged(town_around_moves(text))

  // The first edition's saves may not say which they are.
  edition = label.edition else 1
  if edition != current_edition { return :from_other_rules(label.known_town() else 1, edition) }
  town = label.known_town() else return :damaged(none)
  played = json.try_decode<Moves>(text) else return :damaged(town)
  :sound(Diary { ..Diary(town), moves: played.moves })
}

fn Label.known_town(self) -> TownNumber? { TownNumber.of(try @town) }

// Moves that aren't even JSON make the whole text unreadable, so this reads the label without them.
// They're looked for where the page writes them.
fn town_around_moves(text: Str) -> TownNumber? {
  from = try text.find_bytes(`,"moves":`)
  length = try text[from..].find_bytes(`,"edition":`)
  label = try json.try_decode<Label>(text[..from] + text[from + length..])
  if label.edition is none { none } else { label.known_town() }
}

// Gives the afternoon that the page opens, or none if the save is damaged.
pub fn diary_in(text: Str) -> Diary? {
  // Whatever the text, no move from other rules gets as far as being played again.
  claim if result is some(diary) { diary.edition == current_edition or diary.moves.is_empty() }

  match read_save(text) {
    :sound(diary) => diary
    :from_other_rules(town, edition) => Diary { town, moves: [], edition }
    :damaged(_) => none
  }
}

// What's saved under these rules comes back whole.
pub proof fn saves_read_back(diary: Diary) {
  claim if diary.edition == current_edition { diary_in(json.encode(diary)) == diary }
}
