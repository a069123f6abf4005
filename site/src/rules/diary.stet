// An afternoon as it's saved. Only the moves are kept, and they're played again to load it, so no
// saved text can make a parade that breaks the rules.
import json { Json }
import ./parade { Move, Parade }
import ./town { Town }

pub type TownNumber = Int where 1 <= it <= 9999

// Raise this with any change that could make saved moves play out differently.
pub const current_edition = 2

// `edition` says which rules the moves were played under. The first edition's saves may not say.
pub data Diary { town: TownNumber = 1, moves: List<Move> = [], edition: Int = 1 }
pub Diary is Json

pub fn Diary.new(town: TownNumber) -> Diary { Diary { town, edition: current_edition } }

pub fn Diary.is_current(self) -> Bool { @edition == current_edition }

// This is all that's read of a save from other rules, whose moves may mean nothing under these.
data Cover { town: Int = 1, edition: Int = 1 }
Cover is Json

// A save from these rules has to have both of these, though a Diary has defaults for them.
data Essentials { town: TownNumber, moves: List<Move> }
Essentials is Json

// Returns none if the save is damaged.
pub fn read_save(text: Str) -> Diary? {
  // Whatever the text, no move from other rules gets as far as being played again.
  claim if result is some(diary) { diary.edition == current_edition or diary.moves.is_empty() }

  if json.try_decode<Diary>(text) is some(diary) and diary.is_current() {
    // A save that's just as the page would write it lacks nothing. `saves_read_back` rests on that.
    is_whole = text == json.encode(diary) or json.try_decode<Essentials>(text) is not none
    return if is_whole { diary } else { none }
  }

  cover = try json.try_decode<Cover>(text)
  if cover.edition == current_edition { return none }
  Diary { town: TownNumber.of(cover.town) else 1, moves: [], edition: cover.edition }
}

data AllButMoves { town: TownNumber, edition: Int }
AllButMoves is Json

// Gives the town of a save that's sound, apart from its moves.
pub fn read_town(text: Str) -> TownNumber? {
  if json.try_decode<AllButMoves>(text) is some(rest) { return rest.town }

  // The moves may not even be JSON, so they're cut out from where the page writes them.
  (start, some(from_moves)) = text.cut_text(`,"moves":`) else return none
  (_, some(end)) = from_moves.cut_text(`,"edition":`) else return none
  json.try_decode<AllButMoves>("{start},\"edition\":{end}")?.town
}

// What's saved under these rules comes back whole.
pub proof fn saves_read_back(diary: Diary) {
  claim if diary.edition == current_edition { read_save(json.encode(diary)) == diary }
}

// A move that the rules refuse is skipped.
pub fn Diary.parade(self) -> Parade {
  var parade = Parade(Town(@town))
  for move in @moves { _ = parade.play(move) }
  parade
}

// The page only saves moves that the rules take, so this is a sign of damage.
pub fn Diary.has_refused_move(self) -> Bool {
  var parade = Parade(Town(@town))
  for move in @moves {
    if not parade.play(move) { return true }
  }

  false
}

// Lists the parade as it was at the start, and each time that it has gone on since.
pub fn Diary.chapters(self) -> List<Parade> {
  var parade = Parade(Town(@town))
  var chapters: List<Parade> = [parade]
  for move in @moves {
    if parade.play(move) and move is :go_on { chapters.push(parade) }
  }

  chapters
}

pub fn Diary.next_town(self) -> TownNumber { TownNumber.of(@town + 1) else 1 }
