// An afternoon as it's saved. Only the moves are kept, and they're played again to load it, so no
// saved text can make a parade that breaks the rules.
import json { Json }
import ./parade { Move, Parade }
import ./town { Town }

pub type TownNumber = Int where 1 <= it <= 9999

// Raise this with any change that could make saved moves play out differently.
pub const current_edition = 2

// `edition` says which rules the moves were played under. The defaults are part of the type that's
// on record in saved/, and so have to stay, but saves.stet doesn't read a save by them.
pub data Diary { town: TownNumber = 1, moves: List<Move> = [], edition: Int = 1 }
pub Diary is Json

pub fn Diary.new(town: TownNumber) -> Diary { Diary { town, edition: current_edition } }

pub fn Diary.is_current(self) -> Bool { @edition == current_edition }

pub fn Diary.next_town(self) -> TownNumber { TownNumber.of(@town + 1) else 1 }

pub data Replay {
  parade: Parade,
  // This has the parade as it was at the start, and each time that it has gone on since.
  chapters: List<Parade>,
  // The page only saves moves that the rules take, so this is a sign of damage.
  has_refused_move: Bool,
}

// A move that the rules refuse is skipped.
pub fn Diary.replay(self) -> Replay {
  var parade = Parade(Town(@town)), has_refused_move = false
  var chapters: List<Parade> = [parade]
  for move in @moves {
    if not parade.play(move) {
      has_refused_move = true
    } else if move is :go_on {
      chapters.push(parade)
    }
  }

  Replay { parade, chapters, has_refused_move }
}
