// An afternoon as it's saved. Only the moves are kept, and they're played again to load it, so no
// saved text can make a parade that breaks the rules.
import json { Json }
import ./parade { Move, Parade }
import ./town { Town }

pub type TownNumber = Int where 1 <= it <= 9999

pub data Diary { town: TownNumber = 1, moves: List<Move> = [] }
pub Diary is Json

// A move that the rules refuse is skipped.
pub fn Diary.parade(self) -> Parade {
  var parade = Parade(Town(@town))
  for move in @moves { _ = parade.play(move) }
  parade
}

// Lists the parade as it was at the start, and each time that it has gone on since.
pub fn Diary.chapters(self) -> List<Parade> {
  var parade = Parade(Town(@town))
  var chapters: List<Parade> = [parade]
  for move in @moves {
    if parade.play(move) and move is :go_on { chapters.push(parade) }
  }

  chapters
}

pub fn Diary.next_town(self) -> TownNumber { TownNumber.of(@town + 1) else 1 }
