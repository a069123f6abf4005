// What each folk may move, and how the by-laws that stand change the roads and the stops.
import ./people { Folk }
import ./places { Place }
import ./questions { Pair, Road, Stop }
import ./wishes { Wish }

pub table ByLaw   | folk: Folk | title: Str            | offers: Wish | also_offers: Wish {
  sail            | :sailor    | "Hoist a sail"        | :haste       | :music
  second_helpings | :cook      | "Second helpings"     | :food        | :music
  no_speeches     | :child     | "No speeches"         | :mischief    | :haste
  in_writing      | :lawyer    | "Put it in writing"   | :applause    | :mischief
  show_goes_on    | :actor     | "The show must go on" | :applause    | :music
}

claim every folk: Folk { ByLaw.all.count(by_law => by_law.folk == folk) == 1 }

pub const minutes_under_sail = 10
pub const minutes_to_furl_sail = 5
pub const minutes_of_speeches = 10

pub fn fork_under(by_laws: [ByLaw], fork: Pair<Road>) -> Pair<Road> {
  claim result
    == if by_laws.has(:sail) {
      Pair { left: Road { ..fork.left, minutes: 10 }, right: Road { ..fork.right, minutes: 10 } }
    } else {
      fork
    }

  if not by_laws.has(:sail) { return fork }
  Pair {
    left: Road { ..fork.left, minutes: minutes_under_sail },
    right: Road { ..fork.right, minutes: minutes_under_sail },
  }
}

pub fn stop_under(by_laws: [ByLaw], place: Place) -> Stop {
  claim result.place == place and result.is_passing_hasty == not by_laws.has(:second_helpings)
  claim result.minutes
    == place.minutes
      + (if by_laws.has(:sail) { 5 } else { 0 })
      - (if by_laws.has(:no_speeches) { 10 } else { 0 })

  // No mix of by-laws makes a stop free, or turns the clock back.
  claim result.minutes > 0

  var minutes = place.minutes
  if by_laws.has(:sail) { minutes += minutes_to_furl_sail }
  if by_laws.has(:no_speeches) { minutes -= minutes_of_speeches }
  Stop { place, minutes, is_passing_hasty: not by_laws.has(:second_helpings) }
}
