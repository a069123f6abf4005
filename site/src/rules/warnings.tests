import ./walks { Round, random_walk, rounds }

test "each warning says what then becomes of its guest, before the count and during it" {
  set_time_limit(120s)
  var seen = Set<Warning>()
  for town in 1..=500 {
    for round in rounds(random_walk(town, town)) {
      Round { tally, asked, counted, after, .. } = round
      for guest in counted.dragon.guests {
        is_outvoted =
          after.news().any(event => event is :parted(who, :outvoted(_)) and who == guest.person)
        expect warning(counted, guest) == if is_outvoted { some(Warning.leaving) } else { none }

        // A promise that's made in this vote changes what was true before it.
        if tally.plea == :promise(guest.person) { continue }
        has_lost = tally.ballot_of(:guest(guest.person))?.side != tally.winner()
        expect is_outvoted
          == (has_lost and match warning(asked, guest) {
            some(:if_outvoted) => true
            some(:if_outvoted_into_pressing_on) => tally.winner() == :right
            some(:leaving) | none => false
          })

        seen.extend([asked, counted].filter_map(parade => warning(parade, guest)))
      }
    }
  }

  expect seen.size == Warning.all.size
}
