// What the roster says of a guest who may leave for being outvoted.
import ./aftermath { fate, would_give_up }
import ./dragon { Guest }
import ./parade { Parade }

pub type Warning = if_outvoted | if_outvoted_into_pressing_on | leaving

pub fn warning(parade: Parade, guest: Guest) -> Warning? {
  // Nobody is said to be leaving before the votes are counted.
  claim if parade.tally is none { result != Warning.leaving }

  question = try parade.question()
  if parade.tally is some(tally) {
    parting = fate(guest, question, tally, parade.by_laws).parting
    return if parting is some(:outvoted(_)) { Warning.leaving } else { none }
  }

  // Only stopping for their errand can spare a guest, and stopping is the left answer.
  if would_give_up(guest, question, :left, parade.by_laws) { return Warning.if_outvoted }
  if would_give_up(guest, question, :right, parade.by_laws) {
    Warning.if_outvoted_into_pressing_on
  } else {
    none
  }
}

// While a count is on show, just those whom going on takes out as outvoted are said to be leaving,
// and nobody else has a warning.
pub proof fn warnings_agree_with_the_count(parade: Parade, guest: Guest) {
  require parade.tally is not none and parade.question() is not none
  require parade.dragon.guest(guest.person) == guest

  claim if gone_on(parade) returns after {
    is_outvoted = any losses: Int { after.news().has(:parted(guest.person, :outvoted(losses))) }
    warning(parade, guest) == (if is_outvoted { some(Warning.leaving) } else { none })
      and not (is_outvoted and after.dragon.has(:guest(guest.person)))
  }
}

fn gone_on(take parade: Parade) -> Parade {
  _ = parade.play(:go_on)
  parade
}
