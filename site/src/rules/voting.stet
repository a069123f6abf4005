// How a vote is taken and counted.
import json { Json }
import ./by_laws { ByLaw }
import ./dragon { Dragon, Guest, Member }
import ./opinion { Heard, Motive, opinion }
import ./people { Person }
import ./questions { Question, Side }
import ./wishes { Wish }

// The head gets one plea for each vote.
pub type Plea = silence | appeal(Wish) | promise(Person)
pub Plea is Json

pub data Ballot { key voter: Member, side: Side, motive: Motive? = none }

pub data Tally { ballots: List<Ballot>, head: Side, plea: Plea }

pub fn Tally.votes_for(self, side: Side) -> Int { @ballots.count(ballot => ballot.side == side) }

pub fn Tally.is_tied(self) -> Bool {
  claim result == (2 * @ballots.count(ballot => ballot.side == :left) == @ballots.size)

  @votes_for(:left) == @votes_for(:right)
}

pub fn Tally.winner(self) -> Side {
  // Counting the ballots afresh, the winner has over half of them, or just half and the head's
  // vote.
  spec backers = @ballots.count(ballot => ballot.side == result)
  claim 2 * backers > @ballots.size or (2 * backers == @ballots.size and result == @head)

  prove @votes_for(:left) + @votes_for(:right) == @ballots.size
  if @votes_for(@head.other()) > @votes_for(@head) { @head.other() } else { @head }
}

pub fn Tally.ballot_of(self, member: Member) -> Ballot? {
  claim (result is none) == (@ballots.count(ballot => ballot.voter == member) == 0)
  claim if result is some(found) { found.voter == member and @ballots.has(found) }

  @ballots.first_where(ballot => ballot.voter == member)
}

pub fn take_vote(dragon: Dragon, question: Question, head: Side, plea: Plea) -> Tally {
  // Everyone inside has exactly one vote, and nobody else has any.
  claim every member: Member {
    result.ballots.count(ballot => ballot.voter == member) == if dragon.has(member) { 1 } else { 0 }
  }

  claim result.votes_for(:left) + result.votes_for(:right) == dragon.size()
  claim result.plea == plea
  claim result.head == head and result.ballots[0] == Ballot { voter: :head, side: head }
  claim every at, guest in dragon.guests {
    result.ballots[at + 1] == cast(guest, question, head, plea)
  }

  // Whoever is given a promise votes with the head, unless that would rule out their errand.
  claim if plea is :promise(person)
      and dragon.has(:guest(person))
      and not question.rules_out(head, person.errand) {
    result.ballots.any(ballot => ballot.voter == :guest(person) and ballot.side == head)
  }

  var ballots: List<Ballot> = [Ballot { voter: :head, side: head }]
  for at, guest in dragon.guests {
    invariant every member: Member {
      ballots.count(ballot => ballot.voter == member) == match member {
        :head => 1
        :guest(person) => dragon.guests[..at].count(other => other.person == person)
      }
    }

    ballots.push(cast(guest, question, head, plea))
  }

  Tally { ballots, head, plea }
}

fn cast(guest: Guest, question: Question, head: Side, plea: Plea) -> Ballot {
  // The ballot is the guest's opinion, once they've heard what was meant for them.
  spec decided_on = match plea {
    :silence => opinion(guest, question, :nothing)
    :appeal(wish) => opinion(guest, question, :appeal(wish))
    :promise(person) =>
      opinion(guest, question, if person == guest.person { :bargain(head) } else { :nothing })
  }

  claim result.side == decided_on.side and result.motive == decided_on.motive

  heard: Heard = match plea {
    :appeal(wish) => :appeal(wish)
    :promise(person) if person == guest.person => :bargain(head)
    else => :nothing
  }

  decided = opinion(guest, question, heard)
  Ballot { voter: :guest(guest.person), side: decided.side, motive: decided.motive }
}

// Unless a guest is the one who's given a promise, the head's own vote makes no difference to
// theirs, and a promise to someone else is as good as silence.
pub proof fn guests_think_for_themselves(guest: Guest, question: Question, plea: Plea) {
  claim if plea != :promise(guest.person) {
    cast(guest, question, :left, plea) == cast(guest, question, :right, plea)
  }

  claim every head: Side {
    if plea is :promise(other) and other != guest.person {
      cast(guest, question, head, plea) == cast(guest, question, head, :silence)
    }
  }
}

// Lists what the head may say for an answer. An appeal has to name a wish that tells the two
// answers apart. A promise has to be new, and can't be one that this very answer would break.
pub fn pleas(dragon: Dragon, question: Question, head: Side, by_laws: [ByLaw]) -> List<Plea> {
  claim result.has(:silence)
  claim every wish: Wish {
    result.has(:appeal(wish))
      == (dragon.size() > 1
        and not by_laws.has(:no_speeches)
        and question.wishes(:left).has(wish) != question.wishes(:right).has(wish))
  }

  claim every person: Person {
    result.has(:promise(person))
      == (dragon.guest(person) is some(guest)
        and guest.errand == :wanted
        and person.errand is not none
        and not question.rules_out(head, person.errand))
  }

  var allowed: List<Plea> = [:silence]
  if dragon.guests.is_empty() { return allowed }
  if not by_laws.has(:no_speeches) { allowed.append(appeals(question)) }
  for guest in dragon.guests {
    errand = guest.person.errand
    if guest.errand == :wanted and errand is not none and not question.rules_out(head, errand) {
      allowed.push(:promise(guest.person))
    }
  }

  allowed
}

fn appeals(question: Question) -> List<Plea> {
  claim every plea in result { plea is :appeal(_) }
  claim every wish: Wish {
    result.has(:appeal(wish))
      == (question.wishes(:left).has(wish) != question.wishes(:right).has(wish))
  }

  var found = List<Plea>()
  for wish in Wish.all {
    if question.wishes(:left).has(wish) != question.wishes(:right).has(wish) {
      found.push(:appeal(wish))
    }
  }

  found
}
