// The page's own wording, which is always plain, unlike the narrator's.
import ../rules/by_laws { ByLaw }
import ../rules/opinion { Motive }
import ../rules/parade { Parade }
import ../rules/people { Person }
import ../rules/questions { Question, Side }
import ../rules/voting { Plea, Tally }
import ../rules/wishes { Wish }
import ../story/sights

pub fn heading(question: Question) -> Text {
  match question {
    :recruit(_) => "Who comes inside?"
    :turn(_) => "Which way?"
    :adventure(_) => "Is there time to stop?"
    :motion(by_law) => "The {by_law.folk.plural} move “{by_law.title}”"
  }
}

pub fn answer(question: Question, side: Side) -> Text {
  match question {
    :recruit(bystanders) => bystanders.on(side).title
    :turn(roads) => "To the {roads.on(side).to.title}"
    :adventure(stop) => if side == :left { sights.invitation(stop.place) } else { "Press on" }
    :motion(_) => if side == :left { "Adopt it" } else { "Leave things as they are" }
  }
}

pub table effect(by_law: ByLaw) -> Str {
  :sail            => "Every road takes 10 minutes, so neither offers haste. Stops take 5 minutes more."
  :second_helpings => "Nobody leaves for being outvoted, though lost votes are still counted. Pressing on offers no haste."
  :no_speeches     => "You can't mention a wish, but may still promise. Stops take 10 minutes less."
  :in_writing      => "Every errand still wanted on the way becomes a promise, including each recruit's."
  :show_goes_on    => "Nobody gets off at their errand. Two lost votes running make a guest leave."
}

// The actors' rule on leaving gives way to the cooks'.
pub fn effect_beside(by_law: ByLaw, standing: [ByLaw]) -> Text {
  if by_law != :show_goes_on or not standing.has(:second_helpings) { return effect(by_law) }
  "Nobody gets off at their errand. If the cooks' by-law lapses, two lost votes running make a guest leave."
}

// Says which pleas a standing by-law has taken away from this vote, if any.
pub fn pleas_taken(by_law: ByLaw, parade: Parade) -> Text? {
  question = try parade.question()
  can_mention = not parade.by_laws.has(:no_speeches)
  loss = match by_law {
    :no_speeches => "you can't mention a wish"
    :sail if can_mention and question is :turn(_) => "there's no haste to mention"
    :second_helpings if can_mention and question is :adventure(_) => "there's no haste to mention"
    :in_writing if parade.dragon.guests.any(guest => guest.errand == :promised) =>
      "every errand is already promised"
    else => return none
  }

  "{by_law.title}: {loss}."
}

pub fn reason(person: Person, motive: Motive?) -> Text {
  match motive else return "on a whim" {
    :promised_errand => "holds you to your word"
    :bargain => "takes your word"
    :own_by_law => "stands with the {person.folk.plural}"
    :errand => "has an errand there"
    :loves => "loves {person.loves.name}"
    :likes => "likes {person.likes.name}"
    :hates => "hates {person.hates.name}"
    :grandmother => "is keen to get there"
    :own_folk => "wants another {person.folk.singular}"
  }
}

// Gives what the head says aloud. It praises a wish that its own answer offers, and warns against
// one that the other answer does.
pub fn speech(plea: Plea, question: Question, head: Side) -> Text? {
  match plea {
    :silence => none
    :appeal(wish) => Text(appeal(wish, question.wishes(head).has(wish)))
    :promise(person) => "{person.title}, we'll stop at the {try person.errand?.title}. I promise!"
  }
}

table appeal(wish: Wish, is_praise: Bool) -> Str {
  :food     | true  => "Think of the food!"
  :food     | false => "Think of the grease!"
  :music    | true  => "Think of the music!"
  :music    | false => "Think of the racket!"
  :mischief | true  => "Think what we could get up to!"
  :mischief | false => "Think of the trouble we'd be in!"
  :applause | true  => "Think how they'll cheer!"
  :applause | false => "Everyone will be staring!"
  :calm     | true  => "Think of the peace and quiet!"
  :calm     | false => "Think how dull it'll be!"
  :haste    | true  => "Please, Grandmother is waiting!"
  :haste    | false => "What's the rush?"
}

pub fn verdict(tally: Tally) -> Text {
  winner = tally.winner()
  score = "{tally.votes_for(winner)} to {tally.votes_for(winner.other())}"
  if tally.is_tied() {
    return "It's {score}, and you break the tie for {winner.letter()}."
  }

  if winner == tally.head {
    "{winner.letter()} wins, {score}."
  } else {
    "{winner.letter()} wins, {score}. You're outvoted."
  }
}
