// The page's own wording, which is always plain, unlike the narrator's.
import ../rules/opinion { Motive }
import ../rules/people { Person }
import ../rules/questions { Question, Side }
import ../rules/voting { Plea, Tally }
import ../rules/wishes { Wish }
import ../story/sights

pub table heading(question: Question) -> Str {
  :recruit(_)   => "Who comes inside?"
  :turn(_)      => "Which way?"
  :adventure(_) => "Is there time to stop?"
}

pub fn answer(question: Question, side: Side) -> Text {
  match question {
    :recruit(bystanders) => bystanders.on(side).title
    :turn(roads) => "To the {roads.on(side).to.title}"
    :adventure(stop) => if side == :left { sights.invitation(stop.place) } else { "Press on" }
  }
}

pub fn reason(person: Person, motive: Motive?) -> Text {
  match motive else return "on a whim" {
    :promised_errand => "holds you to your word"
    :bargain => "takes your word"
    :errand => "has an errand there"
    :loves => "loves {person.loves.name}"
    :likes => "likes {person.likes.name}"
    :hates => "hates {person.hates.name}"
    :grandmother => "is keen to get there"
    :own_folk => "wants another {person.folk.singular}"
  }
}

// Gives what the head says aloud. It praises a wish that its own answer offers, and warns against
// one that the other answer does.
pub fn speech(plea: Plea, question: Question, head: Side) -> Text? {
  match plea {
    :silence => none
    :appeal(wish) => Text(appeal(wish, question.wishes(head).has(wish)))
    :promise(person) => "{person.title}, we'll stop at the {try person.errand?.title}. I promise!"
  }
}

table appeal(wish: Wish, is_praise: Bool) -> Str {
  :food     | true  => "Think of the food!"
  :food     | false => "Think of the grease!"
  :music    | true  => "Think of the music!"
  :music    | false => "Think of the racket!"
  :mischief | true  => "Think what we could get up to!"
  :mischief | false => "Think of the trouble we'd be in!"
  :applause | true  => "Think how they'll cheer!"
  :applause | false => "Everyone will be staring!"
  :calm     | true  => "Think of the peace and quiet!"
  :calm     | false => "Think how dull it'll be!"
  :haste    | true  => "Please, Grandmother is waiting!"
  :haste    | false => "What's the rush?"
}

pub fn verdict(tally: Tally) -> Text {
  winner = tally.winner()
  score = "{tally.votes_for(winner)} to {tally.votes_for(winner.other())}"
  if tally.is_tied() {
    return "It's {score}, and you break the tie for {winner.letter()}."
  }

  if winner == tally.head {
    "{winner.letter()} wins, {score}."
  } else {
    "{winner.letter()} wins, {score}. You're outvoted."
  }
}
