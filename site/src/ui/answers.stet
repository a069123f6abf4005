// The card for one answer: what it offers, and who is for it.
import ../art/figures { color_of }
import ../game
import ../rules/aftermath { gets_off_under }
import ../rules/motions { by_law_brought_by }
import ../rules/people { Person }
import ../rules/questions { Question, Side }
import ../rules/town { block_of }
import ../rules/voting { Ballot, take_vote }
import ../story/cast
import ./wishes { Offers, Tastes }
import ./words

pub view Answer(question: Question, side: Side) {
  live tally = game.parade.tally

  <label
    class="answer"
    class.won={@tally?.winner() == side}
    class.lost={@tally?.winner() == side.other()}
  >
    <input
      type="radio"
      name="answer"
      aria-label={words.answer(question, side)}
      aria-describedby="about-{side.name}"
      checked={game.side == side}
      disabled={@tally is not none}
      on.change={game.choose_side(side)}
    />
    <span class="title" id="title-{side.name}">
      <span class="paddle paddle-{side.name}">{side.letter()}</span>
      <strong>{words.answer(question, side)}</strong>
      <small>{caption(question, side)}</small>
    </span>
    <span class="about" id="about-{side.name}">
      if question is :motion(by_law) and side == :left {
        <span class="effect">{words.effect_beside(by_law, game.parade.by_laws)}</span>
      }
      if question is :recruit(bystanders) {
        <Bystander person={bystanders.on(side)}/>
      } else {
        <Offers wishes={question.wishes(side)}/>
      }
      if game.parade.dragon.size() > 1 { <Supporters question={question} side={side}/> }
    </span>
  </label>
}

fn caption(question: Question, side: Side) -> Text {
  match question {
    :recruit(bystanders) => bystanders.on(side).folk.singular
    :turn(roads) => "{roads.on(side).minutes} min"
    :adventure(stop) => if side == :left { "{stop.minutes} min" } else { "0 min" }
    :motion(_) => "0 min"
  }
}

view Bystander(person: Person) {
  <q>{cast.greeting(person)}</q>
  <Tastes person={person}/>
  <span class="errand">
    "Wants {cast.errand(person)}"
    if person.errand is some(place) {
      ", at the {place.title} in block {block_of(game.parade.town.forks, place) + 1}"
    }
    if gets_off_under(game.parade.by_laws, person) { ", and gets off there." } else { "." }
  </span>
  if by_law_brought_by(person, game.parade) is some(by_law) {
    <span class="motion">"Could move " <b>"“{by_law.title}”"</b></span>
  }
}

// Before the count this shows how the guests lean, and afterward how they voted.
view Supporters(question: Question, side: Side) {
  live leaning = take_vote(game.dragon_before_plea, question, game.side else side, :silence)
  live is_counted = game.parade.tally is not none
  live ballots = (game.parade.tally else @leaning).ballots.filter(ballot => {
    ballot.side == side and (ballot.voter != :head or game.side is not none)
  })

  <span class="supporters">
    <span class="eyebrow">
      if @is_counted {
        {@ballots.size.with_noun("vote", "votes")}
      } else {
        "{@ballots.size} leaning"
      }
    </span>
    for ballot in @ballots {
      <Supporter ballot={ballot} is_swayed={@leaning.ballot_of(ballot.voter)?.side != side}/>
    }
  </span>
}

view Supporter(ballot: Ballot, is_swayed: Bool) {
  <span class="supporter">
    if ballot.voter is :guest(person) {
      <b style.color={color_of(person.folk)}>{person.title}</b>
      " {words.reason(person, ballot.motive)}"
      if is_swayed { " " <em>"swayed"</em> }
    } else {
      <b>"You"</b>
    }
  </span>
}
