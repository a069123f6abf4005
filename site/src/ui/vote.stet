// The form in which the player votes, pleads and sees the count.
import icons { Icon }
import ../english { list_in_words }
import ../game
import ../rules/opinion { cares_about }
import ../rules/questions { Question, Side }
import ../rules/voting { Plea }
import ./answers { Answer }
import ./drums
import ./scrolling
import ./wishes { WishIcon }
import ./words

pub view Vote(question: Question) {
  live is_alone = game.parade.dragon.size() == 1

  <form id="vote" class="vote" aria-labelledby="question" on.submit={await submit()}>
    <h2 id="question">{words.heading(question)}</h2>
    <div class="answers" role="radiogroup" aria-labelledby="question">
      for side in Side.all { <Answer question={question} side={side}/> }
    </div>
    <div class="actions">
      if not @is_alone and game.parade.tally is none and game.side is some(side) {
        <Pleas side={side}/>
      }
      <footer id="vote-footer">
        <p role="status" class.verdict={game.parade.tally is not none}>{advice(question)}</p>
        <button class="primary" disabled={game.side is none}>
          if game.parade.tally is not none {
            "Go on"
          } else if @is_alone {
            "Decide"
          } else {
            "Call the vote"
          }
        </button>
      </footer>
    </div>
  </form>
}

// The form ignores presses while this waits, so a double click doesn't skip past the count.
fn submit() {
  if game.parade.tally is none { game.call_vote() } else { game.go_on() }
  if game.parade.tally is some(tally) {
    drums.count(tally)
    scrolling.after(:count)
    await sleep(400ms)
  } else {
    drums.march()
    scrolling.after(:going_on)
  }
}

view Pleas(side: Side) {
  task follow_answer {
    restart on side

    await next_draw()
    scrolling.after(:answer(side))
  }

  task follow_plea {
    restart on game.plea

    await next_draw()
    scrolling.after(:plea)
  }

  <div class="pleas" role="radiogroup" aria-label="Your plea">
    <span class="eyebrow">"Your plea"</span>
    for plea in game.allowed_pleas key plea {
      <label class="plea">
        <input
          type="radio"
          name="plea"
          checked={game.plea == plea}
          on.change={game.choose_plea(plea)}
        />
        match plea {
          :silence => "Say nothing"
          :appeal(wish) => { <WishIcon wish={wish}/> "Mention {wish.name}" }
          :promise(person) => { <Icon name={icons.handshake}/> "Promise {person.title}" }
        }
      </label>
    }
    for by_law in game.parade.by_laws {
      if words.pleas_taken(by_law, game.parade) is some(text) {
        <small class="barred">{text}</small>
      }
    }
  </div>
}

fn advice(question: Question) -> Text {
  if game.parade.tally is some(tally) { return words.verdict(tally) }
  if game.parade.dragon.size() == 1 {
    return "You're alone in here, so it's up to you. Choose A or B."
  }

  side = game.side else return "Choose A or B. You have one vote, like everyone else."
  if game.allowed_pleas.size == 1 { return "There's no plea that you can make." }
  speech = words.speech(game.plea, question, side) else return "You may make one short plea."
  "“{speech}” {effect(game.plea)}"
}

fn effect(plea: Plea) -> Text {
  :appeal(wish) = plea else return "They'll back you this once, and walk out if it isn't kept."
  listeners = game.parade.dragon.guests.filter(guest => cares_about(guest, wish))
  if listeners.is_empty() { return "Nobody inside cares about {wish.name}." }
  names = list_in_words(listeners.map(guest => guest.person.title))
  "For or against, {wish.name} will count triple with {names}."
}
