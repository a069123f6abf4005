// The three lanterns that there are to win, and the end of the afternoon.
import ../game
import ../rules/outcome {
  Lantern, errands_for_lantern, errands_run, is_lit, is_lost, legs_to_reach_window, promises_broken,
}
import ../rules/parade { Parade, minutes_until_dusk }
import ./clock { time_after }

pub view Goals() {
  <section aria-labelledby="goals">
    <h2 id="goals" class="eyebrow">"Three lanterns to light"</h2>
    <ul class="goals">
      for lantern in Lantern.all {
        <li class.lost={is_lost(lantern, game.parade)}>
          <span class="lantern"></span>
          {goal(lantern)}
          if note(lantern, game.parade) is some(text) { " " <small>{text}</small> }
        </li>
      }
    </ul>
  </section>
}

pub view Ending(on.read) {
  live lit = Lantern.all.count(lantern => is_lit(lantern, game.parade))
  live lost = outcome.votes_lost(game.parade)

  <section class="ending" aria-labelledby="ending">
    <h2 id="ending">{headline(@lit)}</h2>
    <ul class="results">
      for lantern in Lantern.all {
        <li class.lit={is_lit(lantern, game.parade)}>
          <span
            class="lantern"
            role="img"
            aria-label={if is_lit(lantern, game.parade) { "Lit" } else { "Unlit" }}
          ></span>
          <b>{progress(lantern, game.parade)}</b>
          <small>{goal(lantern)}</small>
        </li>
      }
    </ul>
    <p>
      "In town {game.diary.town}, you were outvoted in {@lost} of {outcome.votes_taken(game.parade)} votes."
    </p>
    <div class="row">
      <button class="primary" on.click={await game.set_out(game.diary.next_town())}>
        "On to the next town"
      </button>
      <button on.click={await game.set_out(game.diary.town)}>"Try this town again"</button>
      <button on.click={on.read()}>"Read the whole story"</button>
    </div>
  </section>
}

fn note(lantern: Lantern, parade: Parade) -> Text? {
  match lantern {
    :good_neighbor if is_lost(lantern, parade) => "broken"
    :good_neighbor => "{errands_run(parade)} so far"
    _ if is_lost(lantern, parade) => "lost"
    else => none
  }
}

table headline(lit: Int) -> Str {
  0    => "No lanterns, but she's glad that you came"
  1    => "Grandmother lights one lantern"
  2    => "Grandmother lights two lanterns"
  else => "Grandmother lights all three lanterns!"
}

fn goal(lantern: Lantern) -> Text {
  match lantern {
    :by_dusk => "Reach the window by {time_after(minutes_until_dusk)}"
    :tall_enough => "Arrive on {legs_to_reach_window} legs or more"
    :good_neighbor => "Run {errands_for_lantern} errands on the way, break no promise"
  }
}

fn progress(lantern: Lantern, parade: Parade) -> Text {
  match lantern {
    :by_dusk => time_after(parade.minutes)
    :tall_enough => "{parade.dragon.legs().size} legs"
    :good_neighbor if promises_broken(parade) > 0 => "Promise broken"
    :good_neighbor => errands_run(parade).with_noun("errand", "errands")
  }
}
