// The time, and how much of the afternoon is left to spend.
import ../game
import ../rules/forecast { minutes_to_spare }
import ../rules/parade { minutes_until_dusk }

const start_of_afternoon = 3 * 60 + 30

pub fn time_after(minutes: Int) -> Text {
  total = start_of_afternoon + minutes
  "{total / 60}:{(total % 60).zero_pad(2)}"
}

pub view Time() {
  live spare = minutes_to_spare(game.parade)

  <p class="clock" class.late={@spare < 0}>
    <b>{time_after(game.parade.minutes)}</b>
    " "
    <span>"Dusk at {time_after(minutes_until_dusk)} · {describe(@spare)}"</span>
  </p>
}

fn describe(spare: Int) -> Text {
  if spare >= 0 { return "{spare} min to spare" }
  if game.parade.step == :arrived { "{-spare} min late" } else { "running {-spare} min late" }
}
