// What the page says when a saved afternoon can't be opened as it was left.
import ../game

pub view RulesChanged() {
  <section class="changed" role="alert">
    <h2>"The game has changed"</h2>
    <p>
      "The rules have changed since your afternoon in town {game.diary.town} was saved, so it can't be opened as you left it."
    </p>
    <button class="primary" on.click={await game.set_out(game.diary.town)}>
      "Set out again in town {game.diary.town}"
    </button>
  </section>
}

pub view SaveDamaged() {
  <p class="damaged" role="alert">
    "Your saved afternoon was damaged, and couldn't be opened as you left it."
  </p>
}
