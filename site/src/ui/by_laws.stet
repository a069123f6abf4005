// The by-laws that stand, and what they do.
import ../art/figures { color_of }
import ../game
import ./words

pub view ByLaws() {
  <section class="by-laws" aria-labelledby="by-laws">
    <h2 id="by-laws" class="eyebrow">"By-laws"</h2>
    <ul>
      for by_law in game.parade.by_laws {
        <li style.border-color={color_of(by_law.folk)}>
          <b style.color={color_of(by_law.folk)}>{by_law.title}</b>
          " {words.effect_beside(by_law, game.parade.by_laws)}"
        </li>
      }
    </ul>
  </section>
}
