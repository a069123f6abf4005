// The story so far, and how to play.
import icons { Icon }
import widgets/dialog
import ../game
import ../rules/aftermath { patience }
import ../rules/by_laws { ByLaw }
import ../rules/outcome { errands_for_lantern, legs_to_reach_window }
import ../story/script { passage }
import ./story { LenderSwitch, Passage }
import ./words

// Each chapter keeps the voice of those who were inside when it was told.
pub view WholeStory(on.close) {
  <Reader title="The story so far" on.close={on.close()}>
    <LenderSwitch/>
    for i, chapter in game.chapters key i { <Passage paragraphs={passage(chapter)}/> }
  </Reader>
}

pub view Help(on.close) {
  <Reader title="How to play" on.close={on.close()}>
    <p>
      "You're the head of a parade dragon, seven blocks from your grandmother's window. A bystander joins at every block, and from then on has as much say as you do."
    </p>
    <dl>
      <dt>"Votes"</dt>
      <dd>
        "Everyone inside has one vote, and you break ties. Each card shows who leans its way, and why."
      </dd>
      <dt>"Wishes"</dt>
      <dd>
        "What someone loves is worth 3 to them, what they like 2, and what they hate −2. Their errand is worth 4, and a recruit of their own kind 2. Once their errand is run, or if they're going to Grandmother's too, haste is worth 3 more."
      </dd>
      <dt>"Your plea"</dt>
      <dd>
        "Mention a wish, and it counts triple for everyone, including those who hate it. Or promise one person their errand. That wins their vote this once, but if the dragon then turns away or doesn't stop, they walk out."
      </dd>
      <dt>"Legs"</dt>
      <dd>
        "An obstacle costs 10 minutes for each pair of legs that you're short. Some people get off at their errand, and anyone who is outvoted {patience} times running leaves, unless a promise holds them or that vote runs their errand."
      </dd>
      <dt>"Motions"</dt>
      <dd>
        "Just before a fork, a folk with two or more inside moves its by-law, once an afternoon, win or lose. Adopting it offers the wishes below, and is worth 6 more to a guest of that folk. Leaving things as they are offers calm. A motion takes no time, and is otherwise an ordinary vote: you may plead, you break ties, and losing it counts toward leaving."
      </dd>
      <dt>"By-laws"</dt>
      for by_law in ByLaw.all {
        <dd>
          <b>{by_law.title}</b>
          " ({by_law.folk.plural}, offers {by_law.offers.name} and {by_law.also_offers.name}). {words.effect(by_law)}"
        </dd>
      }
      <dt>"How by-laws meet"</dt>
      <dd>
        "Several can stand at once. Their minutes add up, and the cooks' rule on leaving beats the actors'. One lapses for good once fewer than two of its folk are inside. Whatever comes of a vote follows the by-laws that stood when it was called. Then by-laws begin and lapse, and then the lawyers' promises are made."
      </dd>
      <dd>
        "A guest only leaves as outvoted on a vote that they've just lost, and a promise, or their errand being run, still keeps them. The lawyers' promises buy you no vote, but are otherwise like yours, for the third lantern too, and they outlast the by-law. A guest who stayed past their errand doesn't get off when the actors' by-law lapses."
      </dd>
      <dt>"Lanterns"</dt>
      <dd>
        "Grandmother lights one if you come by dusk, one if you come on {legs_to_reach_window} legs or more, and one if you run {errands_for_lantern} errands on the way and break no promise. A visit to Grandmother doesn't count as one of those, since it takes no stop."
      </dd>
      <dt>"The story"</dt>
      <dd>
        "It's told in the words of the largest group inside, and groups that tie take turns. But a guest tells the stop that runs their errand in their own words, unless they get off there. To see who lent a colored word, point at it, or check “Name the lenders”."
      </dd>
    </dl>
  </Reader>
}

view Reader(title: Str, on.close, children: view()) {
  <dialog.Dialog class="reader" aria-label={title} on.close={on.close()}>
    <header>
      <h2>{title}</h2>
      <button class="icon ghost" aria-label="Close" on.click={on.close()}>
        <Icon name={icons.x}/>
      </button>
    </header>
    <div>children()</div>
  </dialog.Dialog>
}
