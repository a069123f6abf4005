// Who is inside, what they want, and how near each is to leaving.
import ../art/figures { color_of }
import ../game
import ../rules/aftermath { gets_off_under }
import ../rules/dragon { Guest }
import ../rules/warnings { Warning, warning }
import ./wishes { Tastes }

pub view Roster() {
  live dragon = game.parade.dragon

  <section class="roster" aria-labelledby="inside">
    <h2 id="inside" class="eyebrow">
      "Inside: {@dragon.size().with_noun("vote", "votes")}, {@dragon.legs().size} legs"
    </h2>
    <ul>
      <li><span class="name"><b>"You"</b> " " <small>"the head, who breaks ties"</small></span></li>
      for guest in @dragon.guests { <Row guest={guest}/> }
    </ul>
  </section>
}

view Row(guest: Guest) {
  <li style.border-color={color_of(guest.person.folk)}>
    <span class="name">
      <b style.color={color_of(guest.person.folk)}>{guest.person.title}</b>
      " "
      <small>{guest.person.folk.singular}</small>
      " "
      <small class="errand errand-{guest.errand.name}">{describe_errand(guest)}</small>
    </span>
    <Tastes person={guest.person}/>
    if warning(game.parade, guest) is some(kind) {
      <span class="restless">{describe_warning(kind)}</span>
    }
  </li>
}

table describe_warning(kind: Warning) -> Str {
  :if_outvoted                  => "Will leave if outvoted once more"
  :if_outvoted_into_pressing_on => "Will leave if outvoted into pressing on"
  :leaving                      => "Outvoted, and leaving"
}

fn describe_errand(guest: Guest) -> Text {
  is_at_window = game.parade.step == :arrived
  visit = if is_at_window { "visited Grandmother" } else { "going to Grandmother's" }
  place = guest.person.errand else return visit
  getting_off = if gets_off_under(game.parade.by_laws, guest.person) { "off at " } else { "" }
  match guest.errand {
    :wanted => "{getting_off}{place.title}"
    :promised => "{getting_off}{place.title}, promised"
    :done => "errand run"
    :missed => "errand missed"
  }
}
