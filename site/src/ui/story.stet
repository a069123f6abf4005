// The narration, in which each borrowed word wears the color of the person who lent it.
import ../art/figures { color_of }
import ../english { list_in_words }
import ../game
import ../rules/dragon { Dragon }
import ../rules/parade { Parade }
import ../rules/people { Folk }
import ../story/narrator { voices }
import ../story/script { Paragraph, passage, tellers }

var is_naming_lenders = false

pub view Story() {
  <section id="story" class="story" aria-label="The story" tabindex="-1">
    <h2 class="eyebrow">{byline(game.parade)}</h2>
    <Passage paragraphs={passage(game.parade)}/>
    if game.parade.dragon.size() > 1 { <LenderSwitch/> }
  </section>
}

// A word's tooltip needs a mouse. This is one stop for the Tab key, where the words would be many.
pub view LenderSwitch() {
  <label><input type="checkbox" checked={edit @is_naming_lenders}/> "Name the lenders"</label>
}

pub view Passage(paragraphs: List<Paragraph>) {
  for i, paragraph in paragraphs key i {
    <p>
      for j, phrase in paragraph.phrases key j {
        if phrase.wording is :borrowed(_, lender) {
          <mark style.color={color_of(lender.folk)} data-tip="Borrowed from {lender.title}">
            {phrase.text()}
          </mark>
          if @is_naming_lenders { " " <small>"({lender.title})"</small> }
        } else {
          {phrase.text()}
        }
      }
    </p>
  }
}

fn byline(parade: Parade) -> Text {
  usual = whose_words(parade.dragon)
  names = tellers(parade).map(teller => teller.title)
  if names.is_empty() { return usual }
  "Told by {list_in_words(names)}, then {usual[..1].lower_ascii()}{usual[1..]}"
}

fn whose_words(dragon: Dragon) -> Text {
  if dragon.size() == 1 { return "In your own words" }
  speakers = voices(dragon)
  folks =
    Folk.all.filter(folk => speakers.any(voice => voice is :guest(person) and person.folk == folk))
  names = list_in_words(folks.map(folk => folk.plural))
  if speakers.has(:head) { "With words from the {names}" } else { "In the words of the {names}" }
}
