// What is brought into view at each turn of a vote. site/scrolling.css has the margins that go with
// this, and what sticks to the window meanwhile.
//
//     After       On a wide page                         In one column
//     an answer   both cards, the pleas and the button   that card, the pleas and the button
//     a plea      the same                               whatever was in view
//     the count   the dragon, and "Go on"                "Go on"
//     going on    the story, and what fits above it      the same
import browser
import ../rules/questions { Side }

pub type Turn = answer(Side) | plea | count | going_on

pub fn after(turn: Turn) {
  match turn {
    // Beside the story there's room for the whole form, and each choice can change its height.
    :answer(_) | :plea if is_wide() => Window.scroll_into_view("vote")

    // The pleas stick to the foot of the window, but can't rise above the form. So where that's
    // below the story, the chosen card is scrolled up far enough to show them both.
    :answer(side) => Window.scroll_into_view("title-{side.name}")
    :plea => {}

    // A wide page may have scrolled away from the dragon to show the vote, so it goes back for the
    // paddles, as far as "Go on" allows.
    :count => {
      if is_wide() { Window.scroll("html", 0, 0) }
      Window.scroll_into_view("vote-footer")
    }
    :going_on => Window.focus("story")
  }
}

// style.css has the width at which the layout changes, and says which one is in use.
fn is_wide() -> Bool {
  style = window.get_computed_style(document.document_element)
  style.get_property_value("--layout").trim() == "wide"
}
