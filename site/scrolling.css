/* The margins that the page is scrolled by, and what sticks to the window. src/ui/scrolling.stet says
   what should be in view, and when. */

/* A chosen card is scrolled to by its title, with room below for the rest of it and the pleas. */
.answer .title { scroll-margin-block: 1rem min(21rem, 60vh) }

/* The story takes the focus on going on. A margin as tall as the window reaches up past the map and the
   picture. So the page goes back for the dragon too, and a picture that sticks doesn't cover the story. */
.story { scroll-margin-top: 100vh }

/* The pleas and the button stay in view together when the cards are taller than the window, unless
   it's too short to share. However tall they get, `top` leaves a band for the cards to scroll through. */
@media (min-height: 28rem), (min-width: 35rem) and (min-height: 19rem) {
  .vote .actions { position: sticky; top: calc(var(--stuck-picture, 0px) + 4rem); bottom: 0 }
}

/* On a phone the dragon stays in sight, so that the paddles can be seen going up, and a chosen card
   has to clear it. Its height is the one that picture.stet gives. */
@media (max-width: 640px) and (min-height: 600px) {
  :root { --stuck-picture: min(43vh, 50vw) }
  canvas { position: sticky; top: 0; z-index: 1 }
  .answer .title { scroll-margin-block: calc(var(--stuck-picture) + 1rem) min(21rem, 48vh) }
}
