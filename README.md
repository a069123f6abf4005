# The Dragon Votes

A story game of about ten minutes. You set off alone under a homemade parade dragon, to reach your
grandmother's window by dusk. A bystander crawls in at each of seven blocks, and from then on votes
on every turn, adventure and recruit. The story goes from I to we, and takes on the words of the
sailors, cooks, children, lawyers or actors who fill the dragon.

At each vote, choose A or B, make one plea if you like, and call the vote. A plea mentions a wish,
which then counts triple for everyone, or promises one person their errand. Grandmother lights a
lantern if you come by dusk, one if you come on twelve legs, and one if you ran three errands and
broke no promise. The question mark on the page has the details. The game is saved in the browser,
and each town deals the places and the people differently.

    stet run --watch    # serves it at http://127.0.0.1:8080
    stet prove          # proves the claims
    stet test           # runs the tests, of which the page's need Chromium
    stet release        # writes the site to site/dist

It's written in Stet, whose pages are experimental. It has only been tried in Chromium.

## The rules that it keeps

| Rule | Proved | Only tested |
|-|-|-|
| Everyone inside has exactly one vote | Each count has one ballot from each member, and none from anyone else | That the cards and the paddles show those ballots |
| The head breaks ties | The winner never has fewer votes, a tie goes the head's way, a vote can't be taken again, and the dragon takes the road that wins | That it takes in the recruit who wins, and stops or presses on as voted |
| Each person votes from their own wishes and the promises made to them | A guest's ballot depends only on that guest, the question and the plea. The head's own vote sways nobody but the person it gives a promise to, and a promise to someone else sways nobody. Mentioning a wish moves only those who have it. Nobody votes against an errand that they've been promised | What each wish is worth, what each answer offers, and the reason that's shown for a ballot |
| The dragon shows two legs for every member | The list of legs has a left and a right for each member, and no others | That the canvas draws that list, by counting legs in its pixels, and that the whole dragon fits in view |
| The narrator borrows only from people still inside | Each borrowed word in a passage has a lender who is inside, and no other folk inside outnumbers the lender's | That words do get borrowed, that the fixed text has none of a folk's words, and that I and we are right all through |

It's also proved that someone walks out over a promise exactly when they had one and the vote went
against their errand. The clock, the lanterns, saving and the layout of towns are only tested. A
search shows that all three lanterns can be lit in towns 1 to 20, and later towns haven't been
checked. No test listens to the drums.

## Where the brief was silent

- **The majority** is the largest group inside, even if that's under half. The head is a group of
  one, with plain words. Groups that tie take turns, word by word.
- **People can leave:** at their errand, over a broken promise, or on being outvoted three times
  running. Their leaving is told without their words. "The story so far" keeps each earlier chapter
  as it was told at the time.
- **Every block adds someone.** The vote is on which of two bystanders it is.
- **A guest who is torn** goes by a whim of their own, which is the same each time.
- **Being late doesn't end the game.** Grandmother waits up, and 6:00 exactly is on time.

## The code

In site/src, rules/ has the game and story/ has the narrator, and neither knows about the page. art/
paints the canvas, ui/ has the views, and game.stet has the state. Only the moves are saved, and
they're played again on loading. So a change to the rules, or to how towns are dealt, changes a game
that's under way.

The page uses Stet's look, icons, dialogs and tooltips. It leaves extra/data_table, since the roster
is a list of at most eight people in the order that they walk, with nothing to sort or filter. It
leaves widgets/shortcuts, since a vote is a plain form that already works from the keyboard.
