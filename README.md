# The Dragon Votes

A story game of about ten minutes. You set off alone under a homemade parade dragon, to reach your
grandmother's window by dusk. A bystander crawls in at each of seven blocks, and from then on votes
on every turn, adventure and recruit. The story goes from I to we, and takes on the words of the
sailors, cooks, children, lawyers or actors who fill the dragon. A guest tells the stop for their
own errand. Two of a folk can move a by-law, and change how the dragon is run.

At each vote, choose A or B, make one plea if you like, and call the vote. A plea mentions a wish,
which then counts triple for everyone, or promises one person their errand. Grandmother lights a
lantern if you come by dusk, one if you come on twelve legs, and one if you ran three errands on the
way and broke no promise. The question mark on the page has the details. The game is saved in the
browser, and each town deals the places and the people differently.

    stet run --watch    # serves it at http://127.0.0.1:8080
    stet prove          # proves the claims
    stet test           # runs the tests, of which the page's need Chromium
    slow/every_town.sh  # checks that every town can be won, which takes minutes
    stet release        # writes the site to site/dist

It's written in Stet, whose pages are experimental. It has only been tried in Chromium.

## By-laws

Just before a fork, a folk with two or more inside moves its by-law, once an afternoon, win or lose.
"Adopt it" offers the wishes below, and is worth 6 more to a guest of that folk. "Leave things as
they are" offers calm. A motion takes no time, and is otherwise an ordinary vote.

| Folk | By-law | Offers | While it stands | On the dragon |
|-|-|-|-|-|
| Sailors | Hoist a sail | haste, music | Every road takes 10 minutes, so neither offers haste. Stops take 5 minutes more | A sail |
| Cooks | Second helpings | food, music | Nobody leaves for being outvoted, though lost votes are still counted. Pressing on offers no haste | A steaming pot |
| Children | No speeches | mischief, haste | You can't mention a wish, but may still promise. Stops take 10 minutes less | A pinwheel |
| Lawyers | Put it in writing | applause, mischief | Every errand still wanted on the way becomes a promise, including each recruit's | A scroll |
| Actors | The show must go on | applause, music | Nobody gets off at their errand. Two lost votes running make a guest leave | A feather boa |

- Several can stand at once. Their minutes add up, and the cooks' rule on leaving beats the actors'.
- A by-law lapses for good once fewer than two of its folk are inside.
- Whatever comes of a vote follows the by-laws that stood when it was called. Then by-laws begin and
  lapse, and then the lawyers' promises are made.
- A guest only leaves as outvoted on a vote that they've just lost. A promise, or their errand being
  run, still keeps them.
- The lawyers' promises buy no ballot, but are otherwise like yours, for the third lantern too. They
  outlast the by-law.
- A guest who stayed past their errand doesn't get off when the actors' by-law lapses.

## Who tells a stop

**A question for the owner:** should a guest who gets off at their errand tell that stop? The brief
says that the narrator borrows only from people still inside, and the ticket on errands doesn't lift
that. So Captain Obi, Old Finn, Baker Ines, Little Bao, Zuzu, Clerk Hobbs, Understudy Kit and Diva
Rosa tell theirs only when "The show must go on" keeps them inside.

- When a stop runs a guest's errand, and they're still inside afterward, they tell its paragraph,
  from the count of the vote to its last sentence. Every word that can be borrowed there is their
  folk's, in their color and credited to them. The sentences stay the same, and so does "we".
- Two tellers take turns word by word, beginning with the one who joined first. If one of the two
  gets off, the other tells it all.
- The largest group tells everything else: the paragraphs that follow, a stop that runs no errand or
  whose guests all get off, and a visit to Grandmother.
- The heading names the tellers in the order that they joined, as in "Told by Tariq, then in the
  words of the sailors".

## The rules that it keeps

| Rule | Proved | Only tested |
|-|-|-|
| Everyone inside has exactly one vote | Each count has one ballot from each member, and none from anyone else. No paddle in a count is drawn for a ballot that wasn't cast | That every ballot shows on a card, in dragons of two to eight, and that every paddle shows with its own color, in dragons of three and eight |
| The head breaks ties | The winner has over half of the ballots, or just half and is the head's choice. A vote can't be taken again, and one that comes in its turn with a plea that's on offer is never refused. With a guest inside, and unless "No speeches" stands, a wish can be mentioned exactly when one answer offers it and the other doesn't | That the page passes on the player's answer and plea, and drops a vote from a tab that's behind |
| The whole dragon votes on turns, adventures and recruits | It takes the road that wins, and stops or presses on as voted. It takes in the recruit who wins, given that they weren't inside already, and nobody else. The minutes that pass are those of the road, the stop or the obstacle, and ten more for the last stretch | That the 19 questions, and any motions, come in the right order. That no bystander turns up twice, in each of the 9,999 towns |
| Each person votes from their own wishes | A guest's ballot depends only on that guest, the question and the plea. With no promise at stake, they take the answer that's worth more to them: 3 for a love, 2 for a liking, −2 for a hate, 4 for their errand, 2 for their own kind, 6 for adopting their folk's by-law, and 3 for haste if they have nothing to do but reach Grandmother's. A wish that's mentioned counts triple, and moves only those who have it. Each answer offers the wishes of its place, recruit or by-law. Rejecting a motion offers calm, and the shorter road and pressing on offer haste, unless a by-law says otherwise. The reason for a ballot is true of that guest | That "How to play" gives those numbers, that the reason is the strongest one, and how it's worded |
| …and from the promises made to them | The head's promise is recorded as it's made, and wins that guest's ballot. Otherwise the head's own vote sways nobody, and nor does a promise to someone else. Nobody votes against an errand that they've been promised. A promise, the head's or the lawyers', lasts, and keeps its holder inside, until the dragon stops for their errand or rules it out. They walk out over it exactly when it's ruled out | That every promise is kept or broken before the window, and outlasts a reload |
| The dragon shows two legs for every member | The list of legs has a left and a right for each member, and no others. Drawing the dragon draws each of those legs, and no more | That it's the present dragon that's drawn, and that its legs can be seen, by counting from 2 to 16 of them in the canvas's pixels, and 16 on a phone |
| The narrator borrows only from people still inside | Each borrowed word in a passage has a lender who is inside. No other folk inside outnumbers the lender's, unless it's the paragraph about the stop for the lender's own errand. A gap keeps its plain word only if no folk outnumbers the head. The gaps say I when the head is alone, and we otherwise | That the gaps are found, that groups that tie take turns, and that the text outside the gaps has no folk's word and no I or we, for every place, person, obstacle and by-law. That a borrowed word is shown as its lender's folk would say it |
| A guest tells their own errand | The tellers are just those whose errand the last vote ran, and who are still inside. They lend every word that can be borrowed in the first paragraph, taking turns from the first of them. Its other words, and every other paragraph, are told as usual | That the first paragraph is the one about the stop, and that the tellers are in the order that they joined. That the page colors and credits their words, names them in the heading, and keeps the stop in "The story so far" |

It's also proved that a guest leaves in just the three cases below, and that each leaving, with the
number of votes lost, and each errand that's run goes on the record that the story and the lanterns
are made from. The rule behind the roster's warning picks out exactly those whom one more lost vote
would drive away as outvoted. All of this holds under any mix of by-laws.

**A by-law has effect exactly while it stands.** It's proved that one begins just when its motion
wins, stands for just as long as two of its folk are inside, and never comes back. A motion is only
put at a fork, by two of a folk that has yet to move, and the roads wait for it. It's proved that a
vote's minutes, its haste, its pleas and its leavings are those of the by-laws that stood when it
was called, and that the lawyers' promises are then made just if theirs still stands, for just the
errands that are wanted on the way. A plain model checks the same in one afternoon of each town.
It's only tested that the story tells each motion and lapse, that the cards, route, roster and list
show what applies, and which recruits' cards name a by-law. That a by-law shows on the dragon, and
hides no leg, face or paddle, is tested at a few pixels of two full dragons that are standing still.

It's proved that the page starts an afternoon over only after a yes to a question, and that nothing
else writes the save but voting and going on. It's only tested that those two just add to it, and
that a tab that's behind can't change it.

**A lantern that's shown as lost is never lit at the window.** It's proved that the rules call a
lantern lost in just the cases below, that no move wins it back, and that it's then unlit at the
window. That holds under any by-laws. It takes a town to have six forks, each with a road of ten
minutes at most, which is checked whenever an afternoon starts or is loaded. It's only tested that
the goals show what the rules say, and that a lantern that's earned is lit.

**A saved afternoon reopens just as it was left, or the page says that it can't.** It's proved that
reading a save never gives a move from another edition, and that one from this edition reads back as
it was written. It's only tested that the page reads its save that way, shows its notices, and
leaves another edition's save alone, and that the rules haven't changed since their edition was
marked. The page can't tell if whole votes have gone missing from a save, as when a browser is
killed.

**The story never contradicts the clock or the lanterns.** That's only tested, by checking each
chapter of drawn afternoons against what happened: its numbers, people, places, sun and ending.

The proofs are about calls that return, so it's only tested that nothing panics. They take the
tables of people, places, obstacles, by-laws and words as given, and say nothing of what a view
shows or of which lines the story tells. The clock's face and its time to spare, the layout of
towns, the pleas' place on a phone and the room around the dragon are only tested. A search shows
that all three lanterns can be lit in every town. The tests run it for the first 20, and
slow/every_town.sh for all 9,999. No test listens to the drums.

## Where the brief was silent

- **The majority** is the largest group inside, even if that's under half. The head is a group of
  one, with plain words. Groups that tie take turns, word by word, starting afresh in each
  paragraph.
- **People can leave:** at their errand, over a broken promise, or on being outvoted three times
  running, unless a by-law says otherwise. A guest stays if a promise holds them, or if their last
  lost vote runs their errand. That starts their count again, and it's this count that the story
  gives. Their leaving is told without their words.
- **A by-law can lapse as it's adopted,** if its own motion drives out one of its two movers. The
  story tells both, and it has no effect. One doesn't lapse if a vote loses one of its two folk and
  recruits another.
- **Any by-law that takes a plea away is named beside the pleas.** That includes the sailors' at a
  fork and the cooks' at a stop, where haste can't be mentioned, and the lawyers', which leaves
  nothing to promise.
- **A motion is voted on at the signpost,** so the dragon doesn't walk between it and the turn.
  Whoever leaves over it stands beyond the signpost.
- **The standing by-laws are listed** above the story on a wide screen, and below the vote on a
  narrow one. While the cooks' stands, the actors' says that its rule on leaving waits.
- **"The story so far"** keeps each chapter as it was told, with the words of people who have left
  since.
- **Every block adds someone.** The vote is on which of two bystanders it is.
- **A guest who is torn** goes by a whim of their own, which is the same each time.
- **A visit to Grandmother** is told in the story, but isn't an errand for the third lantern. The
  goal and the help say so, and at the window the roster has "visited Grandmother".
- **Being late doesn't end the game.** Grandmother waits up, and 6:00 exactly is on time.
- **The time to spare** is what the quickest way would leave: short roads, no stops and nobody else
  leaving. It counts the delays at obstacles that the dragon can no longer grow enough to clear.
- **A goal's lantern goes dark** once it's lost: the first when the clock says "running late", the
  second when every recruit still to come would leave the dragon under 12 legs, and the third when a
  promise is broken. The first two then say "lost", and the third "broken". Running out of errands
  doesn't darken the third.
- **Where the dragon stands still,** no outsider, obstacle, signpost or place's sign overlaps it or
  its paddles. It only passes in front of them as it walks.
- **On a phone,** choosing an answer scrolls its card into view, and the pleas stay at the foot of
  the window with "Call the vote" while the cards scroll behind them.
- **One afternoon is saved at a time,** so every way of starting another asks first. A press in a
  tab that's behind is dropped, and that tab catches up. A browser that's killed can lose the last
  minute of moves.
- **A save says which edition of the rules it was played under,** and one that doesn't is from the
  first. One from another edition is never replayed. The page says that the game has changed, and
  offers to set out again in the same town. That asks first, like any fresh start, and the save is
  untouched until the yes.
- **A damaged save** starts the afternoon again if it can't be read, and otherwise loses the moves
  that the rules refuse. Either way, the page says that it couldn't be opened as it was left.

## The code

In site/src, rules/ has the game and story/ has the narrator, and neither knows about the page. art/
paints the canvas, ui/ has the views, and game.stet has the state. Only the moves are saved, and
they're played again on loading. So after a change to the rules, or to how towns are dealt, raise
`current_edition` in rules/diary.stet and add the new fingerprint to rules/editions.tests, which
fails until you do. The claims about a whole move are on `Parade.play`. The `spec` functions that
claims use state the rules a second time on purpose, and so does rules/model.tests, so don't merge
them with the code.

The page uses Stet's look, icons, dialogs and tooltips. It leaves extra/data_table, since the roster
is a list of at most eight people in the order that they walk, with nothing to sort or filter, and
the by-laws are a list of at most three. It leaves widgets/shortcuts, since a vote is a plain form
that already works from the keyboard.
