# The Dragon Votes

A story game of about ten minutes. You set off alone under a homemade parade dragon, to reach your
grandmother's window by dusk. A bystander crawls in at each of seven blocks, and from then on votes
on every turn, adventure and recruit. The story goes from I to we, and takes on the words of the
sailors, cooks, children, lawyers or actors who fill the dragon. A guest tells the stop for their
own errand. Two of a folk can move a by-law, and change how the dragon is run.

At each vote, choose A or B, make one plea if you like, and call the vote. A plea mentions a wish,
which then counts triple for everyone, or promises one person their errand. Grandmother lights a
lantern if you come by dusk, one if you come on twelve legs, and one if you ran three errands on the
way and broke no promise. The question mark on the page has the details. The game is saved in the
browser, and each town deals the places and the people differently.

    stet run --watch     # serves it at http://127.0.0.1:8080
    stet prove           # proves the claims
    stet test --scripts  # runs the tests, of which the page's need Chromium
    slow/every_town.sh   # checks that every town can be won, which takes minutes
    stet release         # writes the site to site/dist

It's written in Stet, whose pages are experimental. It has only been tried in Chromium. With a
browser's text set larger than usual, some of it may spill.

## By-laws

Just before a fork, a folk with two or more inside moves its by-law, once an afternoon, win or lose.
"Adopt it" offers the wishes below, and is worth 6 more to a guest of that folk. "Leave things as
they are" offers calm. A motion takes no time, and is otherwise an ordinary vote.

| Folk | By-law | Offers | While it stands | On the dragon |
|-|-|-|-|-|
| Sailors | Hoist a sail | haste, music | Every road takes 10 minutes, so neither offers haste. Stops take 5 minutes more | A sail |
| Cooks | Second helpings | food, music | Nobody leaves for being outvoted, though lost votes are still counted. Pressing on offers no haste | A steaming pot |
| Children | No speeches | mischief, haste | You can't mention a wish, but may still promise. Stops take 10 minutes less | A pinwheel |
| Lawyers | Put it in writing | applause, mischief | Every errand still wanted on the way becomes a promise, including each recruit's | A scroll |
| Actors | The show must go on | applause, music | Nobody gets off at their errand. Two lost votes running make a guest leave | A feather boa |

- Several can stand at once. Their minutes add up, and the cooks' rule on leaving beats the actors'.
- A by-law lapses for good once fewer than two of its folk are inside.
- Whatever comes of a vote follows the by-laws that stood when it was called. Then by-laws begin and
  lapse, and then the lawyers' promises are made.
- A guest only leaves as outvoted on a vote that they've just lost. A promise, or their errand being
  run, still keeps them.
- The lawyers' promises buy no ballot, but are otherwise like yours, for the third lantern too. They
  outlast the by-law.
- A guest who stayed past their errand doesn't get off when the actors' by-law lapses.

## Who tells a stop

- When a stop runs a guest's errand, and they're still inside afterward, they tell its paragraph,
  from the count of the vote to its last sentence. Every word that can be borrowed there is their
  folk's, in their color and credited to them. The sentences stay the same, and so does "we".
- A guest who gets off at their errand doesn't tell that stop. So Captain Obi, Old Finn, Baker Ines,
  Little Bao, Zuzu, Clerk Hobbs, Understudy Kit and Diva Rosa tell theirs only when "The show must go
  on" keeps them inside.
- Two tellers take turns word by word, beginning with the one who joined first. If one of the two
  gets off, the other tells it all.
- The largest group tells everything else: the paragraphs that follow, a stop that runs no errand or
  whose guests all get off, and a visit to Grandmother.
- The heading names the tellers in the order that they joined, as in "Told by Tariq, then in the
  words of the sailors".

## The rules that it keeps

The proofs hold under any mix of by-laws. They have three limits, which go for every rule here:

- They say little about the page. It's only tested that it passes on the player's choices, that the
  cards, roster, route, goals, help and picture show what the rules say, and that the story tells
  what happened.
- They take the tables of people, places, obstacles, by-laws and words as given.
- They're about code that runs to its end. It's only tested that nothing panics.

**Everyone inside has exactly one vote, and the head breaks ties.**
- Proved: each count has one ballot from each member, and none from anyone else. The winner has over
  half of the ballots, or just half and is the head's choice. No paddle is drawn in a count for a
  ballot that wasn't cast.
- Proved: a vote can't be taken again. One that comes in its turn, with a plea that's on offer, is
  never refused.
- Only tested: that every ballot shows on a card, in dragons of two to eight, and on a paddle of its
  own color, in dragons of three and eight.

**The whole dragon votes on turns, adventures and recruits.**
- Proved: it takes the road that wins, stops or presses on as voted, and takes in the recruit who
  wins and nobody else. The minutes that pass are those of the road, the stop or the obstacle, and
  ten more for the last stretch.
- Only tested: that the 19 questions, and any motions, come in the right order. That no bystander
  turns up twice, in each of the 9,999 towns, which the proof about recruits relies on.

**Each person votes from their own wishes.**
- Proved: with no promise at stake, a guest takes the answer that's worth more to them. A love is
  worth 3, a liking 2, a hate −2, their errand 4, a recruit of their own kind 2, and adopting their
  folk's by-law 6. Haste is worth 3 more if they have nothing to do but reach Grandmother's. Neither
  the head's vote nor anyone else's sways them.
- Proved: each answer offers the wishes of its place, recruit or by-law. Rejecting a motion offers
  calm. The shorter road and pressing on offer haste, unless a by-law says otherwise.
- Proved: the head can mention just the wishes that one answer offers and the other doesn't, unless
  it's alone or "No speeches" stands. That wish counts triple, and moves only those who have it.
- Proved: the reason given for a ballot is true of that guest.
- Only tested: that it's their strongest reason, and how it's worded.

**…and from the promises made to them.**
- Proved: the head's promise is recorded as it's made, wins that guest's ballot, and sways nobody
  else. Nobody votes against an errand that they've been promised.
- Proved: a promise, the head's or the lawyers', keeps its holder inside until the dragon stops for
  their errand or rules it out. They walk out over it exactly when it's ruled out.
- Only tested: that every promise is kept or broken before the window, and outlasts a reload.

**A guest leaves only at their errand, over a broken promise, or for being outvoted.**
- Proved: that rule, and that each leaving and each errand that's run goes on the record that the
  story and the lanterns are made from. The rule behind the roster's warning picks out exactly those
  whom one more lost vote would drive away as outvoted.
- Proved: while a count is on show, the warning is "Outvoted, and leaving" for just those whom going
  on takes out as outvoted, and nobody else has one. Nobody has that warning before the count.
- Only tested: which of the other two warnings a guest has before the count.

**The dragon shows two legs for every member.**
- Proved: it has a left and a right leg for each member, and no others. Drawing it draws each of
  those legs, and no more.
- Only tested: that the legs can be seen, by counting from 2 to 16 of them in the canvas's pixels,
  and 16 on a phone.

**The narrator borrows only from people still inside.** The story's sentences have gaps, which the
narrator fills with a borrowed word, a plain one, or I or we.
- Proved: each borrowed word has a lender who is inside as it's told. No folk inside outnumbers the
  lender's, unless it's the stop for the lender's own errand. A gap keeps its plain word only if no
  folk has two inside. The gaps say I when the head is alone, and we otherwise.
- Only tested: that a borrowed word is shown as its lender's folk would say it, and that groups that
  tie take turns. That every gap is found, and that the text outside them has no folk's word and no
  I or we.

**A guest tells their own errand.**
- Proved: the tellers are just those whose errand the last vote ran, and who are still inside. They
  take turns to lend every word that can be borrowed in the first paragraph. All else is told as
  usual.
- Only tested: that the first paragraph is the one about the stop, and that the teller who joined
  first begins. That the page colors and credits their words, names them in the heading, and keeps
  the stop in "The story so far".

**A by-law has effect exactly while it stands.**
- Proved: a motion is put just before a fork, when two of a folk that has yet to move are inside.
  The by-law begins just when its motion wins, stands for just as long as two of its folk are inside,
  and never comes back.
- Proved: a vote's minutes, haste, pleas and leavings follow the by-laws that stood when it was
  called. If the lawyers' stands after that, every errand still wanted on the way is promised, and
  otherwise none is.
- Only tested: that the story tells each motion and lapse, and which recruits' cards name a by-law.
  That a by-law shows on the dragon and hides no leg, face or paddle, at a few pixels of two full
  dragons that are standing still.

**A lantern that's shown as lost is never lit at the window.**
- Proved: the rules call a lantern lost just when the quickest way would be late, when twelve legs
  can no longer be reached, or when a promise is broken. No move wins it back, and it's then unlit at
  the window. This needs a town to have six forks, each with a road of ten minutes at most, which is
  checked whenever an afternoon starts or is loaded.
- Only tested: that a lantern that's earned is lit, and that the third takes three errands.

**A saved afternoon reopens just as it was left, or the page says that it can't.** The limit is that
damage that leaves a complete, playable save goes unnoticed, such as whole votes lost when a browser
is killed, or a changed town number.
- Proved: an undamaged save from this edition of the rules reads back as it was written. The page
  only saves a fresh start after a yes to a question, and nothing else writes the save but voting and
  going on.
- Only tested: that the page reopens its save, and shows its notices. That a save without its town
  or its moves is noticed, and which town it starts again in. That a save from another edition isn't
  replayed or touched, and that the rules haven't changed since their edition was marked. That
  voting and going on only add to a save that can be read, and that a tab that's behind can't change
  it.

**The story never contradicts the clock or the lanterns.** The window is reached "with daylight to
spare" before 5:20, "gold in the last of the light" from then until 6:00, and after that in the dark.
- Only tested, by checking each chapter of random afternoons against what happened: its numbers,
  people, places, sun and ending.

**All three lanterns can be lit in every town.**
- Only tested, by a search. The tests run it for the first 20 towns, and slow/every_town.sh for all
  9,999.

**The pleas never keep you from the cards.** From 1366 by 657 up, choosing an answer or a plea scrolls
both cards, the pleas and "Call the vote" into view together, and calling the vote scrolls back to
the dragon. In any window down to 320 by 160, every part of each card can be scrolled clear.
- Only tested: the first in three whole afternoons and at the largest votes that a search found, and
  the second in eight windows, at the vote with the most pleas.

**In a high-contrast theme, dark or light, every word can be read and every mark can be seen.**
Borrowed words are highlighted. The chosen card, the card that won and the dragon's block get a thick
border, the chosen plea is filled, and a lantern is gold or dark. The folks' colors only show in the
picture.
- Only tested, by test/high_contrast.mjs, in the pixels of twelve screens. That uses Chromium's two
  emulated themes, and Windows's own haven't been tried.

The clock's face and its time to spare, the layout of towns, the pleas' place on a phone and the room
around the dragon are only tested too. The tests also compare the rules with a plain model, in one
afternoon of each town. No test listens to the drums.

## Where the brief was silent

- **The majority** is the largest group inside, even if that's under half. The head is a group of
  one, with plain words. Groups that tie take turns, word by word, starting afresh in each
  paragraph.
- **People can leave:** at their errand, over a broken promise, or on being outvoted three times
  running, unless a by-law says otherwise. A guest stays if a promise holds them, or if their last
  lost vote runs their errand. That starts their count again, and it's this count that the story
  gives. Their leaving is told without their words.
- **A by-law can lapse as it's adopted,** if its own motion drives out one of its two movers. The
  story tells both, and it has no effect. One doesn't lapse if a vote loses one of its two folk and
  recruits another.
- **Any by-law that takes a plea away is named beside the pleas.** That includes the sailors' at a
  fork and the cooks' at a stop, where haste can't be mentioned, and the lawyers', which leaves
  nothing to promise.
- **A motion is voted on at the signpost,** so the dragon doesn't walk between it and the turn.
  Whoever leaves over it stands beyond the signpost.
- **The standing by-laws are listed** above the story on a wide screen, and below the vote on a
  narrow one. While the cooks' stands, the actors' says that its rule on leaving waits.
- **"The story so far"** keeps each chapter as it was told, with the words of people who have left
  since.
- **Every block adds someone.** The vote is on which of two bystanders it is.
- **A guest who is torn** goes by a whim of their own, which is the same each time.
- **A visit to Grandmother** is told in the story, but isn't an errand for the third lantern. The
  goal and the help say so, and at the window the roster has "visited Grandmother".
- **Being late doesn't end the game.** Grandmother waits up, and 6:00 exactly is on time.
- **The time to spare** is what the quickest way would leave: short roads, no stops and nobody else
  leaving. It counts the delays at obstacles that the dragon can no longer grow enough to clear.
- **A goal's lantern goes dark** once it's lost: the first when the clock says "running late", the
  second when every recruit still to come would leave the dragon under 12 legs, and the third when a
  promise is broken. The first two then say "lost", and the third "broken". Running out of errands
  doesn't darken the third.
- **Where the dragon stands still,** no outsider, obstacle, signpost or place's sign overlaps it or
  its paddles. It only passes in front of them as it walks.
- **On a phone,** choosing an answer scrolls its card into view, and the pleas stay at the foot of
  the window with "Call the vote" while the cards scroll behind them. In a window under 304 pixels
  high, or under 448 high and 560 wide, they follow the cards instead.
- **One afternoon is saved at a time,** so every way of starting another asks first. A press in a
  tab that's behind is dropped, and that tab catches up. A browser that's killed can lose the last
  minute of moves.
- **A save says which edition of the rules it was played under,** and one that doesn't is from the
  first. One from another edition is never replayed. The page says that the game has changed, and
  offers to set out again in the same town. That asks first, like any fresh start, and the save is
  untouched until the yes.
- **A damaged save** that can't be read starts again without asking: in its own town if only its
  moves are at fault, and otherwise in town 1, as when it's cut short. One from today's rules can't
  be read if it lacks its town or its moves. One that can be read loses any moves that the rules
  refuse. In both cases, the page says that it couldn't be opened as it was left.

## The code

In site/src, rules/ has the game and story/ has the narrator, and neither knows about the page. art/
paints the canvas, ui/ has the views, and game.stet has the state. Only the moves are saved, and
they're played again on loading. So after a change to the rules, or to how towns are dealt, raise
`current_edition` in rules/diary.stet and add the new fingerprint to rules/editions.tests, which
fails until you do. The claims about a whole move are on `Parade.play`. The `spec` functions that
claims use state the rules a second time on purpose, and so does rules/model.tests, so don't merge
them with the code. A page test can't force a theme's colors, so test/ has a script that drives
Chromium itself.

The page uses Stet's look, icons, dialogs and tooltips. It leaves extra/data_table, since the roster
is a list of at most eight people in the order that they walk, with nothing to sort or filter, and
the by-laws are a list of at most three. It leaves widgets/shortcuts, since a vote is a plain form
that already works from the keyboard.
