# The Dragon Votes

This is a story game of about ten minutes, played in a browser. You set off alone under a homemade
parade dragon, to reach your grandmother's window by dusk. A bystander crawls in at each of seven
blocks, and from then on has as much say as you do. The story goes from I to we, and takes on the
words of the sailors, cooks, children, lawyers or actors who fill the dragon.

## Your first vote

Run this in the project's folder, and open http://127.0.0.1:8080. A first visit starts in town 1.

    stet run --watch

1. The page asks "Who comes inside?" Choose "Tenor Luca", and press "Decide".
2. It asks "Which way?" Luca leans toward the Bakery, and its card says "Tenor Luca likes food".
   Choose "To the Firework Shop" anyway.
3. For your plea, choose "Promise Tenor Luca". You say "Tenor Luca, we'll stop at the Bathhouse. I
   promise!"
4. Press "Call the vote". Your card now says "Tenor Luca takes your word", and the count is
   "A wins, 2 to 0."
5. Press "Go on". It's 3:50, and you owe Luca a stop at the Bathhouse.

## How to play

You're the dragon's head, and the others inside are its guests. At each block, you all vote on which
of two bystanders joins, whether to stop at the place that you've come to, and which road to take
next. The first block has no stop, and the last has no fork. Each town deals the places and the
people differently. Roads and stops take time, and each block's obstacle costs 10 minutes for each
pair of legs that you're short.

### Votes and pleas

Everyone inside has one vote, and you break ties. Each answer offers some wishes, such as food or
music, and the shorter road and pressing on offer haste. A guest takes the answer that's worth more
to them, or goes by a whim if they're torn. Their whim is the same each time.

| To a guest, this | Is worth |
|-|-|
| A wish that they love, like or hate | 3, 2 or −2 |
| Keeping their errand within reach | 4 |
| A recruit of their own folk | 2 |
| Adopting their folk's by-law | 6 |
| Haste, once their errand is run, or if they're going to Grandmother's too | 3 more |

You may make one plea at each vote. You can mention a wish that only one of the answers offers, and
it then counts triple for everyone who cares about it, for or against. Or you can promise one guest
their errand, unless your own answer would rule it out. That wins their vote this once, and they'll
never vote against that errand.

### Leaving

A guest leaves in only three ways.

- Some get off when the dragon stops for their errand, as their card and the roster say.
- One who holds a promise walks out if the dragon turns away from their errand, or passes it by.
- One who is outvoted three times running leaves on that vote, unless they hold a promise or that
  vote runs their errand. A win, or their errand, starts the count again. The roster warns you first.

### Lanterns and the clock

You set off at 3:30. The clock's time to spare is what the quickest way would leave, with short
roads, no stops and nobody else leaving, and allows for obstacles that you can no longer grow enough
to clear. Being late doesn't end the game, since Grandmother waits up. She has three lanterns, and
each goes dark among the goals as soon as it's lost.

| She lights one if you | It's lost when |
|-|-|
| Arrive by 6:00, or exactly then | The clock says that you're running late |
| Arrive on 12 legs or more | Every recruit still to come would leave you short |
| Run three errands on the way, and break no promise | A promise is broken, but not when errands run out |

A guest's visit to Grandmother is told in the story and the roster, but doesn't count as an errand.

### By-laws

Just before a fork, a folk with two or more inside moves its by-law, once an afternoon, win or lose.
"Adopt it" offers the wishes below, and "Leave things as they are" offers calm. A motion is voted on
at the signpost and takes no time, and is otherwise an ordinary vote.

| Folk | By-law | Offers | While it stands | On the dragon |
|-|-|-|-|-|
| Sailors | Hoist a sail | haste, music | Every road takes 10 minutes, so neither offers haste. Stops take 5 minutes more | A sail |
| Cooks | Second helpings | food, music | Nobody leaves for being outvoted, though lost votes are still counted. Pressing on offers no haste | A steaming pot |
| Children | No speeches | mischief, haste | You can't mention a wish, but may still promise. Stops take 10 minutes less | A pinwheel |
| Lawyers | Put it in writing | applause, mischief | Every errand still wanted on the way becomes a promise, including each recruit's | A scroll |
| Actors | The show must go on | applause, music | Nobody gets off at their errand, then or later. Two lost votes running make a guest leave | A feather boa |

- Several can stand at once. Their minutes add up, and the cooks' rule on leaving beats the actors'.
- Whatever comes of a vote follows the by-laws that stood when it was called. Then by-laws begin and
  lapse, and then the lawyers' promises are made.
- A by-law lapses for good when a vote ends with fewer than two of its folk inside, counting any new
  recruit. So it can lapse as it's adopted, if its own motion drives out one of its two movers.
- The lawyers' promises win no vote, but are otherwise like yours, and outlast the by-law.
- The page lists the by-laws that stand, says when the actors' rule on leaving waits for the cooks'
  to lapse, and names beside the pleas any by-law that takes a plea away.

### Who tells the story

The story borrows its words from the largest group inside, even if that's under half. The head is a
group of one, with plain words. Groups that tie take turns word by word, starting afresh in each
paragraph. Nobody who has left lends a word, even to their own leaving, but "The story so far" keeps
each chapter as it was told.

When a stop runs a guest's errand and they stay inside, they lend every word of that stop's
paragraph instead, and the heading names them. Two such guests take turns, beginning with the one who
joined first.

The window is reached "with daylight to spare" before 5:20, "gold in the last of the light" from
then until 6:00, and after that in the dark.

### Saves

The browser saves one afternoon at a time, so every way of starting another asks first. A press in a
tab that's behind is dropped, and that tab catches up. A save reopens just as it was left, or the
page says that it can't.

- A save from another edition of the rules is never replayed, and one that names no edition is from
  the first. The page offers to set out again in the same town, or in town 1 if there's no such
  town, and leaves the save alone until you say yes.
- A save that can't be read, or lacks its town or its moves, starts again without asking. It keeps
  its town if only the moves are at fault, and otherwise starts in town 1. A tab that's already open
  keeps its afternoon.
- A save that can be read loses any moves that the rules refuse.
- Damage that leaves a complete, playable save goes unnoticed. That may be a changed town number, or
  the last minute of votes if the browser is killed.

### Screens

From 1366 by 657 up, choosing an answer or a plea scrolls the whole vote into view, and calling the
vote scrolls back to the dragon. Up to 1050 pixels wide, the page is one column, with the by-laws
below the vote. There, choosing an answer scrolls to its card, and the pleas stay at the foot of the
window unless it's under 304 pixels high, or under 448 high and 560 wide. In any window down to 320
by 160, every part of each card can be scrolled clear. Where the dragon stands still, nothing in the
street overlaps it or its paddles.

In a high-contrast theme, borrowed words are highlighted, whatever is chosen or has won is marked,
and the folks' colors only show in the picture. The game has only been tried in Chromium, and some
text may spill if a browser's is set larger than usual.

## What's proved, and what's only tested

The proofs hold for every input, under any mix of by-laws. They take the tables of people, places,
obstacles, by-laws and words as given. They're about code that runs to its end, and say little about
the page. So it's only tested that nothing panics, that the page passes on your choices, and that it
shows what the rules say.

**Votes.** It's proved that each count has one ballot from each member and none from anyone else,
and that the winner has over half of them, or just half and the head's. A vote can't be taken again,
and one that comes in its turn with a plea that's on offer is never refused. No paddle is drawn in a
count for a ballot that wasn't cast. It's only tested that every ballot shows on a card, and on a
paddle in dragons of three and eight.

**What comes of a vote.** It's proved that the dragon takes the road that wins, stops or presses on
as voted, and takes in the winning recruit and nobody else. The minutes that pass are those of the
road, the stop or the obstacle, and ten for the last stretch. It's only tested that the questions
come in the right order, and that no bystander turns up twice in any of the 9,999 towns, which the
proof about recruits relies on.

**Wishes.** It's proved that answers offer the wishes, and you the mentions, that are given above.
With no promise at stake, a guest takes the answer that's worth more by the table, whatever anyone
else votes. A mention moves only those who care, and the reason given for a ballot is true of that
guest. It's only tested that it's their strongest reason.

**Promises.** It's proved that your promise is recorded, wins that guest's ballot and sways nobody
else, and that nobody votes against a promised errand. Any promise keeps its holder inside until the
dragon stops for their errand or rules it out, and they walk out over it exactly when it's ruled
out. It's only tested that every promise is kept or broken before the window.

**Leaving.** It's proved that guests leave in just those three ways, and that each leaving and each
errand goes on the record that the story and the lanterns are made from. The rule behind the
roster's warning picks out just those whom one more lost vote would drive away. "Outvoted, and
leaving" is only given during a count, to just those whom going on takes out as outvoted, and nobody
else has a warning then. It's only tested which of the two earlier warnings a guest has.

**Legs.** It's proved that the dragon has a left and a right leg for each member and no others, and
that drawing it draws just those. It's only tested that they can be seen, by counting them in the
canvas's pixels.

**Lanterns.** It's proved that a lantern is called lost just as the table says, that no move wins it
back, and that it's then unlit at the window. This needs a town to have six forks, each with a road
of ten minutes at most, which is checked whenever an afternoon starts or is loaded. It's only tested
that a lantern that's earned is lit, and that the third takes three errands. A search shows that all
three can be lit in every town.

**By-laws.** It's proved that a motion is put just when it's due, and that its by-law begins just
when it wins, stands for just as long as two of its folk are inside, and never comes back. Minutes,
haste, pleas, leavings and the lawyers' promises follow the by-laws in the order given above. It's
only tested which recruits' cards name a by-law, and that each one shows on the dragon and hides no
leg, face or paddle, at a few pixels of two full dragons.

**The story.** Its sentences have gaps for the narrator to fill. It's proved that each borrowed word
has a lender who is inside, and who is of a largest group unless it's the stop for their own errand.
The guests whose errand was just run, and who stayed, lend every word of the first paragraph in
turn. A gap keeps its plain word only if no folk has two inside. The gaps say I when the head is
alone, and we otherwise. It's only tested that the first paragraph is the stop, which teller begins,
that groups that tie take turns, that a word is shown as its folk would say it, and that no folk's
word or I or we stands outside a gap. That the story is true to the votes, the clock and the lanterns
is only tested too, in each chapter of random afternoons.

**Saves.** It's proved that an undamaged save from this edition reads back as it was written. The
page only saves a fresh start after a yes to a question, and nothing else writes the save but voting
and going on. The rest of what's said about saves is only tested, and so is that the rules haven't
changed since their edition was marked.

**Everything else** is only tested, including the clock's face, the layout of towns and all that's
said about screens. High contrast is checked in Chromium's two emulated themes, and not in Windows's
own. The tests also compare the rules with a plain model, in one afternoon of each town. No test
listens to the drums.

## Working on it

The game is written in Stet, whose pages are experimental.

    stet prove           # proves the claims
    stet test --scripts  # runs the tests, of which the page's need Chromium
    slow/every_town.sh   # checks that every town can be won, which takes minutes
    stet release         # writes the site to site/dist

In site/src, rules/ has the game and story/ has the narrator, and neither knows about the page. art/
paints the canvas, ui/ has the views, and game.stet has the state. Start at `Parade.play` in
rules/parade.stet, which has the claims about a whole move. Tests lie beside what they test, and
share the steps in player.tests and rules/walks.tests.

The `spec` functions, most of which are in rules/specs, state the rules a second time on purpose. So
do rules/model.tests and story/truth.tests. Don't merge them with the code, or give them its
constants.

Only the moves are saved, and they're played again on loading. So after a change to the rules, or to
how towns are dealt, raise `current_edition` in rules/diary.stet and add the new fingerprint to
rules/editions.tests, which fails until you do.

The page uses Stet's look, icons, dialogs and tooltips. It leaves extra/data_table, since the roster
and the by-laws are short lists with nothing to sort or filter. It leaves widgets/shortcuts, since a
vote is a plain form that already works from the keyboard.
