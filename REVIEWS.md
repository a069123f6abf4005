# Reviews

The bugs in both of these reviews have been fixed, and the owner has settled their questions.
README.md has the rules as they are now.

## 2027-01-09, at 0b961b0

No bug was found in ordinary play. There's one small one, which takes a damaged save. Letters are
the head's votes in order, each with no plea.

### What was tried

All of it was on the released page, in Chromium.

- 48 whole afternoons in random towns, by mouse and by touch, with random pleas and reloads, in
  windows from 320 by 568 to 1920 by 1080. A separate model, written for this review, agreed on every
  plea, ballot, minute, leaving, by-law and lantern, and on who may lend each word. All five by-laws
  came up. Nothing panicked or scrolled sideways.
- The story and heading of each case in the ticket on errands, and tooltips as the story changes and
  in "The story so far".
- Double clicks, a held Enter, the keyboard alone, dark mode, two tabs, a yes that comes too late,
  the Back button, full storage, and saves that are cut short, altered or from other rules.
- slow/every_town.sh, which passes for all 9,999 towns.

### Bugs

**1. A save with a damaged field name opens as another afternoon, with no notice.** This is minor: I
could only bring it about by editing the save by hand.

- **Input:** play AABABAA in town 25. That's 4:30, with Stoker Yusuf, Dame Odile and Old Finn inside.
  In local storage, under `afternoon`, change `"town"` to `"tovn"` or take that field out. Reload.
- **Right answer:** "Your saved afternoon was damaged". README.md says that a saved afternoon reopens
  just as it was left, or the page says that it can't. The one exception that it gave was whole votes
  going missing.
- **What it did:** it opened town 1 at 4:40, with Deckhand Lu, Tariq and Bailiff Stig inside, and no
  notice. With `"moves"` changed to `"movez"`, it opened at the doorstep at 3:30, also with no notice.

### For the owner to decide

1. **Should a save that can't be read keep its town?** In the save above, change one `"left"` to
   `"up"`. The page says that it's damaged, and starts again in town 1, though the save still says 25.
   The only way back there is to finish 24 afternoons. A save from other rules does keep its town.
2. **Should damage that leaves a playable save be noticed?** With 25 changed to 26, the same save
   opens town 26 at 4:55. With its last two votes gone, it opens at 4:15. Neither has a notice. You've
   accepted the second, for a killed browser.
3. **Should a guest who gets off at their errand tell that stop?** This is README.md's open question.
   In town 6 after BBAA, Little Bao spends his coin and is "drunk on bravos", in Diva Rosa's words.
   That's what the ticket complains of, and it's so for 8 of the 24 people with an errand on the way.
4. **Should the third lantern go dark when three errands can no longer be run?** In town 1 after 18
   B's it still glows, with "0 so far" and one stop left, where nobody inside has an errand. That
   follows your rule, but a player could take it as still to be won.

## 2027-01-09, a second look, at 3a73ca3

This looked where the review above didn't. It found three bugs, none of them in the rules or the
save. Every case is in town 1, and letters are as above.

### What was tried

- On the released page in Chromium: high-contrast themes, windows as small as 400% zoom leaves them,
  480 random screens in three sizes of text, and the names that a screen reader is given.
- Blocked storage, the drums' notes against a count, a frozen tab, 60 quick resizes, and five minutes
  left running. Nothing went wrong. The drums were read off the audio calls, and not heard.
- The story of 40,000 random afternoons, from a scratch build of the rules and the narrator. Nothing
  panicked. I read the rarest chapters, such as four guests leaving at once, two by-laws lapsing
  together, and the head left alone, and watched some of them on the page.

### Bugs

**1. In a dark high-contrast theme, no borrowed word can be read.**

- **Input:** start Chromium with `--force-high-contrast --force-dark-mode`, or emulate
  `forced-colors: active` and `prefers-color-scheme: dark` in its tools. Play AABABBA. I had no
  Windows machine on which to try its own themes.
- **Right answer:** "We did hands-up, 2 to 2, and the head had the last word. We did a big skid, wound
  up the stairs". The borrowed words are what SPEC.md's story is about, and the theme is for people
  who find text hard to see.
- **What it did:** each borrowed word is black on black, or very nearly, so the story reads
  "We ______, 2 to 2, and the head had the last word. We ______, wound up the stairs". "The story so
  far" is the same, and "Name the lenders" only puts a name after each gap.
- In a light high-contrast theme the words can be read. In both, the chosen card and plea look like
  the others, though "You" on the card and the line below the pleas still tell which they are.

**2. An early arrival is told as if the sun were setting.** This is small, but comes in ordinary play.

- **Input:** play ABBBBABABBBAABABBBBAB, which reaches the window at 4:40.
- **Right answer:** an ending in daylight. README.md says that the story never contradicts the clock,
  and less than half of the afternoon has gone.
- **What it did:** "And there was the window, gold in the last of the light", beside "Dusk at 6:00 ·
  80 min to spare" and a picture of the sun high in a blue sky. Every arrival by 6:00 has that line,
  and story/truth.tests expects it of them all.

**3. At 400% zoom on a small laptop, the pleas hide both cards.** This is minor, since it takes a very
small window.

- **Input:** a window of 341 by 164, which is 1366 by 657 at 400%. Play A, choose A at the fork, and
  then try to click B. At 320 by 256, it happens once you've chosen the first mention too.
- **Right answer:** the cards can be scrolled into view, to read the leanings or to change sides.
- **What it did:** the pleas and the button cover every part of both cards, wherever the page is
  scrolled to. The arrow keys still change sides, unseen. At 300% the cards can be reached.

### For the owner to decide

1. **Should the roster's warning change once the votes are counted?** Play BBBBB, and stop before the
   last "Go on". Tenor Luca has just been outvoted for the third time and is about to leave, but the
   roster still says "Will leave if outvoted once more". At the last count of BABB he has just won,
   and it says the same. Both come right on going on.
2. **Should the page fit a browser's larger text?** At 20 pixels, "Dumpling Market" can push its
   minutes into the map's next block. At 24 that's common, and a phone 360 wide can scroll sideways.
   At the usual 16, nothing overflowed.
