# Reviews

## 2027-01-09, at 0b961b0

No bug was found in ordinary play. There's one small one, which takes a damaged save. Letters are
the head's votes in order, each with no plea.

### What was tried

All of it was on the released page, in Chromium.

- 48 whole afternoons in random towns, by mouse and by touch, with random pleas and reloads, in
  windows from 320 by 568 to 1920 by 1080. A separate model, written for this review, agreed on every
  plea, ballot, minute, leaving, by-law and lantern, and on who may lend each word. All five by-laws
  came up. Nothing panicked or scrolled sideways.
- The story and heading of each case in the ticket on errands, and tooltips as the story changes and
  in "The story so far".
- Double clicks, a held Enter, the keyboard alone, dark mode, two tabs, a yes that comes too late,
  the Back button, full storage, and saves that are cut short, altered or from other rules.
- slow/every_town.sh, which passes for all 9,999 towns.

### Bugs

**1. A save with a damaged field name opens as another afternoon, with no notice.** This is minor: I
could only bring it about by editing the save by hand.

- **Input:** play AABABAA in town 25. That's 4:30, with Stoker Yusuf, Dame Odile and Old Finn inside.
  In local storage, under `afternoon`, change `"town"` to `"tovn"` or take that field out. Reload.
- **Right answer:** "Your saved afternoon was damaged". README.md says that a saved afternoon reopens
  just as it was left, or the page says that it can't. The one exception that it gave was whole votes
  going missing.
- **What it did:** it opened town 1 at 4:40, with Deckhand Lu, Tariq and Bailiff Stig inside, and no
  notice. With `"moves"` changed to `"movez"`, it opened at the doorstep at 3:30, also with no notice.

### For the owner to decide

1. **Should a save that can't be read keep its town?** In the save above, change one `"left"` to
   `"up"`. The page says that it's damaged, and starts again in town 1, though the save still says 25.
   The only way back there is to finish 24 afternoons. A save from other rules does keep its town.
2. **Should damage that leaves a playable save be noticed?** With 25 changed to 26, the same save
   opens town 26 at 4:55. With its last two votes gone, it opens at 4:15. Neither has a notice. You've
   accepted the second, for a killed browser.
3. **Should a guest who gets off at their errand tell that stop?** This is README.md's open question.
   In town 6 after BBAA, Little Bao spends his coin and is "drunk on bravos", in Diva Rosa's words.
   That's what the ticket complains of, and it's so for 8 of the 24 people with an errand on the way.
4. **Should the third lantern go dark when three errands can no longer be run?** In town 1 after 18
   B's it still glows, with "0 so far" and one stop left, where nobody inside has an errand. That
   follows your rule, but a player could take it as still to be won.
