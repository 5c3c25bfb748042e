# Reviews

## 2027-01-09, of efb9715

Three bugs, all seen in the built page in Chromium. Tiles are numbered as in README.md.

### Bugs, worst first

**1. When two links load at the same time, one sea is lost without a word.**

- Input: open the links of two different seas, each in a new tab of one browser, so that they load
  together. One way is to open both at once. Another is to open them a second apart on a first visit,
  while the page's script takes two seconds to arrive.
- Right answer: each tab plays its sea, and both are under "Own seas". README.md says that opening a
  link "lists the sea, once, and plays it".
- What it did: only one sea was listed. The other tab showed "1. First Bite" with no message, and its
  address no longer had the link, so a reload can't bring the sea back. That happened in 13 of 14 tries
  with both opened at once, and in 8 of 8 with the slow script. Of five links opened at once, two or
  three were kept. With a fast script, links 0.1 seconds apart were always kept. Stars and a voyage
  that had been saved earlier were unharmed.

**2. A double-click on a dialog's button also casts, or edits the draft, at the tile behind it.**

- Input: at 1280 by 800, double-click the middle of each of these buttons, with 0.12 to 0.2 seconds
  between the clicks.
  - a. "9. Fire Under Water", under Levels, in a new browser.
  - b. "Begin blank", in a new browser.
  - c. "Save", under Rename. First chart the sea of the ticket's case 4 (63 raised three times, a boat at
    123 that needs a beach and room for 7, won by 63, 63), and choose Raise.
  - d. "Go on with “A New Sea”", under Levels, after leaving that same draft for level 2.
- Right answer: just what one click does, since the player never aimed at the sea. README.md says that a
  level "picks up where it was left", that a draft begins blank, and that a change of title keeps the
  solution.
- What it did:
  - a. Level 9 opened with "10 casts left" of 11, and a cast at 39 was saved. Levels 7 and 10 lost a cast
    too, and so did a voyage that was being picked up.
  - b. The draft began with 74 at −2.
  - c and d. A tile was raised, and "Par is 2" became "It has no solution yet."

  Undo takes the stray step back, if it's noticed. After a reload, the draft's solution was gone for good.

**3. A title can be blank, if its characters are invisible.** This one is small.

- Input: Rename a draft to a zero-width space (U+200B) alone, save it, and Finish.
- Right answer: it's refused, as a no-break space is. README.md says that a title "isn't blank".
- What it did: it was accepted, and the sea's row under "Own seas" has no title to see. Rename takes
  U+3164 and U+2800 too. Links and saves may hold such titles already, and those have to go on opening.

### For the owner to decide

- **Should one unreadable sea cost the whole logbook?** With one saved sea's solution spoiled by hand, the
  page opened with no stars and no own seas, and said nothing. No way was found to cause this from the
  page, but a later release that's stricter about seas would do the same.
- **Should choosing the current level start it over when it's out of casts?** On level 1, cast at 63, 0, 1,
  2, 3 and 4, and choose level 1 under Levels. The casts are cleared, and after a reload they're gone. A test
  shows that it's meant, but README.md says that a voyage "is kept until it's won".
- **Does Hint's second have to hold on a phone?** README.md gives its time only for a desktop. With the
  processor slowed four times, it took 2.1 seconds on a sea of rock stacks (0.6 at full speed), and 1.0 on
  level 10 after 12 casts.
- **Should a draft's Undo outlast a reload?** README.md says that it doesn't, so one stray edit and a reload
  lose the solution, as in bug 2.
- **Should a bad link's notice go once a good link opens?** "That link can't be opened" stayed up over the
  sea that had just opened in the same tab.

### What else was tried, and held

- 485 random edits, undos and redos on steep drafts, with Wide on and off, by mouse and touch. The ground
  and the readout's counts matched a model that was written apart from the code.
- 240 random casts on 20 drafts with four boats each. Which boats had settled matched that model.
- 249 changed or oversized links. Each was refused with nothing saved changed, or opened as a sea.
- Heights on 1,000 steep coasts, in four windows, and the readout over the tallest land in the north, in six.
- Storage that's full or blocked, 100 own seas, two tabs on one draft, a double tap on Remove, keys in the
  boat's form, and odd numbers and titles.

No other browser was tried, nor a real phone, and nobody listened to the sounds.

## 2027-01-09, a second review, of 7fd9447

No new bug was found. This one looked where the review above didn't, in the built page in Chromium. The
code hasn't changed since then, so that review's three bugs and five questions are still open.

### For the owner to decide

- **Should choosing a level in an old tab erase the voyage that another tab has saved?** Win level 1 by
  63, 63, 63, and leave that tab open. In a second tab, choose Play again, cast at 63 twice, and close it.
  In the first tab, choose level 1 under Levels. It shows "6 casts left", and the two casts are erased
  from the save. Undo brings back the old win, and not them. README.md says that "the last to move wins",
  but the first tab made no cast, and a level "picks up where it was left".
- **Should Hint's ring lie over another tile?** On level 9, follow the hints: 74, 74, 48, 73, 60. The next
  ring is for 62, but its western half is drawn on the top of the rock at 74, and a click there hauls 74.
  At 390 by 800, two taps on the ring's very middle did too, and Hint then said to take that cast back.
  Aiming does outline 74 first. Of the 2,651 hints that win the 510 levels, only this one had its middle
  on another tile.
- **Should the Boats tool pick a boat by its sail?** On a blank draft, put a boat at 123 and point at its
  number. The readout says "Boats wait on the outer ring." With the boat at 57, it offers to put a second
  one on the tile behind. The number picked the boat at none of the 36 anchorages, and the hull did at all.

### What was tried, and held

- All 510 levels, won by Hint and the mouse. Each had the par and limit that the native code gives. After
  every cast, the ring, the houses and the boats were drawn where a model, written apart from the code,
  put them.
- 321 random casts, with undos, on 22 drafts while the boats were still sailing. Once they came to rest,
  each boat and house was at that model's nearest shore.
- 1,500 random clicks and reloads, taking turns in two tabs. No star, own sea or other level's voyage was
  lost, except by Remove, and the page raised no error.
- A draft, a save and a link from before Wide. A tab from before charting, left open beside today's page,
  said that it couldn't save, and erased nothing.
- A tab that was frozen, or came back by Back, after another had edited the draft. Links that arrive over
  an open dialog, or with a query before them.
- Titles and names with a byte order mark, a NUL, half a surrogate pair or right-to-left text, through
  Finish, a reload and a link.
- Double-clicks on the banners' buttons, Try it, Edit draft and Finish, in three windows. A shaky tap, a
  pinch, a long press, an emulated stylus, and trying, finishing and removing a sea by keys alone.
- Dark mode, large type and reduced motion. Memory stayed under 6 MB through 100 changes of level and
  three idle minutes. Hint took 0.4 seconds on a new sea that was built to slow it.

Again no other browser or real phone was tried. The winning sound was rendered and doesn't clip, but
nobody listened to it.
