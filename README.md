# Islands on a Fishing Line

Ummock the giant is fishing for somewhere to live. Hook the seabed and haul it up a step at a time,
with whatever ground, forests and wrecks come with it, until every waiting boat has a home. There
are ten charted levels and 500 generated ones, and you can chart your own and send them to a friend.

Point at a tile to see what would rise, and click to haul. On a touch screen, tap once to aim and
again to haul. On a keyboard, use the arrows and Enter. Undo is free, Hint points the way, and your
progress is kept in the browser.

    stet run --watch    # serves it at http://127.0.0.1:8080
    stet test           # the page's tests need Chromium
    stet prove
    stet release        # writes the site to site/dist

It's written in Stet, whose pages are experimental. It has only been tried in Chromium.

## The rules

- Heights are whole steps from −3 to 6, and ground is dry from 1 up.
- Sand can stand one step above a neighbor, clay two and rock three.
- A cast raises the hooked tile by one step, and only those others that the slopes need.
- Each boat settles at the nearest shore that meets all its needs. A level is won when every boat
  is settled at once, within its limit of casts.

The brief left these open, so they're this game's choices:

- A slope is limited by the material of its upper tile.
- A cast is refused, at no cost, if it would lift a tile past 6, or beach the outer ring where the
  boats wait.
- "Nearest" counts the tiles that a boat has to sail from its anchorage. A tie goes to the most
  northern shore, and then the most western. A tie between that shore's berths is broken in the same
  way. Boats may share a shore.
- An island is dry tiles that are joined. A lagoon is water that can't be sailed to from the outer
  ring, and an island has one if it borders one. A harbor is open sea at −1 or deeper, with land on
  three or more sides, and a boat that needs one ties up in it.
- Homes follow the coast as it stands. A boat moves if a nearer shore comes up, and puts to sea again
  if its own is spoiled.
- Par is the length of a level's own solution, and stays as released on every level. It's a mark that
  can be beaten. Par or fewer earns three stars, up to two casts more earn two, and any other win
  earns one. Stars are kept for the ten charted levels and for own seas.
- Each level's voyage is kept until it's won, and picks up where it was left. Unfinished uncharted
  seas are listed under Levels. The page opens on the level that was played last, in any tab. Redo,
  and the Undo of a Start over, last only until a reload or a change of level.
- Two tabs on the same level share one saved voyage, and the last to move wins. A cast, Undo, Redo,
  "Start over", "Play again" and "Try again" are moves, and choosing a level isn't.
- Choosing the current level picks up any unfinished voyage that another tab has since saved there,
  which is one that has casts and isn't won. Otherwise it starts the level over if it's won or out of
  casts, and Undo takes that back.
- A stylus acts as a mouse does.
- The hook stays on its tile while land moves under a pointer that's resting. A second tap that lands
  on another tile only aims, however near it is.
- While Hint's ring shows, pointing or tapping inside it, as it is at its widest, aims at the ringed
  tile, whatever land is in front. A ring that comes up under a resting mouse doesn't move the hook.
- A click casts or edits only where the player aimed at the sea. A double-click or double tap on a
  dialog's button, up to half a second apart, does just what one click does, and one that begins on a
  banner doesn't reach the sea. Further clicks that follow as quickly are dropped too. A click counts
  at once if the pointer has moved, by more than 6 pixels for a mouse or 24 for a finger or a stylus.
- The banner at the end of a voyage covers no tile and not the seated giant, and stays in view as the
  page scrolls. It's in the sky of a large window, above the side panel in a smaller one, and below
  the tools on a narrow screen. If that's too short to hold them all, the banner lies along its foot,
  and the page scrolls out from under it.
- Heights, markers and the crews' numbers are in type of at least 9 CSS pixels, with each height on
  its own tile. Only on a canvas under 313 by 288, whose tiles can't hold that, is the type smaller.
- The readout, which says what a cast or an edit would do, is in the sky, clear of the heights.
- Boats that share a berth lie side by side. No height, crew's number or marker lies over another: a
  crew's steps aside, with a line back to where it belongs, and shows even when land is in front. With
  Heights on, a harbor's anchor is beside its height.
- A saved game is a level's number and its casts, so a level must never change once it's released.
- If saved progress is damaged from outside the game, the page may start afresh.

Hint gives the first of these that applies. A win counts only if it fits in the casts that are left,
and none of its casts is refused.

1. One cast wins: it rings that tile.
2. The level's own solution can be finished from here: it rings its next tile.
3. Two casts win: it rings the first of them.
4. Otherwise, it says to take back the fewest casts after which 1 or 2 applies.

Where several tiles would do in 1 or 3, it rings the most northern, and then the most western. Tiles
are numbered in that order, from 0 to 126. A hint stays up through undos and is worked out again after
each, so it may ring a tile sooner than it said. It has to appear within a second, so **apart from the
level's own solution, Hint looks only two casts ahead.** It may say to take casts back where three or
more would win. That second is for a desktop, and a phone may take longer.

## Charting a sea

"Chart a sea", under Levels, begins a draft: blank, or a copy of the current level's starting ground
and boats. There's one draft, and the page asks before replacing it.

- **Raise** hauls a tile, and is refused, just as a cast is.
- **Lower** sinks a tile one step, and only those others that would stand too steep. It's refused at −3.
- **Ground** makes a tile sand, clay, rock, a forest on clay or a wreck on sand. If that can't hold its
  height, it sinks as little as it must, with only those that have to follow. It's refused on the
  outer ring.
- **Wide** (G) is a switch. While it's on, Ground lays the aimed tile and its six neighbors at once,
  as one edit, leaving out any on the outer ring. Aiming outlines that brush, and the readout counts
  all of it. Wide is off when the page loads or a new draft begins, and switching it isn't an edit.
  The other tools and casts ignore it.
- **Boats** puts up to four boats on the outer ring, each on its own tile, and edits or removes them.
  Each has one to three needs of different kinds. A hill's number is 1 to 6, and the others' 1 to 91.
- **Try it** plays the draft with 20 casts and no Hint. It's refused if there's no boat, or all are
  settled already. The shortest win, the earliest if tied, is the solution. Its length is par, and the
  limit is four more. Any change but to the title or a name drops it, and Undo brings it back.
- **Finish** needs a solution, and moves the draft to "Own seas", where it never changes. Its link
  holds the whole sea in at most 2,000 characters. Opening that lists the sea, once, and plays it.
- A link is refused if it's cut short, if its sea couldn't have been charted, or if its solution
  doesn't win at exactly its last cast. Nothing that's saved changes. There's one notice at most, for
  the latest bad link, and it stays until it's closed or a link opens in that tab.
- **Remove** asks first, and takes the sea's voyage and stars. If it's being played, the page goes to
  level 1.

These must always hold:

- No slope in a draft or a shared sea exceeds its material's limit, the outer ring stays under water,
  and an edit moves only the tiles that it must.
- A stroke of Ground changes the ground of no tile outside its brush. What aiming shows is what it
  does, and one Undo takes all of it back.
- Every own sea can be won in par, and its link gives exactly the same sea in any browser. So links
  that have been sent have to go on opening.
- Charting, opening links and removing seas never lose another level's voyage or stars.
- Opening links or choosing a level never loses a sea, a star or another tab's voyage, however the
  tabs are timed. Each tab plays its own link's sea, and a sea that's removed stays removed.

These were left open, so they're this game's choices:

- A title or a name has 1 to 30 Unicode code points, so a flag or a joined emoji counts as several.
  Counted as they're seen, 30 characters could be too long for any link. It's one line, and isn't blank.
  It's blank only if it's all white space, so one of other invisible characters is allowed.
- The Boats tool picks a boat by its tile, and not by its sail.
- A copy keeps its crews' names, and has the default title. While a draft is open, the "current level"
  is the one that the tab played last.
- An edit that changes nothing keeps the solution, and isn't a step to undo. Renaming is a step, and
  undoing it keeps a solution that was found since. A win isn't a step.
- A wide stroke sinks only what must sink once the whole brush has its new ground. The readout adds
  that as it does for one tile: "Makes each of 7 tiles clay, and sinks 1 tile."
- Each tab has its own Wide, as it has its own tool. Switching it doesn't choose Ground, and
  holding G switches it once.
- A draft is shown as its voyage would begin, so a boat that's settled already is at its home.
- A draft's Undo ends at a reload. A tab that's reloaded while charting or trying comes back to the
  draft. A try isn't saved, apart from its win, and earns no stars.
- Tabs share the draft. A change in one empties the others' Undo, and a win counts only if it wins
  the draft as it then stands. A tab whose sea is removed in another goes to level 1.
- Finish opens Levels at the new sea, over the level that was played last. The sea has no stars until
  it's played. If the browser can't save it, the draft is kept.
- Hint, stars and voyages work on an own sea as on a charted level, and "Sail on" opens Levels.
- Two seas are alike if their ground, title, boats, names and solution all are, in the same order.

## What's proved

These hold for every seabed, cast and edit. They're about the game's rules, and the list after them
says what they leave out.

In play:

- No slope ever exceeds one step for sand, two for clay or three for rock. The outer ring is always
  under water, and is all one open sea.
- A haul raises the hooked tile by exactly one step, and only those others that the slopes need.
  Nothing sinks, or rises by more than a step.
- A haul is refused only when it can't be made within those rules, and then nothing changes. The
  reason is "too high" exactly when the hooked tile is at 6.
- A cast's forecast names just the tiles that would rise, and just those that would surface.
- Every harbor and lagoon is found, and nothing else is taken for one. Each island's size, peak,
  forests and wrecks are counted rightly, and so is whether it has a lagoon.
- Each of the nine kinds of need is met exactly when the ground has what it asks for.
- After every cast, each boat's home is the nearest shore that it can reach and that meets all its
  needs, by the shortest way over water. Ties are broken as above. A boat waits only if there's none.
- A waiting boat's card is measured against a shore that it can reach, if there is one, and no other
  would tick more of its needs. A settled boat's is measured against its home.
- A level is won exactly when every boat is settled, and is out of casts exactly when one is still
  waiting at the limit. A win's stars follow from par as above.
- A voyage never has more casts than its limit, and each cast that's made is counted once. Its ground
  is always what those casts haul up, in order, from the level's seabed. Replaying a save makes its
  casts in order, and stops early only at one that has to be refused.
- A hint is the first of the four above that applies, with ties broken as stated. So it never says to
  take back a cast when one or two more would win within the limit. Working out which of the
  solution's casts are still to be made is only tested.
- When a tile's forecast is drawn, it gets a mark exactly if it would rise, and is filled in exactly if
  it would surface too. When heights are drawn, there's one number for each tile, and it's the true one.

In charting:

- Raise is a haul, and Lower sinks its tile by exactly one step, with Wide on or off. Ground lays every
  tile in its brush, and changes no other tile's ground. Lower and Ground raise nothing, and sink only
  what must sink. Each is refused exactly when the rules say, and then nothing changes.
- Ground's preview is refused exactly when the stroke is. Otherwise it names just the tiles that the
  stroke lays, and just those that it sinks. The other tools' previews are only tested.
- Every draft and own sea keeps to the slopes, and has only the five kinds of ground, a wet outer ring
  of bare sand, and boats and needs within the limits above. Saving a boat is refused exactly when it
  would break those. Which tiles the Boats tool lets you put one on is only tested.
- An edit drops the solution exactly when it changes more than the title or a name. A try becomes the
  solution exactly when it wins at its last cast, within 20, and is shorter than any solution so far.
- Every own sea is won by the last cast of its solution, within a limit of par plus four. That's
  checked whenever one is finished, opened or loaded, and nothing else can make one.
- The code in a sea's link reads back as exactly that sea, in the release that wrote it. That older
  links still open is only tested.

In the logbook, which holds the voyages, stars and own seas:

- Recording a voyage keeps its level and casts, and changes no other level's unfinished voyage. A win
  on a charted level or an own sea becomes its best unless there's a better one, and no other best
  changes. A level's stars are those of its best.
- Opening a link or choosing a level takes away no sea and no star, whatever other tabs have saved
  first. A link lists its own sea, and a choice lists none. Every voyage is kept, but for the very one
  that's given up by choosing to start it over. Which one the page gives up is only tested.
- Listing a sea changes nothing else, and nothing at all if it's listed already. Removing one takes its
  voyage and stars, and no other level's. Remove goes ahead only after the player has said yes to a
  question. That it's the sea they were asked about is only tested.

Where the proofs stop:

- **Saving in the browser is only tested.** The logbook's rules are about one change at a time. A link
  or a choice of level is saved by itself, where no other tab writes. A move, Finish and Remove save
  the whole logbook, so **if two tabs each do one of those within a few milliseconds, one save can
  erase the other.** So can a link or a choice, if the browser's storage is too full to hold it by
  itself.
- The rest of the page is only tested too: which tile, tool and brush a click uses, which level and
  limit are played, Undo and Redo, and getting a code into an address and out again.
- So is what the page shows: the words, counts and ticks, a brush's outlines, and when, where and how
  a mark or a height is drawn.
- The proofs take as given where each tile lies, how distance is counted, and which tiles are the outer
  ring. Those are tested for all 127 tiles. They also take as given which texts can be a title or a
  name, and what the five kinds of ground are made of, which are tested by examples.
- They say that an answer is right, and mostly not that there will be one. That the game never hangs or
  stops with an error, as Hint would if it found nothing to say, is only tested.
- A hint from the level's solution is checked on every call: it's given only if the solution,
  finished from there, is seen to win.

## What's only tested

- That all 510 levels can be won in par, and that the hints alone win each in par or fewer. After
  random casts, on charted and uncharted seas, hints are followed to a win, and are compared with a
  model that tries every cast.
- That every level still has the seabed, anchorages, needs, par and limit that it was released with,
  by the fingerprints in site/src/rules/released_levels.txt, and that an old save still opens.
- Reading a chart, the words and counts on the cards, and which of several shores with as many ticks
  a waiting boat's card is measured against, by examples that were worked by hand.
- The page, in Chromium: the mouse, touch and keys, two tabs, the cards and the forecast. All ten
  charted levels are played through. Undo, redo, starting over, changing level, reloading and what's
  saved are compared with a model, for every pair of moves.
- Which tile a click or a tap hauls, near an edge and after a key, and that a winning tap presses
  nothing else. That every card can be scrolled into view, on ten shapes of screen.
- Aiming inside Hint's ring and round it, on level 9 and behind five hills.
- That a second click or tap changes nothing, on every button of every dialog and of the winning banner.
- That both banners are in view and clear of the tiles, the giant and the tools, on 14 shapes of screen.
- Charting, trying, finishing, opening links and removing seas on the page, in two tabs and two browsers,
  each way in which a link is refused, and how long its notice stays. That every level can be copied,
  and that hints win own seas.
- Five links that load together, and each way of going to a level while another tab opens a link, wins,
  undoes, removes or finishes, with neither tab hearing of the other until both have saved.
- Choosing the current level, for each way that this tab's voyage and another's can stand.
- Wide, by mouse, touch and keys: when it's on, and that a stroke is one step to undo, or none if it
  changes nothing. That the charting tools fit in three rows, in the four windows below.
- That a link from the first release with charting still gives its sea, and that the longest code has
  at most 1,400 characters, which leaves 600 for the site's address.
- That the readout is clear of the heights on 12 shapes of screen, in play and in charting.
- The size and place of every number and anchor, in windows of 1280 by 800, 800 by 380, 390 by 800 and
  740 by 300, after each cast of every level's solution and on random coasts.
- The canvas is read back at chosen points. Those include every tile's arrow for one cast, the shapes
  of the numbers 0, 1 and 2, and how tall the figures are in those four windows.

Hauls, Lower, Ground, islands and lagoons are also tested against slow models, in case a claim is wrong. Nothing
checks how the sounds sound, or a stylus. Hint's time was measured by hand, with `stet profile`, and
the slowest that was found took 0.6 seconds in Chromium on a desktop processor, on an own sea that was
built to be slow. There, 100 own seas of par 20 added 0.16 seconds to loading the page.

## The code

- site/src/rules has the game, with no vars or views. Start with seabed.stet and boat.stet. The
  lemmas for the survey and the hints are in its folder proofs. Charting starts at draft.stet, and
  packed.stet is the format of a link.
- site/src/picture paints a frame, and moves things smoothly toward the state of the game.
  labels.stet finds room for its numbers.
- site/src/play.stet has that state, charting.stet has the draft's, and scene.stet says which of them
  is on the sea. saves.stet shares the logbook between tabs. The files beside them have the views,
  keys, links and sounds.

It uses Stet's look, icons, dialog, toasts, shortcuts, extra/undo and extra/gestures. Toasts are only
for links, since a cast's refusal is explained before it's made and an ending has to stay up. It leaves
out tooltips, since needs are spelled out on their cards, where a finger doesn't have to hover, and
tabs, since charting's tools have no panels to show. Double clicks don't use the gestures' `Taps`,
which knows one only once it's over, when its press has already reached the page. Visits to a level
don't use `storage.records`, which loads after the page has had to open one.
